// The kinds of character that words, numbers and quotations all need to tell apart.
import unicode

pub fn is_word_char(char: Char) -> Bool {
  unicode.is_letter(char)
    or unicode.is_digit(char)
    or unicode.category(char) is :nonspacing_mark | :spacing_mark
}

pub fn is_bracket_or_quote(char: Char) -> Bool {
  is_opening(char)
    or is_ambiguous_quote(char)
    or char == '>'
    or unicode.category(char) is :close_punctuation
}

pub fn is_opening(char: Char) -> Bool {
  char == '<' or unicode.category(char) is :open_punctuation | :initial_punctuation
}

// Even » and ” open a quotation in some languages.
pub fn is_ambiguous_quote(char: Char) -> Bool {
  char is '"' | '\'' | '`' or unicode.category(char) is :final_punctuation
}
