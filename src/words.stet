// Splits an entry into words, and decides which of them are images that could become landmarks.
// A word's key depends on that word alone, so no entry can change how another one is read.
import unicode
import ./plurals
import ./word_sets

// A word, as the bytes from `start` up to `end` of its text.
pub data Span { start: Size, end: Size }

// An apostrophe or a hyphen between letters is part of the word, as in "merry-go-round". So are a
// number's sign, currency and leading point, since a quotation mustn't turn -5 or .5 into 5.
pub fn split(text: Str) -> List<Span> {
  claim are_apart(result, text.size)

  var spans = List<Span>(), digits_start = 0
  for (at, char) in unicode.char_indices(text) {
    end = at + char.utf8_size()
    if at >= digits_start and not is_word_char(char) {
      if number_prefix_size(text[at..]) is some(size) and can_begin_number(text[..at], char) {
        digits_start = at + size
      } else if not is_unit(text[..at], char, text[end..]) {
        continue
      }
    }

    if edit spans.last() is some(word) and text[word.end..at] is "" | "'" | "’" | "-" {
      word.end = end
    } else {
      spans.push(Span { start: at, end })
    }
  }

  spans
}

// No word is empty, and they're in order, with something between each and the next.
pub spec fn are_apart(spans: [Span], size: Int) -> Bool {
  every j, span in spans {
    span.start < span.end <= size and every i in 0..j { spans[i].end < span.start }
  }
}

fn is_word_char(char: Char) -> Bool {
  unicode.is_letter(char)
    or unicode.is_digit(char)
    or unicode.category(char) is :nonspacing_mark | :spacing_mark
}

// Such as those of $5, 50% and 30°.
fn is_unit(take before: Str, char: Char, take after: Str) -> Bool {
  (previous, next) = (before.next_back() else ' ', after.next_char() else ' ')
  if unicode.is_digit(previous) {
    return (char is '%' | '°' or is_currency(char)) and not is_word_char(next) and next != '-'
  }

  is_currency(char) and unicode.is_digit(next) and not is_word_char(previous)
}

// The size of what comes before the first digit of -5, .5, -$5 or $-.50, if the text begins so.
fn number_prefix_size(text: Str) -> Size? {
  unsigned = skip_one(text, is_sign)
  var rest = skip_one(unsigned, is_currency)
  if unsigned.size == text.size { rest = skip_one(rest, is_sign) }
  rest = rest.trim_prefix(".")
  if unicode.is_digit(try rest.chars.first()) { text.size - rest.size } else { none }
}

fn skip_one(text: Str, is_skipped: fn(Char) -> Bool) -> Str {
  var rest = text
  if rest.next_char() is some(char) and is_skipped(char) { rest } else { text }
}

// Whether a number can begin with this mark after that text, unlike in "wolves--5" or "3–5".
fn can_begin_number(take before: Str, mark: Char) -> Bool {
  previous = before.next_back() else return true
  if not is_ambiguous_quote(previous) { return previous.is_space() or is_opening(previous) }

  // It closes after a word or a sentence. But the space may just be missing, as in said"-5".
  outside = before.next_back() else ' '
  is_closing = is_word_char(outside) or outside is '.' | '!' | '?' | '…' | ')'
  not is_closing or (previous == '"' and mark is '-' | '−' | '+')
}

fn is_sign(char: Char) -> Bool { char is '-' | '−' | '–' | '‐' | '‑' | '‒' | '+' | '±' }

fn is_currency(char: Char) -> Bool { unicode.category(char) is :currency_symbol }

pub fn is_bracket_or_quote(char: Char) -> Bool {
  is_opening(char)
    or is_ambiguous_quote(char)
    or char == '>'
    or unicode.category(char) is :close_punctuation
}

fn is_opening(char: Char) -> Bool {
  char == '<' or unicode.category(char) is :open_punctuation | :initial_punctuation
}

// Even » and ” open a quotation in some languages.
fn is_ambiguous_quote(char: Char) -> Bool {
  char is '"' | '\'' | '`' or unicode.category(char) is :final_punctuation
}

// The word in lower case, without a possessive ending.
fn spelling(word: Str) -> Text {
  unicode.nfc(unicode.lower(word)).replace("’", "'").trim_suffix("'s")
}

pub data Word {
  span: Span,
  key: Text,       // What its spellings have in common, so that "Horses" and "horse's" are one.
  is_image: Bool,  // False for a common word or a number.
}

pub fn Word.spelling_in(self, text: Str) -> Text { spelling(text[@span.start..@span.end]) }

pub fn read(text: Str) -> List<Word> {
  claim result.map(word => word.span) == split(text)
  claim every word in result {
    text.slice(word.span.start, word.span.end) is some(written)
      and classify(written) == (word.key, word.is_image)
  }

  split(text).map(span => {
    (key, is_image) = classify(text[span.start..span.end])
    Word { span, key, is_image }
  })
}

// The word's key, and whether it's an image.
fn classify(word: Str) -> (Text, Bool) {
  plain = spelling(word)
  if common_words.has(plain) { return (plain, false) }  // "Does" isn't the plural of "doe".
  key = plurals.singular(plain)
  can_be_image = plain.char_count() >= 2
    and not is_contraction(plain)
    and plain.chars.any(char => unicode.is_letter(char))
    and not common_words.has(key)
  (key, can_be_image)
}

const common_list: Str = embed "common_words.txt"
const title_list = "mr mrs ms dr st"
const common_words: Set<Text> = word_sets.of("{common_list} {title_list}")
const titles: Set<Text> = word_sets.of(title_list)

// Whether a full stop after this word is part of it, as in "Dr. Jones" or "the ex-Mrs. Jones".
pub fn is_title(word: Str) -> Bool { titles.has((word.cut_last('-').1 else word).lower_ascii()) }

fn is_contraction(word: Str) -> Bool {
  word.cut_last('\'').1 is some("t" | "m" | "d" | "ll" | "re" | "ve")
}
