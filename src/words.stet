// Splits an entry into words, and decides which of them are images that could become landmarks.
// A word's key depends on that word alone, so no entry can change how another one is read.
import unicode

// A word, as the bytes from `start` up to `end` of its text.
pub data Span { start: Size, end: Size }

// An apostrophe or a hyphen between letters is part of the word, as in "merry-go-round". So is a
// number's sign, since a quotation mustn't turn -5 into 5.
pub fn split(text: Str) -> List<Span> {
  claim are_apart(result, text.size)

  var spans = List<Span>()
  for (at, char) in unicode.char_indices(text) {
    end = at + char.utf8_size()
    if not is_word_char(char) and not is_number_sign(text[..at], char, text[end..]) { continue }
    if edit spans.last() is some(word) and text[word.end..at] is "" | "'" | "’" | "-" {
      word.end = end
    } else {
      spans.push(Span { start: at, end })
    }
  }

  spans
}

// No word is empty, and they're in order, with something between each and the next.
pub spec fn are_apart(spans: [Span], size: Int) -> Bool {
  every j, span in spans {
    span.start < span.end <= size and every i in 0..j { spans[i].end < span.start }
  }
}

fn is_word_char(char: Char) -> Bool {
  unicode.is_letter(char)
    or unicode.is_digit(char)
    or unicode.category(char) is :nonspacing_mark | :spacing_mark
}

// Such as those of -$5, 50% and 30°, but not the dashes of "wolves--5 of them".
fn is_number_sign(take before: Str, char: Char, take after: Str) -> Bool {
  (previous, next) = (before.next_back() else ' ', after.next_char() else ' ')
  if unicode.is_digit(previous) {
    return (char is '%' | '°' or is_currency(char)) and not is_word_char(next) and next != '-'
  }

  if is_currency(char) { return unicode.is_digit(next) and not is_word_char(previous) }
  first_digit = if is_currency(next) { after.next_char() else ' ' } else { next }
  char is '-' | '−' | '+'
    and unicode.is_digit(first_digit)
    and (previous.is_space() or previous is '(' | '"' | '“')
}

fn is_currency(char: Char) -> Bool { unicode.category(char) is :currency_symbol }

pub fn is_bracket_or_quote(char: Char) -> Bool {
  char is '"' | '\'' | '`' | '<' | '>'
    or unicode.category(char) is :open_punctuation | :close_punctuation | :initial_punctuation
      | :final_punctuation
}

// The word in lower case, without a possessive ending.
fn spelling(word: Str) -> Text {
  unicode.nfc(unicode.lower(word)).replace("’", "'").trim_suffix("'s")
}

pub data Word {
  span: Span,
  key: Text,       // What its spellings have in common, so that "Horses" and "horse's" are one.
  is_image: Bool,  // False for a common word or a number.
}

pub fn Word.spelling_in(self, text: Str) -> Text { spelling(text[@span.start..@span.end]) }

pub fn read(text: Str) -> List<Word> {
  claim result.map(word => word.span) == split(text)
  claim every word in result {
    text.slice(word.span.start, word.span.end) is some(written)
      and classify(written) == (word.key, word.is_image)
  }

  split(text).map(span => {
    (key, is_image) = classify(text[span.start..span.end])
    Word { span, key, is_image }
  })
}

// The word's key, and whether it's an image.
fn classify(word: Str) -> (Text, Bool) {
  plain = spelling(word)
  if common_words.has(plain) { return (plain, false) }  // "Does" isn't the plural of "doe".
  key = singular(plain)
  can_be_image = plain.char_count() >= 2
    and not is_contraction(plain)
    and plain.chars.any(char => unicode.is_letter(char))
    and not common_words.has(key)
  (key, can_be_image)
}

const common_list: Str = embed "common_words.txt"
const title_list = "mr mrs ms dr st"
const common_words: Set<Text> = word_set("{common_list} {title_list}")
const titles: Set<Text> = word_set(title_list)

// Whether a full stop after this word is part of it, as in "Dr. Jones" or "the ex-Mrs. Jones".
pub fn is_title(word: Str) -> Bool { titles.has((word.cut_last('-').1 else word).lower_ascii()) }

pub fn word_set(list: Str) -> Set<Text> {
  var set = Set<Text>()
  for word in list.words() { set.add(word) }
  set
}

fn is_contraction(word: Str) -> Bool {
  word.cut_last('\'').1 is some("t" | "m" | "d" | "ll" | "re" | "ve")
}

// These look like plurals, but dropping the ending would make them another word.
const not_plurals: Set<Text> = word_set(
  "news glasses woods shorts clothes lens mars paris james texas canvas atlas christmas chaos "
    + "species series goods"
)

fn singular(word: Str) -> Text {
  if irregular_singular(word) is some(known) { return known }
  if word.size < 4 or not_plurals.has(word) { return word }
  if ["ss", "us", "sis"].any(ending => word.ends_with(ending)) { return word }
  if ["sses", "shes", "ches", "xes"].any(ending => word.ends_with(ending)) {
    return word.trim_suffix("es")
  }

  if word.size > 4 and word.strip_suffix("ies") is some(stem) { return "{stem}y" }
  word.trim_suffix("s")
}

table irregular_singular(word: Str) -> Str? {
  "children"   => "child"
  "men"        => "man"
  "women"      => "woman"
  "teeth"      => "tooth"
  "feet"       => "foot"
  "mice"       => "mouse"
  "geese"      => "goose"
  "wolves"     => "wolf"
  "knives"     => "knife"
  "shelves"    => "shelf"
  "leaves"     => "leaf"
  "buses"      => "bus"
  "axes"       => "axe"
  "movies"     => "movie"
  "cookies"    => "cookie"
  "zombies"    => "zombie"
  "headaches"  => "headache"
  "avalanches" => "avalanche"
  "potatoes"   => "potato"
  "tomatoes"   => "tomato"
  "volcanoes"  => "volcano"
  "echoes"     => "echo"
  else         => none
}
