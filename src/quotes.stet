// Quotations. Only this module can make one, and one can only be shown together with its date.
import time { Date }
import unicode
import ./journal { Entry }
import ./lexicon { Lexicon }
import ./prose
import ./words { Span }

pub type Quote { phrase: Text, date: Date, is_cut_before: Bool, is_cut_after: Bool }

pub Quote is Equal

pub Quote is Shown {
  fn text(self) -> Text {
    before = if @is_cut_before { "…" } else { "" }
    after = if @is_cut_after { "…" } else { "" }
    "“{before}{@phrase.replace("\n", " ")}{after}” ({prose.date(@date)})"
  }
}

// The phrase around the first words that count for an image, which the entry has to have.
pub fn about(entry: Entry, lexicon: Lexicon, key: Str) -> Quote {
  // It's an unbroken piece of the entry, byte for byte, and has that entry's date.
  claim entry.text.contains(result.phrase) and result.date == entry.date

  // It begins and ends where words do, and has all of a piece that counts for the image.
  claim any span: Span {
    is_phrase_about(entry.text, lexicon, span, key)
      and result.phrase.bytes == entry.text.bytes[span.start..span.end]
  }

  excerpt = choose_excerpt(entry.text, lexicon, key)
  phrase = entry.text[excerpt.span.start..excerpt.span.end]
  prove appears_at(entry.text.bytes, phrase.bytes, excerpt.span.start)

  Quote {
    phrase,
    date: entry.date,
    is_cut_before: excerpt.is_cut_before,
    is_cut_after: excerpt.is_cut_after,
  }
}

spec fn is_phrase_about(text: Str, lexicon: Lexicon, phrase: Span, key: Str) -> Bool {
  written = words.read(text)
  phrase.start < phrase.end <= text.size
    and (any word in written { word.span.start == phrase.start })
    and (any word in written { word.span.end == phrase.end })
    and any piece in lexicon.pieces(text, written) {
      piece.image == key
        and phrase.start <= written[piece.first].span.start
        and written[piece.last].span.end <= phrase.end
    }
}

// A side is cut if the phrase stops there in the middle of a clause.
data Excerpt { span: Span, is_cut_before: Bool, is_cut_after: Bool }

// How strongly two neighboring words are separated, weakest first.
type Pause = slight | conjunction | clause | sentence

const min_phrase_words = 5
const max_words_each_side = 9

// Takes the words between the nearest pauses, and goes past weak ones while that's too few.
fn choose_excerpt(text: Str, lexicon: Lexicon, key: Str) -> Excerpt {
  claim is_phrase_about(text, lexicon, result.span, key)

  written = words.read(text)
  spans = written.map(word => word.span)
  pieces = lexicon.pieces(text, written)
  center = pieces.first_where(piece => piece.image == key) else panic("the entry has the image")

  var first = center.first, last = center.last
  for limit in [Pause.conjunction, Pause.clause, Pause.sentence] {
    if last - first + 1 >= min_phrase_words { break }
    while (center.first - first < max_words_each_side or is_inside_number(text, spans, first))
        and Int(pause_before(text, spans, first)) < Int(limit) {
      first -= 1
    }

    while (last - center.last < max_words_each_side or is_inside_number(text, spans, last + 1))
        and Int(pause_before(text, spans, last + 1)) < Int(limit) {
      last += 1
    }
  }

  prove 0 <= first <= center.first <= center.last <= last < spans.size

  start = if first < center.first and is_joiner(text, spans[first]) { first + 1 } else { first }
  Excerpt {
    span: Span { start: spans[start].start, end: spans[last].end },
    is_cut_before: is_cut_before(text, spans, first) or is_interrupted_before(text, spans, start),
    is_cut_after: is_cut_before(text, spans, last + 1),
  }
}

// -3.5 and 1,000 are two words each, but either word alone would be another number.
fn is_inside_number(text: Str, spans: [Span], at: Int) -> Bool {
  if at == 0 or at == spans.size { return false }
  var before = text[..spans[at - 1].end], after = text[spans[at].start..]
  gap_before(text, spans, at) is "." | "," | ":"
    and unicode.is_digit(before.next_back() else ' ')
    and unicode.is_digit(after.next_char() else ' ')
}

fn is_cut_before(text: Str, spans: [Span], at: Int) -> Bool {
  pause_before(text, spans, at) is :slight or is_interrupted_before(text, spans, at)
}

// Whether a line break, a bracket or a quotation mark comes there, and nothing that ends a clause.
fn is_interrupted_before(text: Str, spans: [Span], at: Int) -> Bool {
  if at == 0 or at == spans.size { return false }
  gap = gap_before(text, spans, at)
  gap.chars.any(char => char == '\n' or words.is_bracket_or_quote(char))
    and not gap.chars.any(char => can_end_clause(char))
}

fn can_end_clause(char: Char) -> Bool {
  unicode.category(char) is :dash_punctuation | :other_punctuation
    and char is not '"' | '\'' | '*' | '&' | '/' | '\\' | '#' | '@' | '%'
}

// A joining word that comes early in a clause is seldom a pause, as in "My brother and I ran".
fn pause_before(text: Str, spans: [Span], at: Int) -> Pause {
  pause = punctuation_before(text, spans, at)
  if pause is not :slight or at < 3 or not is_joiner(text, spans[at]) { return pause }
  if is_after_title(text, spans, at) { return :slight }  // As in "Mr. and Mrs. Jones".
  is_early = [at - 2, at - 1].any(before => punctuation_before(text, spans, before) is not :slight)
  if is_early { :slight } else { :conjunction }
}

fn punctuation_before(text: Str, spans: [Span], at: Int) -> Pause {
  if at == 0 or at == spans.size { return :sentence }
  gap = gap_before(text, spans, at)

  // Stopping at the writer's own quotation marks keeps them from being confused with ours.
  if gap.chars.any(char => char is '\n' | '"' | '“' | '”') { return :sentence }
  if gap is "." | "," | ":" { return :slight }  // As in 3.5 or 10:30.
  if gap.chars.any(char => char is '.' | '!' | '?' | '…' | '(' | ')') { return :sentence }
  if gap.chars.any(char => char is ',' | ';' | ':' | '—' | '–' | '-') { return :clause }
  :slight
}

// What's between a word and the one before it, apart from a full stop that ends no sentence.
fn gap_before(text: Str, spans: [Span], at: Int) -> Str {
  gap = text[spans[at - 1].end..spans[at].start]
  starts_lower = text[spans[at].start..].chars.first() is some(char) and unicode.is_lower(char)
  goes_on = is_after_title(text, spans, at)
    or (starts_lower and ends_in_dotted_letters(text[..spans[at - 1].end]))
  if goes_on { gap.trim_prefix(".") } else { gap }
}

fn is_after_title(text: Str, spans: [Span], at: Int) -> Bool {
  previous = spans[at - 1]
  text[previous.end..].starts_with(".") and words.is_title(text[previous.start..previous.end])
}

// Such as "U.S" or "3a.m", but not "Ph.D".
fn ends_in_dotted_letters(text: Str) -> Bool {
  (rest, last) = unicode.split_suffix_where(text, unicode.is_letter)
  earlier = rest.strip_suffix(".") else return false
  last.char_count() == 1
    and unicode.split_suffix_where(earlier, unicode.is_letter).1.char_count() == 1
}

fn is_joiner(text: Str, word: Span) -> Bool {
  text[word.start..word.end].lower_ascii() is "and" | "but" | "then" | "while" | "because"
}
