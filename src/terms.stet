// Terms, which are what rulings are about, and where they occur.
import ./prose
import ./words { Span, Word }

pub const max_words = 4

// One to four words, as they were typed.
pub type Term = Text where is_term(it)

pub fn is_term(text: Str) -> Bool {
  spans = words.split(text)
  1 <= spans.size <= max_words
    and spans[0].start == 0
    and gap_after(text, spans[spans.size - 1], text.size).is_empty()
    and every at in 1..spans.size { are_neighbors(text, spans[at - 1], spans[at]) }
}

// What a term's spellings have in common. For one word, it's that word's key.
pub fn key(term: Str) -> Text { key_of(words.read(term)) }

fn key_of(run: [Word]) -> Text { run.map(word => word.key[..]).join(" ") }

// The key of the term that these words of the text make. Returns none if something parts them.
pub fn key_in(text: Str, run: [Word]) -> Text? {
  for at in 1..run.size {
    if not are_neighbors(text, run[at - 1].span, run[at].span) { return none }
  }

  key_of(run)
}

// The key of every term that occurs in the text.
pub fn all_in(text: Str) -> Set<Text> {
  written = words.read(text)
  var keys = Set<Text>()
  for first in 0..written.size {
    for last in first..min(first + max_words, written.size) {
      keys.add(key_in(text, written[first..last + 1]) else break)
    }
  }

  keys
}

fn are_neighbors(text: Str, word: Span, next: Span) -> Bool {
  gap = gap_after(text, word, next.start)
  gap.chars.all(char => char.is_space()) and gap.count("\n") <= 1
}

// What follows a word, apart from the full stop of "Dr." or the apostrophe of "parents'".
fn gap_after(text: Str, word: Span, end: Size) -> Str {
  (written, gap) = (text[word.start..word.end], text[word.end..end])
  if gap.strip_prefix(".") is some(rest) and words.is_title(written) { return rest }
  if not written.ends_with("s") and not written.ends_with("S") { return gap }
  gap.strip_prefix("'") else gap.strip_prefix("’") else gap
}

pub fn capitalized(term: Str) -> Text {
  var name = "", done = 0
  for span in words.split(term) {
    name.add("{term[done..span.start]}{prose.capitalized(term[span.start..span.end])}")
    done = span.end
  }

  name + term[done..]
}
