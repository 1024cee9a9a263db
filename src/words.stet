// Splits an entry into words, and decides which of them are images that could become landmarks.
// A word's key depends on that word alone, so no entry can change how another one is read.
import unicode
import ./characters { is_word_char }
import ./numbers
import ./plurals
import ./word_sets

// A word, as the bytes from `start` up to `end` of its text.
pub data Span { start: Size, end: Size }

// An apostrophe or a hyphen between letters is part of the word, as in "merry-go-round". So are a
// number's sign, currency and leading point, since a quotation mustn't turn -5 or .5 into 5.
pub fn split(text: Str) -> List<Span> {
  claim are_apart(result, text.size)

  var spans = List<Span>()

  // A number's prefix is judged whole, at its first mark, so the marks up to here are in the word.
  var prefix_end = 0
  for (at, char) in unicode.char_indices(text) {
    end = at + char.utf8_size()
    if at >= prefix_end and not is_word_char(char) {
      if numbers.prefix_size(text, at) is some(size) {
        prefix_end = at + size
      } else if not numbers.is_unit(text[..at], char, text[end..]) {
        continue
      }
    }

    if edit spans.last() is some(word) and text[word.end..at] is "" | "'" | "’" | "-" {
      word.end = end
    } else {
      spans.push(Span { start: at, end })
    }
  }

  spans
}

// No word is empty, and they're in order, with something between each and the next.
pub spec fn are_apart(spans: [Span], size: Int) -> Bool {
  every j, span in spans {
    span.start < span.end <= size and every i in 0..j { spans[i].end < span.start }
  }
}

// The word in lower case, without a possessive ending.
fn spelling(word: Str) -> Text {
  unicode.nfc(unicode.lower(word)).replace("’", "'").trim_suffix("'s")
}

pub data Word {
  span: Span,
  key: Text,       // What its spellings have in common, so that "Horses" and "horse's" are one.
  is_image: Bool,  // False for a common word or a number.
}

pub fn Word.spelling_in(self, text: Str) -> Text { spelling(text[@span.start..@span.end]) }

pub fn read(text: Str) -> List<Word> {
  claim result.map(word => word.span) == split(text)
  claim every word in result {
    text.slice(word.span.start, word.span.end) is some(written)
      and classify(written) == (word.key, word.is_image)
  }

  split(text).map(span => {
    (key, is_image) = classify(text[span.start..span.end])
    Word { span, key, is_image }
  })
}

// The word's key, and whether it's an image.
fn classify(word: Str) -> (Text, Bool) {
  plain = spelling(word)
  if common_words.has(plain) { return (plain, false) }  // "Does" isn't the plural of "doe".
  key = plurals.singular(plain)
  can_be_image = plain.char_count() >= 2
    and not is_contraction(plain)
    and plain.chars.any(char => unicode.is_letter(char))
    and not common_words.has(key)
  (key, can_be_image)
}

const common_list: Str = embed "common_words.txt"
const title_list = "mr mrs ms dr st"
const common_words: Set<Text> = word_sets.of("{common_list} {title_list}")
const titles: Set<Text> = word_sets.of(title_list)

// Whether a full stop after this word is part of it, as in "Dr. Jones" or "the ex-Mrs. Jones".
pub fn is_title(word: Str) -> Bool { titles.has((word.cut_last('-').1 else word).lower_ascii()) }

fn is_contraction(word: Str) -> Bool {
  word.cut_last('\'').1 is some("t" | "m" | "d" | "ll" | "re" | "ve")
}
