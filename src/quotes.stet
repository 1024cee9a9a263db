// Quotations. Only this module can make one, and one can only be shown together with its date.
import time { Date }
import ./gaps { Gap, Passage, Pause }
import ./journal { Entry }
import ./lexicon { Lexicon }
import ./prose
import ./words { Span }

pub type Quote { phrase: Text, date: Date, is_cut_before: Bool, is_cut_after: Bool }

pub Quote is Equal

pub Quote is Shown {
  fn text(self) -> Text {
    before = if @is_cut_before { "…" } else { "" }
    after = if @is_cut_after { "…" } else { "" }
    "“{before}{@phrase.replace("\n", " ")}{after}” ({prose.date(@date)})"
  }
}

// The phrase around the first words that count for an image, which the entry has to have.
pub fn about(entry: Entry, lexicon: Lexicon, key: Str) -> Quote {
  // It's an unbroken piece of the entry, byte for byte, and has that entry's date.
  claim entry.text.contains(result.phrase) and result.date == entry.date

  // It begins and ends where words do, and has all of a piece that counts for the image.
  claim any span: Span {
    is_phrase_about(entry.text, lexicon, span, key)
      and result.phrase.bytes == entry.text.bytes[span.start..span.end]
  }

  excerpt = choose_excerpt(entry.text, lexicon, key)
  phrase = entry.text[excerpt.span.start..excerpt.span.end]
  prove appears_at(entry.text.bytes, phrase.bytes, excerpt.span.start)

  Quote {
    phrase,
    date: entry.date,
    is_cut_before: excerpt.is_cut_before,
    is_cut_after: excerpt.is_cut_after,
  }
}

spec fn is_phrase_about(text: Str, lexicon: Lexicon, phrase: Span, key: Str) -> Bool {
  written = words.read(text)
  phrase.start < phrase.end <= text.size
    and (any word in written { word.span.start == phrase.start })
    and (any word in written { word.span.end == phrase.end })
    and any piece in lexicon.pieces(text, written) {
      piece.image == key
        and phrase.start <= written[piece.first].span.start
        and written[piece.last].span.end <= phrase.end
    }
}

// A side is cut if the phrase stops there in the middle of a clause.
data Excerpt { span: Span, is_cut_before: Bool, is_cut_after: Bool }

const min_phrase_words = 5
const max_words_each_side = 9

// Takes the words between the nearest pauses, and goes past weak ones while that's too few.
fn choose_excerpt(text: Str, lexicon: Lexicon, key: Str) -> Excerpt {
  claim is_phrase_about(text, lexicon, result.span, key)

  written = words.read(text)
  passage = Passage { text, spans: written.map(word => word.span) }
  pieces = lexicon.pieces(text, written)
  center = pieces.first_where(piece => piece.image == key) else panic("the entry has the image")

  var first = center.first, last = center.last
  for limit in [Pause.conjunction, Pause.clause, Pause.sentence] {
    if last - first + 1 >= min_phrase_words { break }
    while goes_past(passage.gap_before(first), limit, center.first - first) { first -= 1 }
    while goes_past(passage.gap_before(last + 1), limit, last - center.last) { last += 1 }
  }

  prove 0 <= first <= center.first <= center.last <= last < passage.spans.size

  // A joining word at the front is dropped, and that alone isn't a cut. So the clause is cut if it
  // began before that word, or if a bracket or the like comes after it, as in "and (the heron".
  start = if first < center.first and passage.is_joiner(first) { first + 1 } else { first }
  Excerpt {
    span: Span { start: passage.spans[start].start, end: passage.spans[last].end },
    is_cut_before: passage.gap_before(first).is_mid_clause()
      or passage.gap_before(start).is_interruption,
    is_cut_after: passage.gap_before(last + 1).is_mid_clause(),
  }
}

// Whether a side that has taken this many words goes on past the gap.
fn goes_past(gap: Gap, limit: Pause, words_taken: Int) -> Bool {
  Int(gap.pause) < Int(limit) and (words_taken < max_words_each_side or gap.is_inside_number)
}
