// Corrects a mistyped word in an entry's text.
part proofs/fixes

import ./terms { Term }
import ./words { Span }

// In the entry with this number, each `wrong` is to become `right`.
pub data Fix { number: Int, wrong: Text, right: Term }

// Where the wrong word stands whole, and spelled just so.
pub fn Fix.places_in(self, text: Str) -> List<Span> {
  claim result == words.split(text).filter(span => text.bytes[span.start..span.end] == @wrong.bytes)
  claim words.are_apart(result, text.size)

  words.split(text).filter(span => text[span.start..span.end] == @wrong)
}

pub fn Fix.applied_to(self, text: Str) -> Text {
  // The old text and the new differ only in what stands at those places.
  spec rest = around(text, @places_in(text))
  claim text == rest.join(@wrong) and result == rest.join(@right)

  places = @places_in(text)
  kept = around(text, places)
  proof rejoins(text, places, kept, @wrong, places.size)
  kept.join(@right)
}

// The text before, between and after these places.
fn around(text: Str, places: [Span]) -> List<Text> {
  claim is_around(text, places, result)

  var rest = List<Text>(), done: Size = 0
  for place in places {
    rest.push(text[done..place.start])
    done = place.end
  }

  rest.push(text[done..])
  rest
}

spec fn is_around(text: Str, places: [Span], rest: [Text]) -> Bool {
  rest.size == places.size + 1 and every at, piece in rest {
    start = if at == 0 { 0 } else { places[at - 1].end }
    end = if at == places.size { text.size } else { places[at].start }
    text.slice(start, end) == piece
  }
}

pub type FixRefusal =
  | no_entry(number: Text)
  | no_word(number: Int, word: Text)
  | same_text
  | has_mark(bare_word: Text)

pub FixRefusal is Shown {
  fn text(self) -> Text {
    match self {
      :no_entry(number) => "There's no entry {number}"
      :no_word(number, word) => "The word {word} isn't in entry {number}, spelled just that way"
      :same_text => "The text would stay the same"
      :has_mark(word) => "Marks stay where they are, and {word} has to be typed without its mark"
    }
  }
}
