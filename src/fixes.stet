// Corrects a mistyped word in an entry's text.
import ./terms { Term }
import ./words { Span }

// In the entry with this number, each `wrong` is to become `right`.
pub data Fix { number: Int, wrong: Text, right: Term }

// Where the wrong word stands whole, and spelled just so.
pub fn Fix.places_in(self, text: Str) -> List<Span> {
  words.split(text).filter(span => text[span.start..span.end] == @wrong)
}

pub fn Fix.applied_to(self, text: Str) -> Text { around(text, @places_in(text)).join(@right) }

// The text before, between and after these places.
fn around(text: Str, places: [Span]) -> List<Text> {
  var rest = List<Text>(), done: Size = 0
  for place in places {
    rest.push(text[done..place.start])
    done = place.end
  }

  rest.push(text[done..])
  rest
}

pub type FixRefusal =
  | no_entry(number: Text)
  | no_word(number: Int, word: Text)
  | same_text
  | has_mark(bare_word: Text)

pub FixRefusal is Shown {
  fn text(self) -> Text {
    match self {
      :no_entry(number) => "There's no entry {number}"
      :no_word(number, word) => "The word {word} isn't in entry {number}, spelled just that way"
      :same_text => "The text would stay the same"
      :has_mark(word) => "Marks stay where they are, and {word} has to be typed without its mark"
    }
  }
}
