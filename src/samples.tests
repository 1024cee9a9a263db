// Journals for tests. The generated ones use few words, so that dreams often overlap.
import time { Date }
import ./journal { Entry }

pub const today = Date { year: 2027, month: 1, day: 6 }

pub fn days_ago(days: Int) -> Date { today.plus_days(-days) else panic("the date is in range") }

// Numbers the dreams in order. Each is its age in days, and its text.
pub fn entries(dreams: [(Int, Str)]) -> List<Entry> {
  List.filled_by(dreams.size, at => Entry {
    number: at + 1,
    date: days_ago(dreams[at].0),
    text: dreams[at].1,
  })
}

pub type Image = heron | piano | ladder | moon | attic | snow | uncle
pub type Age = Int where 0 <= it <= 45
pub data Sketch { age: Age, first: Image, rest: List<Image> }

pub fn Sketch.has(self, image: Image) -> Bool { @first == image or @rest.first_items(3).has(image) }

pub fn Sketch.text(self) -> Text {
  var text = "There was the {@first.name}"
  for image in @rest.first_items(3) { text.add(", and some {image.name}s behind it") }
  "{text}."
}

pub fn sketched(sketches: [Sketch]) -> List<Entry> {
  List.filled_by(sketches.size, at => Entry {
    number: at + 1,
    date: days_ago(sketches[at].age),
    text: sketches[at].text(),
  })
}

// The rest is a plain model of the town, for checking what's printed. It calls none of the program.

pub fn is_landmark(sketches: [Sketch], image: Image) -> Bool {
  sketches.count(sketch => sketch.has(image)) >= 2
}

pub fn landmarks(sketches: [Sketch]) -> List<Image> {
  Image.all.filter(image => is_landmark(sketches, image))
}

// The dreams that two different images share.
pub fn shared_by(sketches: [Sketch], a: Image, b: Image) -> List<Sketch> {
  sketches.filter(sketch => a != b and sketch.has(a) and sketch.has(b))
}

pub fn has_drifted(sketches: [Sketch], a: Image, b: Image) -> Bool {
  if a == b or [a, b].any(image => sketches.count(sketch => sketch.has(image)) < 2) { return false }
  either = sketches.filter(sketch => sketch.has(a) or sketch.has(b))
  both = sketches.filter(sketch => sketch.has(a) and sketch.has(b))
  new_both = both.count(sketch => sketch.age <= 13)
  new_either = either.count(sketch => sketch.age <= 13)
  old_both = both.size - new_both
  old_either = either.size - new_either
  new_both > 0 and (old_both == 0 or new_both * old_either > old_both * new_either)
}

// The image that a printed name such as "Herons" means.
pub fn named(name: Str) -> Image {
  Image.from_name(name.lower_ascii().trim_suffix("s")) else panic("{name} isn't an image")
}

pub fn printed_date(age: Age) -> Text {
  match age {
    0..=5 => "{6 - age} January 2027"
    6..=36 => "{37 - age} December 2026"
    else => "{67 - age} November 2026"
  }
}

pub fn printed_count(dreams: Int) -> Text {
  if dreams == 1 { "1 dream" } else { "{dreams} dreams" }
}
