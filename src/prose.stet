// Small helpers for writing English on a terminal.
import printf
import time { Date }
import unicode
import unicode/wrapping

pub const page_width = 78

pub fn date(day: Date) -> Text { "{day.day} {time.month_names[day.month - 1]} {day.year}" }

// Breaks text into lines at its spaces. The journal keeps whatever was typed, so control characters
// are replaced here, on their way to the terminal.
pub fn wrap(text: Str, indent: Str = "") -> List<Text> {
  width = F64(page_width - indent.size)
  rows =
    wrapping.at_spaces(text.replace("\t", " "), width, word => F64(unicode.display_width(word)))
  rows.map(row => "{indent}{printf.replace_control_chars(row)}")
}

expect wrap("one\ttwo\n\u{1b}[2J", "  ") == ["  one two", "  \u{fffd}[2J"]
expect wrap("{"x".repeat(76)} a b") == ["{"x".repeat(76)} a", "b"]

// Sets the writer's own text apart from the program's.
pub fn with_margin(text: Str) -> List<Text> { wrap(text, indent: "  | ") }

pub fn paragraphs(texts: [Text]) -> List<Text> { wrap(texts.join("\n\n")) }

pub fn capitalized(word: Str) -> Text {
  var text = ""
  for char in word.chars {
    text.push_char(if text.is_empty() { unicode.title_char(char) } else { char })
  }

  text
}

expect capitalized("éclair") == "Éclair"

pub fn dreams(count: Int) -> Text { count.with_noun("dream", "dreams") }

// Names the first few, and counts the rest.
pub fn series(names: [Text], most: Size = 6) -> Text {
  if names.size > most + 1 {
    return "{names[..most].join(", ")} and {names.size - most} others"
  }

  if names.size < 2 { return names.join("") }
  "{names[..names.size - 1].join(", ")} and {names[names.size - 1]}"
}

expect series(["a"]) == "a" and series(["a", "b", "c"], most: 2) == "a, b and c"
expect series(["a", "b", "c", "d"], most: 2) == "a, b and 2 others"
