// Small helpers for writing English on a terminal.
import printf
import time { Date }
import unicode
import unicode/wrapping

pub const page_width = 78

pub fn date(day: Date) -> Text { "{day.day} {time.month_names[day.month - 1]} {day.year}" }

// Breaks text into lines at its spaces. The journal keeps whatever was typed, so control characters
// are replaced here, on their way to the terminal.
pub fn wrap(text: Str, indent: Str = "") -> List<Text> {
  width = F64(page_width - indent.size)
  rows =
    wrapping.at_spaces(text.replace("\t", " "), width, word => F64(unicode.display_width(word)))
  rows.map(row => "{indent}{printf.replace_control_chars(row)}")
}

expect wrap("one\ttwo\n\u{1b}[2J", "  ") == ["  one two", "  \u{fffd}[2J"]
expect wrap("{"x".repeat(76)} a b") == ["{"x".repeat(76)} a", "b"]
