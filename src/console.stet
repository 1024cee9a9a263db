// Reads and prints whole lines.
import io
import ./dates
import ./keys
import ./prose

pub fn say(text: Str) { print(prose.wrap(text)) }

pub fn print(lines: [Text]) {
  for line in lines { Console.print(line) }
}

// A line that isn't UTF-8 is garbled. Its words are left out, but its date still counts.
pub data Line { text: Text, is_garbled: Bool = false }

pub type Input { reader: io.Reader, pub readonly unread: Line? = none }

pub fn Input.new() -> Input { Input { reader: io.stdin() } }

// Returns none at the end of the input. A garbled line is skipped, unless it looks dated.
pub fn Input.read_line(edit self) -> Line? {
  if @unread.take() is some(line) { return line }
  loop {
    bytes = try @reader.read_line()
    typed = bytes.utf8_lossy()
    text = keys.without_codes(typed)
    if text != typed {
      say("Key codes were left out of that line, so it was taken as:")
      print(prose.with_margin(text))
    }

    if bytes.utf8() is not none { return Line { text } }
    say("That line isn't UTF-8, so it was left out. Please type it again:")
    print(prose.with_margin(text))
    if dates.looks_dated(text) { return Line { text, is_garbled: true } }
  }
}

// Makes this the next line that's read.
pub fn Input.put_back(edit self, take line: Line) { @unread = line }
