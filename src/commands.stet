// Works out what a typed line means. Commands and dreams are typed in the same place, so a line is
// a command only if all of it fits one.
import time { Date }
import unicode

pub type Command =
  | nothing
  | help
  | list_entries
  | read_entry(Int)
  | leave
  | dated_dream(Date, Text)
  | sentence(Text)
  | unknown(Text)

// A shorter line is more likely a mistyped command than the start of a dream.
const min_sentence_words = 3

pub fn parse(line: Str, today: Date) -> Command {
  text = unicode.trim(line)
  if text.cut(':') is (label, some(rest)) and parse_date(label, today) is some(date) {
    return :dated_dream(date, unicode.trim(rest))
  }

  lower = unicode.lower(text)
  words = unicode.words(lower)
  match words {
    [] => :nothing
    ["help" | "?"] => :help
    ["journal"] => :list_entries
    ["read", word] if entry_number(word) is some(number) => :read_entry(number)
    ["wake" | "leave" | "quit" | "exit" | "q"] | ["wake", "up"] => :leave
    else => if words.size >= min_sentence_words { :sentence(text) } else { :unknown(text) }
  }
}

fn parse_date(label: Str, today: Date) -> Date? {
  match label.trim().lower_ascii() {
    "today" => today
    "yesterday" => today.plus_days(-1)
    else => Date.parse(label.trim())
  }
}

fn entry_number(word: Str) -> Int? { word.trim_prefix("#").parse_digits(10) }
