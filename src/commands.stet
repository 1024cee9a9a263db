// Works out what a typed line means. Commands and dreams are typed in the same place, so a line is
// a command only if all of it fits one.
import time { Date }
import unicode
import ./dates
import ./layout { Direction }
import ./rulings { Ruling }
import ./swimmer { Move }
import ./terms { Term }
import ./words

pub type Command =
  | nothing
  | help
  | list_entries
  | read_entry(Int)
  | delete_entry(Int)
  | rule(Ruling)
  | restore(Term)
  | list_rulings
  | move(Move)
  | leave
  | answer(Answer)
  | dated_dream(Date, Text)
  | misdated_dream(Text)
  | sentence(Text)
  | unknown(Text)

// What's to become of the oldest held dream. The date is none if it was mistyped.
pub type Answer = keep(Date?) | append | cancel

pub fn parse(line: Str, today: Date) -> Command {
  text = unicode.trim(line)
  if dates.read(text, today) is some((date, rest)) { return :dated_dream(date, rest) }
  if parse_answer(text, today) is some(answer) { return :answer(answer) }
  if dates.looks_dated(text) { return :misdated_dream(text) }
  if parse_ruling(text) is some(command) { return command }
  parse_command(text) else if is_sentence(text, today) { :sentence(text) } else { :unknown(text) }
}

// A shorter line is more likely a mistyped command, unless it ends as a sentence does.
const min_sentence_words = 3

fn is_sentence(text: Str, today: Date) -> Bool {
  unmarked = without_end_marks(text)
  unicode.words(text).size >= min_sentence_words
    or (unmarked != text
      and parse_command(unmarked) is none
      and parse_answer(unmarked, today) is none)
}

pub fn without_end_marks(text: Str) -> Str {
  var rest = text, end = text.size
  while rest.next_back() is some(char) and (char is '.' | '!' | '?' | '…' or char.is_space()) {
    end -= char.utf8_size()
  }

  text[..end]
}

// "Keep running" and "Keep the sun." may begin dreams, so keep needs something like a date.
fn parse_answer(text: Str, today: Date) -> Answer? {
  if without_end_marks(text) != text { return none }
  lower = unicode.lower(text)
  typed = unicode.words(lower)
  match typed {
    ["append"] => :append
    ["cancel"] => :cancel
    ["keep", word] if dates.parse(word, today) is some(date) => :keep(date)
    ["keep", ..] if dates.looks_like_one(typed[1..].join(" ")) => :keep(none)
    else => none
  }
}

// This is apart from `parse_command`, so that "Name tags." is a sentence, unlike "Swim north."
fn parse_ruling(text: Str) -> Command? {
  typed = unicode.words(text)
  verb = (try typed.first()).lower_ascii()
  rest = typed[1..]
  match verb {
    "name" => :rule(:name(try parse_term(rest)))
    "banish" => :rule(:banish(try parse_term(rest)))
    "join" => {
      to = try rest.find_where(word => word.equals_no_case_ascii("to"))
      :rule(:join(try parse_term(rest[..to]), try parse_term(rest[to + 1..])))
    }
    "restore" => :restore(try parse_term(rest))
    "rulings" if rest.is_empty() => :list_rulings
    else => none
  }
}

fn parse_term(typed: [Str]) -> Term? { Term.of(typed.join(" ")) }

fn parse_command(text: Str) -> Command? {
  lower = unicode.lower(text)
  typed = unicode.words(lower)
  if parse_move(typed) is some(move) { return :move(move) }
  match typed {
    [] => :nothing
    ["help" | "?"] => :help
    ["journal"] => :list_entries
    ["read", word] | ["read", "entry", word] if entry_number(word) is some(number) =>
      :read_entry(number)
    ["delete", word] | ["delete", "entry", word] if entry_number(word) is some(number) =>
      :delete_entry(number)
    ["wake" | "leave" | "quit" | "exit" | "q"] | ["wake", "up"] => :leave
    else => none
  }
}

fn parse_move(typed: [Str]) -> Move? {
  match typed {
    ["swim"] | ["swim", "on"] => :wander
    ["look" | "l"] => :look
    ["streets"] => :streets
    ["map"] => :map
    ["town"] => :directory
    ["land" | "dive"] => :land
    ["more"] => :more
    [word] => :stroke(try parse_direction(word))
    ["swim" | "go", word] if parse_direction(word) is some(direction) => :stroke(direction)
    ["swim" | "go" | "look", ..] => :swim_to(try parse_place(typed[1..]))
    ["land", ..] => :land_at(try parse_place(typed[1..]))
    else => none
  }
}

fn parse_direction(word: Str) -> Direction? {
  Direction.all.first_where(direction => word == direction.name or word == direction.short)
}

// Punctuation makes it a sentence, so "Go to the attic." begins a dream.
fn parse_place(typed: [Str]) -> Text? {
  match typed {
    [word] | ["to" | "at" | "on" | "the", word] | ["to" | "at" | "on", "the", word] => {
      if words.split(word) is [span] and span.end - span.start == word.size { word } else { none }
    }
    else => none
  }
}

fn entry_number(word: Str) -> Int? { word.trim_prefix("#").parse_digits(10) }
