// Works out what a typed line means. Commands and dreams are typed in the same place, so a line is
// a command only if all of it fits one.
import time { Date }
import unicode
import ./dates
import ./fixes { Fix, FixRefusal }
import ./layout { Direction }
import ./rulings { Ruling }
import ./swimmer { Move }
import ./terms { Term }
import ./view { View }
import ./words

pub type Command =
  | nothing
  | help
  | list_entries
  | read_entry(Int)
  | delete_entry(Int)
  | fix(Fix)
  | impossible_fix(FixRefusal)
  | rule(Ruling)
  | restore(Term)
  | list_rulings
  | move(Move)
  | leave
  | answer(Answer)
  | dated_dream(Date, Text)
  | misdated_dream(Text)
  | sentence(Text)
  | unknown(Text)

// What's to become of the oldest held dream. The date is none if it was mistyped.
pub type Answer = keep(Date?) | append | cancel

pub fn parse(line: Str, view: View) -> Command {
  text = unicode.trim(line)
  if dates.read(text, view.today) is some((date, rest)) { return :dated_dream(date, rest) }
  if parse_answer(text, view.today) is some(answer) { return :answer(answer) }
  if dates.looks_dated(text) { return :misdated_dream(text) }
  if parse_ruling(text) is some(command) { return command }
  if parse_fix(text) is some(command) { return command }
  parse_command(text, view)
    else if is_sentence(text, view) { :sentence(text) } else { :unknown(text) }
}

// A shorter line is more likely a mistyped command, unless it ends as a sentence does.
const min_sentence_words = 3

fn is_sentence(text: Str, view: View) -> Bool {
  unmarked = without_end_marks(text)

  // A landmark's name is a command too, so "Heron." is like "Swim."
  if unicode.words(unmarked).size < min_sentence_words and view.find(unmarked) is not none {
    return false
  }

  unicode.words(text).size >= min_sentence_words
    or (unmarked != text
      and parse_command(unmarked, view) is none
      and parse_answer(unmarked, view.today) is none)
}

fn without_end_marks(text: Str) -> Str {
  var rest = text, end = text.size
  while rest.next_back() is some(char) and (char is '.' | '!' | '?' | '…' or char.is_space()) {
    end -= char.utf8_size()
  }

  text[..end]
}

// "Keep running" and "Keep the sun." may begin dreams, so keep needs something like a date.
fn parse_answer(text: Str, today: Date) -> Answer? {
  if without_end_marks(text) != text { return none }
  lower = unicode.lower(text)
  typed = unicode.words(lower)
  match typed {
    ["append"] => :append
    ["cancel"] => :cancel
    ["keep", word] if dates.parse(word, today) is some(date) => :keep(date)
    ["keep", ..] if dates.looks_like_one(typed[1..].join(" ")) => :keep(none)
    else => none
  }
}

// This is apart from `parse_command`, so that "Name tags." is a sentence, unlike "Swim north."
fn parse_ruling(text: Str) -> Command? {
  typed = unicode.words(text)
  verb = (try typed.first()).lower_ascii()
  rest = typed[1..]
  match verb {
    "name" => :rule(:name(try parse_term(rest)))
    "banish" => :rule(:banish(try parse_term(rest)))
    "join" => {
      to = try rest.find_where(word => word.equals_no_case_ascii("to"))
      :rule(:join(try parse_term(rest[..to]), try parse_term(rest[to + 1..])))
    }
    "restore" => :restore(try parse_term(rest))
    "rulings" if rest.is_empty() => :list_rulings
    else => none
  }
}

// A line that has the form of a fix never begins a dream, even if no journal could allow it.
fn parse_fix(text: Str) -> Command? {
  typed = unicode.words(text)
  [verb, entry, wrong, to, ..] = typed else return none
  if not verb.equals_no_case_ascii("fix") or not to.equals_no_case_ascii("to") { return none }
  digits = entry.trim_prefix("#")
  if digits.is_empty() or not digits.bytes.all(byte => byte.is_digit()) { return none }
  [word] = words.split(try Term.of(wrong)) else return none
  right = try parse_term(typed[4..])

  number = entry_number(entry) else return :impossible_fix(:no_entry(digits))

  // A term of one word may end in a mark, as "Dr." and "parents'" do.
  if word.end < wrong.size { return :impossible_fix(:has_mark(wrong[..word.end])) }
  :fix(Fix { number, wrong, right })
}

fn parse_term(typed: [Str]) -> Term? { Term.of(typed.join(" ")) }

fn parse_command(text: Str, view: View) -> Command? {
  lower = unicode.lower(text)
  typed = unicode.words(lower)
  if parse_move(typed, view) is some(move) { return :move(move) }
  match typed {
    [] => :nothing
    ["help" | "?"] => :help
    ["journal"] => :list_entries
    ["read", word] | ["read", "entry", word] if entry_number(word) is some(number) =>
      :read_entry(number)
    ["delete", word] | ["delete", "entry", word] if entry_number(word) is some(number) =>
      :delete_entry(number)
    ["wake" | "leave" | "quit" | "exit" | "q"] | ["wake", "up"] => :leave
    else => none
  }
}

fn parse_move(typed: [Str], view: View) -> Move? {
  match typed {
    ["swim"] | ["swim", "on"] => :wander
    ["look" | "l"] => :look
    ["streets"] => :streets
    ["map"] => :map
    ["town"] => :directory
    ["land" | "dive"] => :land
    ["more"] => :more
    [word] => :stroke(try parse_direction(word))
    ["swim" | "go", word] if parse_direction(word) is some(direction) => :stroke(direction)
    ["swim" | "go" | "look", ..] => :swim_to(try parse_place(typed, view))
    ["land", ..] => :land_at(try parse_place(typed, view))
    else => none
  }
}

fn parse_direction(word: Str) -> Direction? {
  Direction.all.first_where(direction => word == direction.name or word == direction.short)
}

// The term after a move's verb. Punctuation makes it a sentence, so "Go to the attic." begins a
// dream.
fn parse_place(typed: [Str], view: View) -> Text? {
  rest = typed[1..]
  object = if rest is ["to" | "at" | "on", _, ..] { rest[1..] } else { rest }
  bare = if object is ["the", _, ..] { object[1..] } else { object }

  // Those little words may be part of a landmark's name, as in The End or On Ice.
  for reading in [object, bare, rest] {
    name = reading.join(" ")
    if view.find(name) is not none { return name }
  }

  // Only "swim to" is sure to be a move, since "Look at my hands" may begin a dream.
  if typed is ["swim", "to", ..] { return parse_term(bare) }
  [word] = bare else return none
  if words.split(word) is [span] and span.end - span.start == word.size { word } else { none }
}

fn entry_number(word: Str) -> Int? { word.trim_prefix("#").parse_digits(10) }
