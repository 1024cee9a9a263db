// Works out what a typed line means. Commands and dreams are typed in the same place, so a line is
// a command only if all of it fits one. The rules for where a dream begins and ends come first, and
// then the commands' grammar.
import time { Date }
import unicode
import ./dates
import ./fixes { Fix, FixRefusal }
import ./holding { Draft }
import ./layout { Direction }
import ./rulings { Ruling }
import ./swimmer { Move }
import ./terms { Term }
import ./view { View }
import ./words

pub type Command =
  | nothing
  | help
  | list_entries
  | read_entry(Int)
  | delete_entry(Int)
  | fix(Fix)
  | impossible_fix(FixRefusal)
  | rule(Ruling)
  | restore(Term)
  | list_rulings
  | move(Move)
  | leave
  | answer(Answer)
  | dream(opening: Draft)  // As much of it as its first line has.
  | unknown(Text)

// What's to become of the oldest held dream. The date is none if it was mistyped.
pub type Answer = keep(Date?) | append | cancel

// Where the writer is as a line is typed. It's `after_dream`, in bed or in the air, if only blank
// lines have come since a dream was saved or held.
pub type Context = in_bed | in_the_air | after_dream

// What a line means between dreams. One that's only a landmark's name makes for that landmark.
pub fn interpret(line: Str, view: View, context: Context) -> Command {
  match parse(line, view) {
    :dream(opening) if begins_dream(opening, view, context) => :dream(opening)
    :dream(Draft { text, .. }) | :unknown(text) => if view.find(text) is none {
      :unknown(text)
    } else {
      :move(:swim_to(text))
    }
    command => command
  }
}

fn begins_dream(opening: Draft, view: View, context: Context) -> Bool {
  match opening.heading {
    :dated(_) => true

    // A landmark may be called May 1984, but that line may also be the rest of a dream.
    :mistyped => context is :after_dream or view.find(opening.text) is none
    :undated => context is not :in_the_air and view.find(opening.text) is none
  }
}

// What a line reads as by its form, wherever it's typed.
pub fn parse(line: Str, view: View) -> Command {
  text = unicode.trim(line)
  if dates.read(text, view.today) is some((date, rest)) {
    return :dream(Draft { heading: :dated(date), text: rest })
  }

  if parse_answer(text, view.today) is some(answer) { return :answer(answer) }
  if dates.looks_dated(text) { return :dream(Draft { heading: :mistyped, text }) }
  if parse_ruling(text) is some(command) { return command }
  if parse_fix(text) is some(command) { return command }
  if parse_command(text, view) is some(command) { return command }
  if is_sentence(text, view) { :dream(Draft { heading: :undated, text }) } else { :unknown(text) }
}

// A shorter line is more likely a mistyped command, unless it ends as a sentence does.
const min_sentence_words = 3

fn is_sentence(text: Str, view: View) -> Bool {
  unmarked = without_end_marks(text)

  // A landmark's name is a command too, so "Heron." is like "Swim."
  if unicode.words(unmarked).size < min_sentence_words and view.find(unmarked) is not none {
    return false
  }

  unicode.words(text).size >= min_sentence_words
    or (unmarked != text
      and parse_command(unmarked, view) is none
      and parse_answer(unmarked, view.today) is none)
}

// Whether a dream's first line has a date, and none of its words yet.
pub fn is_date_alone(opening: Draft) -> Bool {
  match opening.heading {
    :dated(_) => opening.text.is_empty()
    :mistyped => dates.is_alone(opening.text)
    :undated => false
  }
}

// `next` ends the dream, and is then taken as a line between dreams.
pub type DreamLine = words(Text) | skipped | end | next | cancel

// What a line means inside a dream, which `awaits_words` while it has only its date.
pub fn interpret_in_dream(line: Str, view: View, awaits_words: Bool) -> DreamLine {
  text = unicode.trim(line)
  if text.is_empty() {
    return if awaits_words { :skipped } else { :end }
  }

  if text.equals_no_case_ascii("cancel") { return :cancel }

  // The blank line is easy to forget, and these are what would be typed after it.
  if text.lower_ascii() is "swim" | "wake" | "quit" or dates.looks_dated(text) { return :next }

  // What passed for a date may have been all of the dream, as "May 1984." can be.
  if awaits_words and parse(text, view) is :answer(_) { :next } else { :words(text) }
}

// `next` means no, and is then taken as a line between dreams.
pub type Reply = yes | no | next

// What a line means in reply to a question, where only a date begins a dream.
pub fn interpret_reply(line: Str) -> Reply {
  if dates.looks_dated(line) { return :next }
  if line.trim().lower_ascii() is "yes" | "y" { :yes } else { :no }
}

fn without_end_marks(text: Str) -> Str {
  var rest = text, end = text.size
  while rest.next_back() is some(char) and (char is '.' | '!' | '?' | '…' or char.is_space()) {
    end -= char.utf8_size()
  }

  text[..end]
}

// "Keep running" and "Keep the sun." may begin dreams, so keep needs something like a date.
fn parse_answer(text: Str, today: Date) -> Answer? {
  if without_end_marks(text) != text { return none }
  lower = unicode.lower(text)
  typed = unicode.words(lower)
  match typed {
    ["append"] => :append
    ["cancel"] => :cancel
    ["keep", word] if dates.parse(word, today) is some(date) => :keep(date)
    ["keep", ..] if dates.looks_like_one(typed[1..].join(" ")) => :keep(none)
    else => none
  }
}

// This is apart from `parse_command`, so that "Name tags." is a sentence, unlike "Swim north."
fn parse_ruling(text: Str) -> Command? {
  typed = unicode.words(text)
  verb = (try typed.first()).lower_ascii()
  rest = typed[1..]
  match verb {
    "name" => :rule(:name(try parse_term(rest)))
    "banish" => :rule(:banish(try parse_term(rest)))
    "join" => {
      to = try rest.find_where(word => word.equals_no_case_ascii("to"))
      :rule(:join(try parse_term(rest[..to]), try parse_term(rest[to + 1..])))
    }
    "restore" => :restore(try parse_term(rest))
    "rulings" if rest.is_empty() => :list_rulings
    else => none
  }
}

// A line that has the form of a fix never begins a dream, even if no journal could allow it.
fn parse_fix(text: Str) -> Command? {
  typed = unicode.words(text)
  [verb, entry, wrong, to, ..] = typed else return none
  if not verb.equals_no_case_ascii("fix") or not to.equals_no_case_ascii("to") { return none }
  digits = entry.trim_prefix("#")
  if digits.is_empty() or not digits.bytes.all(byte => byte.is_digit()) { return none }
  [word] = words.split(try Term.of(wrong)) else return none
  right = try parse_term(typed[4..])

  number = entry_number(entry) else return :impossible_fix(:no_entry(digits))

  // A term of one word may end in a mark, as "Dr." and "parents'" do.
  if word.end < wrong.size { return :impossible_fix(:has_mark(wrong[..word.end])) }
  :fix(Fix { number, wrong, right })
}

fn parse_term(typed: [Str]) -> Term? { Term.of(typed.join(" ")) }

fn parse_command(text: Str, view: View) -> Command? {
  lower = unicode.lower(text)
  typed = unicode.words(lower)
  if parse_move(typed, view) is some(move) { return :move(move) }
  match typed {
    [] => :nothing
    ["help" | "?"] => :help
    ["journal"] => :list_entries
    ["read", word] | ["read", "entry", word] if entry_number(word) is some(number) =>
      :read_entry(number)
    ["delete", word] | ["delete", "entry", word] if entry_number(word) is some(number) =>
      :delete_entry(number)
    ["wake" | "leave" | "quit" | "exit" | "q"] | ["wake", "up"] => :leave
    else => none
  }
}

fn parse_move(typed: [Str], view: View) -> Move? {
  match typed {
    ["swim"] | ["swim", "on"] => :wander
    ["look" | "l"] => :look
    ["streets"] => :streets
    ["map"] => :map
    ["town"] => :directory
    ["land" | "dive"] => :land
    ["more"] => :more
    [word] => :stroke(try parse_direction(word))
    ["swim" | "go", word] if parse_direction(word) is some(direction) => :stroke(direction)
    ["swim" | "go" | "look", ..] => :swim_to(try parse_place(typed, view))
    ["land", ..] => :land_at(try parse_place(typed, view))
    else => none
  }
}

fn parse_direction(word: Str) -> Direction? {
  Direction.all.first_where(direction => word == direction.name or word == direction.short)
}

// The term after a move's verb. Punctuation makes it a sentence, so "Go to the attic." begins a
// dream.
fn parse_place(typed: [Str], view: View) -> Text? {
  rest = typed[1..]
  object = if rest is ["to" | "at" | "on", _, ..] { rest[1..] } else { rest }
  bare = if object is ["the", _, ..] { object[1..] } else { object }

  // Those little words may be part of a landmark's name, as in The End or On Ice.
  for reading in [object, bare, rest] {
    name = reading.join(" ")
    if view.find(name) is not none { return name }
  }

  // Only "swim to" is sure to be a move, since "Look at my hands" may begin a dream.
  if typed is ["swim", "to", ..] { return parse_term(bare) }
  [word] = bare else return none
  if words.split(word) is [span] and span.end - span.start == word.size { word } else { none }
}

fn entry_number(word: Str) -> Int? { word.trim_prefix("#").parse_digits(10) }
