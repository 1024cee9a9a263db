// Reads the date at the start of a dream. Only three forms are accepted, but many more are noticed,
// since a date that's taken for the dream's first words would get the dream filed under today.
import time { Date }
import unicode
import ./word_sets

// The date, and the rest of the line, if it begins with today:, yesterday: or one like 2027-01-03:.
pub fn read(line: Str, today: Date) -> (Date, Text)? {
  (label, some(rest)) = line.cut(':') else return none
  (try parse(unicode.trim(label), today), unicode.trim(rest))
}

pub fn parse(text: Str, today: Date) -> Date? {
  match text.lower_ascii() {
    "today" => today
    "yesterday" => today.plus_days(-1)
    else => Date.parse(text)
  }
}

// Whether all of the text seems meant as a date, as what follows `keep` should be.
pub fn looks_like_one(text: Str) -> Bool {
  is_alone("{text}:") and (not text.has(' ') or split(text).all(piece => piece.is_about_time()))
}

// Whether the line seems meant to begin with a date, however badly that was typed.
pub fn looks_dated(line: Str) -> Bool { has_label(line) or has_bare_date(split(line)) }

// Whether the line looks dated, and has none of its dream's words yet.
pub fn is_alone(line: Str) -> Bool {
  pieces = split(line)
  rest = pieces[label_size(pieces) else 0..]
  garbled_words = pieces.count(piece => not piece.is_about_time())
  looks_dated(line) and garbled_words <= 1 and (rest.is_empty() or is_all_date(rest))
}

// It has to end as a date does, since "the sun" isn't Sunday.
fn is_all_date(pieces: [Piece]) -> Bool {
  last = pieces.last() else return false
  pieces.all(piece => piece.is_about_time())
    and pieces.any(piece => piece.kind() is :number)
    and (last.kind() is :number | :month or last.text is "am" | "pm" or day_names.has(last.text))
}

// As many as "the 3rd of January 2027, 7:30" has.
const max_label_pieces = 7

// Whether the line begins with something like a date, and then a colon. A semicolon is the same
// key.
fn has_label(line: Str) -> Bool { label_size(split(line)) is not none }

fn label_size(pieces: [Piece]) -> Size? {
  for at, piece in pieces.first_items(max_label_pieces) {
    // The colon of 3:15 isn't the end of a date, but that of 2027-01-03:5 is.
    is_between_numbers = piece.kind() is :number and pieces.get(at + 1)?.kind() is some(:number)
    is_in_time = piece.gap == ":" and is_between_numbers and digits_in(pieces[..at + 1]) < 8
    is_at_colon = piece.gap.has(':') or piece.gap.has(';')
    if is_at_colon and not is_in_time and is_label(pieces[..at + 1]) { return at + 1 }
  }

  none
}

fn is_label(pieces: [Piece]) -> Bool {
  if is_near(pieces.map(piece => piece.text).join(""), day_names) { return true }
  if is_spelled_out(pieces) { return true }

  kinds =
    pieces.map(piece => if is_near(piece.text, month_names) { Kind.month } else { piece.kind() })
  others = kinds.count(kind => kind is :other)

  // More digits than a year or a time has, or a month and a number, make up for a garbled word.
  if digits_in(pieces) > 4 and others <= (if kinds[0] is :number { 2 } else { 1 }) { return true }
  if kinds.has(:month) and kinds.has(:number) and others <= 1 { return true }
  others == 0 and (kinds.has(:day) or pieces.any(piece => piece.is_joined_number()))
}

// Such as "Yesterday afternoon" or "a week ago". "Last night" and "Today's dream" are today's, and
// "Sunday dinner" is part of a dream.
fn is_spelled_out(pieces: [Piece]) -> Bool {
  if not pieces.all(piece => piece.is_about_time()) { return false }

  said = pieces.map(piece => piece.text)
  has_month = pieces.any(piece => piece.kind() is :month)
  said.any(word => word == "ago" or (word != "today" and day_names.has(word)))
    or (said.has("last") and said.any(word => word is "week" | "weekend" | "month" | "year"))
    or (said.has("before") and said.any(word => word is "night" | "morning" | "day"))
    or (has_month and said.any(word => ordinals.has(word)))
    or (said.has("the") and pieces.any(piece => piece.is_ordinal_number()))
}

// With no colon, it has to be plainly a date. "Monday came" and "3, 2, 1, go" are dreams.
fn has_bare_date(pieces: [Piece]) -> Bool {
  opening = pieces[..pieces.find_where(piece => piece.kind() is :other) else pieces.size]
  numbers = opening.filter(piece => piece.kind() is :number)
  first = numbers.first() else return false

  has_month = opening.any(piece => piece.kind() is :month)
  has_year_first = first.text.size >= 4 and first.text.starts_with("20") and digits_in(numbers) >= 6
  has_three_parts = numbers.size >= 3 and numbers[..2].all(piece => piece.is_joined_number())
  has_month or has_year_first or (has_three_parts and digits_in(numbers[..3]) >= 4)
}

// A run of letters and digits in lower case, and what comes between it and the next.
data Piece { text: Text, gap: Text }

fn split(line: Str) -> List<Piece> {
  var pieces = List<Piece>()
  for char in unicode.lower(line).chars {
    is_inside = unicode.is_letter(char) or unicode.is_digit(char)
    if is_inside and pieces.last()?.gap is not some("") { pieces.push(Piece { text: "", gap: "" }) }
    edit piece = pieces.last() else continue
    if is_inside { piece.text.push_char(char) } else { piece.gap.push_char(char) }
  }

  pieces
}

type Kind = number | month | day | filler | other

// A number may have two letters, as in 3rd or 2O27.
fn Piece.kind(self) -> Kind {
  if @digits() > 0 and @text.char_count() - @digits() <= 2 { return :number }
  if is_short_for(@text, month_names) { return :month }
  if is_short_for(@text, day_names) or @text == "ago" { return :day }
  if fillers.has(@text) { :filler } else { :other }
}

fn Piece.is_about_time(self) -> Bool {
  @kind() is not :other or time_words.has(@text) or ordinals.has(@text)
}

fn Piece.digits(self) -> Int { @text.char_list().count(char => unicode.is_digit(char)) }

fn digits_in(pieces: [Piece]) -> Int { pieces.sum(piece => piece.digits()) }

// Such as the 3 of 3/1, and not that of 3:15.
fn Piece.is_joined_number(self) -> Bool {
  @kind() is :number and @gap is "-" | "/" | "." | "–" | "—"
}

fn Piece.is_ordinal_number(self) -> Bool {
  @kind() is :number and ["st", "nd", "rd", "th"].any(ending => @text.ends_with(ending))
}

fn is_short_for(word: Str, names: [Text]) -> Bool {
  word.size >= 3 and names.any(name => name.starts_with(word))
}

// Whether it's one of the names, or one slip from it. Too many words are one slip from "may".
fn is_near(word: Str, names: [Text]) -> Bool {
  names.any(name => name.size > 3 and is_within_a_slip(word.char_list(), name.char_list()))
}

// Between the start and the end that they share, there's one letter at most, or two that are
// swapped.
fn is_within_a_slip(a: [Char], b: [Char]) -> Bool {
  shorter = min(a.size, b.size)
  var start = 0, end = 0
  while start < shorter and a[start] == b[start] { start += 1 }
  while start + end < shorter and a[a.size - 1 - end] == b[b.size - 1 - end] { end += 1 }
  (typed, meant) = (a[start..a.size - end], b[start..b.size - end])
  (typed.size <= 1 and meant.size <= 1) or (typed.size == 2 and typed.reversed() == meant)
}

const month_names: List<Text> = time.month_names.map(name => name.lower_ascii())

const day_names: List<Text> = [
  "today", "yesterday", "tomorrow", "monday", "tuesday", "wednesday", "thursday", "friday",
  "saturday", "sunday",
]

const fillers: Set<Text> =
  word_sets.of("date on the of last before morning night nights day days week weeks two three")

// These only count as part of a date when there's a colon after it.
const time_words: Set<Text> = word_sets.of(
  "a an about at from in early late s dream nap am pm afternoon evening mornings weekend month months "
    + "year years few couple several one four five six seven eight nine ten eleven twelve twenty "
    + "thirty mondays tuesdays wednesdays thursdays fridays saturdays sundays"
)

const ordinals: Set<Text> = word_sets.of(
  "first second third fourth fifth sixth seventh eighth ninth tenth eleventh twelfth thirteenth "
    + "fourteenth fifteenth sixteenth seventeenth eighteenth nineteenth twentieth thirtieth"
)
