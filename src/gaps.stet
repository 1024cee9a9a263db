// Judges what comes between an entry's words, so that a quotation knows where to stop.
import unicode
import ./characters
import ./words { Span }

// How strongly two neighboring words are separated, weakest first.
pub type Pause = slight | conjunction | clause | sentence

pub data Gap {
  pause: Pause,

  // It has a line break, a bracket or a quotation mark, and nothing that can end a clause.
  is_interruption: Bool = false,

  // -3.5 and 1,000 are two words each, but either word alone would be another number.
  is_inside_number: Bool = false,
}

pub fn Gap.is_mid_clause(self) -> Bool { @pause is :slight or @is_interruption }

// A text, with all of its words.
pub data Passage { text: Str, spans: List<Span> }

// The gap before the word at this position. Each end of the text counts as a sentence's.
pub fn Passage.gap_before(self, at: Size) -> Gap {
  claim if at == 0 or at == @spans.size { result.pause is :sentence }

  if at == 0 or at == @spans.size { return Gap { pause: :sentence } }
  marks = @marks_before(at)
  written = pause_of(marks)
  Gap {
    pause: if written is :slight and @begins_clause(at) { :conjunction } else { written },
    is_interruption: marks.chars.any(char => mark_of(char).interrupts)
      and not marks.chars.any(char => mark_of(char).can_end_clause),
    is_inside_number: is_separator(marks) and @is_between_digits(at),
  }
}

// Where a quotation stops and whether it gets … there are separate questions. Only English's usual
// marks are sure enough to stop at. But once a bracket has stopped it, any punctuation beside that
// may have ended the clause, as 。 does.
table Mark          | pause: Pause | can_end_clause: Bool | interrupts: Bool {
  sentence_end      | :sentence    | true                 | false
  clause_end        | :clause      | true                 | false
  other_punctuation | :slight      | true                 | false
  hard_break        | :sentence    | false                | true
  other_bracket     | :slight      | false                | true
  space_or_symbol   | :slight      | false                | false
}

fn mark_of(char: Char) -> Mark {
  match char {
    '.' | '!' | '?' | '…' => :sentence_end
    ',' | ';' | ':' | '—' | '–' | '-' => :clause_end

    // Stopping at the writer's own quotation marks keeps them from being confused with ours.
    '\n' | '(' | ')' | '"' | '“' | '”' => :hard_break

    // Unicode calls these punctuation, but they stand for words or emphasis.
    '*' | '&' | '/' | '\\' | '#' | '@' | '%' => :space_or_symbol
    _ if characters.is_bracket_or_quote(char) => :other_bracket
    _ if unicode.category(char) is :dash_punctuation | :other_punctuation => :other_punctuation
    else => :space_or_symbol
  }
}

// The strongest pause that any of these marks makes.
fn pause_of(marks: Str) -> Pause {
  if is_separator(marks) { return :slight }
  marks.chars.map(char => mark_of(char).pause).max_by(pause => Int(pause)) else :slight
}

// With no space beside it, as in 3.5 or 10:30.
fn is_separator(marks: Str) -> Bool { marks is "." | "," | ":" }

// What's between a word and the one before it, apart from a full stop that ends no sentence.
fn Passage.marks_before(self, at: Size) -> Str {
  (end, start) = (@spans[at - 1].end, @spans[at].start)
  starts_lower = @text[start..].chars.first() is some(char) and unicode.is_lower(char)
  goes_on = @is_after_title(at) or (starts_lower and ends_in_dotted_letters(@text[..end]))
  if goes_on { @text[end..start].trim_prefix(".") } else { @text[end..start] }
}

fn Passage.is_after_title(self, at: Size) -> Bool {
  @text[@spans[at - 1].end..].starts_with(".") and words.is_title(@word(at - 1))
}

// Such as "U.S" or "3a.m", but not "Ph.D".
fn ends_in_dotted_letters(text: Str) -> Bool {
  (rest, last) = unicode.split_suffix_where(text, unicode.is_letter)
  earlier = rest.strip_suffix(".") else return false
  last.char_count() == 1
    and unicode.split_suffix_where(earlier, unicode.is_letter).1.char_count() == 1
}

fn Passage.is_between_digits(self, at: Size) -> Bool {
  var before = @word(at - 1), after = @word(at)
  unicode.is_digit(before.next_back() else ' ') and unicode.is_digit(after.next_char() else ' ')
}

// A joining word seldom begins a clause if it comes early in one, as in "My brother and I ran", or
// after a title, as in "Mr. and Mrs. Jones".
fn Passage.begins_clause(self, at: Size) -> Bool {
  at >= 3
    and @is_joiner(at)
    and not @is_after_title(at)
    and [at - 2, at - 1].all(earlier => pause_of(@marks_before(earlier)) is :slight)
}

pub fn Passage.is_joiner(self, at: Size) -> Bool {
  @word(at).lower_ascii() is "and" | "but" | "then" | "while" | "because"
}

fn Passage.word(self, at: Size) -> Str { @text[@spans[at].start..@spans[at].end] }
