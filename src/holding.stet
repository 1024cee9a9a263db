// The dreams of one sitting that are waiting to be told which morning they belong to.
import time { Date }
import unicode
import ./prose

// What a dream began with.
pub type Heading = dated(Date) | mistyped | undated

// A dream that has been typed, and isn't in the journal.
pub data Draft { heading: Heading, text: Text }

pub type Holding {
  pub readonly drafts: Deque<Draft> = Deque(),  // Oldest first.
  pub readonly has_dreamed: Bool = false,  // Whether a dream with no date would follow another.
}

pub fn Holding.new() -> Holding { Holding {} }

// The morning that a dream is saved under without asking. Returns none if it has to be held.
pub fn Holding.morning(self, heading: Heading, today: Date) -> Date? {
  match heading {
    :dated(date) => if date.is_after(today) { none } else { date }
    :mistyped => none
    :undated => if @has_dreamed { none } else { today }
  }
}

pub fn Holding.note_dream(edit self) { @has_dreamed = true }

pub fn Holding.hold(edit self, take draft: Draft) {
  @drafts.push_back(draft)
  @has_dreamed = true
}

// The oldest dream has been saved or dropped.
pub fn Holding.release(edit self) {
  require not @drafts.is_empty()

  @drafts.pop_front()
}

pub fn Holding.prompt(self, today: Date) -> List<Text> {
  oldest = @drafts.first() else return []
  which = if @drafts.size == 1 {
    "The held dream begins:"
  } else {
    "{@drafts.size} dreams are held. Your answer is for the oldest, which begins:"
  }

  answers = "Which morning is it from? Type keep today, keep yesterday or keep with a date, as in "
    + "keep {today}. Or type cancel to drop it."
  prose.wrap(which) + [oldest.beginning()] + prose.wrap(answers)
}

// Says why a dream has just been held. The prompt that follows only shows it if it's the oldest.
pub fn Holding.notice(self, today: Date) -> List<Text> {
  newest = @drafts.last() else return []
  reason = match newest.heading {
    :dated(date) => "{prose.date(date)} hasn't come yet."
    :mistyped => "That isn't a date like {today}, followed by a colon."
    :undated => "It has no date, and may be part of the dream before it."
  }

  if @drafts.size == 1 { return prose.wrap("{reason} This dream isn't saved yet.") }
  prose.wrap("{reason} This dream isn't saved yet, and waits its turn:") + [newest.beginning(), ""]
}

fn Draft.beginning(self) -> Text {
  rows = prose.wrap(unicode.words(@text).join(" "), indent: "  | ")
  if rows.size > 1 { "{rows[0]}…" } else { rows.join("") }
}

pub fn Draft.printed_back(self) -> List<Text> {
  dated = if @heading is :dated(date) { ", dated {prose.date(date)}," } else { "" }
  ["", "This dream{dated} wasn't saved:"] + prose.wrap(@text, indent: "  | ")
}
