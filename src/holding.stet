// The dreams of one sitting that are waiting to be told which morning they belong to.
import time { Date }
import unicode
import ./journal { Entry }
import ./prose

// What a dream began with.
pub type Heading = dated(Date) | mistyped | undated

// A dream that has been typed, and isn't in the journal.
pub data Draft { heading: Heading, text: Text }

// What has become of a dream. The entry is as this sitting last saved it.
pub type Fate = held | dropped | saved(Entry)

// `previous` is for the dream that was typed just before this one, if there was one.
pub data Held { draft: Draft, previous: Fate? }

pub type Holding {
  pub readonly queue: Deque<Held> = Deque(),  // Oldest first.
  pub readonly latest: Fate? = none,          // For the dream that was typed last.
  pub readonly has_dreamed: Bool = false,     // Whether a dream with no date would follow another.
}
  // The oldest dream never waits on another.
  claim if @queue.size > 0 { @queue[0].previous is not some(:held) }
  claim if @latest is some(:held) { @queue.size > 0 }

  // Once a dream is saved or held, the sitting never forgets it.
  claim if @queue.size > 0 or @latest is some(:saved(_)) { @has_dreamed }
  claim every method { @has_dreamed or not old @has_dreamed }

  // Only `release` lets go of a dream, and only it and `note_changed` change one.
  claim every method except [release, note_changed] {
    @queue.size >= (old @queue).size
      and every at in 0..(old @queue).size { @queue[at] == (old @queue)[at] }
  }

pub fn Holding.new() -> Holding { Holding {} }

// The morning that a dream is saved under without asking. Returns none if it has to be held.
pub fn Holding.morning(self, heading: Heading, today: Date) -> Date? {
  match heading {
    :dated(date) => if date.is_after(today) { none } else { date }
    :mistyped => none
    :undated => if @has_dreamed { none } else { today }
  }
}

pub fn Holding.note_saved(edit self, entry: Entry) {
  @latest = :saved(entry)
  @has_dreamed = true
}

// This sitting's own fix or appending mustn't stop a paragraph from being appended to that entry.
// Several may be waiting on it, if its dream was typed more than once.
pub fn Holding.note_changed(edit self, was: Entry, now: Entry) {
  // Every dream goes on waiting, and just those that followed this entry follow the changed one.
  claim @queue.size == (old @queue).size
  claim every at in 0..@queue.size {
    held = (old @queue)[at]
    @queue[at].draft == held.draft
      and @queue[at].previous
        == if held.previous == :saved(was) { :saved(now) } else { held.previous }
  }

  for at in 0..@queue.size {
    invariant every other in 0..@queue.size {
      held = (old @queue)[other]
      is_updated = other < at and held.previous == :saved(was)
      @queue[other] == if is_updated { Held { ..held, previous: :saved(now) } } else { held }
    }

    if @queue[at].previous == :saved(was) { @queue[at].previous = :saved(now) }
  }

  if @latest == :saved(was) { @latest = :saved(now) }
}

// A dream that's empty, or canceled as it's typed, doesn't make the next one wait.
pub fn Holding.note_dropped(edit self) { @latest = :dropped }

// Even if none of such a dream is left, its next paragraph mustn't be filed under today.
pub fn Holding.note_garbled(edit self) { @has_dreamed = true }

pub fn Holding.hold(edit self, take draft: Draft) {
  claim @queue.size == (old @queue).size + 1 and @queue[@queue.size - 1].draft == draft

  @queue.push_back(Held { draft, previous: @latest })
  @latest = :held
  @has_dreamed = true
}

// Lets go of the oldest dream, and passes its fate on to the one that was typed next.
pub fn Holding.release(edit self, fate: Fate) {
  require not @queue.is_empty() and fate is not :held
  claim @queue.size == (old @queue).size - 1
  claim every at in 0..@queue.size { @queue[at].draft == (old @queue)[at + 1].draft }

  @queue.pop_front()
  if edit @queue.first() is some(next) {
    if next.previous is some(:held) { next.previous = fate }
  } else if @latest is some(:held) {
    @latest = fate
  }
}

pub fn Holding.prompt(self, today: Date) -> List<Text> {
  oldest = @queue.first()?.draft else return []
  which = if @queue.size == 1 {
    "The held dream begins:"
  } else {
    "{@queue.size} dreams are held. Your answer is for the oldest, which begins:"
  }

  answers = "Which morning is it from? Type keep today, keep yesterday or keep with a date, as in "
    + "keep {today}. Or type append to add it to the dream before it, or cancel to drop it."
  prose.wrap(which) + [oldest.beginning()] + prose.wrap(answers)
}

// Says why a dream has just been held. The prompt that follows only shows it if it's the oldest.
pub fn Holding.notice(self, today: Date) -> List<Text> {
  newest = @queue.last()?.draft else return []
  reason = match newest.heading {
    :dated(date) => "{prose.date(date)} hasn't come yet."
    :mistyped => "That isn't a date like {today}, followed by a colon."
    :undated => "It has no date, and may be part of the dream before it."
  }

  if @queue.size == 1 { return prose.wrap("{reason}\nThis dream isn't saved yet.") }
  prose.wrap("{reason}\nThis dream isn't saved yet, and waits its turn:") + [newest.beginning(), ""]
}

// More than a row can show. A long dream may be asked about many times, so it isn't all wrapped.
const beginning_bytes = 1000

fn Draft.beginning(self) -> Text {
  start = @text.first_bytes(beginning_bytes)
  rows = prose.with_margin(unicode.words(start).join(" "))
  if rows.size > 1 or start.size < @text.size { "{rows[0]}…" } else { rows[0] }
}

pub fn Draft.printed_back(self) -> List<Text> {
  dated = if @heading is :dated(date) { ", dated {prose.date(date)}," } else { "" }
  ["", "This dream{dated} wasn't saved:"] + prose.with_margin(@text)
}
