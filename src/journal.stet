// The writer's entries and rulings. They're all that is saved: the town is worked out from them
// afresh.
import json { Json }
import time { Date }
import ./fixes { Fix, FixRefusal }
import ./lexicon { Lexicon }
import ./rulings { Refusal, Ruling }
import ./terms { Term }

pub data Entry { number: Int, date: Date, text: Text }

pub type Journal {
  pub readonly entries: List<Entry> = [],
  pub readonly next_number: Int = 1,
  pub readonly rulings: List<Ruling> = [],  // Oldest first.
}
  // A number names one entry, and is never used again.
  claim every entry in @entries { entry.number < @next_number }
  claim every i in 1..@entries.size { @entries[i - 1].number < @entries[i].number }

  // Only changing an entry's text can make it a copy of another. An older journal may have copies.
  claim every method except [append, fix] {
    if has_no_copies(old @entries) { has_no_copies(@entries) }
  }

  // No change leaves a ruling on a term that's in no entry, or two on one term. These aren't tested
  // as the journal is read, so that editing an entry by hand can't make it unreadable.
  claim every method except [append] {
    if are_founded(old @entries, old @rulings) { are_founded(@entries, @rulings) }
  }
  claim every method {
    if are_distinct(old @rulings) { are_distinct(@rulings) }
  }

spec fn has_no_copies(entries: [Entry]) -> Bool {
  every j in 0..entries.size {
    every i in 0..j {
      entries[i].date != entries[j].date or entries[i].text != entries[j].text
    }
  }
}

spec fn occurs(entries: [Entry], key: Str) -> Bool {
  any entry in entries { terms.all_in(entry.text).has(key) }
}

spec fn is_founded(entries: [Entry], ruling: Ruling) -> Bool {
  every term in ruling.mentioned() { occurs(entries, terms.key(term)) }
}

spec fn are_founded(entries: [Entry], standing: [Ruling]) -> Bool {
  every ruling in standing { is_founded(entries, ruling) }
}

spec fn are_distinct(standing: [Ruling]) -> Bool {
  every j in 0..standing.size {
    every i in 0..j { standing[i].key() != standing[j].key() }
  }
}

pub Journal is Json { is_saved = true }

pub fn Journal.new() -> Journal { Journal {} }

// The entry that has a dream, and whether it had to be made.
pub data Added { entry: Entry, is_new: Bool }

pub fn Journal.add(edit self, date: Date, text: Str) -> Added {
  // Either way, the dream is in the journal afterward.
  claim result.entry.date == date and result.entry.text == text and @entries.has(result.entry)

  // It gets an entry and a number just if it isn't a copy, and no other entry changes.
  claim result.is_new == every entry in old @entries { entry.date != date or entry.text != text }
  claim if result.is_new {
    @entries == old @entries + [result.entry] and result.entry.number == old @next_number
  } else {
    identical(self, old self)
  }

  if @entries.first_where(entry => entry.date == date and entry.text == text) is some(original) {
    return Added { entry: original, is_new: false }
  }

  entry = Entry { number: @next_number, date, text }
  @next_number += 1
  @entries.push(entry)
  Added { entry, is_new: true }
}

// Returns the rulings that went with the entry, or none if there's no such entry. Its number isn't
// enough to go by, since the file may have been replaced by another copy since the entry was shown.
pub fn Journal.remove(edit self, shown: Entry) -> List<Ruling>? {
  claim (result is not none) == (old @entries).has(shown)
  claim every entry in @entries { entry != shown and (old @entries).has(entry) }
  claim every entry in old @entries { entry == shown or @entries.has(entry) }
  claim @next_number == old @next_number

  // Just the rulings that have lost a term go.
  claim match result {
    some(gone) => @rulings == (old @rulings).filter(ruling => is_founded(@entries, ruling))
      and gone == (old @rulings).filter(ruling => not is_founded(@entries, ruling))
    none => @rulings == old @rulings
  }

  at = try @entries.find(shown)
  _ = @entries.remove(at)
  (kept, lapsed) = sift(@entries, @rulings)
  @rulings = kept
  lapsed
}

// Adds a paragraph to an entry, and returns the longer one. Returns none if there's no such entry,
// which as in `remove` goes by more than its number.
pub fn Journal.append(edit self, saved: Entry, paragraph: Str) -> Entry? {
  claim (result is not none) == (old @entries).has(saved)
  claim if result is some(longer) { longer.text == saved.text + "\n\n" + paragraph }

  // No entry loses a word, its number or its date, and no other entry changes at all.
  claim @entries.size == (old @entries).size and @next_number == old @next_number
  claim every at, was in old @entries {
    @entries[at].text.starts_with(was.text)
      and @entries[at].number == was.number
      and @entries[at].date == was.date
      and if was == saved { result == @entries[at] } else { @entries[at] == was }
  }

  at = try @entries.find(saved)
  @entries[at].text = saved.text + "\n\n" + paragraph
  @entries[at]
}

// An entry before and after a fix, how many places changed, and the rulings that went.
pub data Fixed { was: Entry, now: Entry, places: Size, lapsed: List<Ruling> }

pub fn Journal.fix(edit self, fix: Fix) -> Fixed {
  // It's refused just if it has nothing to change, and then nothing does.
  claim succeeds
    == (fix.right != fix.wrong
      and (old self).find(fix.number) is some(entry)
      and fix.places_in(entry.text).size > 0)
  claim if fails { identical(self, old self) }

  // Every entry keeps its number and its date, and no other entry changes at all.
  claim @entries.size == (old @entries).size and @next_number == old @next_number
  claim every at, was in old @entries {
    @entries[at].number == was.number
      and @entries[at].date == was.date
      and (was.number == fix.number or @entries[at] == was)
  }

  // What's reported is what was done.
  claim if succeeds {
    (old self).find(fix.number) == result.was
      and @find(fix.number) == result.now
      and result.now.text == fix.applied_to(result.was.text)
      and result.places == fix.places_in(result.was.text).size
  }

  // Just the rulings that have lost a term go.
  claim if succeeds {
    @rulings == (old @rulings).filter(ruling => is_founded(@entries, ruling))
      and result.lapsed == (old @rulings).filter(ruling => not is_founded(@entries, ruling))
  }

  at = @entries.find_where(entry => entry.number == fix.number)
    else fail FixRefusal.no_entry("{fix.number}")
  was = @entries[at]
  places = fix.places_in(was.text).size
  if places == 0 { fail FixRefusal.no_word(fix.number, fix.wrong) }
  if fix.right == fix.wrong { fail FixRefusal.same_text }

  @entries[at].text = fix.applied_to(was.text)
  (kept, lapsed) = sift(@entries, @rulings)
  @rulings = kept
  Fixed { was, now: @entries[at], places, lapsed }
}

pub fn Journal.find(self, number: Int) -> Entry? {
  @entries.first_where(entry => entry.number == number)
}

pub fn Journal.rule(edit self, ruling: Ruling) {
  claim @entries == old @entries and @next_number == old @next_number
  claim @rulings == if succeeds { old @rulings + [ruling] } else { old @rulings }

  // Only a join can be refused for another reason than these.
  spec is_allowed = is_founded(old @entries, ruling)
    and every other in old @rulings { other.key() != ruling.key() }
  claim if succeeds { is_allowed } else { not is_allowed or ruling is :join(_, _) }

  key = ruling.key()
  if @rulings.first_where(other => other.key() == key) is some(other) {
    fail Refusal.has_ruling(other)
  }

  if first_among(absent_from(@entries, [ruling]), ruling) is some(term) {
    fail Refusal.in_no_entry(term)
  }

  // This term has no ruling yet, so any joins that reach it end there.
  if ruling is :join(_, target) and Lexicon.of(@rulings).resolve(terms.key(target)) == key {
    fail Refusal.circular
  }

  @rulings.push(ruling)
}

// Removes a term's ruling, and returns it.
pub fn Journal.restore(edit self, term: Term) -> Ruling {
  claim @entries == old @entries and @next_number == old @next_number
  claim succeeds == any ruling in old @rulings { ruling.key() == terms.key(term) }
  claim if fails { @rulings == old @rulings }
  claim if succeeds {
    result.key() == terms.key(term) and any i, ruling in old @rulings {
      ruling == result and @rulings == (old @rulings)[..i] + (old @rulings)[i + 1..]
    }
  }

  key = terms.key(term)
  at = @rulings.find_where(ruling => ruling.key() == key) else fail Refusal.has_no_ruling(term)
  @rulings.remove(at)
}

// The rulings whose terms all occur in these entries, and then the others.
fn sift(entries: [Entry], standing: [Ruling]) -> (List<Ruling>, List<Ruling>) {
  claim result.0 == standing.filter(ruling => is_founded(entries, ruling))
  claim result.1 == standing.filter(ruling => not is_founded(entries, ruling))

  absent = absent_from(entries, standing)
  var kept = List<Ruling>(), lapsed = List<Ruling>()
  for done, ruling in standing {
    invariant kept == standing[..done].filter(other => is_founded(entries, other))
    invariant lapsed == standing[..done].filter(other => not is_founded(entries, other))

    if first_among(absent, ruling) is none { kept.push(ruling) } else { lapsed.push(ruling) }
  }

  (kept, lapsed)
}

// The keys of the terms that these rulings mention, and that occur in no entry.
fn absent_from(entries: [Entry], standing: [Ruling]) -> Set<Text> {
  claim every ruling in standing {
    every term in ruling.mentioned() {
      result.has(terms.key(term)) == not occurs(entries, terms.key(term))
    }
  }

  var absent = Set<Text>()
  for ruling in standing {
    for term in ruling.mentioned() { absent.add(terms.key(term)) }
  }

  spec wanted = absent
  prove every ruling in standing {
    every term in ruling.mentioned() { wanted.has(terms.key(term)) }
  }

  for at, entry in entries {
    invariant every key: Text {
      absent.has(key) == (wanted.has(key) and not occurs(entries[..at], key))
    }

    if absent.is_empty() { break }
    present = terms.all_in(entry.text)
    absent.retain(key => not present.has(key))
  }

  absent
}

fn first_among(keys: Set<Text>, ruling: Ruling) -> Term? {
  ruling.mentioned().first_where(term => keys.has(terms.key(term)))
}
