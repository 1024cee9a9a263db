// The writer's entries and rulings. They're all that is saved: the town is worked out from them
// afresh.
import json { Json }
import time { Date }
import ./lexicon { Lexicon }
import ./rulings { Refusal, Ruling }
import ./terms { Term }

pub data Entry { number: Int, date: Date, text: Text }

pub type Journal {
  pub readonly entries: List<Entry> = [],
  pub readonly next_number: Int = 1,
  pub readonly rulings: List<Ruling> = [],  // Oldest first.
}
  // A number names one entry, and is never used again.
  claim every entry in @entries { entry.number < @next_number }
  claim every i in 1..@entries.size { @entries[i - 1].number < @entries[i].number }

pub Journal is Json { is_saved = true }

pub fn Journal.new() -> Journal { Journal {} }

pub fn Journal.add(edit self, date: Date, text: Str) -> Entry {
  claim result.date == date and result.text == text and result.number == old @next_number
  claim @entries == old @entries + [result]

  entry = Entry { number: @next_number, date, text }
  @next_number += 1
  @entries.push(entry)
  entry
}

// Returns the rulings that went with the entry, or none if there's no such entry. Its number isn't
// enough to go by, since the file may have been replaced by another copy since the entry was shown.
pub fn Journal.remove(edit self, shown: Entry) -> List<Ruling>? {
  claim (result is not none) == (old @entries).has(shown)
  claim every entry in @entries { entry != shown and (old @entries).has(entry) }
  claim every entry in old @entries { entry == shown or @entries.has(entry) }
  claim @next_number == old @next_number

  at = try @entries.find(shown)
  _ = @entries.remove(at)
  absent = absent_from(@entries, @rulings)
  lapsed = @rulings.filter(ruling => first_among(absent, ruling) is not none)
  @rulings.retain(ruling => first_among(absent, ruling) is none)
  lapsed
}

// Adds a paragraph to an entry, and returns the longer one. Returns none if there's no such entry,
// which as in `remove` goes by more than its number.
pub fn Journal.append(edit self, saved: Entry, paragraph: Str) -> Entry? {
  claim (result is not none) == (old @entries).has(saved)
  claim if result is some(longer) { longer.text == saved.text + "\n\n" + paragraph }

  // No entry loses a word, its number or its date, and no other entry changes at all.
  claim @entries.size == (old @entries).size and @next_number == old @next_number
  claim every at, was in old @entries {
    @entries[at].text.starts_with(was.text)
      and @entries[at].number == was.number
      and @entries[at].date == was.date
      and if was == saved { result == @entries[at] } else { @entries[at] == was }
  }

  at = try @entries.find(saved)
  @entries[at].text = saved.text + "\n\n" + paragraph
  @entries[at]
}

pub fn Journal.find(self, number: Int) -> Entry? {
  @entries.first_where(entry => entry.number == number)
}

pub fn Journal.rule(edit self, ruling: Ruling) {
  key = ruling.key()
  if @rulings.first_where(other => other.key() == key) is some(other) {
    fail Refusal.has_ruling(other)
  }

  if first_among(absent_from(@entries, [ruling]), ruling) is some(term) {
    fail Refusal.in_no_entry(term)
  }

  // This term has no ruling yet, so any joins that reach it end there.
  if ruling is :join(_, target) and Lexicon.of(@rulings).resolve(terms.key(target)) == key {
    fail Refusal.circular
  }

  @rulings.push(ruling)
}

// Removes a term's ruling, and returns it.
pub fn Journal.restore(edit self, term: Term) -> Ruling {
  key = terms.key(term)
  at = @rulings.find_where(ruling => ruling.key() == key) else fail Refusal.has_no_ruling(term)
  @rulings.remove(at)
}

// The keys of the terms that these rulings mention, and that occur in no entry.
fn absent_from(entries: [Entry], standing: [Ruling]) -> Set<Text> {
  var absent = Set<Text>()
  for ruling in standing {
    for term in ruling.mentioned() { absent.add(terms.key(term)) }
  }

  for entry in entries {
    if absent.is_empty() { break }
    present = terms.all_in(entry.text)
    absent.retain(key => not present.has(key))
  }

  absent
}

fn first_among(keys: Set<Text>, ruling: Ruling) -> Term? {
  ruling.mentioned().first_where(term => keys.has(terms.key(term)))
}
