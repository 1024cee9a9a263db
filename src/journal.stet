// The writer's entries. They're all that is saved: the town is worked out from them afresh.
import json { Json }
import time { Date }

pub data Entry { number: Int, date: Date, text: Text }

pub type Journal { pub readonly entries: List<Entry> = [], pub readonly next_number: Int = 1 }
  // A number names one entry, and is never used again.
  claim every entry in @entries { entry.number < @next_number }
  claim every i in 1..@entries.size { @entries[i - 1].number < @entries[i].number }

pub Journal is Json { is_saved = true }

pub fn Journal.new() -> Journal { Journal {} }

pub fn Journal.add(edit self, date: Date, text: Str) -> Entry {
  claim result.date == date and result.text == text and result.number == old @next_number
  claim @entries == old @entries + [result]

  entry = Entry { number: @next_number, date, text }
  @next_number += 1
  @entries.push(entry)
  entry
}

// Returns false if there's no such entry. Its number isn't enough to go by, since the file may have
// been replaced by another copy since the entry was shown.
pub fn Journal.remove(edit self, shown: Entry) -> Bool {
  claim result == (old @entries).has(shown)
  claim every entry in @entries { entry != shown and (old @entries).has(entry) }
  claim every entry in old @entries { entry == shown or @entries.has(entry) }
  claim @next_number == old @next_number

  at = @entries.find(shown) else return false
  _ = @entries.remove(at)
  true
}

// Adds a paragraph to an entry, and returns the longer one. Returns none if there's no such entry,
// which as in `remove` goes by more than its number.
pub fn Journal.append(edit self, saved: Entry, paragraph: Str) -> Entry? {
  claim (result is not none) == (old @entries).has(saved)
  claim if result is some(longer) { longer.text == saved.text + "\n\n" + paragraph }

  // No entry loses a word, its number or its date, and no other entry changes at all.
  claim @entries.size == (old @entries).size and @next_number == old @next_number
  claim every at, was in old @entries {
    @entries[at].text.starts_with(was.text)
      and @entries[at].number == was.number
      and @entries[at].date == was.date
      and if was == saved { result == @entries[at] } else { @entries[at] == was }
  }

  at = try @entries.find(saved)
  @entries[at].text = saved.text + "\n\n" + paragraph
  @entries[at]
}

pub fn Journal.find(self, number: Int) -> Entry? {
  @entries.first_where(entry => entry.number == number)
}
