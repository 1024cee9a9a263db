// The town's landmarks and streets. A town is a function of the journal's entries and rulings and
// nothing else, so a deleted entry or a restored term can't leave anything behind in it.
part proofs/town

import time { Date }
import ./journal { Entry }
import ./lexicon { Lexicon }
import ./rulings { Ruling, is_ruled_out }
import ./words { Word }

// An entry, with the keys of the images in it. An image is a word, or a phrase that a ruling
// mentions.
pub type Dream { pub readonly entry: Entry, pub readonly images: Set<Text> }

spec fn images_of(entry: Entry, lexicon: Lexicon) -> Set<Text> {
  lexicon.images(entry.text, words.read(entry.text))
}

pub data Landmark {
  key: Text,
  dreams: List<Size>,  // Positions in the town's dreams, oldest first.
}

// A landmark's position in its town. It changes when the journal does, so keep a key for longer.
pub type Place = Size

pub type Town {
  pub readonly dreams: List<Dream>,        // Oldest first.
  pub readonly landmarks: List<Landmark>,  // In the order that they were first dreamed.
  pub readonly lexicon: Lexicon,
  places: Map<Text, Place>,
  spellings: Map<Text, Text>,  // How each word that isn't common was first spelled, by its key.
}
  claim every dream in @dreams { identical(dream.images, images_of(dream.entry, @lexicon)) }

  // A landmark stands on two or more dreams, and they're just the ones that have its image.
  claim every landmark in @landmarks {
    landmark.dreams.size >= 2
      and lists_just(@dreams, landmark.dreams, dream => dream.images.has(landmark.key))
  }
  claim every key, place in @places { place < @landmarks.size and @landmarks[place].key == key }
  claim every place, landmark in @landmarks { @places.get(landmark.key) == place }
  claim is_oldest_first(@dreams)

spec fn is_oldest_first(dreams: [Dream]) -> Bool {
  every j in 0..dreams.size {
    every i in 0..j {
      dreams[i].entry.date.day_number() <= dreams[j].entry.date.day_number()
    }
  }
}

// It has the position of each dream that passes the test, in order, and nothing else.
pub spec fn lists_just(dreams: [Dream], listed: [Size], is_listed: fn(Dream) -> Bool) -> Bool {
  (every at in listed { at < dreams.size and is_listed(dreams[at]) })
    and (every at in 0..dreams.size {
      if is_listed(dreams[at]) { listed.has(at) }
    })
    and is_rising(listed)
}

pub spec fn is_rising(listed: [Size]) -> Bool {
  every j in 0..listed.size {
    every i in 0..j { listed[i] < listed[j] }
  }
}

spec fn recurs(dreams: [Dream], key: Str) -> Bool {
  any i in 0..dreams.size {
    any j in 0..i { dreams[i].images.has(key) and dreams[j].images.has(key) }
  }
}

pub fn Town.of(entries: [Entry], standing: [Ruling] = []) -> Town {
  // The town is made of these entries, all of them, and no others.
  claim result.dreams.size == entries.size
  claim every dream in result.dreams { entries.has(dream.entry) }
  claim every entry in entries {
    any dream in result.dreams { dream.entry == entry }
  }

  // Every image that's in two dreams is a landmark.
  claim every key: Text {
    if recurs(result.dreams, key) {
      any landmark in result.landmarks { landmark.key == key }
    }
  }

  // They're read under these rulings, and no term that's banished or joined is a landmark.
  claim identical(result.lexicon, Lexicon.of(standing))
  claim every landmark in result.landmarks { not is_ruled_out(standing, landmark.key) }

  lexicon = Lexicon.of(standing)
  var spellings = Map<Text, Text>()
  dreams = dreams_by_date(entries, lexicon, edit spellings)
  index = index_by_image(dreams)
  prove every key: Text {
    if recurs(dreams, key) { index.has(key) and index[key].size >= 2 }
  }

  var landmarks = List<Landmark>(), places = Map<Text, Place>()
  for key, listed in index {
    // Each image so far that's in two dreams has become a landmark.
    invariant every done, its_dreams in index {
      _rest.has(done) or its_dreams.size < 2 or any landmark in landmarks { landmark.key == done }
    }

    invariant every place, landmark in landmarks {
      places.get(landmark.key) == place and not _rest.has(landmark.key)
    }

    if listed.size >= 2 {
      places[key] = landmarks.size
      landmarks.push(Landmark { key, dreams: listed })
    }
  }

  Town { dreams, landmarks, lexicon, places, spellings }
}

// The spellings are noted on the way, since finding an entry's words is the slow part.
fn dreams_by_date(
  entries: [Entry],
  lexicon: Lexicon,
  edit spellings: Map<Text, Text>,
) -> List<Dream> {
  claim every dream in result { identical(dream.images, images_of(dream.entry, lexicon)) }
  claim every dream in result {
    every key in dream.images { not lexicon.removes(key) }
  }

  claim result.size == entries.size and is_oldest_first(result)
  claim every dream in result { entries.has(dream.entry) }
  claim every entry in entries {
    any dream in result { dream.entry == entry }
  }

  var dreams = List<Dream>()
  for entry in entries.sorted_by(entry => entry.date.day_number()) {
    written = words.read(entry.text)
    note_spellings(edit spellings, entry.text, written)
    dreams.push(Dream { entry, images: lexicon.images(entry.text, written) })
  }

  dreams
}

// This looks inside phrases too, so that naming "black dog" doesn't turn Dog into Dogs.
fn note_spellings(edit spellings: Map<Text, Text>, text: Str, written: [Word]) {
  for word in written {
    if word.is_image {
      _ = spellings.get_or_insert_by(word.key, () => word.spelling_in(text))
    }
  }
}

fn index_by_image(dreams: [Dream]) -> Map<Text, List<Size>> {
  claim every key, listed in result { lists_just(dreams, listed, dream => dream.images.has(key)) }
  claim every dream in dreams {
    every key in dream.images { result.has(key) }
  }

  var index = Map<Text, List<Size>>()
  for at, dream in dreams {
    invariant every key, listed in index {
      lists_just(dreams[..at], listed, done => done.images.has(key))
    }

    invariant every done in dreams[..at] {
      every key in done.images { index.has(key) }
    }

    add_to_index(edit index, dream.images, at)
  }

  index
}

fn add_to_index(edit index: Map<Text, List<Size>>, images: Set<Text>, at: Size) {
  claim every key: Text { index.has(key) == ((old index).has(key) or images.has(key)) }
  claim every key, listed in index {
    listed == ((old index).get(key) else []) + if images.has(key) { [at] } else { [] }
  }

  for image in images {
    invariant every key: Text {
      index.has(key) == ((old index).has(key) or (images.has(key) and not _rest.has(key)))
    }

    invariant every key, listed in index {
      listed
        == ((old index).get(key) else [])
          + if images.has(key) and not _rest.has(key) { [at] } else { [] }
    }

    index.get_or_insert(image, []).push(at)
  }
}

pub fn Town.find(self, key: Str) -> Place? {
  claim if result is some(place) { place < @landmarks.size and @landmarks[place].key == key }
  claim every place, landmark in @landmarks {
    if landmark.key == key { result == place }
  }

  @places.get(key)
}

// The landmarks in one dream.
pub fn Town.places_in(self, dream: Size) -> List<Place> {
  require dream < @dreams.size
  claim every place in result {
    place < @landmarks.size and @dreams[dream].images.has(@landmarks[place].key)
  }

  claim every place, landmark in @landmarks {
    if @dreams[dream].images.has(landmark.key) { result.has(place) }
  }

  @dreams[dream].images.filter_map(key => @find(key))
}

// The word or phrase that a landmark is called by: as a ruling has it, or else as it was first
// spelled.
pub fn Town.term(self, place: Place) -> Text {
  key = @landmarks[place].key
  @lexicon.name(key) else @spellings[key]
}

pub fn Town.entries_at(self, place: Place) -> List<Entry> {
  @landmarks[place].dreams.map(at => @dreams[at].entry)
}

pub fn Town.last_dreamed(self, place: Place) -> Date {
  require place < @landmarks.size

  // It's the date of an entry that has the landmark's image, and no such entry is later.
  claim any dream in @dreams { @has(dream, place) and dream.entry.date == result }
  claim every dream in @dreams {
    if @has(dream, place) { dream.entry.date.day_number() <= result.day_number() }
  }

  dreams = @landmarks[place].dreams
  @dreams[dreams[dreams.size - 1]].entry.date
}

// Only `Town.street` makes one. Streets aren't stored, since a long entry has very many.
pub type Street {
  pub readonly from: Place,
  pub readonly to: Place,
  pub readonly dreams: List<Size>,  // The dreams that both ends are in, oldest first.
}

pub spec fn Town.has(self, dream: Dream, place: Place) -> Bool {
  place < @landmarks.size and images_of(dream.entry, @lexicon).has(@landmarks[place].key)
}

pub spec fn Town.has_both(self, dream: Dream, a: Place, b: Place) -> Bool {
  @has(dream, a) and @has(dream, b)
}

pub spec fn Town.have_met(self, a: Place, b: Place) -> Bool {
  a != b and any dream in @dreams { @has_both(dream, a, b) }
}

pub fn Town.street(self, from: Place, to: Place) -> Street? {
  require from < @landmarks.size and to < @landmarks.size

  // Two landmarks share a street exactly when they have shared a dream.
  claim (result is not none) == @have_met(from, to)
  claim if result is some(street) { street.from == from and street.to == to }

  // It's paved with all of those dreams, once each, and no others.
  claim if result is some(street) {
    lists_just(@dreams, street.dreams, dream => @has_both(dream, from, to))
      and street.dreams.size == @dreams.count(dream => @has_both(dream, from, to))
  }

  if from == to { return none }
  is_from_rarer = @landmarks[from].dreams.size <= @landmarks[to].dreams.size
  (rarer, other) = if is_from_rarer { (from, to) } else { (to, from) }
  dreams = @landmarks[rarer].dreams.filter(at => @dreams[at].images.has(@landmarks[other].key))
  proof count_listed(@dreams, dreams, dream => @has_both(dream, from, to), _ => true)
  if dreams.is_empty() { none } else { Street { from, to, dreams } }
}

// The busiest streets come first, and then those that were dreamed last.
pub fn Town.streets_from(self, from: Place) -> List<Street> {
  require from < @landmarks.size

  // They lead to just the landmarks that have shared a dream with this one.
  claim every street in result {
    street.to < @landmarks.size and @street(from, street.to) == street
  }

  claim every to in 0..@landmarks.size {
    result.count(street => street.to == to) == Int(@have_met(from, to))
  }

  var streets = List<Street>()
  for to in 0..@landmarks.size {
    if @street(from, to) is some(street) { streets.push(street) }
  }

  streets.sort_by(street => (-street.dreams.size, -street.latest_dream()))
  streets
}

pub fn Street.latest_dream(self) -> Size { @dreams[@dreams.size - 1] }
