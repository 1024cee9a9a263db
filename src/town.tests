import ./samples { Image, Sketch }

test "a word has to recur in another entry" {
  town = Town.of(samples.entries([(0, "A heron, a heron and the piano."), (3, "The Pianos.")]))
  expect town.landmarks.map(landmark => landmark.key) == ["piano"]
  expect town.term(0) == "pianos"
  expect town.entries_at(0).map(entry => entry.number) == [2, 1]
  expect town.last_dreamed(0) == samples.today
}

test "a landmark is called as a ruling has it, or else as its word was first spelled" {
  entries = samples.entries([
    (1, "A horse, a dog, a black dog."),
    (2, "The Horses ate a horse's hat. Black dogs ran."),
    (0, "A dog."),
  ])
  town = Town.of(entries, [:name("black dog")])
  expect List.filled_by(town.landmarks.size, place => town.term(place))
    == ["horses", "Black Dog", "dogs"]
}

test "two dreams of one night don't make a street" {
  town = Town.of(samples.entries([(0, "heron"), (0, "piano"), (1, "heron"), (1, "piano")]))
  expect town.landmarks.size == 2 and town.street(0, 1) is none
}

test "landmarks and streets match a plain count" (sketches: List<Sketch>) {
  town = Town.of(samples.sketched(sketches))
  recurring = Image.all.filter(image => sketches.count(sketch => sketch.has(image)) >= 2)
  expect town.landmarks.size == recurring.size
  for a in recurring {
    from = town.find(a.name) else panic("{a} recurs")
    expected = recurring
      .map(b => (b.name[..], sketches.count(sketch => a != b and sketch.has(a) and sketch.has(b))))
      .filter(((_, shared)) => shared > 0)
    found =
      town.streets_from(from).map(street => (town.landmarks[street.to].key[..], street.dreams.size))
    expect found.sorted() == expected.sorted()
  }
}
