import ./samples { Image, Sketch }

fn pair(dreams: [(Int, Str)]) -> Text? {
  town = Town.of(samples.entries(dreams))
  find(town, samples.today).map(drift => "{town.word(drift.first)} {town.word(drift.second)}")
}

test "two old places that have just met are preferred" {
  expect pair([(40, "heron"), (30, "piano"), (2, "moon, snow"), (1, "moon, snow, heron, piano")])
    == "heron piano"
}

test "places that were always together haven't drifted" {
  expect pair([(40, "heron, piano"), (1, "heron, piano")]) is none
}

test "lately is today and the 13 days before" {
  days = each(-400, -1, 0, 13, 14)
  expect (pair([(40, "heron"), (40, "piano"), (days, "heron, piano")]) is not none)
    == (days is 0 | 13)
}

fn has_drifted(sketches: [Sketch], a: Image, b: Image) -> Bool {
  if a == b or [a, b].any(image => sketches.count(sketch => sketch.has(image)) < 2) { return false }
  either = sketches.filter(sketch => sketch.has(a) or sketch.has(b))
  both = sketches.filter(sketch => sketch.has(a) and sketch.has(b))
  new_both = both.count(sketch => sketch.age <= 13)
  new_either = either.count(sketch => sketch.age <= 13)
  old_both = both.size - new_both
  old_either = either.size - new_either
  new_both > 0 and (old_both == 0 or new_both * old_either > old_both * new_either)
}

test "a pair is found exactly when one has drifted together" (sketches: List<Sketch>) {
  town = Town.of(samples.sketched(sketches))
  match find(town, samples.today) {
    some(drift) => {
      a = Image.from_name(town.landmarks[drift.first].key) else panic("it's an image")
      b = Image.from_name(town.landmarks[drift.second].key) else panic("it's an image")
      expect has_drifted(sketches, a, b)
    }
    none => expect not Image.all.any(a => Image.all.any(b => has_drifted(sketches, a, b)))
  }
}
