import ./samples { Image, Sketch }

fn pair(dreams: [(Int, Str)]) -> Text? {
  town = Town.of(samples.entries(dreams))
  find(town, samples.today).map(drift => "{town.term(drift.first)} {town.term(drift.second)}")
}

test "two old places that have just met are preferred" {
  expect pair([(40, "heron"), (30, "piano"), (2, "moon, snow"), (1, "moon, snow, heron, piano")])
    == "heron piano"
}

test "places that were always together haven't drifted" {
  expect pair([(40, "heron, piano"), (1, "heron, piano")]) is none
}

test "lately is today and the 13 days before" {
  days = each(-400, -1, 0, 13, 14)
  expect (pair([(40, "heron"), (40, "piano"), (days, "heron, piano")]) is not none)
    == (days is 0 | 13)
}

test "a pair is found exactly when one has drifted together" (sketches: List<Sketch>) {
  town = Town.of(samples.sketched(sketches))
  match find(town, samples.today) {
    some(drift) => {
      a = Image.from_name(town.landmarks[drift.first].key) else panic("it's an image")
      b = Image.from_name(town.landmarks[drift.second].key) else panic("it's an image")
      expect samples.has_drifted(sketches, a, b)
    }
    none => expect not Image.all.any(a => Image.all.any(b => samples.has_drifted(sketches, a, b)))
  }
}
