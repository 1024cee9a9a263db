import ./samples

test "the news names what rose, cleared, grew and went" {
  entries = samples.entries([
    (40, "heron, moon"),
    (30, "heron, moon, snow"),
    (1, "moon, piano"),
    (0, "heron, moon, piano, snow"),
  ])
  (without, including) = (View.of(entries[..3], samples.today), View.of(entries, samples.today))
  expect between(without, including) == [
    "Snow and Piano rise from the water.",
    "Heron shakes off the mist.",
    "Moon grows a little taller.",
  ]
  expect between(including, without) == ["Snow and Piano dissolve, leaving no trace."]
}
