import ./samples

test "mist follows the latest dream, in whatever order they were written" {
  (days, expected) = each(
    (-400, Mist.clear),
    (13, Mist.clear),
    (14, Mist.wreathed),
    (29, Mist.wreathed),
    (30, Mist.sunk),
  )
  expect over(Town.of(samples.entries([(days, "heron"), (90, "heron")])), 0, samples.today)
    == expected
}
