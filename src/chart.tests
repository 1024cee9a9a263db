import ./samples { Sketch }

fn sample() -> View {
  dreams = [
    (50, "heron, piano"),
    (40, "heron, piano"),
    (21, "heron, ladder"),
    (20, "heron, ladder"),
    (2, "heron, thunderstorms"),
    (1, "heron, thunderstorms"),
    (1, "moon"),
    (0, "moon"),
  ]
  View.of(samples.entries(dreams), samples.today)
}

test "the map shows names, mist, the swimmer and only real streets" {
  expect draw(sample(), Spot { x: 0, y: 0 })[1..6] == [
    "    ~                              @Heron─────▒▒▒▒▒                   ~",
    "                                     │     \u{2572}",
    "               ~                 Thunderst…  ░Ladder",
    "",
    "              Moon        ~                                ~",
  ]
}

test "the directory names every landmark, sunk or not" {
  lines = directory(sample())
  expect lines[1..4] == ["  Heron, Thunderstorms", "  in mist: Ladder", "  sunk: Piano"]
  expect lines[4].starts_with("Moon Rock, in the ") and lines[5..] == ["  Moon"]
}

test "a map fits the page" (sketches: List<Sketch>, x: i8, y: i8) {
  lines = draw(View.of(samples.sketched(sketches), samples.today), Spot { x: x % 6, y: y % 6 })
  expect lines.all(line => unicode.display_width(line) <= prose.page_width)
  expect lines.count(line => line.contains("@")) == 2  // The swimmer, and the legend.
}
