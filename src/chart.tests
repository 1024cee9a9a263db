import ./samples { Image, Sketch }

fn sample() -> View {
  dreams = [
    (50, "heron, piano"),
    (40, "heron, piano"),
    (21, "heron, ladder"),
    (20, "heron, ladder"),
    (2, "heron, thunderstorms"),
    (1, "heron, thunderstorms"),
    (1, "moon"),
    (0, "moon"),
  ]
  View.of(samples.entries(dreams), samples.today)
}

test "the map shows names, mist, the swimmer and only real streets" {
  expect draw(sample(), Spot { x: 0, y: 0 })[1..6] == [
    "    ~                              @Heron─────▒▒▒▒▒                   ~",
    "                                     │     \u{2572}",
    "               ~                 Thunderst…  ░Ladder",
    "",
    "              Moon        ~                                ~",
  ]
}

test "the directory names every landmark, sunk or not" {
  lines = directory(sample())
  expect lines[1..4] == ["  Heron, Thunderstorms", "  in mist: Ladder", "  sunk: Piano"]
  expect lines[4].starts_with("Moon Rock, in the ") and lines[5..] == ["  Moon"]
}

test "a map fits the page" (sketches: List<Sketch>, x: i8, y: i8) {
  lines = draw(View.of(samples.sketched(sketches), samples.today), Spot { x: x % 6, y: y % 6 })
  expect lines.all(line => unicode.display_width(line) <= prose.page_width)
  expect lines.count(line => line.contains("@")) == 2  // The swimmer, and the legend.
}

test "the map draws a line between two neighbors exactly when they've shared a dream" (
  sketches: List<Sketch>,
  x: i8,
  y: i8,
) {
  view = View.of(samples.sketched(sketches), samples.today)
  center = Spot { x: x % 4, y: y % 4 }
  lines = draw(view, center)
  map = lines[
    1..lines.find_last_where(line => line == lines[0]) else panic("it has two shores")
  ].map(line => line.pad_end(200).char_list())
  swimmer_row = map.find_where(row => row.has('@')) else panic("the swimmer is shown")

  // A spot is ten columns, and then one for a street. Every other row is for streets too.
  for row in 0..map.size by 2 {
    for column in 0..7 {
      spot = Spot { x: center.x + column - 3, y: center.y + (row - swimmer_row) / 2 }
      (east, south) = (Spot { ..spot, x: spot.x + 1 }, Spot { ..spot, y: spot.y + 1 })
      (left, edge) = (column * 11, column * 11 + 10)

      name =
        map[row][left..edge].filter(char => unicode.is_letter(char)).map(char => "{char}").join("")
      if not name.is_empty() { expect samples.named(name) == image_at(view, spot) }
      expect (map[row][edge] == '─') == (column < 6 and have_met(sketches, view, spot, east))

      under = map.get(row + 1) else continue
      corner = Spot { x: east.x, y: south.y }
      expect under[left..edge].has('│') == have_met(sketches, view, spot, south)
      expect (under[edge] is '\u{2572}' | '╳')
        == (column < 6 and have_met(sketches, view, spot, corner))
      expect (under[edge] is '\u{2571}' | '╳')
        == (column < 6 and have_met(sketches, view, east, south))
    }
  }
}

fn image_at(view: View, spot: Spot) -> Image? {
  Image.from_name(view.key(try view.layout.place_at(spot)))
}

fn have_met(sketches: [Sketch], view: View, a: Spot, b: Spot) -> Bool {
  (some(first), some(second)) = (image_at(view, a), image_at(view, b)) else return false
  not samples.shared_by(sketches, first, second).is_empty()
}
