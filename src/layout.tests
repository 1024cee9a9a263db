import ./samples { Sketch }

test "the spiral fills each square before the next" {
  spots = List.filled_by(49, n => spiral(n))
  expect Set.of(spots).size == 49 and spots.all(spot => spot.strokes_to(spots[0]) <= 3)
  for n in 1..49 { expect spots[n - 1].strokes_to(spots[n]) == 1 }
}

test "things dreamed together form a neighborhood, even after one dream that mixes them" {
  town = Town.of(samples.entries([
    (9, "heron, piano"),
    (8, "heron, piano"),
    (7, "attic, snow"),
    (6, "attic, snow, heron"),
    (5, "moon"),
    (4, "moon"),
    (3, "snow"),
  ]))
  expect Layout.of(town).neighborhoods.map(group => group.members.map(place => town.term(place)))
    == [["heron", "piano"], ["snow", "attic"], ["moon"]]
}

test "two pairs that are nearly always together are one neighborhood" {
  town = Town.of(samples.entries([
    (3, "attic, snow"),
    (2, "attic, snow, heron, piano"),
    (1, "attic, snow, heron, piano"),
  ]))
  expect Layout.of(town).neighborhoods.size == 1
}

test "every landmark has its own spot, and a street to a neighbor unless it has none" (
  sketches: List<Sketch>,
) {
  town = Town.of(samples.sketched(sketches))
  layout = Layout.of(town)
  expect layout.neighborhoods.sum(group => group.members.size) == town.landmarks.size
  for place, spot in layout.spots {
    members = layout.neighborhood_of(place).members
    expect layout.place_at(spot) == place and members.has(place)

    streets = town.streets_from(place)
    if streets.is_empty() {
      expect members.size == 1
    } else {
      expect streets.any(street => members.has(street.to))
    }

    for direction in Direction.all {
      if layout.place_at(spot.plus(direction.step)) is some(next) { expect members.has(next) }
    }
  }
}

test "a direction leads closer" (x: i8, y: i8) {
  (from, to) = (Spot { x: 0, y: 0 }, Spot { x, y })
  match from.direction_to(to) {
    some(direction) => expect from.plus(direction.step).strokes_to(to) < from.strokes_to(to)
    none => expect from == to
  }
}
