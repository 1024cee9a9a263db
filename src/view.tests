import ./samples

fn street_under(standing: [Ruling]) -> Text {
  entries = samples.entries([(2, "Dr. Jones gave a heron the tin drum."), (1, "Heron, Dr Jones.")])
  view = View.of(entries, samples.today, standing)
  view.street_name(view.town.street(0, 1) else panic("they share a dream"))
}

test "a street's name follows the rulings" {
  expect street_under([]) == "Tin Street"
  expect street_under([:name("tin drum")]) == "Tin Drum Street"
  expect street_under([:join("tin", "drum")]) == "Drum Street"

  removal: List<Ruling> = each(
    [:banish("tin")],
    [:banish("tin drum")],
    [:join("tin", "heron")],
    [:join("tin", "drum"), :banish("drum")],
  )
  expect street_under(removal + [:name("dr. jones")]) == "Dr. Jones-Heron Street"
}

// Most of these have a key that isn't how they're spelled.
table Thing | text: Str {
  chris     | "Chris"
  tennis    | "tennis"
  wolves    | "WOLVES"
  wolf      | "wolf's"
  babies    | "babies"
  children  | "children"
  cafes     | "cafés"
  heron     | "heron"
}

test "a street that's named for its ends has just their names, from either end" (
  dreams: List<List<Thing>>,
  named: List<Thing>,
) {
  texts = dreams.map(things => things.map(thing => thing.text).join(", "))
  view = View.of(
    samples.entries(texts.map(text => (1, text[..]))),
    samples.today,
    named.first_items(1).map(thing => Ruling.name(thing.text)),
  )
  for from in 0..view.town.landmarks.size {
    for street in view.town.streets_from(from) {
      ends = [street.from, street.to].sorted_by(place => view.key(place))
      expect view.street_name(street).cut(' ').0 == "{view.name(ends[0])}-{view.name(ends[1])}"
    }
  }
}
