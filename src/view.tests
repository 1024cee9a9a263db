import ./samples

fn street_under(standing: [Ruling]) -> Text {
  entries = samples.entries([(2, "Dr. Jones gave a heron the tin drum."), (1, "Heron, Dr Jones.")])
  view = View.of(entries, samples.today, standing)
  view.street_name(view.town.street(0, 1) else panic("they share a dream"))
}

test "a street's name follows the rulings" {
  expect street_under([]) == "Tin Street"
  expect street_under([:name("tin drum")]) == "Tin Drum Street"
  expect street_under([:join("tin", "drum")]) == "Drum Street"

  removal: List<Ruling> = each(
    [:banish("tin")],
    [:banish("tin drum")],
    [:join("tin", "heron")],
    [:join("tin", "drum"), :banish("drum")],
  )
  expect street_under(removal + [:name("dr. jones")]) == "Dr. Jones-Heron Street"
}
