import ./samples

fn sample(age: Int) -> View {
  dreams = [
    (age + 2, "A heron played the piano in a tunnel."),
    (age + 1, "The piano was out of tune. A heron wept."),
    (age, "I was late for the heron."),
  ]
  View.of(samples.entries(dreams), samples.today)
}

fn seen(view: View, turn: Int) -> Text { below(view, view.layout.spots[0], turn).join(" ") }

test "a landmark is described in its newest phrase and an older one" {
  view = sample(0)
  expect seen(view, 0).starts_with("Below you is Heron, in Heron ")
  expect seen(view, 0).contains("built from 3 dreams")
  expect seen(view, 0).ends_with("A street runs to Piano (east).")
  expect seen(view, each(0, 1)).contains("“I was late for the heron” (6 January 2027)")
  expect seen(view, 0).contains("“A heron played the piano in a tunnel” (4 January 2027)")
  expect seen(view, 1).contains("“A heron wept” (5 January 2027)")
}

test "mist hides one phrase, and then both" {
  expect seen(sample(14), 0).contains("Mist has been climbing it since 23 December 2026.")
  expect seen(sample(14), 0).count("“") == 1
  expect seen(sample(30), 0).contains("sunk under the mist")
  expect seen(sample(30), 0).contains("You last dreamed of it on 7 December 2026.")
  expect seen(sample(30), 0).count("“") == 0
}

test "a street has the same name from both ends" {
  view = sample(0)
  street = view.town.street(each(0, 1), each(0, 1)) else return
  expect along(view, street).starts_with("You breaststroke above Tunnel Street,")
}

test "open water says what's near" {
  expect below(sample(0), Spot { x: -1, y: 0 }, 0)[0].ends_with("One stroke away: Heron (east).")
}
