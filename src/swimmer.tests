import ./samples { Sketch }

fn sample() -> View {
  dreams = [(5, "heron, piano"), (4, "heron, piano"), (3, "moon"), (2, "moon")]
  View.of(samples.entries(dreams), samples.today)
}

fn Swimmer.reply(edit self, move: Move, view: View) -> Text { @make(move, view).join(" ") }

test "the swimmer follows a street only where there is one" {
  var swimmer = Swimmer.new()
  expect swimmer.reply(:swim_to("herons"), sample()).starts_with("You lean out of the window")
  expect swimmer.reply(:stroke(:east), sample()).contains("which joins Heron to Piano")
  expect swimmer.reply(:swim_to("moon"), sample()).contains("there's no street")
  expect swimmer.reply(:swim_to("tiger"), sample()).starts_with("No landmark is called tiger.")
}

test "a current keeps the swimmer near the town" {
  var swimmer = Swimmer.new()
  for _ in 0..20 { _ = swimmer.make(:stroke(:north), sample()) }
  expect swimmer.spot() == Spot { x: 0, y: -3 }
  expect swimmer.reply(:land, sample()) == "There's nothing to land on here."
}

test "landing shows the entries a page at a time, newest first" {
  view = View.of(samples.entries(List.filled_by(7, days => (days, "heron"))), samples.today)
  var swimmer = Swimmer.new()
  page = swimmer.reply(:land_at("heron"), view)
  expect page.contains("It keeps 7 dreams.  Entry 1, 6 January 2027   | heron")
  expect page.count("Entry") == 5 and page.contains("2 dreams to go")
  expect swimmer.reply(:more, view).starts_with(" Entry 6, 1 January 2027")
  expect swimmer.reply(:more, view) == "That's every dream that's kept here."
}

test "wandering visits every landmark before it repeats one" (sketches: List<Sketch>) {
  view = View.of(samples.sketched(sketches), samples.today)
  var swimmer = Swimmer.new(), seen = Set<Place>()
  for _ in view.town.landmarks {
    _ = swimmer.make(:wander, view)
    expect seen.add(swimmer.place(view) else panic("it wanders to a landmark"))
  }
}

test "the swimmer stays over a landmark that moves" (
  before: List<Sketch>,
  after: List<Sketch>,
  moves: List<Move>,
) {
  old_view = View.of(samples.sketched(before), samples.today)
  new_view = View.of(samples.sketched(after), samples.today)
  var swimmer = Swimmer.new()
  for move in moves { _ = swimmer.make(move, old_view) }
  place = swimmer.place(old_view)
  swimmer.follow(old_view, new_view)
  if place is some(old_place) and new_view.town.find(old_view.key(old_place)) is some(new_place) {
    expect swimmer.place(new_view) == new_place
  }

  for move in moves { _ = swimmer.make(move, new_view) }
}
