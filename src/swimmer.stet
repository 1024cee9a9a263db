// Where the swimmer is, and what each move does. Every move returns the lines to print.
import ./chart
import ./layout { Direction, Spot }
import ./narration
import ./prose
import ./town { Place }
import ./view { View }

pub type Move =
  | wander
  | stroke(Direction)
  | swim_to(Text)
  | look
  | streets
  | map
  | directory
  | land
  | land_at(Text)
  | more

// `entries_shown` counts from the newest.
type Position = in_bed | aloft(Spot) | landed(spot: Spot, entries_shown: Size)

pub type Swimmer { position: Position = :in_bed, turn: Int = 0, visited: Set<Text> = Set() }

const town_center = Spot { x: 0, y: 0 }
const entries_per_page = 5

pub fn Swimmer.new() -> Swimmer { Swimmer {} }

pub fn Swimmer.spot(self) -> Spot? {
  match @position {
    :in_bed => none
    :aloft(spot) | :landed(spot, _) => spot
  }
}

fn Swimmer.place(self, view: View) -> Place? { view.layout.place_at(try @spot()) }

// Keeps the swimmer over the same landmark when a change to the journal rebuilds the town.
pub fn Swimmer.follow(edit self, before: View, after: View) {
  if after.town.landmarks.is_empty() { @position = :in_bed }
  if @position is :in_bed { return }
  place = @place(before).map(old_place => after.town.find(before.key(old_place))) else none
  @position = :aloft(place.map(found => after.layout.spots[found]) else town_center)
}

pub fn Swimmer.make(edit self, move: Move, view: View) -> List<Text> {
  if view.town.landmarks.is_empty() { return prose.wrap(narration.no_town) }
  @turn += 1
  match move {
    :wander => @fly_to(view, @next_sight(view))
    :stroke(direction) => @stroke(view, direction)
    :swim_to(term) => @fly_to(view, view.find(term) else return no_such_place(term))
    :look => @arrive(view, @viewpoint(view), [])
    :streets => {
      place = @place(view) else return prose.wrap("Streets begin at landmarks. Swim to one first.")
      prose.wrap(narration.streets(view, place, most: view.town.landmarks.size))
    }
    :map => {
      spot = @viewpoint(view)
      takeoff = if @position is :in_bed { @arrive(view, spot, []) + [""] } else { [] }
      takeoff + chart.draw(view, spot)
    }
    :directory => chart.directory(view)
    :land => @land(view, @place(view) else return prose.wrap("There's nothing to land on here."))
    :land_at(term) => @land(view, view.find(term) else return no_such_place(term))
    :more => @read_on(view)
  }
}

fn no_such_place(term: Str) -> List<Text> {
  prose.wrap("No landmark is called {term}. Type town for the ones that there are.")
}

// Where the swimmer is, or is about to take off for.
fn Swimmer.viewpoint(edit self, view: View) -> Spot {
  @spot() else view.layout.spots[@next_sight(view)]
}

// Follows the busiest street to somewhere new, or else makes for the freshest place that's unseen.
fn Swimmer.next_sight(edit self, view: View) -> Place {
  if @place(view) is some(here) {
    if view.town.landmarks.all(landmark => @visited.has(landmark.key)) { @visited.clear() }
    @visited.add(view.key(here))
    streets = view.town.streets_from(here)
    if streets.first_where(street => not @visited.has(view.key(street.to))) is some(street) {
      return street.to
    }
  }

  view.town.landmarks.find_max_by(landmark => {
    (
      not @visited.has(landmark.key),
      landmark.dreams[landmark.dreams.size - 1],
      landmark.dreams.size,
    )
  }) else panic("the town has a landmark")
}

fn Swimmer.fly_to(edit self, view: View, to: Place) -> List<Text> {
  var journey = List<Text>()
  if @place(view) is some(from) and from != to {
    journey.push(match view.town.street(from, to) {
      some(street) => narration.along(view, street)
      none => narration.across(view, from, to)
    })
  }

  @arrive(view, view.layout.spots[to], journey)
}

fn Swimmer.stroke(edit self, view: View, direction: Direction) -> List<Text> {
  to = (@spot() else town_center).plus(direction.step)
  if view.layout.spots.all(spot => town_center.strokes_to(spot) + 1 < town_center.strokes_to(to)) {
    return prose.wrap("There's nothing dreamed that way yet, and a soft current turns you back.")
  }

  street = match (@place(view), view.layout.place_at(to)) {
    (some(from), some(next)) => view.town.street(from, next)
    else => none
  }

  @arrive(view, to, [
    street.map(found => narration.along(view, found)) else narration.stroke(direction, @turn),
  ])
}

fn Swimmer.arrive(edit self, view: View, spot: Spot, journey: [Text]) -> List<Text> {
  takeoff: List<Text> = match @position {
    :in_bed => [narration.takeoff(view)]
    :landed(_, _) => ["You push off from the ground, and the air takes your weight."]
    :aloft(_) => []
  }

  @position = :aloft(spot)
  if @place(view) is some(place) { @visited.add(view.key(place)) }
  prose.paragraphs(takeoff + journey + narration.below(view, spot, @turn))
}

fn Swimmer.land(edit self, view: View, place: Place) -> List<Text> {
  @position = :landed(view.layout.spots[place], 0)
  @visited.add(view.key(place))
  prose.wrap(narration.landing(view, place)) + @read_on(view)
}

fn Swimmer.read_on(edit self, view: View) -> List<Text> {
  :landed(spot, shown) = copy @position else return prose.wrap("Land somewhere first.")
  place = @place(view) else panic("the swimmer only lands on landmarks")
  unread = view.town.entries_at(place).reversed().split_off(shown)
  if unread.is_empty() { return prose.wrap("That's every dream that's kept here.") }

  page = unread.first_items(entries_per_page)
  @position = :landed(spot, shown + page.size)
  var lines = page.flat_map(entry => [""] + narration.entry(entry))
  if unread.size > page.size {
    lines += ["", "(Type more to go further back: {prose.dreams(unread.size - page.size)} to go.)"]
  }

  lines
}
