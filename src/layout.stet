// Sets the neighborhoods out on a grid, each as an island with water around it.
import ./neighborhoods { Neighborhood }
import ./town { Place, Town }

// x grows to the east, and y to the south.
pub data Spot { x: Int, y: Int }

pub table Direction | short: Str | step: Spot {
  north             | "n"        | Spot { x: 0, y: -1 }
  east              | "e"        | Spot { x: 1, y: 0 }
  south             | "s"        | Spot { x: 0, y: 1 }
  west              | "w"        | Spot { x: -1, y: 0 }
  northeast         | "ne"       | Spot { x: 1, y: -1 }
  southeast         | "se"       | Spot { x: 1, y: 1 }
  southwest         | "sw"       | Spot { x: -1, y: 1 }
  northwest         | "nw"       | Spot { x: -1, y: -1 }
}

pub fn Spot.plus(self, step: Spot) -> Spot { Spot { x: @x + step.x, y: @y + step.y } }

pub fn Spot.strokes_to(self, other: Spot) -> Int { max((other.x - @x).abs(), (other.y - @y).abs()) }

// The nearest point of the compass, or none for the same spot.
pub fn Spot.direction_to(self, other: Spot) -> Direction? {
  dx = other.x - @x
  dy = other.y - @y
  step = Spot {
    x: if dx.abs() * 2 < dy.abs() { 0 } else { dx.sign() },
    y: if dy.abs() * 2 < dx.abs() { 0 } else { dy.sign() },
  }

  Direction.all.first_where(direction => direction.step == step)
}

pub type Layout {
  pub readonly neighborhoods: List<Neighborhood>,
  pub readonly spots: List<Spot>,  // By place.
  homes: List<Size>,               // Each place's neighborhood.
  occupants: Map<Spot, Place>,
}

pub fn Layout.of(town: Town) -> Layout {
  var layout = Layout {
    neighborhoods: neighborhoods.find(town),
    spots: List.filled(town.landmarks.size, Spot { x: 0, y: 0 }),
    homes: List.filled(town.landmarks.size, Size(0)),
    occupants: Map(),
  }

  // Room only gets scarcer, so an island needn't try the sites where one of its size didn't fit.
  var first_untried = Map<Size, Int>(), shores = Set<Spot>()
  for home, neighborhood in layout.neighborhoods {
    shape = List.filled_by(neighborhood.members.size, at => spiral(at))
    edit site = first_untried.get_or_insert(shape.size, 0)
    while shape.any(step => shores.has(spiral(site).plus(step))) { site += 1 }

    for at, place in neighborhood.members {
      spot = spiral(site).plus(shape[at])
      layout.spots[place] = spot
      layout.homes[place] = home
      layout.occupants[spot] = place
      shores.add(spot)
      for direction in Direction.all { shores.add(spot.plus(direction.step)) }
    }
  }

  layout
}

// The nth spot of a square spiral around the origin.
fn spiral(n: Int) -> Spot {
  if n == 0 { return Spot { x: 0, y: 0 } }
  ring = (n.isqrt() + 1) / 2
  steps = n - (2 * ring - 1).pow(2)
  along = steps % (2 * ring) - ring + 1
  match steps / (2 * ring) {
    0 => Spot { x: ring, y: along }
    1 => Spot { x: -along, y: ring }
    2 => Spot { x: -ring, y: -along }
    else => Spot { x: along, y: -ring }
  }
}

pub fn Layout.place_at(self, spot: Spot) -> Place? { @occupants.get(spot) }

pub fn Layout.neighborhood_of(self, place: Place) -> read Neighborhood {
  @neighborhoods[@homes[place]]
}
