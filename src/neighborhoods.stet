// Groups landmarks into neighborhoods. Each landmark lives with its closest companion, and with any
// other that it's seldom dreamed without. So a neighborhood is always held together by streets, and
// one dream that mixes two of them doesn't merge them.
import graph
import ./town { Place, Town }

// Closeness is the share of the dreams with either of two landmarks that have both.
const inseparable_closeness = 0.6

// The landmark that's dreamed most comes first, and gives the neighborhood its name.
pub data Neighborhood { members: List<Place> }

// The oldest come first, so that new ones are built at the edge of town.
pub fn find(town: Town) -> List<Neighborhood> {
  var sets = join_companions(town)
  places = List.filled_by(town.landmarks.size, place => Size(place))
  var groups = Map<Size, List<Place>>()
  for place in places.sorted_by(place => town.landmarks[place].dreams[1]) {
    groups.get_or_insert(sets.find(place), []).push(place)
  }

  groups.map((_, members) => Neighborhood {
    members: members.sorted_by(place => -town.landmarks[place].dreams.size),
  })
}

fn join_companions(town: Town) -> graph.UnionFind {
  casts = List.filled_by(town.dreams.size, at => town.places_in(at))
  sizes = town.landmarks.map(landmark => landmark.dreams.size)
  var sets = graph.UnionFind.new()
  var shared = List.filled(town.landmarks.size, 0), met = List<Place>()
  for place, landmark in town.landmarks {
    for at in landmark.dreams {
      for other in casts[at] {
        if other == place { continue }
        if shared[other] == 0 { met.push(other) }
        shared[other] += 1
      }
    }

    closeness =
      met.map(other => F64(shared[other]) / F64(sizes[place] + sizes[other] - shared[other]))
    closest = closeness.find_max_by(value => value)
    for at, other in met {
      if at == closest or closeness[at] >= inseparable_closeness { _ = sets.union(place, other) }
      shared[other] = 0
    }

    met.clear()
  }

  sets
}
