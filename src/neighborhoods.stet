// Groups landmarks into neighborhoods. Each landmark lives with its closest companion, so a
// neighborhood is always held together by streets, and a word in every dream doesn't swallow the
// town.
import graph
import ./town { Place, Town }

// The landmark that's dreamed most comes first, and gives the neighborhood its name.
pub data Neighborhood { members: List<Place> }

// The oldest come first, so that new ones are built at the edge of town.
pub fn find(town: Town) -> List<Neighborhood> {
  var sets = graph.UnionFind.new()
  for place, companion in closest_companions(town) {
    if companion is some(other) { _ = sets.union(place, other) }
  }

  places = List.filled_by(town.landmarks.size, place => Size(place))
  var groups = Map<Size, List<Place>>()
  for place in places.sorted_by(place => town.landmarks[place].dreams[1]) {
    groups.get_or_insert(sets.find(place), []).push(place)
  }

  groups.map((_, members) => Neighborhood {
    members: members.sorted_by(place => -town.landmarks[place].dreams.size),
  })
}

// For each landmark, the one that's in the largest share of the dreams that have either of them.
// That's none if it has only been dreamed alone.
fn closest_companions(town: Town) -> List<Place?> {
  casts = List.filled_by(town.dreams.size, at => town.places_in(at))
  sizes = town.landmarks.map(landmark => landmark.dreams.size)
  var companions = List<Place?>(), shared = List.filled(town.landmarks.size, 0), met = List<Place>()
  for place, landmark in town.landmarks {
    for at in landmark.dreams {
      for other in casts[at] {
        if other == place { continue }
        if shared[other] == 0 { met.push(other) }
        shared[other] += 1
      }
    }

    companions.push(
      met.max_by(other => F64(shared[other]) / F64(sizes[place] + sizes[other] - shared[other]))
    )
    for other in met { shared[other] = 0 }
    met.clear()
  }

  companions
}
