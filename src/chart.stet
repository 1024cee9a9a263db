// The town from above: a map of what's near, and a directory of all of it.
import unicode
import ./layout { Spot }
import ./mist { Mist }
import ./prose
import ./town { Place }
import ./view { View }

// Seven spots across, with a column between each two for streets, fit in 80 columns.
const reach_across = 3
const reach_down = 4
const spot_width = 10

// Draws the streets between landmarks that are next to each other. Longer ones are left out.
pub fn draw(view: View, center: Spot) -> List<Text> {
  near = view.layout.spots.filter(spot => is_in_sight(center, spot))
  rows = near.map(spot => spot.y) + [center.y]
  top = rows.min() else panic("the center's row is listed")
  bottom = rows.max() else panic("the center's row is listed")

  var lines = List<Text>()
  for y in top..=bottom {
    var names = "", links = ""
    for x in center.x - reach_across..=center.x + reach_across {
      spot = Spot { x, y }
      has_west = x > center.x - reach_across and is_street(view, Spot { x: x - 1, y }, spot)
      has_east = x < center.x + reach_across and is_street(view, spot, Spot { x: x + 1, y })
      names.add(cell(label(view, spot, spot == center), has_west, has_east))
      names.add(if has_east { "─" } else { " " })

      links.add(
        cell(if is_street(view, spot, Spot { x, y: y + 1 }) { "│" } else { "" }, false, false)
      )
      links.add(if x < center.x + reach_across { crossing(view, spot) } else { "" })
    }

    lines.push(names.trim_end())
    if y < bottom { lines.push(links.trim_end()) }
  }

  [shore()] + lines + [shore()] + prose.wrap(legend(view.layout.spots.size - near.size))
}

fn is_in_sight(center: Spot, spot: Spot) -> Bool {
  (spot.x - center.x).abs() <= reach_across and (spot.y - center.y).abs() <= reach_down
}

fn shore() -> Text { "~ ".repeat(prose.page_width / 2).trim_end() }

fn legend(out_of_sight: Int) -> Text {
  key = "North is up. @ is you, ░ is mist, and ▒▒▒ has sunk."
  if out_of_sight == 0 {
    key
  } else {
    "{key} Out of sight: {out_of_sight} more. Type town for all."
  }
}

fn is_street(view: View, a: Spot, b: Spot) -> Bool {
  from = view.layout.place_at(a) else return false
  to = view.layout.place_at(b) else return false
  view.town.street(from, to) is not none
}

// The diagonal streets that pass the southeast corner of a spot.
fn crossing(view: View, spot: Spot) -> Str {
  falls = is_street(view, spot, Spot { x: spot.x + 1, y: spot.y + 1 })
  rises = is_street(view, Spot { ..spot, x: spot.x + 1 }, Spot { ..spot, y: spot.y + 1 })
  if falls and rises { "╳" } else if falls { "\u{2572}" } else if rises { "\u{2571}" } else { " " }
}

fn label(view: View, spot: Spot, is_swimmer_here: Bool) -> Text {
  marker = if is_swimmer_here { "@" } else { "" }
  place = view.layout.place_at(spot) else {
    has_ripple = (spot.x * 2 + spot.y).floor_mod(3) == 0
    return if has_ripple and not is_swimmer_here { "~" } else { marker }
  }

  sign = match view.mist_over(place) {
    :clear => view.name(place)
    :wreathed => "░{view.name(place)}"
    :sunk => "▒▒▒▒▒"
  }

  unicode.truncate("{marker}{sign}", spot_width)
}

fn cell(text: Str, has_west: Bool, has_east: Bool) -> Text {
  spare = spot_width - unicode.display_width(text)
  west = (if has_west { "─" } else { " " }).repeat(spare / 2)
  east = (if has_east { "─" } else { " " }).repeat(spare - spare / 2)
  "{west}{text}{east}"
}

pub fn directory(view: View) -> List<Text> {
  view.layout.neighborhoods.flat_map(neighborhood => {
    heart = view.layout.spots[neighborhood.members[0]]
    side = Spot { x: 0, y: 0 }.direction_to(heart).map(way => way.name) else "center"
    ["{view.neighborhood_name(neighborhood)}, in the {side}"]
      + names_under(view, neighborhood.members, :clear, "")
      + names_under(view, neighborhood.members, :wreathed, "in mist: ")
      + names_under(view, neighborhood.members, :sunk, "sunk: ")
  })
}

fn names_under(view: View, places: [Place], mist: Mist, heading: Str) -> List<Text> {
  names = places.filter(place => view.mist_over(place) == mist).map(place => view.name(place))
  if names.is_empty() { [] } else { prose.wrap("{heading}{names.join(", ")}", indent: "  ") }
}
