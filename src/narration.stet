// What the swimmer sees. `turn` counts the moves so far, so that a second look reads differently
// and brings up other phrases.
import ./drift
import ./journal { Entry }
import ./layout { Direction, Spot }
import ./prose
import ./scenery { pick }
import ./town { Place, Street }
import ./view { View }

pub const no_town =
  "There's only open water so far. A landmark rises when a word comes back in a second dream."

pub fn takeoff(view: View) -> Text {
  landmarks = view.town.landmarks.size.with_noun("landmark", "landmarks")
  "You lean out of the window, find the air as thick as water, and push off. The town spreads out "
    + "beneath you: {landmarks}, all yours. (Try swim, north, land or map, and wake to leave.)"
}

pub fn landing(view: View, place: Place) -> Text {
  descent = match view.mist_over(place) {
    :clear => "You let your feet sink, and touch down at"
    :wreathed => "You sink through wet wisps, and touch down at"
    :sunk => "You take a breath, dive into the white, and feel your way down to"
  }

  "{descent} {view.name(place)}. It keeps {prose.dreams(view.town.landmarks[place].dreams.size)}."
}

pub fn entry(shown: Entry) -> List<Text> {
  ["Entry {shown.number}, {prose.date(shown.date)}"] + prose.with_margin(shown.text)
}

pub fn below(view: View, spot: Spot, turn: Int) -> List<Text> {
  place = view.layout.place_at(spot) else return [open_water(view, spot, turn)]
  [landmark(view, place, turn), streets(view, place, most: 4)]
}

fn landmark(view: View, place: Place, turn: Int) -> Text {
  dreams = view.town.landmarks[place].dreams
  key = view.key(place)
  neighborhood = view.neighborhood_name(view.layout.neighborhood_of(place))
  title = "{view.name(place)}, in {neighborhood}"
  building = "{scenery.describe(key, dreams.size)}, built from {prose.dreams(dreams.size)}"
  last_dreamed = prose.date(view.town.last_dreamed(place))
  match view.mist_over(place) {
    :clear => {
      newest = view.quote(place, dreams[dreams.size - 1])
      older = view.quote(place, dreams[turn % (dreams.size - 1)])
      first = pick(newest_frames, key, turn).replace("_", "{newest}")
      second = pick(older_frames, "older {key}", turn).replace("_", "{older}")
      "Below you is {title}: {building}. {first} {second}"
    }
    :wreathed => {
      faint = pick(misty_frames, key, turn)
        .replace("_", "{view.quote(place, dreams[turn % dreams.size])}")
      "Below you is {title}: {building}. Mist has been climbing it since {last_dreamed}. {faint}"
    }
    :sunk => {
      "Somewhere below you is {title}, sunk under the mist. You last dreamed of it on {last_dreamed}. "
        + pick(sunken_signs, key, turn)
    }
  }
}

// In each frame, the underscore is where the quotation goes.
const newest_frames: List<Str> = [
  "A banner saying _ unrolls in your wake.",
  "Someone has chalked _ across the top, large enough to read from the air.",
  "Swifts wheel around it, crying _.",
  "Its shadow spells out _ on the cobbles.",
  "The warm air rising off it murmurs _ against your ribs.",
  "A string of lamps blinks _ up at you.",
  "It rings as you pass, and the note is _.",
]

const older_frames: List<Str> = [
  "Lower down, ivy has grown in the shape of _.",
  "When you kick, you stir up _ like silt.",
  "An echo comes back late: _.",
  "Its foundation stone reads _.",
  "In a puddle at its foot, the reflection still says _.",
  "A bubble drifts up past your ear and bursts: _.",
]

const misty_frames: List<Str> = [
  "You sweep a gap with one arm, and glimpse _.",
  "A muffled voice is still saying _.",
  "Beads of damp have gathered into the words _.",
]

const sunken_signs: List<Str> = [
  "Only a dimple in the white shows where to land.",
  "The air is cold here. You would have to land to read anything.",
  "A faint glow comes and goes, down where you could land.",
]

pub fn streets(view: View, place: Place, most: Size) -> Text {
  found = view.town.streets_from(place)
  if found.is_empty() {
    return "No street leads here. You've never dreamed it with another landmark."
  }

  ends = found.map(street => with_direction(view, view.layout.spots[place], street.to))
  "{if found.size == 1 { "A street runs" } else { "Streets run" }} to {prose.series(ends, most)}."
}

fn with_direction(view: View, from: Spot, place: Place) -> Text {
  direction = from.direction_to(view.layout.spots[place]).map(way => way.name) else "below"
  "{view.name(place)} ({direction})"
}

fn open_water(view: View, spot: Spot, turn: Int) -> Text {
  near = Direction.all.filter_map(direction => view.layout.place_at(spot.plus(direction.step)))
  shores = near.map(place => with_direction(view, spot, place))
  water = pick(waters, "water", turn)
  if near.is_empty() { water } else { "{water} One stroke away: {prose.series(shores)}." }
}

const waters: List<Str> = [
  "Below you is dark water, with your own slow shadow crossing it.",
  "Below you is a canal full of stars, though there are none overhead.",
  "Below you an empty rowing boat turns around and around.",
  "Below you is still water, where things dreamed only once are waiting.",
]

pub fn stroke(direction: Direction, turn: Int) -> Text {
  pick(strokes, "stroke", turn).replace("_", direction.name)
}

const strokes: List<Str> = [
  "You sweep the air aside and glide _.",
  "Pull, breathe, kick. You slide _.",
  "One slow frog kick carries you _.",
  "You put your face into the cool air and stroke _.",
]

pub fn along(view: View, street: Street) -> Text {
  "You breaststroke above {view.street_name(street)}, which joins {view.name(street.from)} to "
    + "{view.name(street.to)} and is paved with {prose.dreams(street.dreams.size)}. "
    + "The stones read {both_quoted(view, street.from, street.to, street.latest_dream())}."
}

pub fn across(view: View, from: Place, to: Place) -> Text {
  "You've never dreamed {view.name(from)} and {view.name(to)} together, so there's no street to "
    + "follow. You strike out through open air."
}

pub fn parting_question(view: View) -> List<Text> {
  found = drift.find(view.town, view.today) else return [
    "No two places have drifted together lately, so the town has no question for you yet.",
  ]

  (first, second) = (view.name(found.first), view.name(found.second))
  history = if found.before.both > 0 {
    "having met in only {found.before.both} of their {found.before.either()} before that"
  } else if found.are_both_old() {
    "though they had always kept apart"
  } else {
    "and never had before"
  }

  question = pick(questions, "{first} {second}", view.today.day_number().abs())
  [
    "{first} and {second} have drifted together. They've shared {prose.dreams(found.lately.both)} in "
      + "the last two weeks, {history}. You wrote {both_quoted(view, found.first, found.second, found.dream)}.",
    question.replace("<1>", first).replace("<2>", second),
  ]
}

const questions: List<Str> = [
  "What do <1> and <2> know about each other that you don't?",
  "Which of them moved, <1> or <2>, and what was it moving away from?",
  "Where in your waking life do <1> and <2> stand this close?",
  "If you left <1> and <2> alone together tonight, what would they talk about?",
  "What used to stand between <1> and <2>?",
  "If one of them had to sink, <1> or <2>, which would you dive for?",
  "Who would you expect to meet on the street between <1> and <2>?",
]

fn both_quoted(view: View, a: Place, b: Place, dream: Size) -> Text {
  (first, second) = (view.quote(a, dream), view.quote(b, dream))
  if first == second { "{first}" } else { "{first} and {second}" }
}
