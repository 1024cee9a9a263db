// The town as it looks on one day, and the names of things in it.
import time { Date }
import unicode
import ./journal { Entry }
import ./layout { Layout }
import ./mist { Mist }
import ./neighborhoods { Neighborhood }
import ./prose
import ./quotes { Quote }
import ./rulings { Ruling }
import ./scenery
import ./terms
import ./town { Place, Street, Town }
import ./words

pub type View { pub readonly town: Town, pub readonly layout: Layout, pub today: Date }

pub fn View.of(entries: [Entry], today: Date, standing: [Ruling] = []) -> View {
  built = Town.of(entries, standing)
  View { town: built, layout: Layout.of(built), today }
}

// The landmark that a typed term means, or is joined to.
pub fn View.find(self, term: Str) -> Place? {
  if not terms.is_term(term) { return none }
  @town.find(try @town.lexicon.resolve(terms.key(term)))
}

pub fn View.key(self, place: Place) -> Str { @town.landmarks[place].key }

pub fn View.name(self, place: Place) -> Text { prose.capitalized(@town.term(place)) }

pub fn View.mist_over(self, place: Place) -> Mist { mist.over(@town, place, @today) }

pub fn View.quote(self, place: Place, dream: Size) -> Quote {
  quotes.about(@town.dreams[dream].entry, @town.lexicon, @key(place))
}

pub fn View.neighborhood_name(self, neighborhood: Neighborhood) -> Text {
  heart = neighborhood.members[0]
  if neighborhood.members.size == 1 { return "{@name(heart)} Rock" }
  kinds = [
    "Quarter", "Wharf", "Heights", "Green", "Hollow", "Fields", "Commons", "Gardens", "Reach",
    "Parish", "Terraces", "Cross",
  ]
  "{@name(heart)} {scenery.pick(kinds, "around {@key(heart)}")}"
}

// A street is named for something else in the first dream that its two ends shared.
pub fn View.street_name(self, street: Street) -> Text {
  kind = match street.dreams.size {
    1 => "Lane"
    2 | 3 => "Street"
    else => "Avenue"
  }

  ends = [street.from, street.to].sorted_by(place => @key(place))
  signs = @passing_things(@town.dreams[street.dreams[0]].entry.text)
  if signs.is_empty() { return "{ends.map(place => @name(place)).join("-")} {kind}" }

  seed = ends.map(place => @key(place)).join(" ")
  "{prose.capitalized(scenery.pick(signs.map(sign => sign[..]), seed))} {kind}"
}

// The images that never became landmarks. Those after an article are seldom verbs.
fn View.passing_things(self, text: Str) -> List<Text> {
  written = words.read(text)
  var things = List<Text>()
  for piece in @town.lexicon.pieces(text, written) {
    before = written.get(piece.first - 1)?.span else continue
    if unicode.lower(text[before.start..before.end]) is not "a" | "an" | "the" | "my" | "of" {
      continue
    }

    if piece.image is some(key) and @town.find(key) is none {
      things.push(@town.lexicon.name(key) else written[piece.first].spelling_in(text))
    }
  }

  things
}
