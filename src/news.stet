// How the town has changed, after an entry is written or deleted.
import ./prose
import ./view { View }

pub fn between(before: View, after: View) -> List<Text> {
  var risen = List<Text>(), cleared = List<Text>(), grown = List<Text>(), gone = List<Text>()
  for place, landmark in after.town.landmarks {
    match before.town.find(landmark.key) {
      none => risen.push(after.name(place))
      some(was) => if before.mist_over(was) is not :clear and after.mist_over(place) is :clear {
        cleared.push(after.name(place))
      } else if before.town.landmarks[was].dreams.size < landmark.dreams.size {
        grown.push(after.name(place))
      }
    }
  }

  for place, landmark in before.town.landmarks {
    if after.town.find(landmark.key) is none { gone.push(before.name(place)) }
  }

  sentence(risen, "rises", "rise", "from the water.")
    + sentence(cleared, "shakes", "shake", "off the mist.")
    + sentence(grown, "grows", "grow", "a little taller.")
    + sentence(gone, "dissolves,", "dissolve,", "leaving no trace.")
}

fn sentence(names: [Text], singular: Str, plural: Str, ending: Str) -> List<Text> {
  if names.is_empty() { return [] }
  ["{prose.series(names)} {if names.size == 1 { singular } else { plural }} {ending}"]
}
