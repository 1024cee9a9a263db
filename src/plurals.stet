// Finds the singular of an English word in lower case, by its ending and by short lists.
import ./word_sets

// These look like plurals, but dropping the ending would make them another word.
const not_plurals: Set<Text> = word_sets.of(
  "news glasses woods shorts clothes lens mars paris james texas canvas atlas christmas chaos "
    + "species series goods"
)

pub fn singular(word: Str) -> Text {
  if irregular_singular(word) is some(known) { return known }
  if word.size < 4 or not_plurals.has(word) { return word }
  if ["ss", "us", "sis"].any(ending => word.ends_with(ending)) { return word }
  if ["sses", "shes", "ches", "xes"].any(ending => word.ends_with(ending)) {
    return word.trim_suffix("es")
  }

  if word.size > 4 and word.strip_suffix("ies") is some(stem) { return "{stem}y" }
  word.trim_suffix("s")
}

table irregular_singular(word: Str) -> Str? {
  "children"   => "child"
  "men"        => "man"
  "women"      => "woman"
  "teeth"      => "tooth"
  "feet"       => "foot"
  "mice"       => "mouse"
  "geese"      => "goose"
  "wolves"     => "wolf"
  "knives"     => "knife"
  "shelves"    => "shelf"
  "leaves"     => "leaf"
  "buses"      => "bus"
  "axes"       => "axe"
  "movies"     => "movie"
  "cookies"    => "cookie"
  "zombies"    => "zombie"
  "headaches"  => "headache"
  "avalanches" => "avalanche"
  "potatoes"   => "potato"
  "tomatoes"   => "tomato"
  "volcanoes"  => "volcano"
  "echoes"     => "echo"
  else         => none
}
