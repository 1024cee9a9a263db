// What things look like. Each choice comes from a hash of its key, so a landmark is the same
// building every morning, and only grows.
import xxh
import ./word_sets

pub fn pick(choices: [Str], seed: Str, turn: Int = 0) -> Text {
  choices[(Int(xxh.xxh32(seed)) + turn) % choices.size]
}

// Such as "a tall windmill of sea glass".
pub fn describe(key: Str, dream_count: Int) -> Text {
  "a {stature(dream_count)} {form(key)} of {pick(materials, "made of {key}")}"
}

table stature(dream_count: Int) -> Str {
  ..=2  => "small"
  3..=4 => "sturdy"
  5..=9 => "great"
  else  => "colossal"
}

fn form(key: Str) -> Text {
  if buildings.has(key) { return key }
  if people.has(key) { return pick(["statue", "cottage", "shrine", "porch"], key) }
  if creatures.has(key) { return pick(["carousel", "weathervane", "gargoyle"], key) }
  if waters.has(key) {
    return pick(["fountain", "well", "bathhouse", "waterwheel"], key)
  }

  if skies.has(key) { return pick(["lantern", "observatory", "spire"], key) }
  pick(other_forms, key)
}

const other_forms: List<Str> = [
  "bell tower", "pavilion", "archway", "windmill", "bandstand", "dovecote", "obelisk", "sundial",
  "music box", "rotunda", "pagoda", "birdcage", "dome", "clock tower", "gatehouse", "maze",
]

const materials: List<Str> = [
  "sea glass", "green copper", "candle wax", "folded paper", "warm brick", "driftwood", "salt",
  "blue tile", "amber", "knitted wool", "black slate", "porcelain", "frozen smoke", "old brass",
  "mother-of-pearl", "moss", "chalk", "burnt sugar",
]

const buildings: Set<Text> = word_sets.of(
  "house school lighthouse church library station hospital hotel tower bridge castle theater theatre "
    + "museum shop market factory barn airport staircase greenhouse cathedral cinema ferry train ship"
)

const people: Set<Text> = word_sets.of(
  "mother father mom mum dad sister brother grandmother grandfather grandma grandpa aunt uncle cousin "
    + "friend teacher stranger baby child man woman boy girl wife husband son daughter doctor boss"
)

const creatures: Set<Text> = word_sets.of(
  "dog cat horse bird fish whale snake spider wolf fox bear heron owl crow bee moth rabbit deer lion "
    + "tiger mouse rat goose swan dragon elephant"
)

const waters: Set<Text> =
  word_sets.of("water sea ocean river lake rain flood wave pool tide bath beach pond canal")

const skies: Set<Text> =
  word_sets.of("moon sun star sky cloud snow storm wind light fire lightning")
