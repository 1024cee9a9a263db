// The keys of a text's images.
pub fn images_in(text: Str, standing: [Ruling] = []) -> List<Text> {
  Lexicon.of(standing).images(text, words.read(text)).keys()
}

// Those that a ruling mentions are given by their names.
fn counted(text: Str, standing: [Ruling]) -> List<Text> {
  images_in(text, standing).map(key => Lexicon.of(standing).name(key) else key)
}

test "a text's images come once each, in order" {
  expect images_in("The Horses ate a horse's hat.") == ["horse", "ate", "hat"]
}

test "a phrase's words count for it alone, and elsewhere as before" {
  text = "A black dog, a dog and the well."
  expect counted(text, [:name("black dog"), :name("wells")]) == ["Black Dog", "dog", "Wells"]
  expect counted(text, [:banish("black dog")]) == ["dog"]
  expect counted(text, [:banish("dog"), :banish("black"), :name("black dog")]) == ["Black Dog"]
}

test "the phrase that starts first wins, and then the longer" {
  text = "The high school bus driver."
  expect counted(text, [:name("school bus driver"), :name("high school")])
    == ["High School", "bus", "driver"]
  expect counted(text, [:name("high school"), :name("high school bus")])
    == ["High School Bus", "driver"]
  expect counted(text, [:name("school bus"), :name("bus driver"), :banish("high school")])
    == ["Bus Driver"]
}

test "joins chain, name their second term, and share its banishment" {
  chain: List<Ruling> = [:join("pit", "deep hole"), :join("deep hole", "well")]
  text = each("A pit.", "A deep hole.", "A well.", "A pit, a deep hole, a well.")
  expect counted(text, chain) == ["Well"]
  expect counted(text, chain + [:banish("well")]).is_empty()
}

test "an image is called by the oldest ruling that mentions it" {
  expect counted("mother", [:join("mother", "moms"), :name("mom")]) == ["Moms"]
  expect counted("mother", [:name("MOM"), :join("mother", "moms")]) == ["MOM"]
}

test "a loop of joins counts for nothing" {
  expect counted("mom, mother, hat", [:join("mother", "mom"), :join("mom", "mother")]) == ["hat"]
}
