fn fixed(text: Str, wrong: Str, right: Term) -> Text {
  Fix { number: 1, wrong, right }.applied_to(text)
}

test "only a whole word that's spelled just so is replaced" {
  others = "Cat, cats, cat's, cat’s, cat-flap, tom-cat, catfish, cat\u{301}, cat5"
  expect fixed("cat {others} cat", "cat", "dog") == "dog {others} dog"
  expect fixed("5, -5, $5, 5%, 55", "5", "6") == "6, -5, $5, 5%, 55"
  expect fixed("Mum’s, Mum's", "Mum’s", "Dad’s") == "Dad’s, Mum's"
}

test "the spaces and marks around the word stay" {
  expect fixed("my  parnets' house,\n\n\t‘parnets’--", "parnets", "parents")
    == "my  parents' house,\n\n\t‘parents’--"
  expect fixed("Mr. Jones", "Mr", "Mrs") == "Mrs. Jones"
}

test "what goes in isn't fixed again" {
  expect fixed("cat cat", "cat", "cat and cat") == "cat and cat cat and cat"
}

table Sample | text: Str {
  plain      | "café"
  capital    | "Café"
  plural     | "cafés"
  possessive | "café's"
  compound   | "cat-café"
}

table Gap   | text: Str {
  space     | " "
  paragraph | "\n\n"
  closing   | "' "
  opening   | " ‘"
  dash      | "--"
  moon      | "🌙"
}

test "a fixed text is as if the right words had been typed at first" (
  typed: List<(Sample, Gap)>,
  wrong: Sample,
) {
  var text = "", meant = ""
  for (word, gap) in typed {
    text.add("{word.text}{gap.text}")
    meant.add("{if word == wrong { "Big café" } else { word.text }}{gap.text}")
  }

  fix = Fix { number: 1, wrong: wrong.text, right: "Big café" }
  expect fix.applied_to(text) == meant
  expect fix.places_in(text).size == typed.count(((word, _)) => word == wrong)
}
