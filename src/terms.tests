fn occurs(term: Str, text: Str) -> Bool { all_in(text).has(key(term)) }

test "a term is one to four words, with no punctuation outside them" {
  expect is_term(
    each("a", "the big black dog", "Mum’s x-ray", "Dr. Jones", "Baker St.", "parents' house", "-5")
  )
  expect not is_term(
    each("", "the very big black dog", "dog.", "black, dog", "'dogs'", "dog'", "St..", "10:30", "?")
  )
}

test "a term occurs whatever its case, plural or possessive" {
  expect occurs(each("black dog", "BLACK Dogs"), each("A black dog's bowl", "Two Black dogs."))
  expect occurs(
    each("parent house", "parents' house"),
    each("my PARENTS’ house", "a parent's house"),
  )
  expect occurs("well", "Two wells.") and occurs("the big black dog", "By the big black dog.")
  expect not occurs("doe", "It does.") and not occurs("dog", "A hotdog, a dog-leg.")
}

test "only spaces, one line break or a title's full stop may come between its words" {
  expect occurs("black dog", "black{each("   ", "\t", "\u{a0}", "\n", " \n ")}dog")
  expect not occurs("black dog", "black{each(". ", ", ", "\n\n", "\n \n", "-", "' ", " old ")}dog")
  expect occurs(each("dr jones", "Dr. Jones"), "Dr{each(" ", ".", ". ", ".\n")}Jones")
  expect not occurs("dr jones", "Dr{each("... ", " . ", ".\n\n")}Jones")
}

test "each word is capitalized, and is otherwise as typed" {
  expect capitalized("dr. mcKay's NYC x-rays") == "Dr. McKay's NYC X-rays"
}

test "any term occurs in itself" (text: Text) {
  if is_term(text) { expect occurs(text, text) }
}

test "a new paragraph takes no term away, and makes none with the old words" (
  text: Text,
  paragraph: Text,
) {
  before = text + each("", " 50%", " Dr.", " dogs'", " -")
  expect all_in("{before}\n\n{paragraph}") == all_in(before).union(all_in(paragraph))
}
