import ./lexicon { images_in }
import ./rulings { Ruling }
import ./samples

fn unruled() -> Lexicon { Lexicon.of([]) }

fn about_heron(text: Str) -> Quote { about(samples.entries([(3, text)])[0], unruled(), "heron") }

fn quote(text: Str, key: Str, standing: [Ruling] = []) -> Text {
  "{about(samples.entries([(3, text)])[0], Lexicon.of(standing), key)}"
}

test "a quotation is the clause around the word, with its date" {
  expect quote("It rained. I fed the Herons by hand, and they thanked me for it.", "heron")
    == "“I fed the Herons by hand” (3 January 2027)"
  expect quote("I ran down the stairs and the piano was not there", "piano")
    == "“the piano was not there” (3 January 2027)"
  expect quote("Then. My brother and I carried a piano up there", "piano")
    == "“My brother and I carried a piano up there” (3 January 2027)"
  expect quote("The 10:30 train left without me!", "train")
    == "“The 10:30 train left without me” (3 January 2027)"
}

test "a short clause takes in its neighbors, but not another sentence" {
  expect quote("No. Salt, pepper and snow. Yes.", "pepper")
    == "“Salt, pepper and snow” (3 January 2027)"
  expect quote(`She said "heron" to me`, "heron") == "“…heron…” (3 January 2027)"
}

test "a long clause is cut, and says so" {
  nine = "1 2 3 4 5 6 7 8 9"
  expect quote("not {nine} heron {nine} 10", "heron") == "“…{nine} heron {nine}…” (3 January 2027)"
}

test "a quotation that stops at a line break inside a clause says so" {
  expect quote("I did not\nkill the heron\nin the end.", "heron")
    == "“…kill the heron…” (3 January 2027)"
  expect quote("It rained.\nA heron came,\nall wet.", "heron") == "“A heron came” (3 January 2027)"
}

test "a bracket or a quotation mark by a joining word is a cut, but the word alone isn't" {
  expect quote("We all ran down and 'the heron was not there' but I was", "heron")
    == "“…the heron was not there…” (3 January 2027)"
  expect quote("We all ran down and the heron was not there but I was", "heron")
    == "“the heron was not there” (3 January 2027)"
}

test "a bracket or a quotation mark isn't a cut if the clause ends there too" {
  pause = each(",", ";", ":", ".", "!", "?", "…", " -", "–", "—", "。")
  (opening, closing) = each(("(", ")"), (`"`, `"`), ("“", "”"))
  expect quote("I ran{pause} {opening}the heron left{closing}{pause} I woke", "heron")
    == "“the heron left” (3 January 2027)"
}

test "any other full stop ends a sentence, even before lower case" {
  word = each("Prof", "Ph.D", "plan B", "3.5", "x.com", "a.m..")
  expect quote("It was {word}. the heron left", "heron") == "“the heron left” (3 January 2027)"
  expect quote("The heron left at 3 a.m. {each("5", "I", "(We")} ran", "heron")
    == "“The heron left at 3 a.m” (3 January 2027)"
}

test "a number is quoted with its sign" {
  phrase = each("It fell to -5 by the heron on the ice", "$5 bought the heron", "The heron was 50%")
  expect quote("{phrase}.", "heron") == "“{phrase}” (3 January 2027)"
}

table Unpunctuated | text: Str {
  common           | "not"
  image            | "piano"
  hyphenated       | "x-ray"
  negative         | "-5"
  true_minus       | "−5"
  positive         | "+2"
  dollars          | "$5"
  debt             | "-£20"
  percent          | "50%"
  degrees          | "30°"
  euros            | "5€"
  frost            | "-40°"
}

table Space | text: Str {
  plain     | " "
  line      | "\n"
}

test "within a clause, a quotation stops only between words, and marks each cut" (
  before: List<(Unpunctuated, Space)>,
  after: List<(Unpunctuated, Space)>,
) {
  start = before.map(((word, gap)) => "{word.text}{gap.text}").join("")
  end = after.map(((word, gap)) => "{gap.text}{word.text}").join("")
  found = about_heron("{start}heron{end}")
  (kept_start, some(kept_end)) = found.phrase.cut_text("heron") else panic("it has its word")
  (lost_start, lost_end) = (start.trim_suffix(kept_start), end.trim_prefix(kept_end))
  expect lost_start.is_empty() or lost_start.trim_end() != lost_start
  expect lost_end.is_empty() or lost_end.trim_start() != lost_end
  expect found.is_cut_before == not lost_start.is_empty()
  expect found.is_cut_after == not lost_end.is_empty()
}

table Number | text: Str {
  whole      | "5"
  dashed     | "–40"
  fraction   | ".5"
  debt       | "$-500"
  cents      | "$.50"
  decimal    | "-3.5"
  grouped    | "1,000,000"
  time       | "10:30"
}

test "each number in a quotation is just as it was written, wherever the quotation stops" (
  before: List<Number>,
  after: List<Number>,
) {
  written = before.map(number => number.text) + ["heron"] + after.map(number => number.text)
  found = about_heron(written.join(" "))
  expect " {written.join(" ")} ".contains(" {found.phrase} ")
}

// Nothing here ends a clause.
table Filler | text: Str {
  plain      | "not"
  time       | "at 3 a.m."
  close_time | "at 5p.m."
  country    | "the U.S."
  three      | "an ex-U.S.A."
}

table Mark | text: Str {
  space    | " "
  line     | "\n"
  opening  | "("
  closing  | ")"
  square   | "]"
  straight | `"`
  left     | "“"
  right    | "”"
  single   | "'"
  angled   | "«"
  emphasis | "*"
  emoji    | "🌙"
}

data Link { filler: Filler, marks: List<Mark> }

fn Link.gap(self) -> Text { " {@marks.first_items(3).map(mark => mark.text).join("")} " }

test "whatever interrupts a clause, a quotation has … just where some of the clause is left out" (
  before: List<Link>,
  after: List<Link>,
) {
  start = before.map(link => "{link.filler.text}{link.gap()}").join("")
  end = after.map(link => "{link.gap()}{link.filler.text}").join("")
  text = "It rained{each(". ", "! (", ".\n“")}{start}heron{end}{each("! ", "?) ", "!”\n")}I woke."
  found = about_heron(text)
  (kept_start, some(kept_end)) = found.phrase.cut_text("heron") else panic("it has its word")
  expect start.ends_with(kept_start) and end.starts_with(kept_end)
  expect found.is_cut_before == (kept_start != start)
  expect found.is_cut_after == (kept_end != end.trim_suffix("."))
}

table NamePart | text: Str {
  surname      | "Jones"
  mr           | "Mr."
  mrs          | "Mrs."
  ms           | "Ms."
  dr           | "Dr."
  st           | "St."
  lower_case   | "dr."
  capitals     | "MRS."
  hyphenated   | "ex-Mrs."
}

fn spaced(parts: [(NamePart, Space)]) -> Text {
  parts.map(((part, gap)) => "{part.text}{gap.text}").join("")
}

test "a title's full stop changes nothing about a quotation, and a title is no image" (
  before: List<(NamePart, Space)>,
  after: List<(NamePart, Space)>,
) {
  text = "{spaced(before)}heron {spaced(after)}"
  expect quote(text, "heron").replace(".", "") == quote(text.replace(".", ""), "heron")
  expect images_in(text).all(key => key is "heron" | "jone" | "ex-mr")
}

test "a title isn't parted from its name, but a sentence can still end near one" {
  phrase = each(
    "I saw the heron with Mr. and Mrs. Jones",
    "The heron bit Dr.Jones",
    "The heron came 1st",
    "The heron had two drums",
  )
  expect quote("{phrase}. It rained.", "heron") == "“{phrase}” (3 January 2027)"
  expect quote("A heron on Baker St{each("...", ".!", "?")} It rained.", "heron")
    == "“A heron on Baker St” (3 January 2027)"
}

test "a quotation is made of whole words, and has its image" (pieces: List<Text>) {
  text = pieces.join(" heron ")
  all_words = words.split(text)
  for key in images_in(text) {
    span = choose_excerpt(text, unruled(), key).span
    expect all_words.any(word => word.start == span.start)
    expect all_words.any(word => word.end == span.end)
    expect images_in(text[span.start..span.end]).has(key)
  }
}

test "a quotation holds all of a phrase, whatever pause is inside it" {
  expect quote("Two Black\ndogs ran off.", "black dog", [:name("black dog")])
    == "“Two Black dogs ran off” (3 January 2027)"
  expect quote("We all went out for fish and chips.", "fish and chip", [:name("fish and chips")])
    == "“We all went out for fish and chips” (3 January 2027)"
  expect quote("No. And yet.", "and yet", [:name("and yet")]) == "“And yet” (3 January 2027)"
}

test "a quotation is of words that counted for its image" {
  expect quote("A black dog sat. A dog ran.", "dog", [:name("black dog")])
    == "“A dog ran” (3 January 2027)"
  expect quote("It rained. My Mother’s hat blew off.", "mom", [:join("mother", "mom")])
    == "“My Mother’s hat blew off” (3 January 2027)"
}
