import ./lexicon { images_in }

fn words_of(text: Str) -> List<Text> { split(text).map(span => text[span.start..span.end]) }

fn image_key(word: Str) -> Text? {
  (key, is_image) = classify(word)
  if is_image { key } else { none }
}

test "words keep their inner apostrophes and hyphens" {
  expect words_of("'Mum’s merry-go-round'--it wasn't—here")
    == ["Mum’s", "merry-go-round", "it", "wasn't", "here"]
  expect words_of("cafe\u{301} 101, дом") == ["cafe\u{301}", "101", "дом"]
  expect words_of("-$5, (30°) wolves--5 US$5 50%-off")
    == ["-$5", "30°", "wolves", "5", "US", "5", "50", "off"]
  expect words_of(`said"-5" -. -$ --$5`) == ["said", "-5", "$5"]
  expect words_of("x=$5 x=-5 x=$.50 5$5") == ["x", "$5", "x", "5", "x", "50", "5", "5"]
  expect words_of(" ... ").is_empty()
}

test "a number is one word with its sign, currency and point, wherever a word can begin" {
  for place in ["", "It ", "It\n", "It\u{a0}", "It:", "It ("] {
    for opening in [" ", "(", "[", "\{", "<", `"`, "'", "“", "‘", "„", "«", "»", "”", "「", `"'`] {
      for sign in ["", "-", "−", "–", "+", "±"] {
        for start in [sign, "{sign}$", "€{sign}"] {
          for number in ["{start}5", "{start}.5"] {
            expect words_of("{place}{opening}{number} fell").last_items(2) == [number, "fell"]
            expect words_of(number) == [number]
          }
        }
      }
    }
  }
}

test "a mark that's between words isn't part of a number" {
  gap = each("--", "–", ".", "...", " ...", " --", " —", " - ", ". ", ").", "'-", "’–", `".`, "!”–")
  expect words_of("{each("wolves", "3")}{gap}5")[1] == "5"
}

test "spellings of one image share a key" {
  (a, b) = each(
    ("Horses", "horse's"),
    ("babies", "baby"),
    ("boxes", "BOX"),
    ("teeth", "tooth"),
    ("movies", "movie"),
    ("dresses", "dress"),
    ("Café", "cafe\u{301}"),
    ("Mum’s", "mum"),
  )
  expect image_key(a) is not none and image_key(a) == image_key(b)
}

test "different images have different keys" {
  (a, b) = each(("glasses", "glass"), ("woods", "wood"), ("mars", "mar"), ("rose", "rosé"))
  expect image_key(a) != image_key(b)
}

test "common words and numbers aren't images" {
  expect image_key(each("The", "wasn’t", "it's", "I'd", "dreams", "goes", "x", "101", "-$5"))
    is none
}

test "any text splits into words that are in order and don't touch" (text: Text) {
  spans = split(text)
  expect spans.all(span => span.start < span.end and text.slice(span.start, span.end) is not none)
  for i in 1..spans.size { expect spans[i - 1].end < spans[i].start }
  _ = images_in(text)
}

table Sample  | text: Str {
  letter      | "a"
  capital     | "Heron"
  contraction | "wasn't"
  possessive  | "Mum’s"
  hyphenated  | "x-ray"
  number      | "101"
  accented    | "e\u{301}te\u{301}"
  cyrillic    | "дом"
}

table Gap        | text: Str {
  space          | " "
  comma          | ", "
  full_stop      | "."
  two_hyphens    | "--"
  dash           | "—"
  spaced_hyphen  | " - "
  closing        | "' "
  opening        | " '"
  line           | "\n"
  no_break_space | "\u{a0}"
  underscore     | "_"
  slash          | "/"
  emoji          | "🌙"
}

test "a text splits into just the words that it was made from" (typed: List<(Sample, Gap)>) {
  text = typed.map(((word, gap)) => "{word.text}{gap.text}").join("")
  expect words_of(text) == typed.map(((word, _)) => "{word.text}")
}
