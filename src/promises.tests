// The spec's promises, checked on what the swimmer is shown. These read the printed text, and
// call none of the code that finds words or phrases.
import json
import ./journal { Entry, Journal }
import ./narration
import ./printed { between, quotations }
import ./prose
import ./samples { Image, Sketch }
import ./swimmer { Move, Swimmer }
import ./view { View }

// Makes the moves from each landmark in turn, and then leaves.
fn tour(entries: [Entry], moves: [Move]) -> Text {
  view = View.of(entries, samples.today)
  var swimmer = Swimmer.new(), lines = List<Text>()
  for image in Image.all {
    for move in [Move.swim_to(image.name), Move.streets] + moves.first_items(4) {
      lines += swimmer.make(move, view)
    }
  }

  (lines + narration.parting_question(view)).join(" ")
}

// Each dream ends its sentences with its own number, so a phrase fits only one date.
fn numbered(sketches: [Sketch]) -> List<Entry> {
  samples.sketched(sketches).map(entry => Entry {
    ..entry,
    text: entry.text
      .replace("the ", "the {entry.number} ")
      .replace("some ", "some {entry.number} "),
  })
}

test "every quotation is word for word, with the right date" (sketches: List<Sketch>) {
  entries = numbered(sketches)
  for quotation in quotations(tour(entries, [:wander, :look, :stroke(:east)])) {
    expect entries.any(entry => {
      entry.text.contains(quotation.phrase())
        and quotation.date == samples.printed_date(sketches[entry.number - 1].age)
    })
  }
}

test "every street that's followed joins two things from one dream" (
  sketches: List<Sketch>,
  moves: List<Move>,
) {
  shown = tour(samples.sketched(sketches), moves)
    .lower_ascii()
    .replace("s to ", " to ")
    .replace("s and ", " and ")
  for a in Image.all {
    for b in Image.all {
      is_shared = a != b and sketches.any(sketch => sketch.has(a) and sketch.has(b))
      if shown.contains("joins {a.name} to {b.name} and") { expect is_shared }
      if shown.contains("never dreamed {a.name} and {b.name}") { expect not is_shared }
    }
  }
}

// What's printed for the last of these moves, with the wrapping undone.
fn reply(view: View, moves: [Move]) -> Text {
  var swimmer = Swimmer.new(), lines = List<Text>()
  for move in moves { lines = swimmer.make(move, view) }
  lines.join(" ")
}

// The landmarks in "Streets run to Heron (east), Moon (south) and 2 others.", and how many others.
fn street_ends(shown: Str) -> (List<Image>, Int) {
  if shown.contains("No street leads here.") { return ([], 0) }
  listed = between(shown.replace("A street runs", "Streets run"), "Streets run to ", ".")
  items = listed.replace(" and ", ", ").split_text(", ").list().map(item => "{item}")
  (
    items.filter(item => item.ends_with(")")).map(item => samples.named(item.cut(' ').0)),
    items.sum(item => item.trim_suffix(" others").to_int() else 0),
  )
}

fn expect_true_streets(sketches: [Sketch]) {
  view = View.of(samples.sketched(sketches), samples.today)
  landmarks = samples.landmarks(sketches)
  for here in landmarks {
    companions = landmarks.filter(other => not samples.shared_by(sketches, here, other).is_empty())
    (listed, unlisted) = street_ends(reply(view, [:swim_to(here.name), :streets]))
    expect listed.sorted_by(image => Int(image)) == companions and unlisted == 0

    // From the air, a long list is cut short.
    (seen, unseen) = street_ends(reply(view, [:swim_to(here.name)]))
    expect listed.starts_with(seen) and seen.size + unseen == companions.size

    for other in landmarks.filter(other => other != here) {
      shown = reply(view, [:swim_to(here.name), :swim_to(other.name)])
      if companions.has(other) {
        expect between(shown, "which joins ", " and is").split_text(" to ").map(samples.named)
          == [here, other]
        expect between(shown, "is paved with ", ".")
          == samples.printed_count(samples.shared_by(sketches, here, other).size)
      } else {
        expect between(shown, "never dreamed ", " together").split_text(" and ").map(samples.named)
          == [here, other]
      }
    }
  }
}

test "the streets that are listed and followed are just the dreams that were shared" (
  sketches: List<Sketch>,
) {
  expect_true_streets(sketches)
}

test "a landmark with a street to every other lists them all, and no more" {
  hub: List<Sketch> = [
    Sketch { age: 9, first: :moon, rest: [:heron, :piano, :ladder] },
    Sketch { age: 3, first: :attic, rest: [:snow, :uncle, :moon] },
  ]
  expect_true_streets(hub + hub + [Sketch { age: 5, first: :snow, rest: [:moon] }])
}

test "a landmark is shown with the number of its dreams, and the date of the last" (
  sketches: List<Sketch>,
) {
  view = View.of(samples.sketched(sketches), samples.today)
  for image in Image.all {
    shown = reply(view, [:swim_to(image.name)])
    expect shown.contains("elow you is ") == samples.is_landmark(sketches, image)
    if not samples.is_landmark(sketches, image) { continue }

    ages = sketches.filter(sketch => sketch.has(image)).map(sketch => sketch.age).sorted()
    (count, last) = (samples.printed_count(ages.size), samples.printed_date(ages[0]))
    expect samples.named(between(shown, "elow you is ", ",")) == image
    expect between(reply(view, [:land_at(image.name)]), "It keeps ", ".") == count
    if ages[0] < 30 { expect between(shown, "built from ", ".") == count }
    match ages[0] {
      0..=13 => expect quotations(shown)[0].date == last
      14..=29 => expect between(shown, "Mist has been climbing it since ", ".") == last
      else => expect between(shown, "You last dreamed of it on ", ".") == last
    }
  }
}

test "a landmark's quotations have its word, and a street's have both of its ends" (
  sketches: List<Sketch>,
) {
  view = View.of(numbered(sketches), samples.today)
  landmarks = samples.landmarks(sketches)
  for here in landmarks {
    expect quotations(reply(view, [:swim_to(here.name)]))
      .all(quotation => quotation.phrase().contains(here.name))
    for other in landmarks.filter(
      other => not samples.shared_by(sketches, here, other).is_empty()
    ) {
      stones = between(reply(view, [:swim_to(here.name), :swim_to(other.name)]), "stones read", ".")
      expect stones.contains(here.name) and stones.contains(other.name)
    }
  }
}

test "odd words are quoted as they were typed, wherever the line breaks" {
  odd = each("my_OWN <1> \{x}", "Mum’s cafe\u{301} дом 夢", "3.5 10:30 $5 50%", "o".repeat(90))
  phrase = "A heron {odd} merry-go-round and piano"
  view = View.of(samples.entries([(2, "No. {phrase}."), (1, "{phrase}! No.")]), samples.today)
  shown = reply(view, [:swim_to("heron"), :swim_to("merry-go-round")])
    + prose.paragraphs(narration.parting_question(view)).join(" ")
  quoted = quotations(shown).map(quotation => quotation.phrase())
  expect quoted.size >= 4 and quoted.all(piece => phrase.contains(piece) and piece.contains(odd))
}

fn expect_true_question(sketches: [Sketch]) {
  entries = numbered(sketches)
  shown = narration.parting_question(View.of(entries, samples.today))
  if not Image.all.any(a => Image.all.any(b => samples.has_drifted(sketches, a, b))) {
    expect shown.size == 1 and shown[0].starts_with("No two places have drifted together lately")
    return
  }

  (first, second) = (shown[0].cut(' ').0, between(shown[0], " and ", " have drifted together."))
  (a, b) = (samples.named(first), samples.named(second))
  expect samples.has_drifted(sketches, a, b)
  expect Image.all.filter(image => shown[1].contains(prose.capitalized(image.name)))
    == [a, b].sorted_by(image => Int(image))

  recent = samples.shared_by(sketches, a, b).filter(sketch => sketch.age <= 13)
  earlier = sketches.filter(sketch => sketch.age > 13 and (sketch.has(a) or sketch.has(b)))
  met = samples.shared_by(earlier, a, b).size
  history = if met > 0 {
    "having met in only {met} of their {earlier.size} before that"
  } else if [a, b].all(image => earlier.any(sketch => sketch.has(image))) {
    "though they had always kept apart"
  } else {
    "and never had before"
  }

  expect between(shown[0], "They've shared ", ". You wrote")
    == "{samples.printed_count(recent.size)} in the last two weeks, {history}"

  // It quotes the newest dream in which any two places drifted together, and these two are in it.
  newest = sketches
    .filter(sketch => Image.all.any(c => Image.all.any(d => {
      sketch.has(c) and sketch.has(d) and samples.has_drifted(sketches, c, d)
    })))
    .map(sketch => sketch.age)
    .sorted()[0]
  expect quotations(shown[0])[0].date == samples.printed_date(newest)
  expect recent.any(sketch => sketch.age == newest)
  expect shown[0].contains(a.name) and shown[0].contains(b.name)
}

test "the question names two places that have drifted together, and counts their dreams rightly" (
  sketches: List<Sketch>,
) {
  expect_true_question(sketches)
}

// Generated dreams seldom come out just as close as they were, or give each count its own value.
test "the question is true of every short history of two places" {
  var sketches = List<Sketch>()
  for age in [13, 14] {
    sketches += List.filled(each(0..=2), Sketch { age, first: :heron, rest: [] })
    sketches += List.filled(each(0..=1), Sketch { age, first: :piano, rest: [] })
    sketches += List.filled(each(0..=3), Sketch { age, first: :heron, rest: [:piano] })
  }

  expect_true_question(sketches)
}

// It's read as if from a file, since an older journal may have copies.
fn journal_of(sketches: [Sketch]) -> Journal {
  entries = samples.sketched(sketches).map(entry => {
    "\{\"number\": {entry.number}, \"date\": \"{entry.date}\", \"text\": \"{entry.text}\"}"
  })

  json.decode_saved<Journal>(
    "\{\"entries\": [{entries.join(", ")}], \"next_number\": {sketches.size + 1}}"
  )
}

test "after a deletion, it's as if the entry had never been written" (
  sketches: List<Sketch>,
  deleted: Sketch,
  position: u8,
) {
  at = Int(position) % (sketches.size + 1)
  var journal = journal_of(sketches[..at] + [deleted] + sketches[at..])
  expect journal.remove(journal.entries[at]) is not none

  // Landing is left out, since it shows the entries' numbers.
  moves: List<Move> = [:wander, :map, :directory, :stroke(:south)]
  expect tour(journal.entries, moves) == tour(samples.sketched(sketches), moves)
}
