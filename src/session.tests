// The spec's three promises, checked on what the swimmer is shown. These read the printed text, and
// call none of the code that finds words or phrases.
import ./samples { Image, Sketch }
import ./swimmer { Move }

// Makes the moves from each landmark in turn, and then leaves.
fn tour(entries: [Entry], moves: [Move]) -> Text {
  view = View.of(entries, samples.today)
  var swimmer = Swimmer.new(), lines = List<Text>()
  for image in Image.all {
    for move in [Move.swim_to(image.name), Move.streets] + moves.first_items(4) {
      lines += swimmer.make(move, view)
    }
  }

  (lines + narration.parting_question(view)).join(" ")
}

// Each dream ends its sentences with its own number, so a phrase fits only one date.
fn numbered(sketches: [Sketch]) -> List<Entry> {
  samples.sketched(sketches).map(entry => Entry {
    ..entry,
    text: entry.text
      .replace("the ", "the {entry.number} ")
      .replace("some ", "some {entry.number} "),
  })
}

test "every quotation is word for word, with the right date" (sketches: List<Sketch>) {
  entries = numbered(sketches)
  for piece in tour(entries, [:wander, :look, :stroke(:east)]).split_text("“").list()[1..] {
    (phrase, some(rest)) = piece.cut_text("” (") else panic("a date follows each quotation")
    expect entries.any(entry => {
      entry.text.contains(phrase.trim_prefix("…").trim_suffix("…"))
        and rest.starts_with("{prose.date(entry.date)})")
    })
  }
}

test "every street that's followed joins two things from one dream" (
  sketches: List<Sketch>,
  moves: List<Move>,
) {
  shown = tour(samples.sketched(sketches), moves)
    .lower_ascii()
    .replace("s to ", " to ")
    .replace("s and ", " and ")
  for a in Image.all {
    for b in Image.all {
      is_shared = a != b and sketches.any(sketch => sketch.has(a) and sketch.has(b))
      if shown.contains("joins {a.name} to {b.name} and") { expect is_shared }
      if shown.contains("never dreamed {a.name} and {b.name}") { expect not is_shared }
    }
  }
}

test "after a deletion, it's as if the entry had never been written" (
  sketches: List<Sketch>,
  deleted: Sketch,
  position: u8,
) {
  at = Int(position) % (sketches.size + 1)
  var journal = Journal.new(), control = Journal.new()
  for sketch in sketches[..at] + [deleted] + sketches[at..] {
    _ = journal.add(samples.days_ago(sketch.age), sketch.text())
  }

  for sketch in sketches { _ = control.add(samples.days_ago(sketch.age), sketch.text()) }
  expect journal.remove(at + 1)

  // Landing is left out, since it shows the entries' numbers.
  moves: List<Move> = [:wander, :map, :directory, :stroke(:south)]
  expect tour(journal.entries, moves) == tour(control.entries, moves)
}
