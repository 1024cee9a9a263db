import ./samples { today }

// A town with these landmarks.
fn view(names: [Term] = []) -> View {
  text = names.join(", ")
  View.of(
    samples.entries([(1, text[..]), (0, text[..])]),
    today,
    names.map(name => Ruling.name(name)),
  )
}

fn sentence(text: Str) -> Command { :dream(Draft { heading: :undated, text }) }

test "a line that reads as a dream begins one, unless it's a landmark or I'm in the air" {
  town = view(["May 1984", "high school bus", "heron"])
  for (line, contexts) in [
    ("today: heron", copy Context.all[..]),
    ("3/1: A fox.", copy Context.all[..]),
    ("May 1984", [:after_dream]),
    ("A fox sat down.", [:in_bed, :after_dream]),
    ("high school bus", []),
    ("heron", []),
    ("swin", []),
  ] {
    otherwise: Command = if town.find(line) is none {
      :unknown(line)
    } else {
      :move(:swim_to(line))
    }

    for context in Context.all {
      meaning = interpret(line, town, context)
      expect if contexts.has(context) { meaning is :dream(_) } else { meaning == otherwise }
    }
  }
}

test "moves can be worded in a few ways" {
  expect parse(each("NE", "swim northeast", " go ne "), view()) == :move(:stroke(:northeast))
  expect parse(each("swim heron", "Swim to the Heron", "look at heron"), view())
    == :move(:swim_to("heron"))
  expect parse("land on the heron", view()) == :move(:land_at("heron"))
}

test "a sentence that begins like a command is a sentence" {
  line = each("Swim class was canceled", "Go to the attic.", "Help me, she said", "At 3:15 I fell")
  expect parse(line, view()) == sentence(line)
}

table Sample | text: Str {
  capital    | "Falling"
  common     | "again"
  possessive | "Mum’s"
  plural     | "teeth"
  letter     | "I"
  verb       | "ran"
  japanese   | "夢"
  with_comma | "Oh,"
}

test "one or two words are a sentence just when they end like one" (
  first: Sample,
  second: Sample?,
) {
  text = if second is some(word) { "{first.text} {word.text}" } else { "{first.text}" }
  for mark in [".", "!", "?", "…", "...", "?!"] {
    expect parse("{text}{mark} ", view()) == sentence("{text}{mark}")
  }

  for mark in ["", ",", ":"] {
    expect parse("{text}{mark}", view()) == :unknown("{text}{mark}")
  }
}

test "a command with an end mark is neither a command nor a sentence" {
  command = each(
    "Swim",
    "swim heron",
    "Go north",
    "Wake up",
    "q",
    "help",
    "read 3",
    "delete 3",
    "Cancel",
    "append",
    "keep today",
  )
  line = "{command}{each(".", "!", "?", "…", "...")}"
  expect parse(line, view()) == :unknown(line)
}

test "marks alone aren't a sentence" {
  line = each(".", "...", "??", "! !")
  expect parse(line, view()) == :unknown(line) and parse("?", view()) == :help
}

test "keep is an answer if something like a date follows it" {
  expect parse(each("keep today", " KEEP  Today "), view()) == :answer(:keep(today))
  expect parse(each("Keep yesterday", "keep 2027-01-05"), view())
    == :answer(:keep(samples.days_ago(1)))

  bad = each("2027-02-30", "2027-01-O3", "2027-01-03:", "3/1", "3 January", "Monday", "yesterdy")
  expect parse("keep {bad}", view()) == :answer(:keep(none))
}

test "a dream may begin like an answer" {
  line = each("Keep running.", "Keep the sun.", "Keep January 3 free", "Cancel the wedding")
  expect parse(line, view()) == sentence(line)
}

test "a date before a colon begins a dream" {
  expect parse("2027-01-03: wake", view())
    == :dream(Draft { heading: :dated(samples.days_ago(3)), text: "wake" })
}

test "a ruling keeps its terms as typed, and a join is split at the first to" {
  expect parse(" NAME  Dr.  jones ", view()) == :rule(:name("Dr. jones"))
  expect parse("banish Baker St.", view()) == :rule(:banish("Baker St."))
  expect parse("Join the road TO road to Rome", view()) == :rule(:join("the road", "road to Rome"))
  expect parse("restore a big black dog", view()) == :restore("a big black dog")
  expect parse("Rulings", view()) == :list_rulings
}

test "a line with a longer term, or with punctuation, isn't a ruling" {
  line = each(
    "Name tags.",
    "Rulings!",
    "Rulings came down",
    "Name tags were on every door",
    "banish him, she said",
    "join the circus",
    "join to to mom",
    "join mom to",
    "join mom to a very big black dog",
  )
  expect parse(line, view()) == sentence(line) and parse("name", view()) == :unknown("name")
}

test "several words make a move if they're a landmark, or follow swim to" {
  line = "{each("swim", "go", "look", "land")} {each("", "the ", "to ", "at ", "on the ")}black dog"
  move: Move = if line.starts_with("land") { :land_at("black dog") } else { :swim_to("black dog") }
  expect parse(line, view(["black dog"])) == :move(move)
  expect parse(line, view())
    == if line.starts_with("swim to") { :move(move) } else { sentence(line) }
  expect parse("{line}.", view(["black dog"])) == sentence("{line}.")
}

test "swim to takes four words, and no more" {
  expect parse("swim to the big old black dog", view()) == :move(:swim_to("big old black dog"))
  expect parse("swim to a big old black dog", view()) == sentence("swim to a big old black dog")
}

test "a landmark's name may begin with a word of the move" {
  town = view(["the end", "end", "on ice"])
  expect parse(each("swim to the end", "go the end"), town) == :move(:swim_to("the end"))
  expect parse("swim to end", town) == :move(:swim_to("end"))
  expect parse(each("land on ice", "land on on ice"), town) == :move(:land_at("on ice"))
}

test "a fix keeps its words as typed, with single spaces" {
  expect parse(
    each("fix 3 Cat to Dr. mcKay's parents'", " FIX  #3 Cat\tTo Dr.  mcKay's parents' "),
    view(),
  ) == :fix(Fix { number: 3, wrong: "Cat", right: "Dr. mcKay's parents'" })
  expect parse("fix 1 TO to to and fro again", view())
    == :fix(Fix { number: 1, wrong: "TO", right: "to and fro again" })
}

test "a fix isn't taken for a date" {
  expect parse(
    each("fix 3 Jan to January 2027", "fix 2027 1 to 3", "fix 1 Mondy to Monday"),
    view(),
  ) is :fix(_)
}

test "a line that's only like a fix is a sentence" {
  line = each(
    "Fix the shelf to the wall",
    "Fix 2 shelves to the wall.",
    "fix 2 shelves to the old kitchen wall again",
    "fix 2 old shelves to it",
    "fix 2 'hreon' to heron",
    "fix 2 Dr.Who to heron",
    "fix 2 hreon to",
    "fix 2 to heron",
    "fix 2 hreon as heron",
    "fix -2 hreon to heron",
    "fix # hreon to heron",
    "fix entry 2 hreon to heron",
  )
  expect parse(line, view()) == sentence(line) and parse("fix 2", view()) == :unknown("fix 2")
}
