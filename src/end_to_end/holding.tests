// A dream whose morning isn't clear waits for keep, append or cancel, or is printed back.
import server/scenarios { becomes_true, run_command }
import ../main {
  arguments, close_window, open_window, saved_journal, sitting, unwrapped, with_tool,
}
import ./dreams {
  fixed_heron, fox_in_two_paragraphs, mistyped_heron, mom_and_mother, two_herons,
  wolf_in_two_paragraphs,
}
import ./sitting_model { Model, Step }

// When a dream is held.

test "a dream with a mistyped date is held whole, and isn't filed under today" with scenarios {
  with_tool(() => {
    start = each("2027-0103: ", "2027-01-O3: ", "3 January 2027: ", "2027-01-03 ", "2027-01-03\n")
    dream = "{start}A wolf came in.\nIt wore my coat."
    expect sitting(dream, exit_code: 1)
      .contains("That isn't a date like 2027-01-06, followed by a colon")
    expect saved_journal() is none

    // After today:, such words are just part of the dream.
    expect sitting("today: {dream}\n\nread 1")
      .contains("Entry 1, 6 January 2027 | {start.replace("\n", " | ")}A wolf came in.")
  })
}

test "a line that only looks dated isn't thrown away, nor is what follows it" with scenarios {
  with_tool(() => {
    dream =
      "I was in the old house.\nMay 1984 was on the calendar.\nMy mother was cooking fish.\n\n"
    outcome = run_command(arguments, input: dream)
    expect outcome.stdout.ends_with(
      "This dream wasn't saved:\n  | May 1984 was on the calendar.\n  | My mother was cooking fish.\n"
    )
    expect outcome.exit_code == 1
  })
}

test "a dream with a bad date is taken whole, and then asked about" with scenarios {
  with_tool(() => {
    (date, reason, text) = each(
      ("2027-01-O3", "That isn't a date", "2027-01-O3: A wolf came in."),
      ("2027-01-07", "hasn't come yet", "A wolf came in."),
    )
    window = open_window("{date}: A wolf came in.\n", until: "Go on")

    window.type_text("It sat.\n\n")
    expect becomes_true(1s, () => window.stdout().contains("Which morning"))
    shown = unwrapped(window.stdout())
    expect shown.contains(reason)
    expect shown.contains("isn't saved yet. The held dream begins: | {text} It sat. Which morning")

    expect close_window(window, "Keep YESTERDAY") == 0
    expect sitting("journal").contains("Entry 1, 5 January 2027 | {text} | It sat. You wake.")
  })
}

test "a second paragraph isn't taken for a dream of today's" with scenarios {
  with_tool(() => {
    shown = unwrapped(run_command(arguments, input: "{wolf_in_two_paragraphs}town").stdout)
    expect not shown.contains("Wolf") and shown.contains("isn't saved yet")
    expect sitting("journal")
      .contains("help.) Entry 1, 3 January 2027 | A wolf stood at the gate. You wake.")
  })
}

test "in the air, the paragraphs after a dream are held" with scenarios {
  with_tool(() => {
    _ = sitting(two_herons)
    paste = "today: A wolf sat down.\n\n\nThen it ate my coat.\n\nIt left.\n\n"
    expect sitting("{each("swim", "land on heron")}\n{paste}append\nappend\nread 3")
      .contains("| A wolf sat down. | | Then it ate my coat. | | It left. You wake.")
  })
}

test "in the air, any other line after a dream ends the paste" with scenarios {
  with_tool(() => {
    _ = sitting(two_herons)
    between = each(
      "swim",
      "\nlook",
      "\nswin",
      "\nHeron.",
      "\nIt left.\ncancel",
      "\nIt left.\n\ncancel",
      "\nIt left.\n\nappend",
    )
    expect sitting("swim\ntoday: A wolf sat down.\n{between}\n\nwhat is this")
      .contains("put today: before it if it's a dream. You wake.")
  })
}

test "a long held dream is asked about by its beginning, and printed back in full" with scenarios {
  with_tool(() => {
    dream = "3/1: {"A heron came. ".repeat(50)}Goodbye."
    shown = sitting("{dream}\n{each("wake", "\nexit", "")}", exit_code: 1)
    expect shown.contains("… Which morning") and shown.count("Goodbye.") == 1
    expect shown.replace(" | ", " ").ends_with("This dream wasn't saved: {dream}")
  })
}

// Answering for it.

test "a held dream that's kept for today is its own entry" with scenarios {
  with_tool(() => {
    expect sitting("{wolf_in_two_paragraphs}keep today")
      .contains("Saved as entry 2, 6 January 2027. Wolf rises from the water. You wake.")
    expect sitting("read 2").contains("Entry 2, 6 January 2027 | Then the wolf ate my coat. You")
  })
}

test "an answer is for the oldest held dream, which each prompt shows" with scenarios {
  with_tool(() => {
    shown = sitting("2028-01-01: A fox.\n\n2028-01-02: A whale.\n\nCANCEL\nkeep today\ncancel")
    expect shown.contains(
      "waits its turn: | A whale. 2 dreams are held. Your answer is for the oldest, which begins: "
        + "| A fox. Which"
    )
    expect shown.contains("That dream is dropped. The held dream begins: | A whale. Which")
    expect shown.contains("Saved as entry 1, 6 January 2027. No dream is held")
    expect sitting("journal").contains("help.) Entry 1, 6 January 2027 | A whale. You wake.")
  })
}

test "a dream stays held until an answer can be carried out" with scenarios {
  with_tool(() => {
    shown = sitting(
      "2028-01-03: A heron sat on the roof.\n\nkeep 2028-01-03\nkeep 2027-02-30\nappend\nkeep 2027-01-03"
    )
    expect shown.count("still held. The held dream begins: | A heron sat on the roof.") == 3
    expect sitting("journal")
      .contains("help.) Entry 1, 3 January 2027 | A heron sat on the roof. You wake.")
  })
}

test "an answer isn't taken for the first words after a date" with scenarios {
  with_tool(() => {
    expect sitting("The calendar said\nMay 1984.\n\nappend\njournal")
      .contains("Entry 1, 6 January 2027 | The calendar said | | May 1984. You wake.")
  })
}

test "a paragraph that's appended is part of one dream" with scenarios {
  with_tool(() => {
    expect sitting("{wolf_in_two_paragraphs}append\ntown")
      .contains("Added to entry 1, 3 January 2027. There's only open water")
    expect sitting("journal\ntown").contains(
      "help.) Entry 1, 3 January 2027 | A wolf stood at the gate. | | Then the wolf ate my coat. "
        + "There's only open water"
    )
  })
}

test "a line that only looked dated can be put back, and the town's news is told" with scenarios {
  with_tool(() => {
    _ = sitting("yesterday: A fish.")
    expect sitting(
      "I was in the old house.\nMay 1984 was on the calendar.\nMy mother was cooking fish.\n\nAPPEND"
    ).contains("Added to entry 2, 6 January 2027. Fish rises from the water.")
    expect sitting("journal").contains(
      "Entry 2, 6 January 2027 | I was in the old house. | | May 1984 was on the calendar. "
        + "| My mother was cooking fish. You wake."
    )
  })
}

test "append doesn't reach past a date that got no words" with scenarios {
  with_tool(() => {
    expect sitting("2027-01-02: A fox.\n\n2027-01-03:\nMay 1984 was back.\n\nappend", exit_code: 1)
      .contains("The dream before it was dropped or empty, so this dream is still held.")
  })
}

test "nothing is appended to an entry that's deleted" with scenarios {
  with_tool(() => {
    shown = sitting("{fox_in_two_paragraphs}delete 1\nyes\nappend\njournal\ncancel\nappend")
    expect shown.contains("Entry 1 has been deleted, so this dream is still held.")
    expect shown.contains("The journal is empty. That dream is dropped. No dream is held")
  })
}

test "a paragraph can be appended to an entry that I've just fixed" with scenarios {
  with_tool(() => {
    (fix, paragraph) = ("fix 1 wlof to wolf\n", "The wlof left.\n\n")
    _ = sitting("today: A wlof sat.\n\n{each(fix + paragraph, paragraph + fix)}append")
    expect sitting("journal").contains("| A wolf sat. | | The wlof left. You wake.")
  })
}

// It waits through other lines.

test "held paragraphs wait for their answers while the paste goes on" with scenarios {
  with_tool(() => {
    paste = "{fox_in_two_paragraphs}It ran off with them.\n\n2027-01-04: A whale sang.\n\n"
    rest = if each(true, false) {
      _ = sitting("{paste}append\nappend")
      "| | It had my keys. | | It ran off with them. "
    } else {
      expect sitting(paste, exit_code: 1).ends_with(
        "This dream wasn't saved: | It had my keys. This dream wasn't saved: | It ran off with them."
      )
      ""
    }

    expect sitting("journal").contains(
      "Entry 1, 2 January 2027 | A fox sat down. {rest}Entry 2, 4 January 2027 | A whale sang. You"
    )
  })
}

test "help explains holding, and held dreams wait for it" with scenarios {
  with_tool(() => {
    shown = sitting("{wolf_in_two_paragraphs}help\nappend")
    expect shown.contains("A dream is held, and isn't saved yet, if") and shown.contains("Added to")
  })
}

test "a dream that's held in the air waits through a ruling" with scenarios {
  with_tool(() => {
    _ = sitting(mom_and_mother)
    shown = sitting(
      "swim\ntoday: A wolf sat down.\n\nThen it ate my coat.\n\nbanish piano\nappend\nlook\nwhat is this"
    )
    expect shown.contains("Piano dissolves, leaving no trace. Added to entry 5")
    expect shown.contains("That isn't a command.")
    expect sitting("read 5").contains("| A wolf sat down. | | Then it ate my coat. You wake.")
  })
}

test "a held dream waits through a fix" with scenarios {
  with_tool(() => {
    _ = sitting(mistyped_heron)
    paste = "{each("", "swim\n")}today: A wolf sat down.\n\nThen it ate my hat.\n\n"
    shown = sitting("{paste}fix 2 hreon to heron\nappend\nread 5")
    expect shown.contains("{fixed_heron} Heron rises from the water. Added to entry 5")
    expect shown.contains("| A wolf sat down. | | Then it ate my hat. You wake.")
  })
}

// Whole sittings, against a model.

fn expect_as_modeled(steps: [Step]) {
  model = Model.of(steps)
  unsaved = model.unsaved()
  with_tool(() => {
    shown = sitting(model.input, exit_code: Int(not unsaved.is_empty()))
    expect shown.ends_with(unsaved.join(" ")) and shown.count("wasn't saved") == unsaved.size
    expect sitting("journal").contains("help.) {model.journal()} You wake.")
  })
}

test "each dream of a sitting ends up where I said, or is printed back" (steps: List<Step>)
    with scenarios {
  expect_as_modeled(steps.first_items(16))
}

// Drawn sittings seldom have a long chain of held dreams.
test "append follows the dream before, whatever became of that one" with scenarios {
  typed: List<Step> = [
    :dated(3),
    :undated,
    each(:undated, :dated(2), :canceled_while_typing),
    :undated,
  ]
  expect_as_modeled(
    typed + [
      each(:keep(1), :append, :cancel),
      each(:delete_newest, :undated, :append, :fix_each),
      :append,
      :append,
    ]
  )
}

// Nor do they often have several dreams that wait on one entry.
test "a dream that's typed again is in one entry, whatever became of it meanwhile" with scenarios {
  expect_as_modeled([
    each(:same_today, :same_undated),
    :undated,
    each(:same_today, :same_undated),
    each(:undated, :append, :fix_each, :delete_newest),
    each(:same_today, :undated),
    :append,
    each(:append, :keep_today),
    :append,
  ])
}
