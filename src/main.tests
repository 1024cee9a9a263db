// These tests run the real main on a simulated machine.
import sim
import tasks
import server/scenarios {
  HostProcess, becomes_true, check_all_or_nothing, check_concurrent, read_file, power_loss,
  run_command, set_disk_fault, start_command, write_file,
}
import ./end_to_end/dreams {
  black_dogs, fox_in_two_paragraphs, mistyped_heron, mom_and_mother, two_herons, winter,
  wolf_in_two_paragraphs,
}
import ./samples
import ./end_to_end/sitting_model { Model, Step }

pub const arguments = "--journal j --today 2027-01-06"
pub const journal_path = "j/journal.json"

// For a second journal, to compare the first with.
pub const control_arguments = "--journal control --today 2027-01-06"

pub fn with_tool(scene: fn()) {
  scenarios.run(main, autostart: false, settings: ["TZ=UTC"], scene)
}

// Types the lines in one sitting, and returns what's printed, with the wrapping undone.
pub fn sitting(input: Str, exit_code: Int = 0) -> Text {
  outcome = run_command(arguments, input: input)
  expect outcome.exit_code == exit_code and outcome.stderr == ""
  unwrapped(outcome.stdout)
}

pub fn unwrapped(shown: Str) -> Text { shown.words().list().join(" ") }

// Begins a sitting, and leaves it waiting once it has printed `until`.
pub fn open_window(input: Str, until: Str) -> HostProcess {
  window = start_command(arguments)
  window.type_text(input)
  expect becomes_true(1s, () => window.stdout().contains(until))
  window
}

// Types the lines and then wake, and returns the exit code.
pub fn close_window(window: HostProcess, input: Str) -> Int? {
  window.type_text("{input}\nwake\n")
  window.wait_for_exit(1m)
}

pub fn saved_journal() -> Text? { read_file(journal_path) }

// The names that `town` lists in a new sitting, in alphabetical order.
pub fn landmarks() -> List<Text> {
  shown = run_command(arguments, input: "town").stdout
  var names = List<Text>()
  for line in shown.lines().filter(line => line.starts_with("  ")) {
    for name in (line.cut(':').1 else line).split(',') { names.push(name.trim()) }
  }

  names.sorted()
}

test "a dream is there to read in the next sitting" with scenarios {
  with_tool(() => {
    expect sitting("A heron stood in the kitchen.\nIt wore my coat.\n\n")
      .contains("Saved as entry 1, 6 January 2027.")
    expect sitting("yesterday: Snow.").contains("Saved as entry 2, 5 January 2027.")
    expect sitting("journal").contains(
      "Entry 2, 5 January 2027 | Snow. Entry 1, 6 January 2027 | A heron stood in the kitchen. "
        + "| It wore my coat."
    )
    expect sitting("read 2\nread 3").contains("| Snow. There's no entry 3.")
  })
}

test "typos, canceled dreams and dreams of the future aren't saved" with scenarios {
  with_tool(() => {
    expect sitting("jornal").contains("That isn't a command.")
    expect sitting("show me everything\ncancel").contains("Nothing was written down.")
    expect sitting("today:\n\n").contains("Nothing was written down.")
    expect sitting("2027-01-07: A heron.", exit_code: 1).contains("7 January 2027 hasn't come yet")
    expect sitting("2026-02-30: A heron.\nIt wore my coat.", exit_code: 1)
      .contains("That isn't a date")
    expect sitting("3/1/27: A heron.", exit_code: 1).contains("That isn't a date")
    expect sitting("delete entry 1").contains("There's no entry 1.")
    expect run_command(arguments, input: [0xff, '\n']).stdout.contains("isn't UTF-8")
    expect saved_journal() is none
  })
}

test "a dream with a mistyped date is held whole, and isn't filed under today" with scenarios {
  with_tool(() => {
    start = each("2027-0103: ", "2027-01-O3: ", "3 January 2027: ", "2027-01-03 ", "2027-01-03\n")
    dream = "{start}A wolf came in.\nIt wore my coat."
    expect sitting(dream, exit_code: 1)
      .contains("That isn't a date like 2027-01-06, followed by a colon")
    expect saved_journal() is none

    // After today:, such words are just part of the dream.
    expect sitting("today: {dream}\n\nread 1")
      .contains("Entry 1, 6 January 2027 | {start.replace("\n", " | ")}A wolf came in.")
  })
}

test "a line that only looks dated isn't thrown away, nor is what follows it" with scenarios {
  with_tool(() => {
    dream =
      "I was in the old house.\nMay 1984 was on the calendar.\nMy mother was cooking fish.\n\n"
    outcome = run_command(arguments, input: dream)
    expect outcome.stdout.ends_with(
      "This dream wasn't saved:\n  | May 1984 was on the calendar.\n  | My mother was cooking fish.\n"
    )
    expect outcome.exit_code == 1
  })
}

test "a dream with a bad date is taken whole, and then asked about" with scenarios {
  with_tool(() => {
    (date, reason, text) = each(
      ("2027-01-O3", "That isn't a date", "2027-01-O3: A wolf came in."),
      ("2027-01-07", "hasn't come yet", "A wolf came in."),
    )
    window = open_window("{date}: A wolf came in.\n", until: "Go on")

    window.type_text("It sat.\n\n")
    expect becomes_true(1s, () => window.stdout().contains("Which morning"))
    shown = unwrapped(window.stdout())
    expect shown.contains(reason)
    expect shown.contains("isn't saved yet. The held dream begins: | {text} It sat. Which morning")

    expect close_window(window, "Keep YESTERDAY") == 0
    expect sitting("journal").contains("Entry 1, 5 January 2027 | {text} | It sat. You wake.")
  })
}

test "a second paragraph isn't taken for a dream of today's" with scenarios {
  with_tool(() => {
    shown = unwrapped(run_command(arguments, input: "{wolf_in_two_paragraphs}town").stdout)
    expect not shown.contains("Wolf") and shown.contains("isn't saved yet")
    expect sitting("journal")
      .contains("help.) Entry 1, 3 January 2027 | A wolf stood at the gate. You wake.")
  })
}

test "a held dream that's kept for today is its own entry" with scenarios {
  with_tool(() => {
    expect sitting("{wolf_in_two_paragraphs}keep today")
      .contains("Saved as entry 2, 6 January 2027. Wolf rises from the water. You wake.")
    expect sitting("read 2").contains("Entry 2, 6 January 2027 | Then the wolf ate my coat. You")
  })
}

test "help explains holding, and held dreams wait for it" with scenarios {
  with_tool(() => {
    shown = sitting("{wolf_in_two_paragraphs}help\nappend")
    expect shown.contains("A dream is held, and isn't saved yet, if") and shown.contains("Added to")
  })
}

test "a paragraph that's appended is part of one dream" with scenarios {
  with_tool(() => {
    expect sitting("{wolf_in_two_paragraphs}append\ntown")
      .contains("Added to entry 1, 3 January 2027. There's only open water")
    expect sitting("journal\ntown").contains(
      "help.) Entry 1, 3 January 2027 | A wolf stood at the gate. | | Then the wolf ate my coat. "
        + "There's only open water"
    )
  })
}

test "a line that only looked dated can be put back, and the town's news is told" with scenarios {
  with_tool(() => {
    _ = sitting("yesterday: A fish.")
    expect sitting(
      "I was in the old house.\nMay 1984 was on the calendar.\nMy mother was cooking fish.\n\nAPPEND"
    ).contains("Added to entry 2, 6 January 2027. Fish rises from the water.")
    expect sitting("journal").contains(
      "Entry 2, 6 January 2027 | I was in the old house. | | May 1984 was on the calendar. "
        + "| My mother was cooking fish. You wake."
    )
  })
}

test "held paragraphs wait for their answers while the paste goes on" with scenarios {
  with_tool(() => {
    paste = "{fox_in_two_paragraphs}It ran off with them.\n\n2027-01-04: A whale sang.\n\n"
    rest = if each(true, false) {
      _ = sitting("{paste}append\nappend")
      "| | It had my keys. | | It ran off with them. "
    } else {
      expect sitting(paste, exit_code: 1).ends_with(
        "This dream wasn't saved: | It had my keys. This dream wasn't saved: | It ran off with them."
      )
      ""
    }

    expect sitting("journal").contains(
      "Entry 1, 2 January 2027 | A fox sat down. {rest}Entry 2, 4 January 2027 | A whale sang. You"
    )
  })
}

test "an answer isn't taken for the first words after a date" with scenarios {
  with_tool(() => {
    expect sitting("The calendar said\nMay 1984.\n\nappend\njournal")
      .contains("Entry 1, 6 January 2027 | The calendar said | | May 1984. You wake.")
  })
}

test "append doesn't reach past a date that got no words" with scenarios {
  with_tool(() => {
    expect sitting("2027-01-02: A fox.\n\n2027-01-03:\nMay 1984 was back.\n\nappend", exit_code: 1)
      .contains("The dream before it was dropped or empty, so this dream is still held.")
  })
}

test "nothing is appended to an entry that's deleted" with scenarios {
  with_tool(() => {
    shown = sitting("{fox_in_two_paragraphs}delete 1\nyes\nappend\njournal\ncancel\nappend")
    expect shown.contains("Entry 1 has been deleted, so this dream is still held.")
    expect shown.contains("The journal is empty. That dream is dropped. No dream is held")
  })
}

test "append finds its own entry, whatever happens to the journal meanwhile" with scenarios {
  with_tool(() => {
    window = open_window(fox_in_two_paragraphs, until: "Which morning")
    is_replaced = each(false, true)
    if is_replaced {
      write_file(
        journal_path,
        `{"entries": [{"number": 1, "date": "2027-01-02", "text": "A wolf."}], "next_number": 2}`,
      )
    }

    _ = sitting("today: A stork.")
    expect close_window(window, "append") == Int(is_replaced)
    first = if is_replaced { "A wolf." } else { "A fox sat down. | | It had my keys." }
    expect sitting("journal")
      .contains("2027 | {first} Entry 2, 6 January 2027 | A stork. You wake.")
  })
}

test "a dream stays held until an answer can be carried out" with scenarios {
  with_tool(() => {
    shown = sitting(
      "2028-01-03: A heron sat on the roof.\n\nkeep 2028-01-03\nkeep 2027-02-30\nappend\nkeep 2027-01-03"
    )
    expect shown.count("still held. The held dream begins: | A heron sat on the roof.") == 3
    expect sitting("journal")
      .contains("help.) Entry 1, 3 January 2027 | A heron sat on the roof. You wake.")
  })
}

test "an answer is for the oldest held dream, which each prompt shows" with scenarios {
  with_tool(() => {
    shown = sitting("2028-01-01: A fox.\n\n2028-01-02: A whale.\n\nCANCEL\nkeep today\ncancel")
    expect shown.contains(
      "waits its turn: | A whale. 2 dreams are held. Your answer is for the oldest, which begins: "
        + "| A fox. Which"
    )
    expect shown.contains("That dream is dropped. The held dream begins: | A whale. Which")
    expect shown.contains("Saved as entry 1, 6 January 2027. No dream is held")
    expect sitting("journal").contains("help.) Entry 1, 6 January 2027 | A whale. You wake.")
  })
}

test "a long held dream is asked about by its beginning, and printed back in full" with scenarios {
  with_tool(() => {
    dream = "3/1: {"A heron came. ".repeat(50)}Goodbye."
    shown = sitting("{dream}\n{each("wake", "\nexit", "")}", exit_code: 1)
    expect shown.contains("… Which morning") and shown.count("Goodbye.") == 1
    expect shown.replace(" | ", " ").ends_with("This dream wasn't saved: {dream}")
  })
}

test "a dream may begin with a short sentence" with scenarios {
  with_tool(() => {
    expect sitting("swin\nSwim.").count("That isn't a command.") == 2
    _ = sitting("Falling again.\nThe stairs went on for ever.\n\n")
    expect sitting("journal")
      .contains("Entry 1, 6 January 2027 | Falling again. | The stairs went on for ever. You wake.")
  })
}

test "a short sentence begins no dream in the air, or if it's a landmark's name" with scenarios {
  with_tool(() => {
    _ = sitting("today: A heron.\n\ntoday: A heron, a moon.")
    shown = sitting(each("swim\nFalling again.", "Heron!"))
    expect shown.contains("That isn't a command.") and not shown.contains("Go on")
    expect sitting("Moon!").contains("Saved as entry 3")
  })
}

test "in the air, the paragraphs after a dream are held" with scenarios {
  with_tool(() => {
    _ = sitting(two_herons)
    paste = "today: A wolf sat down.\n\n\nThen it ate my coat.\n\nIt left.\n\n"
    expect sitting("{each("swim", "land on heron")}\n{paste}append\nappend\nread 3")
      .contains("| A wolf sat down. | | Then it ate my coat. | | It left. You wake.")
  })
}

test "in the air, any other line after a dream ends the paste" with scenarios {
  with_tool(() => {
    _ = sitting(two_herons)
    between = each(
      "swim",
      "\nlook",
      "\nswin",
      "\nHeron.",
      "\nIt left.\ncancel",
      "\nIt left.\n\ncancel",
      "\nIt left.\n\nappend",
    )
    expect sitting("swim\ntoday: A wolf sat down.\n{between}\n\nwhat is this")
      .contains("put today: before it if it's a dream. You wake.")
  })
}

test "swim ends a dream, and isn't written into it" with scenarios {
  with_tool(() => {
    expect sitting("A heron stood there.\n{each("swim", "Swim")}\nread 1")
      .contains("second dream. Entry 1, 6 January 2027 | A heron stood there. You wake.")
  })
}

test "leaving ends a dream, and isn't written into it" with scenarios {
  with_tool(() => {
    _ = sitting("A heron stood there.\n{each("wake", "quit", "Wake", "QUIT")}\nNot this.")
    expect sitting("journal").contains("Entry 1, 6 January 2027 | A heron stood there. You wake.")
  })
}

test "a dated line begins another dream, even with no blank line before it" with scenarios {
  with_tool(() => {
    shown = sitting(
      "2027-01-02: A heron.\n3:15 came.\n2027-01-03: 5 wolves.\n2027-01-O4: A fox.\nyesterday: Snow.",
      exit_code: 1,
    )
    expect shown.count("Saved as entry") == 3 and shown.count("That isn't a date") == 1
    expect sitting("journal").contains(
      "Entry 1, 2 January 2027 | A heron. | 3:15 came. Entry 2, 3 January 2027 | 5 wolves. "
        + "Entry 3, 5 January 2027 | Snow. You wake."
    )
  })
}

test "a date with a blank line under it still dates its dream" with scenarios {
  with_tool(() => {
    shown = sitting("2027-01-03:\n\nA wolf stood at the gate.\n\n")
    expect shown.contains("Saved as entry 1, 3 January 2027. You wake.")
    expect sitting("journal").contains("3 January 2027 | A wolf stood at the gate. You wake.")
  })
}

test "a date with no colon doesn't join the dream above" with scenarios {
  with_tool(() => {
    start = each("2027-01-03 ", "3 January 2027\n")
    expect sitting("2027-01-02: A heron.\n{start}A wolf.", exit_code: 1)
      .contains("That isn't a date")
    expect sitting("journal").contains("Entry 1, 2 January 2027 | A heron. You wake.")
  })
}

test "a line that isn't UTF-8 doesn't take its dream's date with it" with scenarios {
  with_tool(() => {
    input = concat(["2027-01-03: Mum", [0x92], "s cafe.\nA wolf came in."])
    expect run_command(arguments, input: input).stdout.contains("isn't UTF-8")
    expect sitting("journal").contains("Entry 1, 3 January 2027 | A wolf came in. You wake.")
  })
}

test "a blank line ends a dream whose only line wasn't UTF-8" with scenarios {
  with_tool(() => {
    input = concat(["2027-01-03: Mum", [0x92], "s cafe.\n\njournal"])
    expect run_command(arguments, input: input).stdout.contains("The journal is empty.")
  })
}

test "a paragraph is held even if the dream above it wasn't UTF-8" with scenarios {
  with_tool(() => {
    input = concat(["{each("2027-01-03", "3/1")}: Mum", [0x92], "s cafe.\n\nA wolf came in."])
    expect run_command(arguments, input: input).exit_code == 1
    expect saved_journal() is none
  })
}

test "a dream that's typed in place of yes or no is kept whole" with scenarios {
  with_tool(() => {
    expect sitting("today: A heron.\n\ndelete 1\n2027-01-03: A wolf.\nIt wore my coat.")
      .contains("Entry 1 is kept.")
    expect sitting("read 2").contains("Entry 2, 3 January 2027 | A wolf. | It wore my coat.")
  })
}

type DateForm = right | future | mistyped | no_colon | own_line
type Lead = nothing | blank_line | takeoff | delete_question

table Gap     | text: Str {
  same_line   | ""
  next_line   | "\n"
  blank_line  | "\n\n"
  blank_lines | "\r\n \r\n\t\n\n"
}

data TypedDream { lead: Lead, form: DateForm, gap: Gap, is_garbled: Bool }

test "whatever comes before a dream, it's saved under its own date or else printed back" (
  dreams: List<TypedDream>,
) with scenarios {
  var input = concat(["2026-12-01: A heron, a heron.\n\n2026-12-01: A heron.\n"])
  var expected = "Entry 1, 1 December 2026 | A heron, a heron. Entry 2, 1 December 2026 | A heron."
  var number = 2, unsaved = ""
  for at, dream in dreams.first_items(5) {
    age = 5 - at
    date = samples.days_ago(age)
    input.extend(match dream.lead {
      :nothing => ""
      :blank_line => "\n"
      :takeoff => "swim\n"
      :delete_question => "\ndelete 1\n"
    })

    heading = match dream.form {
      :right => "{date}: "
      :future => "{samples.days_ago(-age)}: "
      :mistyped => "{date}x: "
      :no_colon => "{date} "
      :own_line => "{samples.printed_date(age)}\n"
    }

    input.extend("{heading}{dream.gap.text}")
    if dream.is_garbled { input.push(0x92) }
    input.extend("Wolf {at} came in.\nFox {at} ran out.\n")

    first_line = if dream.is_garbled { "" } else { "| Wolf {at} came in. " }
    lines = "{first_line}| Fox {at} ran out."
    match dream.form {
      :right => {
        number += 1
        expected.add(" Entry {number}, {samples.printed_date(age)} {lines}")
      }
      :future => unsaved.add(" This dream, dated {6 + age} January 2027, wasn't saved: {lines}")
      :mistyped | :no_colon | :own_line => {
        unsaved.add(" This dream wasn't saved: ")
        unsaved.add(
          if dream.form is :own_line or dream.gap is not :same_line {
            "| {heading.trim()} {lines}"
          } else if dream.is_garbled {
            lines
          } else {
            "| {heading}{lines.trim_prefix("| ")}"
          }
        )
      }
    }
  }

  with_tool(() => {
    outcome = run_command(arguments, input: input)
    shown = unwrapped(outcome.stdout)
    expect shown.ends_with(unsaved) and shown.count("wasn't saved") == unsaved.count("wasn't saved")
    expect outcome.exit_code == Int(not unsaved.is_empty())
    expect sitting("journal").contains("help.) {expected} You wake.")
  })
}

fn expect_as_modeled(steps: [Step]) {
  model = Model.of(steps)
  unsaved = model.unsaved()
  with_tool(() => {
    shown = sitting(model.input, exit_code: Int(not unsaved.is_empty()))
    expect shown.ends_with(unsaved.join(" ")) and shown.count("wasn't saved") == unsaved.size
    expect sitting("journal").contains("help.) {model.journal()} You wake.")
  })
}

test "each dream of a sitting ends up where I said, or is printed back" (steps: List<Step>)
    with scenarios {
  expect_as_modeled(steps.first_items(16))
}

// Drawn sittings seldom have a long chain of held dreams.
test "append follows the dream before, whatever became of that one" with scenarios {
  typed: List<Step> = [
    :dated(3),
    :undated,
    each(:undated, :dated(2), :canceled_while_typing),
    :undated,
  ]
  expect_as_modeled(
    typed + [
      each(:keep(1), :append, :cancel),
      each(:delete_newest, :undated, :append, :fix_each),
      :append,
      :append,
    ]
  )
}

// Nor do they often have several dreams that wait on one entry.
test "a dream that's typed again is in one entry, whatever became of it meanwhile" with scenarios {
  expect_as_modeled([
    each(:same_today, :same_undated),
    :undated,
    each(:same_today, :same_undated),
    each(:undated, :append, :fix_each, :delete_newest),
    each(:same_today, :undated),
    :append,
    each(:append, :keep_today),
    :append,
  ])
}

test "a dream is dated when it's typed, in a window that was left open" with scenarios {
  with_tool(() => {
    window = start_command("--journal j")
    _ = tasks.sleep(48h)
    window.type_text("A heron again today.\n\nwake\n")
    today = time.date(Clock.now())
    expect window.wait_for_exit(1m) == 0
    expect (saved_journal() else "").contains("{today}")
  })
}

test "Dr. doesn't end a quotation, and isn't a landmark" with scenarios {
  with_tool(() => {
    shown = sitting(
      "2027-01-04: The heron bit Dr. Jones.\n\n2027-01-05: A heron flew to Dr. Jones.\n\nheron"
    )
    expect shown.contains("5 January 2027. Heron and Jones rise from the water.")
    expect shown.contains("“The heron bit Dr. Jones” (4 January 2027)")
  })
}

test "leaving brings a question about two places that have drifted together" with scenarios {
  with_tool(() => {
    expect sitting("2026-11-01: A heron.\n\n2026-11-02: A piano.")
      .ends_with("no question for you yet.")
    _ = sitting("yesterday: The heron played the piano.")
    farewell = sitting(each("wake\njournal", "swim\nquit", ""))
    expect farewell.contains(
      "You wake. Heron and Piano have drifted together. They've shared 1 dream in the last two weeks, "
        + "though they had always kept apart. You wrote “The heron played the piano” (5 January 2027)."
    )
    expect farewell.ends_with("?")
  })
}

test "deleting an entry takes its landmarks, streets and words with it" with scenarios {
  with_tool(() => {
    _ = sitting("today: A heron, a piano.\n\ntoday: A heron, a moon.\n\ntoday: A moon.")
    expect sitting("today: A piano on the secret moon.").contains("Piano rises from the water.")
    expect sitting(each("delete 4\nno", "delete 4")).contains("Entry 4 is kept.")

    (_, some(after)) = sitting("land at piano\ndelete 4\nyes\nmore\nlook\ntown\njournal")
        .cut_text("Entry 4 is deleted. Piano dissolves, leaving no trace.")
      else panic("the deletion is reported")
    expect not after.contains("Piano") and not after.contains("secret")
    expect not (saved_journal() else "secret").contains("secret")
    expect sitting("today: Snow.").contains("Saved as entry 5")
  })
}

test "an entry that's deleted in one window is gone from another" with scenarios {
  with_tool(() => {
    _ = sitting("today: A heron.\n\ntoday: A secret heron.")
    window = open_window("delete 2\n", until: "Type yes or no.")
    _ = sitting("delete 2\nyes\ntoday: A piano.")
    expect close_window(window, "yes\nswim\nread 3") == 0
    expect window.stdout().contains("Entry 2 was already deleted.")
    expect window.stdout().contains("only open water") and window.stdout().contains("| A piano.")
  })
}

test "a journal that's replaced at the question doesn't lose an entry that wasn't shown"
    with scenarios {
  with_tool(() => {
    _ = sitting("today: A heron.")
    window = open_window("delete 1\n", until: "Type yes or no.")
    restored =
      `{"entries": [{"number": 1, "date": "2027-01-06", "text": "A wolf."}], "next_number": 2}`
    write_file(journal_path, restored)
    expect close_window(window, "yes") == 0
    expect sitting("read 1").contains("| A wolf.")
    expect window.stdout().contains("Entry 1 has changed since it was shown, so it's kept.")
  })
}

test "a damaged journal is reported and left alone" with scenarios {
  with_tool(() => {
    _ = sitting("today: A heron.")
    entry = `{"number": 1, "date": "2027-01-06", "text": "A heron."}`
    damaged = each(
      `{"entries": [`,
      `{"entries": [], "next_number": 9223372036854775807}`,
      `{"entries": [], "next_number": -5}`,
      "",
      `{"entrees": [@], "next_number": 2}`,
      `{"entries": [@], "next_number": 1}`,
      `{"entries": [@, @], "next_number": 2}`,
    ).replace("@", entry)
    write_file(journal_path, damaged)
    outcome = run_command(arguments, input: "today: A stork.")
    expect outcome.exit_code == 1 and outcome.stderr.contains("was left as it is")
    expect saved_journal() == damaged
  })
}

test "two windows that save at once both keep their dreams" with scenarios {
  with_tool(
    () => check_concurrent(
      arguments,
      arguments,
      first_input: "yesterday: A heron.",
      second_input: "yesterday: A stork.",
    )
  )
}

test "a crash while saving leaves the old journal or the new one" with scenarios {
  with_tool(() => {
    _ = sitting("today: A heron.")
    check_all_or_nothing(arguments, input: "today: A stork.")
  })
}

test "two windows that append at once each add to their own entry" with scenarios {
  with_tool(() => {
    windows = [start_command(arguments), start_command(arguments)]
    windows[0].type_text("{fox_in_two_paragraphs}append\nwake\n")
    windows[1].type_text("{wolf_in_two_paragraphs}append\nwake\n")
    for window in windows { expect window.wait_for_exit(1m) == 0 }
    shown = sitting("journal")
    expect shown.contains("2 January 2027 | A fox sat down. | | It had my keys. Entry")
    expect shown.contains(
      "3 January 2027 | A wolf stood at the gate. | | Then the wolf ate my coat."
    )
  })
}

test "a crash while appending keeps the old words, and the new if they were added" with scenarios {
  with_tool(() => {
    shown = simulate(() => run_command(arguments, input: "{fox_in_two_paragraphs}append")).stdout
    power_loss()
    kept = sitting("journal")
    if shown.contains("Saved as entry 1") { expect kept.contains("| A fox sat down.") }
    if shown.contains("Added to entry 1") { expect kept.contains("down. | | It had my keys.") }
  })
}

test "a deletion and a new dream at once both take effect" with scenarios {
  with_tool(() => {
    _ = sitting("today: A heron.\n\ntoday: A piano.")
    (first, second) =
      each(("delete 1\nyes", "today: A stork."), ("today: A stork.", "delete 1\nyes"))
    check_concurrent(arguments, arguments, first_input: first, second_input: second)
  })
}

test "a crash while deleting leaves the old journal or the new one" with scenarios {
  with_tool(() => {
    _ = sitting("today: A heron.\n\ntoday: A piano.")
    check_all_or_nothing(arguments, input: "delete 1\nyes")
  })
}

test "a journal that can't be saved is reported, and nothing is said to be done" with scenarios {
  with_tool(() => {
    _ = sitting("today: A heron.")
    saved = saved_journal()
    set_disk_fault(:full)
    outcome = run_command(arguments, input: each("today: A stork.", "delete 1\nyes"))
    expect outcome.exit_code == 1 and outcome.stderr.starts_with("dreamtown: ")
    expect not outcome.stdout.contains("Saved as") and not outcome.stdout.contains("is deleted")
    expect saved_journal() == saved
  })
}

test "a dream that can't be saved is printed back, with those that are held" with scenarios {
  with_tool(() => {
    set_disk_fault(:full)
    outcome = run_command(arguments, input: "3/1: A fox.\n\nyesterday: A stork.\ntoday: A wolf.")
    expect outcome.exit_code == 1 and outcome.stderr.starts_with("dreamtown: ")
    expect unwrapped(outcome.stdout).ends_with(
      "This dream wasn't saved: | 3/1: A fox. "
        + "This dream, dated 5 January 2027, wasn't saved: | A stork. "
        + "This dream, dated 6 January 2027, wasn't saved: | A wolf."
    )
  })
}

test "whenever the journal fails, each dream that isn't in it is printed back" (
  steps: List<Step>,
  is_damaged: Bool,
) with scenarios {
  model = Model.of(steps.first_items(6) + [:mistyped])
  last_line = each("keep today", "today: A stork.", "A stork flew by.", "delete 1\nyes", "wake")
  with_tool(() => {
    window = start_command(arguments)
    window.type_text(model.input)
    _ = tasks.sleep(1m)
    if is_damaged { write_file(journal_path, "[") } else { set_disk_fault(:full, optional: true) }

    expect close_window(window, "{last_line}\n") == 1
    shown = unwrapped(window.stdout())
    expect shown.contains(model.unsaved().join(" "))
    expect shown.contains("wasn't saved: | A stork") == last_line.contains("stork")
  })
}

test "a line that isn't UTF-8 is printed back" with scenarios {
  with_tool(() => {
    input = concat([each("", "today: ", "3/1: "), "Mum", [0x92], "s cafe was shut."])
    expect run_command(arguments, input: input).stdout.contains("Mum\u{fffd}s cafe was shut.")
  })
}

test "a dream that's said to be saved outlasts a crash or a power cut" with scenarios {
  with_tool(() => {
    shown =
      simulate(() => run_command(arguments, input: "today: A heron.\n\ntoday: A stork.")).stdout
    power_loss()
    kept = sitting("journal")
    if shown.contains("Saved as entry 1") { expect kept.contains("| A heron.") }
    if shown.contains("Saved as entry 2") { expect kept.contains("| A stork.") }
  })
}

test "a deleted dream is in no file, even one that an earlier crash left" with scenarios {
  with_tool(() => {
    _ = sitting("today: A secret heron.")
    _ = simulate(() => run_command(arguments, input: "today: A stork."))
    expect sitting("delete 1\nyes").contains("Entry 1 is deleted.")
    power_loss()
    scenarios.main_host().edit_disk((edit disk) => {
      expect disk.files.any((name, _) => name.ends_with("journal.json"))
      expect not disk.files.any((_, contents) => contents.contains("secret"))
    })
  })
}

// The numbers of the entries that landing shows, newest first.
fn entries_at(name: Str) -> List<Int> {
  sitting("land on {name}").split_text("Entry ").filter_map(piece => piece.cut(',').0.to_int())
}

test "a join makes one landmark of two, until it's restored" with scenarios {
  with_tool(() => {
    _ = sitting(mom_and_mother)
    tour = "town\nswim\nswim\nswim\nswim\nmap\njournal\nrulings"
    before = sitting(tour)
    expect landmarks() == ["Heron", "Mom", "Mother", "Piano"] and before.contains("sunk: Mom")
    expect sitting("join mother to mom").contains(
      "Ruling saved: join mother to mom Mom shakes off the mist. Mother dissolves, leaving no trace."
    )

    shown = sitting("rulings\nswim to mom\npiano\nmom\nheron")
    expect shown.contains("help.) join mother to mom You lean")
    expect shown.contains("joins Mom to Piano and is paved with 2 dreams")
    expect shown.contains("joins Mom to Heron and is paved with 1 dream")
    expect shown.contains("Mom and Piano have drifted together.")
    expect shown.contains("You wrote “My mother sold the piano” (5 January 2027).")
    expect landmarks() == ["Heron", "Mom", "Piano"] and entries_at("mom") == [3, 2, 1]

    expect sitting("restore mother").contains("Ruling removed: join mother to mom Mother rises")
    expect sitting(tour) == before and before.ends_with("no question for you yet.")
  })
}

test "a banished term stays out of the town, even in a later dream" with scenarios {
  with_tool(() => {
    _ = sitting(mom_and_mother)
    expect sitting("BANISH Pianos").contains("Ruling saved: banish Pianos Piano dissolves")
    expect sitting("mom\nmother").contains("above Mom-Mother Lane")
    expect sitting("read 3").contains("5 January 2027 | My mother sold the piano. You wake.")
    expect sitting("today: A piano burned.\n\n").contains("entry 5, 6 January 2027. You wake.")
    shown = sitting("restore piano\npiano")
    expect shown.contains("Piano rises") and shown.contains("built from 3 dreams")
  })
}

test "a ruling that's refused changes nothing, and joins chain" with scenarios {
  with_tool(() => {
    _ = sitting("{mom_and_mother}join mother to mom")
    saved = saved_journal()
    for (line, reason) in [
      ("join mom to mother", "would lead back to itself"),
      ("join heron to herons", "would lead back to itself"),
      ("banish mother", "already has a ruling (join mother to mom)"),
      ("name unicorn", "unicorn occurs in no entry"),
      ("join piano to unicorn", "unicorn occurs in no entry"),
      ("restore mom", "mom has no ruling of its own"),
    ] {
      expect sitting(line).contains("{reason}, so nothing has changed. You wake.")
      expect saved_journal() == saved
    }

    expect sitting("join mom to heron\nheron").contains("built from 4 dreams")
    expect landmarks() == ["Heron", "Piano"]
    _ = sitting("banish heron")
    expect landmarks() == ["Piano"]
  })
}

test "a phrase or a common word can be named" with scenarios {
  with_tool(() => {
    _ = sitting(black_dogs)
    expect landmarks() == ["Black", "Dog", "York"]
    expect sitting("name black dog").contains("Black Dog rises from the water. Black dissolves")
    expect entries_at("dog") == [4, 3] and sitting("dog").contains("A street runs to York")
    expect sitting("name well").contains("Well rises") and entries_at("well") == [3, 1]
    expect sitting("name new york").contains("New York rises from the water. York dissolves")
  })
}

test "a banished phrase takes its words with it" with scenarios {
  with_tool(() => {
    _ = sitting("{black_dogs}banish black dog")
    expect landmarks() == ["Dog", "York"] and entries_at("dog") == [4, 3]
  })
}

test "overlapping phrases can all be named" with scenarios {
  with_tool(() => {
    _ = sitting("2027-01-04: The high school bus sank.\n\n2027-01-05: A high school bus flew.")
    _ = sitting("name school bus")
    expect landmarks() == ["High", "School Bus"]
    _ = sitting("name high school")
    expect landmarks() == ["Bus", "High School"]
    _ = sitting("name high school bus")
    expect landmarks() == ["High School Bus"]
    expect run_command(arguments, input: "rulings").stdout
      .contains("\n\nname school bus\nname high school\nname high school bus\n\n")
  })
}

test "a ruling goes with the last entry that has its term" with scenarios {
  with_tool(() => {
    expect sitting("{black_dogs}name black dog\ndelete 1\nyes\nrulings")
      .contains("Entry 1 is deleted. Black Dog dissolves, leaving no trace. name black dog You")
    shown = sitting("delete 2\nyes\nrulings")
    expect shown.contains("now in no entry: name black dog") and shown.contains("are no rulings.")
    expect sitting("rulings").contains("There are no rulings.")
    expect not (saved_journal() else "black dog").contains("black dog")
  })
}

test "inside a dream, a ruling is just text" with scenarios {
  with_tool(() => {
    _ = sitting(mom_and_mother)
    (typed, saved) = each(
      ("Name tags were everywhere.\n", "Name tags were everywhere. | "),
      ("today: ", ""),
      ("today:\n\n", ""),
    )
    expect sitting("{typed}banish piano\n\nread 5\nrulings")
      .contains("Entry 5, 6 January 2027 | {saved}banish piano There are no rulings.")
  })
}

test "a dream that's held in the air waits through a ruling" with scenarios {
  with_tool(() => {
    _ = sitting(mom_and_mother)
    shown = sitting(
      "swim\ntoday: A wolf sat down.\n\nThen it ate my coat.\n\nbanish piano\nappend\nlook\nwhat is this"
    )
    expect shown.contains("Piano dissolves, leaving no trace. Added to entry 5")
    expect shown.contains("That isn't a command.")
    expect sitting("read 5").contains("| A wolf sat down. | | Then it ate my coat. You wake.")
  })
}

test "a ruling can take away the landmark that I've landed on, or the whole town" with scenarios {
  with_tool(() => {
    _ = sitting(black_dogs)
    expect sitting("land on dog\nbanish dog\nmore\nlook")
      .contains("Dog dissolves, leaving no trace. Land somewhere first. Below you is Black")
    expect sitting("swim\nbanish black\nbanish york\nlook\nrestore dog\nlook")
      .contains("second dream. Ruling removed: banish dog Dog rises from the water. You lean out")
  })
}

test "every way of making for a landmark takes a phrase, or a term that's joined to it"
    with scenarios {
  with_tool(() => {
    _ = sitting("{black_dogs}name black dog\nname well\nname new york")
    expect entries_at("black dog") == [2, 1] and entries_at("new york") == [4, 2]
    expect sitting("black dogs\ndog").contains("never dreamed Black Dog and Dog together")
    _ = sitting("join sky was black to black dog")
    for term in ["black dog", "Black Dogs", "sky was black"] {
      for way in ["", "swim to the ", "go ", "look at "] {
        expect sitting("{way}{term}\n{way}{term}").count("Below you is Black Dog,") == 2
      }

      expect sitting("land on {term}").contains("touch down at Black Dog.")
    }
  })
}

test "swim to reaches a joined term's landmark, or says that there's none" with scenarios {
  with_tool(() => {
    _ = sitting(mom_and_mother)
    expect sitting("swim to old heron").contains("help.) No landmark is called old heron.")
    shown = sitting("join mother to mom\nswim to mother")
    expect shown.contains("Below you is Mom,") and shown.contains("built from 3 dreams")
  })
}

test "a command wins over a bare name, and so does the rest of a dream" with scenarios {
  with_tool(() => {
    dream = "Rulings, name tags, May 1984, Baker St.\n\n"
    _ = sitting("yesterday: {dream}today: {dream}name name tags\nname may 1984\nname baker st")
    expect sitting("rulings").contains("help.) name name tags name may 1984")
    expect sitting("name tags").contains("Ruling saved: name tags")
    expect sitting("swim to rulings\ngo name tags\nmay 1984\nBaker St.").count("Below you is") == 4
    expect sitting("The calendar said\nMay 1984\n\nappend\nread 3")
      .contains("| The calendar said | | May 1984 You wake.")
  })
}

test "a crash leaves the old rulings and entries, or the new ones" with scenarios {
  set_time_limit(120s)
  with_tool(() => {
    _ = sitting("today: A heron.\n\ntoday: A piano.\n\nbanish heron")
    check_all_or_nothing(arguments, input: each("name piano", "restore heron", "delete 1\nyes"))
  })
}

test "a ruling or a restoring that's confirmed outlasts a crash or a power cut" with scenarios {
  with_tool(() => {
    _ = sitting("today: A heron, a piano.\n\nbanish heron")
    shown = simulate(() => run_command(arguments, input: "name piano\nrestore heron")).stdout
    power_loss()
    kept = sitting("rulings\njournal")
    expect kept.contains("| A heron, a piano.")
    if shown.contains("Ruling saved") { expect kept.contains("name piano") }
    if shown.contains("Ruling removed") { expect not kept.contains("banish heron") }
  })
}

test "a ruling that can't be saved isn't confirmed, and held dreams are printed back"
    with scenarios {
  with_tool(() => {
    _ = sitting("today: A heron, a piano.\n\nbanish heron")
    set_disk_fault(:full)
    outcome = run_command(arguments, input: "3/1: A fox.\n\n{each("name piano", "restore heron")}")
    expect outcome.exit_code == 1 and outcome.stderr.starts_with("dreamtown: ")
    expect not outcome.stdout.contains("Ruling") and outcome.stdout.ends_with("| 3/1: A fox.\n")
  })
}

test "two windows that rule at once lose nothing, and break no rule between them" with scenarios {
  (first, second, standing) = each(
    ("name heron", "banish piano", 2),
    ("name heron", "banish heron", 1),
    ("join heron to piano", "join piano to heron", 1),
    ("delete 1\nyes", "name heron", 0),
    ("name heron", "delete 1\nyes", 0),
  )
  with_tool(() => {
    _ = sitting("today: A heron.\n\ntoday: A piano.")
    windows = [start_command(arguments), start_command(arguments)]
    windows[0].type_text("{first}\nwake\n")
    windows[1].type_text("{second}\nwake\n")
    for window in windows { expect window.wait_for_exit(1m) == 0 }
    shown = sitting("rulings")
    expect ["name ", "banish ", "join "].sum(verb => shown.count(verb)) == standing
  })
}

test "a ruling in one window changes the town in another" with scenarios {
  with_tool(() => {
    _ = sitting(two_herons)
    window = open_window("", until: "What did you dream")
    _ = sitting("banish heron")
    expect close_window(window, "swim") == 0 and window.stdout().contains("only open water")
  })
}

test "a journal with a damaged ruling is reported and left alone" with scenarios {
  with_tool(() => {
    _ = sitting("today: A heron.")
    damaged =
      `{"rulings": [@]}`.replace("@", each(`{"name": ""}`, `{"name": "a, b"}`, `{"ban": "a"}`))
    write_file(journal_path, damaged)
    outcome = run_command(arguments, input: "today: A stork.")
    expect outcome.exit_code == 1 and outcome.stderr.contains("was left as it is")
    expect saved_journal() == damaged
  })
}

test "help explains rulings, and their limits" with scenarios {
  with_tool(() => {
    shown = sitting("help")
    expect shown.contains("join mother to mom") and shown.contains(`name may counts every "may"`)
    expect shown.contains("reads as a ruling, put today: before it")
  })
}

const fixed_entry = "Entry 2, 4 January 2027 | The heron (a tall heron!) ate my coat."

test "after a fix, it's as if the word had been typed right" with scenarios {
  with_tool(() => {
    expect sitting(mistyped_heron).contains("Uncle and Piano have drifted together.")
    expect landmarks() == ["Piano", "Uncle"]
    tour = "heron\npiano\nuncle\nland on heron\ntown\nmap\njournal"
    (_, some(at_once)) = sitting("fix 2 hreon to heron\n{tour}")
        .cut_text("Fix saved: 2 places changed. {fixed_entry} Heron rises from the water.")
      else panic("the fix is reported")
    expect at_once.contains("built from 2 dreams") and at_once.contains("A street runs to Piano")
    expect sitting(tour).ends_with(at_once)

    _ = run_command(control_arguments, input: mistyped_heron.replace("hreon", "heron"))
    expect saved_journal() == read_file("control/journal.json")
    expect sitting("A wolf sat down.").contains("Saved as entry 5")
  })
}

test "a fix in the air changes the town below me" with scenarios {
  with_tool(() => {
    _ = sitting(mistyped_heron)
    shown = sitting("{each("swim to", "land on")} uncle\nFIX 3 piano TO organ\nlook")
    expect shown.contains(
      "Fix saved: 1 place changed. Entry 3, 5 January 2027 | My uncle sold the organ. "
        + "Piano dissolves, leaving no trace. Below you is Uncle,"
    )
    expect shown.contains("No street leads here.") and shown.ends_with("no question for you yet.")
  })
}

test "a fix takes whole words, on any line of the entry" with scenarios {
  with_tool(() => {
    _ = sitting(
      "2027-01-06: Cat saw a cat, two cats, a cat's cat-flap\nand a 'cat' by the catfish."
    )
    expect sitting("fix 1 cat to Big cat").contains(
      "2 places changed. Entry 1, 6 January 2027 | Cat saw a Big cat, two cats, a cat's cat-flap "
        + "| and a 'Big cat' by the catfish. You wake."
    )
  })
}

test "the word to can be fixed, and an accent put in" with scenarios {
  with_tool(() => {
    _ = sitting("2027-01-06: The cafe was to dark.")
    _ = sitting("fix 1 to to too\nfix 1 cafe to café")
    expect sitting("read 1").contains("| The café was too dark. You wake.")
  })
}

test "a fix that's refused changes nothing, and begins no dream" with scenarios {
  with_tool(() => {
    expect sitting("fix 1 hreon to heron").contains("There's no entry 1")
    expect saved_journal() is none
    _ = sitting("{mistyped_heron}today: Mr. Jones had my parnets' hat.")
    saved = saved_journal()
    for (line, reason) in [
      ("fix 9 hreon to heron", "There's no entry 9"),
      ("fix 99999999999999999999 hreon to heron", "There's no entry 99999999999999999999"),
      ("fix 1 hreon to heron", "hreon isn't in entry 1, spelled just that way"),
      ("fix 2 Hreon to heron", "Hreon isn't in entry 2, spelled just that way"),
      ("fix 2 coat to coat", "The text would stay the same"),
      ("fix 5 Mr. to Mrs.", "Mr has to be typed without its mark"),
      ("fix 5 parnets' to parents'", "parnets has to be typed without its mark"),
    ] {
      expect sitting(line).contains("{reason}, so nothing has changed. You wake.")
      expect saved_journal() == saved
    }
  })
}

test "a held dream waits through a fix" with scenarios {
  with_tool(() => {
    _ = sitting(mistyped_heron)
    paste = "{each("", "swim\n")}today: A wolf sat down.\n\nThen it ate my hat.\n\n"
    shown = sitting("{paste}fix 2 hreon to heron\nappend\nread 5")
    expect shown.contains("{fixed_entry} Heron rises from the water. Added to entry 5")
    expect shown.contains("| A wolf sat down. | | Then it ate my hat. You wake.")
  })
}

test "inside a dream, a fix is just text" with scenarios {
  with_tool(() => {
    _ = sitting(mistyped_heron)
    shown = sitting("Fix the roof, she said.\nfix 2 hreon to heron\n\njournal")
    expect shown.contains(
      "Entry 5, 6 January 2027 | Fix the roof, she said. | fix 2 hreon to heron"
    )
    expect shown.contains("| The hreon (a tall hreon!) ate my coat.")
  })
}

test "a ruling goes when its term is fixed away" with scenarios {
  with_tool(() => {
    expect sitting("{mistyped_heron}join hreon to heron\nbanish coat\nfix 2 hreon to heron")
      .contains("now in no entry: join hreon to heron You wake.")
    expect sitting("rulings").contains("help.) banish coat You wake.")
    expect not (saved_journal() else "hreon").contains("hreon")
  })
}

test "a paragraph can be appended to an entry that I've just fixed" with scenarios {
  with_tool(() => {
    (fix, paragraph) = ("fix 1 wlof to wolf\n", "The wlof left.\n\n")
    _ = sitting("today: A wlof sat.\n\n{each(fix + paragraph, paragraph + fix)}append")
    expect sitting("journal").contains("| A wolf sat. | | The wlof left. You wake.")
  })
}

test "my fix doesn't hide from append that another window changed the entry" with scenarios {
  with_tool(() => {
    window = open_window(fox_in_two_paragraphs, until: "Which morning")
    _ = sitting("fix 1 fox to wolf")
    expect close_window(window, "fix 1 sat to lay\nappend") == 1
      and window.stdout().contains("Entry 1 has changed on disk")
    expect sitting("journal").contains("| A wolf lay down. You wake.")
  })
}

test "a crash while fixing leaves the old entry and rulings, or the new ones" with scenarios {
  set_time_limit(120s)
  with_tool(() => {
    _ = sitting("today: A hreon.\n\ntoday: A piano.\n\nbanish hreon")
    check_all_or_nothing(arguments, input: "fix 1 hreon to heron")
  })
}

test "a fix that's said to be saved outlasts a crash or a power cut" with scenarios {
  with_tool(() => {
    _ = sitting("today: A hreon.")
    shown = simulate(() => run_command(arguments, input: "fix 1 hreon to heron")).stdout
    power_loss()
    kept = sitting("journal")
    expect kept.contains("| A heron.")
      or (kept.contains("| A hreon.") and not shown.contains("Fix saved"))
  })
}

test "a fix that can't be saved isn't confirmed, and held dreams are printed back" with scenarios {
  with_tool(() => {
    _ = sitting("today: A hreon.")
    set_disk_fault(:full)
    outcome = run_command(arguments, input: "3/1: A fox.\n\nfix 1 hreon to heron")
    expect outcome.exit_code == 1 and outcome.stderr.starts_with("dreamtown: ")
    expect not outcome.stdout.contains("Fix saved") and outcome.stdout.ends_with("| 3/1: A fox.\n")
  })
}

test "a fix and another window's change at once both take effect" with scenarios {
  (other, expected) = each(
    ("fix 1 paino to piano", "| A heron, a piano."),
    ("today: A stork.", "| A heron, a paino. Entry 2, 6 January 2027 | A stork."),
    ("name hreon", "| A heron, a paino."),
  )
  with_tool(() => {
    _ = sitting("today: A hreon, a paino.")
    windows = [start_command(arguments), start_command(arguments)]
    lines = each(["fix 1 hreon to heron", other], [other, "fix 1 hreon to heron"])
    for at, line in lines { windows[at].type_text("{line}\nwake\n") }
    for window in windows { expect window.wait_for_exit(1m) == 0 }
    expect sitting("journal\nrulings").contains("{expected} There are no rulings.")
  })
}

test "an entry that's fixed in another window isn't deleted unseen" with scenarios {
  with_tool(() => {
    _ = sitting("today: A hreon.")
    window = open_window("delete 1\n", until: "Type yes or no.")
    _ = sitting("fix 1 hreon to heron")
    expect close_window(window, "yes\nread 1") == 0 and window.stdout().contains("| A heron.")
  })
}

test "help explains fixes" with scenarios {
  with_tool(() => {
    shown = sitting("help")
    expect shown.contains("fix 3 hreon to heron")
      and shown.contains("spelled exactly as in the entry")
  })
}

const codes_notice = "Key codes were left out of that line, so it was taken as:"

test "the codes of arrow keys are left out of dreams and commands" with scenarios {
  with_tool(() => {
    shown = sitting(
      "I saw a hron\u{1b}[D\u{1b}[D\u{1b}[De\n\nread 1\n\u{1b}[Afix 1 hrone to heron\n"
        + "\u{1b}OHyesterday: A [Dark] fox\u{1b}[3~ ran\u{1b}[1;5C.\n\n"
    )
    expect shown.contains(
      "Saved as entry 1, 6 January 2027. Entry 1, 6 January 2027 | I saw a hrone "
    )
    expect shown.contains("{codes_notice} | I saw a hrone (Go on")
    expect shown.contains("{codes_notice} | fix 1 hrone to heron Fix saved: 1 place changed.")
    expect shown.count(codes_notice) == 3
    expect sitting("journal").contains(
      "help.) Entry 2, 5 January 2027 | A [Dark] fox ran. Entry 1, 6 January 2027 | I saw a heron You"
    )
  })
}

test "a key's code doesn't hide the date of a line that isn't UTF-8" with scenarios {
  with_tool(() => {
    input = concat(["\u{1b}[A2027-01-03: Mum", [0x92], "s cafe.\nA wolf came in."])
    expect run_command(arguments, input: input).stdout.contains(codes_notice)
    expect sitting("journal").contains("Entry 1, 3 January 2027 | A wolf came in. You wake.")
  })
}

// What these keys send, in xterm unless it says otherwise.
table Key         | code: Str {
  left            | "\u{1b}[D"
  home            | "\u{1b}[H"
  delete          | "\u{1b}[3~"
  f5              | "\u{1b}[15~"
  shift_tab       | "\u{1b}[Z"
  ctrl_right      | "\u{1b}[1;5C"
  ctrl_delete     | "\u{1b}[3;5~"
  keypad_end      | "\u{1b}OF"
  konsole_f1      | "\u{1b}O2P"
  linux_f1        | "\u{1b}[[A"
  rxvt_alt_left   | "\u{1b}\u{1b}[D"
  rxvt_ctrl_up    | "\u{1b}Oa"
  rxvt_ctrl_end   | "\u{1b}[8^"
  rxvt_shift_home | "\u{1b}[7$"
}

// A key that's pressed somewhere in a sitting.
data Press { row: u8, column: u8, key: Key }

test "keys that are pressed anywhere change nothing, and each such line is shown as it was taken" (
  steps: List<Step>,
  presses: List<Press>,
) with scenarios {
  model =
    Model.of([:dated(1), :undated] + steps.first_items(6) + [:dated(0), :fix_each, :delete_newest])
  lines = model.input.lines()
  var input = "", notices = List<Text>()
  for row, line in lines {
    pressed = presses.filter(press => Int(press.row) % lines.size == row)
    for column, char in "{line}\n".char_list() {
      for press in pressed {
        if Int(press.column) % (line.size + 1) == column { input.add(press.key.code) }
      }

      input.push_char(char)
    }

    if not pressed.is_empty() { notices.push("{codes_notice}\n  | {line}\n") }
  }

  with_tool(() => {
    control = run_command(control_arguments, input: model.input)
    outcome = run_command(arguments, input: input)
    expect saved_journal() == read_file("control/journal.json")
    expect outcome.exit_code == control.exit_code

    var shown = outcome.stdout
    for notice in notices {
      (before, some(after)) = shown.cut_text(notice) else panic("{notice} should be printed")
      shown = "{before}{after}"
    }

    expect shown == control.stdout
  })
}

test "piping in a file twice saves each dream once" with scenarios {
  with_tool(() => {
    _ = sitting(winter)
    saved = saved_journal()
    shown = sitting(winter)
    expect saved_journal() == saved and landmarks().size == 32
    for number in 1..=18 {
      expect shown.count("That dream is already in entry {number},") == 1
    }

    expect not shown.contains("Saved as")
    expect sitting("A wolf sat down.").contains("Saved as entry 19,")
  })
}

test "a copy counts as saved in the entry that has it" with scenarios {
  with_tool(() => {
    _ = sitting("2027-01-06: A fox bit me.")
    known = "That dream is already in entry 1, 6 January 2027."
    shown = sitting(
      "A fox bit me.\n\nA fox bit me.\n\nkeep today\nyesterday: A fox bit me.\n\n"
        + "today: A Fox bit me.\n\ntoday: A fox bit me.\n\nIt ran off.\n\nappend"
    )
    expect shown.count(known) == 3 and shown.count("Which morning") == 2
    expect shown.contains("or cancel to drop it. {known} (Go on")
    expect sitting("journal").contains(
      "help.) Entry 2, 5 January 2027 | A fox bit me. "
        + "Entry 1, 6 January 2027 | A fox bit me. | | It ran off. "
        + "Entry 3, 6 January 2027 | A Fox bit me. You wake."
    )
  })
}

test "two windows that save the same dream at once make one entry" with scenarios {
  with_tool(() => {
    (first, second) = ("today: A heron.", each("A heron.", "2028-01-01: A heron.\n\nkeep today"))
    check_concurrent(arguments, arguments, first_input: first, second_input: second)

    windows = [start_command(arguments), start_command(arguments)]
    for window in windows { window.type_text("today: A stork.\nwake\n") }
    for window in windows { expect window.wait_for_exit(1m) == 0 }
    expect windows.count(window => window.stdout().contains("already in entry")) == 1
    expect sitting("journal").count("A stork.") == 1
  })
}

// The first run may stop with its dream in the file, and the file not yet safe on the disk.
test "an import that's restarted loses nothing and doubles nothing, even in a power cut"
    with scenarios {
  with_tool(() => {
    dreams = "yesterday: A heron.\n\ntoday: A stork."
    _ = simulate(() => run_command(arguments, input: dreams))
    _ = sitting(dreams)
    power_loss()
    expect sitting("journal").contains(
      "help.) Entry 1, 5 January 2027 | A heron. Entry 2, 6 January 2027 | A stork. You wake."
    )
  })
}

// What's quoted above a landmark, with the later of these two dreams first.
fn quoted_at(name: Str, earlier: Str, later: Str) -> List<Text> {
  shown = sitting("2027-01-05: {earlier}\n\n2027-01-06: {later}\n\nswim to {name}")
  shown.cut_text("You wake.").0.split_text("“").list()[1..].map(piece => piece.cut_text("” (").0)
}

test "a quotation that stops at a bracket or a quotation mark inside a clause says so"
    with scenarios {
  with_tool(() => {
    expect quoted_at(
      "heron",
      "I did not (quite) kill the heron.",
      `I told the heron that the "doctor" was lying.`,
    ) == ["I told the heron that the…", "…kill the heron"]
  })
}

test "a whole clause in brackets or quotation marks isn't cut" with scenarios {
  with_tool(() => {
    expect quoted_at(
      "heron",
      `She said, "The heron is dead."`,
      "It rained. (The heron left.) I woke.",
    ) == ["The heron left", "The heron is dead"]
  })
}

test "a.m. only ends a sentence before a capital" with scenarios {
  with_tool(() => {
    expect quoted_at(
      "ferry",
      "The ferry left at 3 a.m. without me.",
      "I woke at 3 a.m. The ferry was gone.",
    ) == ["The ferry was gone", "The ferry left at 3 a.m. without me"]
  })
}

test "a number is quoted and fixed with its sign and its leading point" with scenarios {
  with_tool(() => {
    expect quoted_at(
      "lake",
      "The sign said '-5 degrees on the frozen lake'.",
      "There was just .5 inches of ice on the lake.",
    )
      == [
        "There was just .5 inches of ice on the lake",
        "The sign said '-5 degrees on the frozen lake",
      ]
    expect sitting("fix 1 -5 to -6")
      .contains("1 place changed. Entry 1, 5 January 2027 | The sign said '-6 d")
    expect sitting("fix 2 5 to 6").contains("The word 5 isn't in entry 2")
    expect sitting("name 5\nname .5")
      .contains("occurs in no entry, so nothing has changed. Ruling saved: name .5")
    expect sitting("fix 2 .5 to $.50").contains("| There was just $.50 inches")
  })
}

test "a number keeps its beginning at the start of a dream" with scenarios {
  with_tool(() => {
    expect quoted_at("lake", "–5 was painted on the lake.", "$.50 bought the lake.")
      == ["$.50 bought the lake", "–5 was painted on the lake"]
  })
}

test "a street that's named for its ends spells them as the town does" with scenarios {
  (earlier, later, ends, street) = each(
    (
      "Chris played tennis with penguins.",
      "Chris was bad at tennis.",
      ["chris", "tennis"],
      "Chris-Tennis",
    ),
    ("Jones and the heron.", "Jones and the heron.", ["jones", "heron"], "Heron-Jones"),
  )
  with_tool(() => {
    _ = sitting("2027-01-01: {earlier}\n\n2027-01-02: {later}")
    shown = sitting("swim to {ends[0]}\nswim to {ends[1]}\nswim to {ends[0]}")
    expect shown.count("above {street} Street,") == 2
  })
}

test "before takeoff there are no streets and no landing, but the map takes off" with scenarios {
  with_tool(() => {
    shown = sitting("yesterday: A heron.\n\ntoday: A heron.\n\nstreets\ndive\nmap")
    (_, some(in_the_air)) = shown.cut_text(
      "Streets begin at landmarks. Swim to one first. There's nothing to land on here. "
        + "You lean out of the window"
    ) else panic("only the map takes off")
    (description, some(map)) = in_the_air.cut_text("~ ~ ~") else panic("the map has a shore")
    expect description.contains("Below you is Heron,") and map.contains("@Heron")
  })
}

test "I can land through mist, and looking takes off again" with scenarios {
  with_tool(() => {
    shown = sitting("2026-12-20: A heron.\n\n2026-12-23: A heron.\n\nland on heron\nlook")
    expect shown.contains("You sink through wet wisps, and touch down at Heron. It keeps 2 dreams.")
    expect shown.contains("| A heron. You push off from the ground, and the air takes your weight.")
  })
}

test "I can land on a sunk landmark, and read its newest dream first" with scenarios {
  with_tool(() => {
    expect sitting("2026-12-06: A heron.\n\n2026-12-07: A heron.\n\nland on heron").contains(
      "You take a breath, dive into the white, and feel your way down to Heron. It keeps 2 dreams. "
        + "Entry 2, 7 December 2026 | A heron. Entry 1, 6 December 2026 | A heron. You wake."
    )
  })
}

test "a street loses its name and a dream with the entry that it was named from" with scenarios {
  with_tool(() => {
    _ = sitting("2027-01-03: A heron, a piano and a tunnel.")
    for day in 4..=6 { _ = sitting("2027-01-0{day}: Heron, piano.") }
    (before, some(after)) = sitting("heron\npiano\ndelete entry 1\nY\nheron")
        .cut_text("Entry 1 is deleted.")
      else panic("the deletion is reported")
    expect before.contains("Tunnel Avenue, which joins Heron to Piano and is paved with 4 dreams.")
    expect after.contains(
      "Heron-Piano Street, which joins Piano to Heron and is paved with 3 dreams."
    )
  })
}

test "the map counts the landmarks that are out of sight" with scenarios {
  with_tool(() => {
    _ = sitting(winter)
    expect sitting("swim to heron\nmap")
      .contains("Out of sight: 24 more. Type town for all. You wake.")
  })
}

test "with no options, the journal is under XDG_DATA_HOME and not under HOME" with scenarios {
  with_tool(() => {
    folders = "HOME=/home/me XDG_DATA_HOME=/srv/dreams"
    scenarios.main_host().edit_disk((edit disk) => {
      disk.folders["/home/me"] = true
      disk.folders["/srv/dreams"] = true
    })

    expect run_command(folders, input: "A heron stood there.\n\n").exit_code == 0
    expect (read_file("/srv/dreams/dreamtown/journal.json") else "").contains(
      "A heron stood there."
    )
    scenarios.main_host().edit_disk((edit disk) => {
      names = disk.files.keys() + disk.folders.keys()
      expect names.any(name => name.starts_with("/srv/dreams/"))
      expect not names.any(name => name.starts_with("/home/me/"))
    })

    expect run_command(folders).stdout.contains("This morning's dream is written down.")
  })
}

test "an impossible --today is refused, and saves nothing" with scenarios {
  with_tool(() => {
    outcome = run_command("--journal j --today 2027-13-01", input: "A heron stood there.\n\n")
    expect outcome.exit_code == 2 and outcome.stderr.contains("--today must be a date")
    expect outcome.stdout == "" and saved_journal() is none
  })
}
