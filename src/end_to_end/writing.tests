// Which lines begin and end a dream, and which morning it's saved under.
import tasks
import time
import server/scenarios { run_command, start_command }
import ../main { arguments, saved_journal, sitting, unwrapped, with_tool }
import ../samples

test "a dream is there to read in the next sitting" with scenarios {
  with_tool(() => {
    expect sitting("A heron stood in the kitchen.\nIt wore my coat.\n\n")
      .contains("Saved as entry 1, 6 January 2027.")
    expect sitting("yesterday: Snow.").contains("Saved as entry 2, 5 January 2027.")
    expect sitting("journal").contains(
      "Entry 2, 5 January 2027 | Snow. Entry 1, 6 January 2027 | A heron stood in the kitchen. "
        + "| It wore my coat."
    )
    expect sitting("read 2\nread 3").contains("| Snow. There's no entry 3.")
  })
}

test "typos, canceled dreams and dreams of the future aren't saved" with scenarios {
  with_tool(() => {
    expect sitting("jornal").contains("That isn't a command.")
    expect sitting("show me everything\ncancel").contains("Nothing was written down.")
    expect sitting("today:\n\n").contains("Nothing was written down.")
    expect sitting("2027-01-07: A heron.", exit_code: 1).contains("7 January 2027 hasn't come yet")
    expect sitting("2026-02-30: A heron.\nIt wore my coat.", exit_code: 1)
      .contains("That isn't a date")
    expect sitting("3/1/27: A heron.", exit_code: 1).contains("That isn't a date")
    expect sitting("delete entry 1").contains("There's no entry 1.")
    expect run_command(arguments, input: [0xff, '\n']).stdout.contains("isn't UTF-8")
    expect saved_journal() is none
  })
}

test "a dream may begin with a short sentence" with scenarios {
  with_tool(() => {
    expect sitting("swin\nSwim.").count("That isn't a command.") == 2
    _ = sitting("Falling again.\nThe stairs went on for ever.\n\n")
    expect sitting("journal")
      .contains("Entry 1, 6 January 2027 | Falling again. | The stairs went on for ever. You wake.")
  })
}

test "a short sentence begins no dream in the air, or if it's a landmark's name" with scenarios {
  with_tool(() => {
    _ = sitting("today: A heron.\n\ntoday: A heron, a moon.")
    shown = sitting(each("swim\nFalling again.", "Heron!"))
    expect shown.contains("That isn't a command.") and not shown.contains("Go on")
    expect sitting("Moon!").contains("Saved as entry 3")
  })
}

test "swim ends a dream, and isn't written into it" with scenarios {
  with_tool(() => {
    expect sitting("A heron stood there.\n{each("swim", "Swim")}\nread 1")
      .contains("second dream. Entry 1, 6 January 2027 | A heron stood there. You wake.")
  })
}

test "leaving ends a dream, and isn't written into it" with scenarios {
  with_tool(() => {
    _ = sitting("A heron stood there.\n{each("wake", "quit", "Wake", "QUIT")}\nNot this.")
    expect sitting("journal").contains("Entry 1, 6 January 2027 | A heron stood there. You wake.")
  })
}

test "a dated line begins another dream, even with no blank line before it" with scenarios {
  with_tool(() => {
    shown = sitting(
      "2027-01-02: A heron.\n3:15 came.\n2027-01-03: 5 wolves.\n2027-01-O4: A fox.\nyesterday: Snow.",
      exit_code: 1,
    )
    expect shown.count("Saved as entry") == 3 and shown.count("That isn't a date") == 1
    expect sitting("journal").contains(
      "Entry 1, 2 January 2027 | A heron. | 3:15 came. Entry 2, 3 January 2027 | 5 wolves. "
        + "Entry 3, 5 January 2027 | Snow. You wake."
    )
  })
}

test "a date with a blank line under it still dates its dream" with scenarios {
  with_tool(() => {
    shown = sitting("2027-01-03:\n\nA wolf stood at the gate.\n\n")
    expect shown.contains("Saved as entry 1, 3 January 2027. You wake.")
    expect sitting("journal").contains("3 January 2027 | A wolf stood at the gate. You wake.")
  })
}

test "a date with no colon doesn't join the dream above" with scenarios {
  with_tool(() => {
    start = each("2027-01-03 ", "3 January 2027\n")
    expect sitting("2027-01-02: A heron.\n{start}A wolf.", exit_code: 1)
      .contains("That isn't a date")
    expect sitting("journal").contains("Entry 1, 2 January 2027 | A heron. You wake.")
  })
}

test "a dream that's typed in place of yes or no is kept whole" with scenarios {
  with_tool(() => {
    expect sitting("today: A heron.\n\ndelete 1\n2027-01-03: A wolf.\nIt wore my coat.")
      .contains("Entry 1 is kept.")
    expect sitting("read 2").contains("Entry 2, 3 January 2027 | A wolf. | It wore my coat.")
  })
}

test "a dream is dated when it's typed, in a window that was left open" with scenarios {
  with_tool(() => {
    window = start_command("--journal j")
    _ = tasks.sleep(48h)
    window.type_text("A heron again today.\n\nwake\n")
    today = time.date(Clock.now())
    expect window.wait_for_exit(1m) == 0
    expect (saved_journal() else "").contains("{today}")
  })
}

type DateForm = right | future | mistyped | no_colon | own_line
type Lead = nothing | blank_line | takeoff | delete_question

table Gap     | text: Str {
  same_line   | ""
  next_line   | "\n"
  blank_line  | "\n\n"
  blank_lines | "\r\n \r\n\t\n\n"
}

data TypedDream { lead: Lead, form: DateForm, gap: Gap, is_garbled: Bool }

test "whatever comes before a dream, it's saved under its own date or else printed back" (
  dreams: List<TypedDream>,
) with scenarios {
  var input = concat(["2026-12-01: A heron, a heron.\n\n2026-12-01: A heron.\n"])
  var expected = "Entry 1, 1 December 2026 | A heron, a heron. Entry 2, 1 December 2026 | A heron."
  var number = 2, unsaved = ""
  for at, dream in dreams.first_items(5) {
    age = 5 - at
    date = samples.days_ago(age)
    input.extend(match dream.lead {
      :nothing => ""
      :blank_line => "\n"
      :takeoff => "swim\n"
      :delete_question => "\ndelete 1\n"
    })

    heading = match dream.form {
      :right => "{date}: "
      :future => "{samples.days_ago(-age)}: "
      :mistyped => "{date}x: "
      :no_colon => "{date} "
      :own_line => "{samples.printed_date(age)}\n"
    }

    input.extend("{heading}{dream.gap.text}")
    if dream.is_garbled { input.push(0x92) }
    input.extend("Wolf {at} came in.\nFox {at} ran out.\n")

    first_line = if dream.is_garbled { "" } else { "| Wolf {at} came in. " }
    lines = "{first_line}| Fox {at} ran out."
    match dream.form {
      :right => {
        number += 1
        expected.add(" Entry {number}, {samples.printed_date(age)} {lines}")
      }
      :future => unsaved.add(" This dream, dated {6 + age} January 2027, wasn't saved: {lines}")
      :mistyped | :no_colon | :own_line => {
        unsaved.add(" This dream wasn't saved: ")
        unsaved.add(
          if dream.form is :own_line or dream.gap is not :same_line {
            "| {heading.trim()} {lines}"
          } else if dream.is_garbled {
            lines
          } else {
            "| {heading}{lines.trim_prefix("| ")}"
          }
        )
      }
    }
  }

  with_tool(() => {
    outcome = run_command(arguments, input: input)
    shown = unwrapped(outcome.stdout)
    expect shown.ends_with(unsaved) and shown.count("wasn't saved") == unsaved.count("wasn't saved")
    expect outcome.exit_code == Int(not unsaved.is_empty())
    expect sitting("journal").contains("help.) {expected} You wake.")
  })
}
