// These tests run the real main on a simulated machine.
import tasks
import server/scenarios {
  check_all_or_nothing, check_concurrent, read_file, run_command, start_command, write_file,
}

const arguments = "--journal j --today 2027-01-06"

fn with_tool(scene: fn()) {
  scenarios.run(main, autostart: false, settings: ["TZ=UTC"], scene)
}

// Types the lines in one sitting, and returns what's printed, with the wrapping undone.
fn sitting(input: Str) -> Text {
  outcome = run_command(arguments, input: input)
  expect outcome.exit_code == 0 and outcome.stderr == ""
  outcome.stdout.words().list().join(" ")
}

test "a dream is there to read in the next sitting" with scenarios {
  with_tool(() => {
    expect sitting("A heron stood in the kitchen.\nIt wore my coat.\n\n")
      .contains("Saved as entry 1, 6 January 2027.")
    expect sitting("yesterday: Snow.").contains("Saved as entry 2, 5 January 2027.")
    expect sitting("journal").contains(
      "Entry 2, 5 January 2027 | Snow. Entry 1, 6 January 2027 | A heron stood in the kitchen. "
        + "| It wore my coat."
    )
    expect sitting("read 2\nread 3").contains("| Snow. There's no entry 3.")
  })
}

test "typos, canceled dreams and dreams of the future aren't saved" with scenarios {
  with_tool(() => {
    expect sitting("jornal").contains("That isn't a command.")
    expect sitting("show me everything\ncancel").contains("Nothing was written down.")
    expect sitting("today:\n\n").contains("Nothing was written down.")
    expect sitting("2027-01-07: A heron.").contains("7 January 2027 hasn't come yet")
    expect run_command(arguments, input: [0xff, '\n']).stdout.contains("isn't UTF-8")
    expect read_file("j/journal.json") is none
  })
}

test "a dream is dated when it's typed, in a window that was left open" with scenarios {
  with_tool(() => {
    window = start_command("--journal j")
    _ = tasks.sleep(48h)
    window.type_text("A heron again today.\n\nwake\n")
    today = time.date(Clock.now())
    expect window.wait_for_exit(1m) == 0
    expect (read_file("j/journal.json") else "").contains("{today}")
  })
}

test "leaving brings a question about two places that have drifted together" with scenarios {
  with_tool(() => {
    expect sitting("2026-11-01: A heron.\n\n2026-11-02: A piano.")
      .ends_with("no question for you yet.")
    _ = sitting("yesterday: The heron played the piano.")
    farewell = sitting(each("wake\njournal", "swim\nquit", ""))
    expect farewell.contains(
      "You wake. Heron and Piano have drifted together. They've shared 1 dream in the last two weeks, "
        + "though they had always kept apart. You wrote “The heron played the piano” (5 January 2027)."
    )
    expect farewell.ends_with("?")
  })
}

test "a damaged journal is reported and left alone" with scenarios {
  with_tool(() => {
    _ = sitting("today: A heron.")
    write_file("j/journal.json", `{"entries": [`)
    outcome = run_command(arguments, input: "today: A stork.")
    expect outcome.exit_code == 1 and outcome.stderr.contains("was left as it is")
    expect read_file("j/journal.json") == `{"entries": [`
  })
}

test "two windows that save at once both keep their dreams" with scenarios {
  with_tool(
    () => check_concurrent(
      arguments,
      arguments,
      first_input: "yesterday: A heron.",
      second_input: "yesterday: A stork.",
    )
  )
}

test "a crash while saving leaves the old journal or the new one" with scenarios {
  with_tool(() => {
    _ = sitting("today: A heron.")
    check_all_or_nothing(arguments, input: "today: A stork.")
  })
}
