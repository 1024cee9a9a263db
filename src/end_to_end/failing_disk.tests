// On a full disk or with a damaged journal, nothing is said to be done, and dreams are printed
// back.
import tasks
import server/scenarios { run_command, set_disk_fault, start_command, write_file }
import ../main {
  arguments, close_window, journal_path, open_window, saved_journal, sitting, unwrapped, with_tool,
}
import ./dreams { two_herons }
import ./sitting_model { Model, Step }

// Types the lines in a sitting that has to fail and say why, and returns what else it printed.
fn on_a_full_disk(input: Str) -> Text {
  set_disk_fault(:full)
  outcome = run_command(arguments, input: input)
  expect outcome.exit_code == 1 and outcome.stderr.starts_with("dreamtown: ")
  outcome.stdout
}

test "a journal that can't be saved is reported, and nothing is said to be done" with scenarios {
  with_tool(() => {
    _ = sitting("today: A heron.")
    saved = saved_journal()
    shown = on_a_full_disk(each("today: A stork.", "delete 1\nyes"))
    expect not shown.contains("Saved as") and not shown.contains("is deleted")
    expect saved_journal() == saved
  })
}

test "a dream that can't be saved is printed back, with those that are held" with scenarios {
  with_tool(() => {
    shown = on_a_full_disk("3/1: A fox.\n\nyesterday: A stork.\ntoday: A wolf.")
    expect unwrapped(shown).ends_with(
      "This dream wasn't saved: | 3/1: A fox. "
        + "This dream, dated 5 January 2027, wasn't saved: | A stork. "
        + "This dream, dated 6 January 2027, wasn't saved: | A wolf."
    )
  })
}

test "a ruling that can't be saved isn't confirmed, and held dreams are printed back"
    with scenarios {
  with_tool(() => {
    _ = sitting("today: A heron, a piano.\n\nbanish heron")
    shown = on_a_full_disk("3/1: A fox.\n\n{each("name piano", "restore heron")}")
    expect not shown.contains("Ruling") and shown.ends_with("| 3/1: A fox.\n")
  })
}

test "a fix that can't be saved isn't confirmed, and held dreams are printed back" with scenarios {
  with_tool(() => {
    _ = sitting("today: A hreon.")
    shown = on_a_full_disk("3/1: A fox.\n\nfix 1 hreon to heron")
    expect not shown.contains("Fix saved") and shown.ends_with("| 3/1: A fox.\n")
  })
}

fn expect_left_alone(damaged: Str) {
  with_tool(() => {
    _ = sitting("today: A heron.")
    write_file(journal_path, damaged)
    outcome = run_command(arguments, input: "today: A stork.")
    expect outcome.exit_code == 1 and outcome.stderr.contains("was left as it is")
    expect saved_journal() == damaged
  })
}

test "a damaged journal is reported and left alone" with scenarios {
  entry = `{"number": 1, "date": "2027-01-06", "text": "A heron."}`
  damaged = each(
    `{"entries": [`,
    `{"entries": [], "next_number": 9223372036854775807}`,
    `{"entries": [], "next_number": -5}`,
    "",
    `{"entrees": [@], "next_number": 2}`,
    `{"entries": [@], "next_number": 1}`,
    `{"entries": [@, @], "next_number": 2}`,
  )
  expect_left_alone(damaged.replace("@", entry))
}

test "a journal with a damaged ruling is reported and left alone" with scenarios {
  ruling = each(`{"name": ""}`, `{"name": "a, b"}`, `{"ban": "a"}`)
  expect_left_alone(`{"rulings": [@]}`.replace("@", ruling))
}

test "whenever the journal fails, each dream that isn't in it is printed back" (
  steps: List<Step>,
  is_damaged: Bool,
) with scenarios {
  model = Model.of(steps.first_items(6) + [:mistyped])
  last_line = each("keep today", "today: A stork.", "A stork flew by.", "delete 1\nyes", "wake")
  with_tool(() => {
    window = start_command(arguments)
    window.type_text(model.input)
    _ = tasks.sleep(1m)
    if is_damaged { write_file(journal_path, "[") } else { set_disk_fault(:full, optional: true) }

    expect close_window(window, "{last_line}\n") == 1
    shown = unwrapped(window.stdout())
    expect shown.contains(model.unsaved().join(" "))
    expect shown.contains("wasn't saved: | A stork") == last_line.contains("stork")
  })
}

test "when the journal fails, a line that reads as a dream is printed back even in the air"
    with scenarios {
  with_tool(() => {
    window = open_window("{two_herons}\n\nswim\n", until: "below you is Heron")
    write_file(journal_path, "[")
    expect close_window(window, "A stork flew by.") == 1
    expect window.stdout().ends_with("This dream wasn't saved:\n  | A stork flew by.\n")
  })
}
