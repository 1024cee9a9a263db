// What's said to be saved is never lost, and no change is half made, in a crash or a power cut.
import server/scenarios { check_all_or_nothing, power_loss, run_command }
import ../main { arguments, sitting, with_tool }
import ./dreams { fox_in_two_paragraphs }

// Types in the dreams, and then tries a crash, a power cut and a failing disk at each step of the
// change.
fn expect_all_or_nothing(dreams: Str, change: Str) {
  with_tool(() => {
    _ = sitting(dreams)
    check_all_or_nothing(arguments, input: change)
  })
}

test "a crash while saving leaves the old journal or the new one" with scenarios {
  expect_all_or_nothing("today: A heron.", "today: A stork.")
}

test "a crash while deleting leaves the old journal or the new one" with scenarios {
  expect_all_or_nothing("today: A heron.\n\ntoday: A piano.", "delete 1\nyes")
}

test "a crash leaves the old rulings and entries, or the new ones" with scenarios {
  set_time_limit(120s)
  expect_all_or_nothing(
    "today: A heron.\n\ntoday: A piano.\n\nbanish heron",
    each("name piano", "restore heron", "delete 1\nyes"),
  )
}

test "a crash while fixing leaves the old entry and rulings, or the new ones" with scenarios {
  set_time_limit(120s)
  expect_all_or_nothing(
    "today: A hreon.\n\ntoday: A piano.\n\nbanish hreon",
    "fix 1 hreon to heron",
  )
}

// Types the lines in a sitting that any fault may strike, and returns what it got to print.
fn faulty_sitting(input: Str) -> Text {
  simulate(() => run_command(arguments, input: input)).stdout
}

// The rulings and entries that are left after a power cut.
fn after_power_cut() -> Text {
  power_loss()
  sitting("rulings\njournal")
}

test "a dream that's said to be saved outlasts a crash or a power cut" with scenarios {
  with_tool(() => {
    shown = faulty_sitting("today: A heron.\n\ntoday: A stork.")
    kept = after_power_cut()
    if shown.contains("Saved as entry 1") { expect kept.contains("| A heron.") }
    if shown.contains("Saved as entry 2") { expect kept.contains("| A stork.") }
  })
}

test "a crash while appending keeps the old words, and the new if they were added" with scenarios {
  with_tool(() => {
    shown = faulty_sitting("{fox_in_two_paragraphs}append")
    kept = after_power_cut()
    if shown.contains("Saved as entry 1") { expect kept.contains("| A fox sat down.") }
    if shown.contains("Added to entry 1") { expect kept.contains("down. | | It had my keys.") }
  })
}

test "a ruling or a restoring that's confirmed outlasts a crash or a power cut" with scenarios {
  with_tool(() => {
    _ = sitting("today: A heron, a piano.\n\nbanish heron")
    shown = faulty_sitting("name piano\nrestore heron")
    kept = after_power_cut()
    expect kept.contains("| A heron, a piano.")
    if shown.contains("Ruling saved") { expect kept.contains("name piano") }
    if shown.contains("Ruling removed") { expect not kept.contains("banish heron") }
  })
}

test "a fix that's said to be saved outlasts a crash or a power cut" with scenarios {
  with_tool(() => {
    _ = sitting("today: A hreon.")
    shown = faulty_sitting("fix 1 hreon to heron")
    kept = after_power_cut()
    expect kept.contains("| A heron.")
      or (kept.contains("| A hreon.") and not shown.contains("Fix saved"))
  })
}

// The first run may stop with its dream in the file, and the file not yet safe on the disk.
test "an import that's restarted loses nothing and doubles nothing, even in a power cut"
    with scenarios {
  with_tool(() => {
    dreams = "yesterday: A heron.\n\ntoday: A stork."
    _ = faulty_sitting(dreams)
    _ = sitting(dreams)
    expect after_power_cut().contains(
      "no rulings. Entry 1, 5 January 2027 | A heron. Entry 2, 6 January 2027 | A stork. You wake."
    )
  })
}

test "a deleted dream is in no file, even one that an earlier crash left" with scenarios {
  with_tool(() => {
    _ = sitting("today: A secret heron.")
    _ = faulty_sitting("today: A stork.")
    expect sitting("delete 1\nyes").contains("Entry 1 is deleted.")
    power_loss()
    scenarios.main_host().edit_disk((edit disk) => {
      expect disk.files.any((name, _) => name.ends_with("journal.json"))
      expect not disk.files.any((_, contents) => contents.contains("secret"))
    })
  })
}
