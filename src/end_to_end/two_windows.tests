// Two windows on one journal lose nothing, and each sees what the other has done.
import server/scenarios { check_concurrent, start_command, write_file }
import ../main { arguments, close_window, journal_path, open_window, sitting, with_tool }
import ./dreams { fox_in_two_paragraphs, two_herons, wolf_in_two_paragraphs }

// Runs the second sitting at each step of the first.
fn expect_as_if_in_turn(first: Str, second: Str) {
  check_concurrent(arguments, arguments, first_input: first, second_input: second)
}

// Types in two windows without waiting for either, and returns what each printed.
fn at_once(first: Str, second: Str) -> List<Text> {
  windows = [start_command(arguments), start_command(arguments)]
  windows[0].type_text("{first}\nwake\n")
  windows[1].type_text("{second}\nwake\n")
  for window in windows { expect window.wait_for_exit(1m) == 0 }
  windows.map(window => window.stdout())
}

test "two windows that save at once both keep their dreams" with scenarios {
  with_tool(() => expect_as_if_in_turn("yesterday: A heron.", "yesterday: A stork."))
}

test "a deletion and a new dream at once both take effect" with scenarios {
  with_tool(() => {
    _ = sitting("today: A heron.\n\ntoday: A piano.")
    (first, second) =
      each(("delete 1\nyes", "today: A stork."), ("today: A stork.", "delete 1\nyes"))
    expect_as_if_in_turn(first, second)
  })
}

test "two windows that save the same dream at once make one entry" with scenarios {
  with_tool(() => {
    (first, second) = ("today: A heron.", each("A heron.", "2028-01-01: A heron.\n\nkeep today"))
    expect_as_if_in_turn(first, second)

    replies = at_once("today: A stork.", "today: A stork.")
    expect replies.count(shown => shown.contains("already in entry")) == 1
    expect sitting("journal").count("A stork.") == 1
  })
}

test "two windows that append at once each add to their own entry" with scenarios {
  with_tool(() => {
    _ = at_once("{fox_in_two_paragraphs}append", "{wolf_in_two_paragraphs}append")
    shown = sitting("journal")
    expect shown.contains("2 January 2027 | A fox sat down. | | It had my keys. Entry")
    expect shown.contains(
      "3 January 2027 | A wolf stood at the gate. | | Then the wolf ate my coat."
    )
  })
}

test "two windows that rule at once lose nothing, and break no rule between them" with scenarios {
  (first, second, standing) = each(
    ("name heron", "banish piano", 2),
    ("name heron", "banish heron", 1),
    ("join heron to piano", "join piano to heron", 1),
    ("delete 1\nyes", "name heron", 0),
    ("name heron", "delete 1\nyes", 0),
  )
  with_tool(() => {
    _ = sitting("today: A heron.\n\ntoday: A piano.")
    _ = at_once(first, second)
    shown = sitting("rulings")
    expect ["name ", "banish ", "join "].sum(verb => shown.count(verb)) == standing
  })
}

test "a fix and another window's change at once both take effect" with scenarios {
  (other, expected) = each(
    ("fix 1 paino to piano", "| A heron, a piano."),
    ("today: A stork.", "| A heron, a paino. Entry 2, 6 January 2027 | A stork."),
    ("name hreon", "| A heron, a paino."),
  )
  with_tool(() => {
    _ = sitting("today: A hreon, a paino.")
    (first, second) = each(("fix 1 hreon to heron", other), (other, "fix 1 hreon to heron"))
    _ = at_once(first, second)
    expect sitting("journal\nrulings").contains("{expected} There are no rulings.")
  })
}

// In the rest, the journal changes while one window waits.

test "a ruling in one window changes the town in another" with scenarios {
  with_tool(() => {
    _ = sitting(two_herons)
    window = open_window("", until: "What did you dream")
    _ = sitting("banish heron")
    expect close_window(window, "swim") == 0 and window.stdout().contains("only open water")
  })
}

test "an entry that's deleted in one window is gone from another" with scenarios {
  with_tool(() => {
    _ = sitting("today: A heron.\n\ntoday: A secret heron.")
    window = open_window("delete 2\n", until: "Type yes or no.")
    _ = sitting("delete 2\nyes\ntoday: A piano.")
    expect close_window(window, "yes\nswim\nread 3") == 0
    expect window.stdout().contains("Entry 2 was already deleted.")
    expect window.stdout().contains("only open water") and window.stdout().contains("| A piano.")
  })
}

test "an entry that's fixed in another window isn't deleted unseen" with scenarios {
  with_tool(() => {
    _ = sitting("today: A hreon.")
    window = open_window("delete 1\n", until: "Type yes or no.")
    _ = sitting("fix 1 hreon to heron")
    expect close_window(window, "yes\nread 1") == 0 and window.stdout().contains("| A heron.")
  })
}

test "a journal that's replaced at the question doesn't lose an entry that wasn't shown"
    with scenarios {
  with_tool(() => {
    _ = sitting("today: A heron.")
    window = open_window("delete 1\n", until: "Type yes or no.")
    restored =
      `{"entries": [{"number": 1, "date": "2027-01-06", "text": "A wolf."}], "next_number": 2}`
    write_file(journal_path, restored)
    expect close_window(window, "yes") == 0
    expect sitting("read 1").contains("| A wolf.")
    expect window.stdout().contains("Entry 1 has changed since it was shown, so it's kept.")
  })
}

test "append finds its own entry, whatever happens to the journal meanwhile" with scenarios {
  with_tool(() => {
    window = open_window(fox_in_two_paragraphs, until: "Which morning")
    is_replaced = each(false, true)
    if is_replaced {
      write_file(
        journal_path,
        `{"entries": [{"number": 1, "date": "2027-01-02", "text": "A wolf."}], "next_number": 2}`,
      )
    }

    _ = sitting("today: A stork.")
    expect close_window(window, "append") == Int(is_replaced)
    first = if is_replaced { "A wolf." } else { "A fox sat down. | | It had my keys." }
    expect sitting("journal")
      .contains("2027 | {first} Entry 2, 6 January 2027 | A stork. You wake.")
  })
}

test "my fix doesn't hide from append that another window changed the entry" with scenarios {
  with_tool(() => {
    window = open_window(fox_in_two_paragraphs, until: "Which morning")
    _ = sitting("fix 1 fox to wolf")
    expect close_window(window, "fix 1 sat to lay\nappend") == 1
      and window.stdout().contains("Entry 1 has changed on disk")
    expect sitting("journal").contains("| A wolf lay down. You wake.")
  })
}
