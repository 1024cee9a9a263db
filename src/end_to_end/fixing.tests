// Correcting a word in an entry.
import server/scenarios { read_file, run_command }
import ../main { control_arguments, landmarks, saved_journal, sitting, with_tool }
import ./dreams { fixed_heron, mistyped_heron }

test "after a fix, it's as if the word had been typed right" with scenarios {
  with_tool(() => {
    expect sitting(mistyped_heron).contains("Uncle and Piano have drifted together.")
    expect landmarks() == ["Piano", "Uncle"]
    tour = "heron\npiano\nuncle\nland on heron\ntown\nmap\njournal"
    (_, some(at_once)) = sitting("fix 2 hreon to heron\n{tour}")
        .cut_text("Fix saved: 2 places changed. {fixed_heron} Heron rises from the water.")
      else panic("the fix is reported")
    expect at_once.contains("built from 2 dreams") and at_once.contains("A street runs to Piano")
    expect sitting(tour).ends_with(at_once)

    _ = run_command(control_arguments, input: mistyped_heron.replace("hreon", "heron"))
    expect saved_journal() == read_file("control/journal.json")
    expect sitting("A wolf sat down.").contains("Saved as entry 5")
  })
}

test "a fix in the air changes the town below me" with scenarios {
  with_tool(() => {
    _ = sitting(mistyped_heron)
    shown = sitting("{each("swim to", "land on")} uncle\nFIX 3 piano TO organ\nlook")
    expect shown.contains(
      "Fix saved: 1 place changed. Entry 3, 5 January 2027 | My uncle sold the organ. "
        + "Piano dissolves, leaving no trace. Below you is Uncle,"
    )
    expect shown.contains("No street leads here.") and shown.ends_with("no question for you yet.")
  })
}

test "a fix takes whole words, on any line of the entry" with scenarios {
  with_tool(() => {
    _ = sitting(
      "2027-01-06: Cat saw a cat, two cats, a cat's cat-flap\nand a 'cat' by the catfish."
    )
    expect sitting("fix 1 cat to Big cat").contains(
      "2 places changed. Entry 1, 6 January 2027 | Cat saw a Big cat, two cats, a cat's cat-flap "
        + "| and a 'Big cat' by the catfish. You wake."
    )
  })
}

test "the word to can be fixed, and an accent put in" with scenarios {
  with_tool(() => {
    _ = sitting("2027-01-06: The cafe was to dark.")
    _ = sitting("fix 1 to to too\nfix 1 cafe to café")
    expect sitting("read 1").contains("| The café was too dark. You wake.")
  })
}

test "a fix that's refused changes nothing, and begins no dream" with scenarios {
  with_tool(() => {
    expect sitting("fix 1 hreon to heron").contains("There's no entry 1")
    expect saved_journal() is none
    _ = sitting("{mistyped_heron}today: Mr. Jones had my parnets' hat.")
    saved = saved_journal()
    for (line, reason) in [
      ("fix 9 hreon to heron", "There's no entry 9"),
      ("fix 99999999999999999999 hreon to heron", "There's no entry 99999999999999999999"),
      ("fix 1 hreon to heron", "hreon isn't in entry 1, spelled just that way"),
      ("fix 2 Hreon to heron", "Hreon isn't in entry 2, spelled just that way"),
      ("fix 2 coat to coat", "The text would stay the same"),
      ("fix 5 Mr. to Mrs.", "Mr has to be typed without its mark"),
      ("fix 5 parnets' to parents'", "parnets has to be typed without its mark"),
    ] {
      expect sitting(line).contains("{reason}, so nothing has changed. You wake.")
      expect saved_journal() == saved
    }
  })
}

test "inside a dream, a fix is just text" with scenarios {
  with_tool(() => {
    _ = sitting(mistyped_heron)
    shown = sitting("Fix the roof, she said.\nfix 2 hreon to heron\n\njournal")
    expect shown.contains(
      "Entry 5, 6 January 2027 | Fix the roof, she said. | fix 2 hreon to heron"
    )
    expect shown.contains("| The hreon (a tall hreon!) ate my coat.")
  })
}

test "help explains fixes" with scenarios {
  with_tool(() => {
    shown = sitting("help")
    expect shown.contains("fix 3 hreon to heron")
      and shown.contains("spelled exactly as in the entry")
  })
}
