// A dream that an entry already has isn't saved again.
import server/scenarios
import ../main { landmarks, saved_journal, sitting, with_tool }
import ./dreams { winter }

test "piping in a file twice saves each dream once" with scenarios {
  with_tool(() => {
    _ = sitting(winter)
    saved = saved_journal()
    shown = sitting(winter)
    expect saved_journal() == saved and landmarks().size == 32
    for number in 1..=18 {
      expect shown.count("That dream is already in entry {number},") == 1
    }

    expect not shown.contains("Saved as")
    expect sitting("A wolf sat down.").contains("Saved as entry 19,")
  })
}

test "a copy counts as saved in the entry that has it" with scenarios {
  with_tool(() => {
    _ = sitting("2027-01-06: A fox bit me.")
    known = "That dream is already in entry 1, 6 January 2027."
    shown = sitting(
      "A fox bit me.\n\nA fox bit me.\n\nkeep today\nyesterday: A fox bit me.\n\n"
        + "today: A Fox bit me.\n\ntoday: A fox bit me.\n\nIt ran off.\n\nappend"
    )
    expect shown.count(known) == 3 and shown.count("Which morning") == 2
    expect shown.contains("or cancel to drop it. {known} (Go on")
    expect sitting("journal").contains(
      "help.) Entry 2, 5 January 2027 | A fox bit me. "
        + "Entry 1, 6 January 2027 | A fox bit me. | | It ran off. "
        + "Entry 3, 6 January 2027 | A Fox bit me. You wake."
    )
  })
}
