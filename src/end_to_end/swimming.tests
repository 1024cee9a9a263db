// Taking off, landing, streets, the map and the question on leaving.
import server/scenarios { run_command }
import ../main { arguments, sitting, with_tool }
import ./dreams { winter }

const readme: Str = embed "../../README.md"

test "the sample winter prints what the README shows" with scenarios {
  with_tool(() => {
    _ = sitting(winter)
    shown = run_command(arguments, input: "swim to heron\n").stdout
    (_, some(after_greeting)) = shown.cut_text("\n\n") else panic("a blank line ends the greeting")
    expect readme.replace("\n    ", "\n").contains("prints this:\n\n{after_greeting}\n")
  })
}

test "before takeoff there are no streets and no landing, but the map takes off" with scenarios {
  with_tool(() => {
    shown = sitting("yesterday: A heron.\n\ntoday: A heron.\n\nstreets\ndive\nmap")
    (_, some(in_the_air)) = shown.cut_text(
      "Streets begin at landmarks. Swim to one first. There's nothing to land on here. "
        + "You lean out of the window"
    ) else panic("only the map takes off")
    (description, some(map)) = in_the_air.cut_text("~ ~ ~") else panic("the map has a shore")
    expect description.contains("Below you is Heron,") and map.contains("@Heron")
  })
}

test "I can land through mist, and looking takes off again" with scenarios {
  with_tool(() => {
    shown = sitting("2026-12-20: A heron.\n\n2026-12-23: A heron.\n\nland on heron\nlook")
    expect shown.contains("You sink through wet wisps, and touch down at Heron. It keeps 2 dreams.")
    expect shown.contains("| A heron. You push off from the ground, and the air takes your weight.")
  })
}

test "I can land on a sunk landmark, and read its newest dream first" with scenarios {
  with_tool(() => {
    expect sitting("2026-12-06: A heron.\n\n2026-12-07: A heron.\n\nland on heron").contains(
      "You take a breath, dive into the white, and feel your way down to Heron. It keeps 2 dreams. "
        + "Entry 2, 7 December 2026 | A heron. Entry 1, 6 December 2026 | A heron. You wake."
    )
  })
}

test "the map counts the landmarks that are out of sight" with scenarios {
  with_tool(() => {
    _ = sitting(winter)
    expect sitting("swim to heron\nmap")
      .contains("Out of sight: 24 more. Type town for all. You wake.")
  })
}

test "a street that's named for its ends spells them as the town does" with scenarios {
  (earlier, later, ends, street) = each(
    (
      "Chris played tennis with penguins.",
      "Chris was bad at tennis.",
      ["chris", "tennis"],
      "Chris-Tennis",
    ),
    ("Jones and the heron.", "Jones and the heron.", ["jones", "heron"], "Heron-Jones"),
  )
  with_tool(() => {
    _ = sitting("2027-01-01: {earlier}\n\n2027-01-02: {later}")
    shown = sitting("swim to {ends[0]}\nswim to {ends[1]}\nswim to {ends[0]}")
    expect shown.count("above {street} Street,") == 2
  })
}

test "leaving brings a question about two places that have drifted together" with scenarios {
  with_tool(() => {
    expect sitting("2026-11-01: A heron.\n\n2026-11-02: A piano.")
      .ends_with("no question for you yet.")
    _ = sitting("yesterday: The heron played the piano.")
    farewell = sitting(each("wake\njournal", "swim\nquit", ""))
    expect farewell.contains(
      "You wake. Heron and Piano have drifted together. They've shared 1 dream in the last two weeks, "
        + "though they had always kept apart. You wrote “The heron played the piano” (5 January 2027)."
    )
    expect farewell.ends_with("?")
  })
}
