// Where a quotation begins and ends, as it's printed.
import server/scenarios
import ../main { sitting, with_tool }
import ../printed { quotations }

// What's quoted above a landmark, with the later of these two dreams first.
fn quoted_at(name: Str, earlier: Str, later: Str) -> List<Text> {
  shown = sitting("2027-01-05: {earlier}\n\n2027-01-06: {later}\n\nswim to {name}")
  quotations(shown.cut_text("You wake.").0).map(quotation => quotation.text)
}

test "a quotation that stops at a bracket or a quotation mark inside a clause says so"
    with scenarios {
  with_tool(() => {
    expect quoted_at(
      "heron",
      "I did not (quite) kill the heron.",
      `I told the heron that the "doctor" was lying.`,
    ) == ["I told the heron that the…", "…kill the heron"]
  })
}

test "a whole clause in brackets or quotation marks isn't cut" with scenarios {
  with_tool(() => {
    expect quoted_at(
      "heron",
      `She said, "The heron is dead."`,
      "It rained. (The heron left.) I woke.",
    ) == ["The heron left", "The heron is dead"]
  })
}

test "Dr. doesn't end a quotation, and isn't a landmark" with scenarios {
  with_tool(() => {
    shown = sitting(
      "2027-01-04: The heron bit Dr. Jones.\n\n2027-01-05: A heron flew to Dr. Jones.\n\nheron"
    )
    expect shown.contains("5 January 2027. Heron and Jones rise from the water.")
    expect shown.contains("“The heron bit Dr. Jones” (4 January 2027)")
  })
}

test "a.m. only ends a sentence before a capital" with scenarios {
  with_tool(() => {
    expect quoted_at(
      "ferry",
      "The ferry left at 3 a.m. without me.",
      "I woke at 3 a.m. The ferry was gone.",
    ) == ["The ferry was gone", "The ferry left at 3 a.m. without me"]
  })
}

test "a number is quoted and fixed with its sign and its leading point" with scenarios {
  with_tool(() => {
    expect quoted_at(
      "lake",
      "The sign said '-5 degrees on the frozen lake'.",
      "There was just .5 inches of ice on the lake.",
    )
      == [
        "There was just .5 inches of ice on the lake",
        "The sign said '-5 degrees on the frozen lake",
      ]
    expect sitting("fix 1 -5 to -6")
      .contains("1 place changed. Entry 1, 5 January 2027 | The sign said '-6 d")
    expect sitting("fix 2 5 to 6").contains("The word 5 isn't in entry 2")
    expect sitting("name 5\nname .5")
      .contains("occurs in no entry, so nothing has changed. Ruling saved: name .5")
    expect sitting("fix 2 .5 to $.50").contains("| There was just $.50 inches")
  })
}

test "a number keeps its beginning at the start of a dream" with scenarios {
  with_tool(() => {
    expect quoted_at("lake", "–5 was painted on the lake.", "$.50 bought the lake.")
      == ["$.50 bought the lake", "–5 was painted on the lake"]
  })
}
