// Naming, banishing, joining and restoring terms.
import server/scenarios { run_command }
import ../main { arguments, landmarks, saved_journal, sitting, with_tool }
import ./dreams { black_dogs, mistyped_heron, mom_and_mother }

// The numbers of the entries that landing shows, newest first.
fn entries_at(name: Str) -> List<Int> {
  sitting("land on {name}").split_text("Entry ").filter_map(piece => piece.cut(',').0.to_int())
}

test "a phrase or a common word can be named" with scenarios {
  with_tool(() => {
    _ = sitting(black_dogs)
    expect landmarks() == ["Black", "Dog", "York"]
    expect sitting("name black dog").contains("Black Dog rises from the water. Black dissolves")
    expect entries_at("dog") == [4, 3] and sitting("dog").contains("A street runs to York")
    expect sitting("name well").contains("Well rises") and entries_at("well") == [3, 1]
    expect sitting("name new york").contains("New York rises from the water. York dissolves")
  })
}

test "overlapping phrases can all be named" with scenarios {
  with_tool(() => {
    _ = sitting("2027-01-04: The high school bus sank.\n\n2027-01-05: A high school bus flew.")
    _ = sitting("name school bus")
    expect landmarks() == ["High", "School Bus"]
    _ = sitting("name high school")
    expect landmarks() == ["Bus", "High School"]
    _ = sitting("name high school bus")
    expect landmarks() == ["High School Bus"]
    expect run_command(arguments, input: "rulings").stdout
      .contains("\n\nname school bus\nname high school\nname high school bus\n\n")
  })
}

test "a banished term stays out of the town, even in a later dream" with scenarios {
  with_tool(() => {
    _ = sitting(mom_and_mother)
    expect sitting("BANISH Pianos").contains("Ruling saved: banish Pianos Piano dissolves")
    expect sitting("mom\nmother").contains("above Mom-Mother Lane")
    expect sitting("read 3").contains("5 January 2027 | My mother sold the piano. You wake.")
    expect sitting("today: A piano burned.\n\n").contains("entry 5, 6 January 2027. You wake.")
    shown = sitting("restore piano\npiano")
    expect shown.contains("Piano rises") and shown.contains("built from 3 dreams")
  })
}

test "a banished phrase takes its words with it" with scenarios {
  with_tool(() => {
    _ = sitting("{black_dogs}banish black dog")
    expect landmarks() == ["Dog", "York"] and entries_at("dog") == [4, 3]
  })
}

test "a join makes one landmark of two, until it's restored" with scenarios {
  with_tool(() => {
    _ = sitting(mom_and_mother)
    tour = "town\nswim\nswim\nswim\nswim\nmap\njournal\nrulings"
    before = sitting(tour)
    expect landmarks() == ["Heron", "Mom", "Mother", "Piano"] and before.contains("sunk: Mom")
    expect sitting("join mother to mom").contains(
      "Ruling saved: join mother to mom Mom shakes off the mist. Mother dissolves, leaving no trace."
    )

    shown = sitting("rulings\nswim to mom\npiano\nmom\nheron")
    expect shown.contains("help.) join mother to mom You lean")
    expect shown.contains("joins Mom to Piano and is paved with 2 dreams")
    expect shown.contains("joins Mom to Heron and is paved with 1 dream")
    expect shown.contains("Mom and Piano have drifted together.")
    expect shown.contains("You wrote “My mother sold the piano” (5 January 2027).")
    expect landmarks() == ["Heron", "Mom", "Piano"] and entries_at("mom") == [3, 2, 1]

    expect sitting("restore mother").contains("Ruling removed: join mother to mom Mother rises")
    expect sitting(tour) == before and before.ends_with("no question for you yet.")
  })
}

test "a ruling that's refused changes nothing, and joins chain" with scenarios {
  with_tool(() => {
    _ = sitting("{mom_and_mother}join mother to mom")
    saved = saved_journal()
    for (line, reason) in [
      ("join mom to mother", "would lead back to itself"),
      ("join heron to herons", "would lead back to itself"),
      ("banish mother", "already has a ruling (join mother to mom)"),
      ("name unicorn", "unicorn occurs in no entry"),
      ("join piano to unicorn", "unicorn occurs in no entry"),
      ("restore mom", "mom has no ruling of its own"),
    ] {
      expect sitting(line).contains("{reason}, so nothing has changed. You wake.")
      expect saved_journal() == saved
    }

    expect sitting("join mom to heron\nheron").contains("built from 4 dreams")
    expect landmarks() == ["Heron", "Piano"]
    _ = sitting("banish heron")
    expect landmarks() == ["Piano"]
  })
}

test "a ruling goes with the last entry that has its term" with scenarios {
  with_tool(() => {
    expect sitting("{black_dogs}name black dog\ndelete 1\nyes\nrulings")
      .contains("Entry 1 is deleted. Black Dog dissolves, leaving no trace. name black dog You")
    shown = sitting("delete 2\nyes\nrulings")
    expect shown.contains("now in no entry: name black dog") and shown.contains("are no rulings.")
    expect sitting("rulings").contains("There are no rulings.")
    expect not (saved_journal() else "black dog").contains("black dog")
  })
}

test "a ruling goes when its term is fixed away" with scenarios {
  with_tool(() => {
    expect sitting("{mistyped_heron}join hreon to heron\nbanish coat\nfix 2 hreon to heron")
      .contains("now in no entry: join hreon to heron You wake.")
    expect sitting("rulings").contains("help.) banish coat You wake.")
    expect not (saved_journal() else "hreon").contains("hreon")
  })
}

test "a ruling can take away the landmark that I've landed on, or the whole town" with scenarios {
  with_tool(() => {
    _ = sitting(black_dogs)
    expect sitting("land on dog\nbanish dog\nmore\nlook")
      .contains("Dog dissolves, leaving no trace. Land somewhere first. Below you is Black")
    expect sitting("swim\nbanish black\nbanish york\nlook\nrestore dog\nlook")
      .contains("second dream. Ruling removed: banish dog Dog rises from the water. You lean out")
  })
}

test "every way of making for a landmark takes a phrase, or a term that's joined to it"
    with scenarios {
  with_tool(() => {
    _ = sitting("{black_dogs}name black dog\nname well\nname new york")
    expect entries_at("black dog") == [2, 1] and entries_at("new york") == [4, 2]
    expect sitting("black dogs\ndog").contains("never dreamed Black Dog and Dog together")
    _ = sitting("join sky was black to black dog")
    for term in ["black dog", "Black Dogs", "sky was black"] {
      for way in ["", "swim to the ", "go ", "look at "] {
        expect sitting("{way}{term}\n{way}{term}").count("Below you is Black Dog,") == 2
      }

      expect sitting("land on {term}").contains("touch down at Black Dog.")
    }
  })
}

test "swim to reaches a joined term's landmark, or says that there's none" with scenarios {
  with_tool(() => {
    _ = sitting(mom_and_mother)
    expect sitting("swim to old heron").contains("help.) No landmark is called old heron.")
    shown = sitting("join mother to mom\nswim to mother")
    expect shown.contains("Below you is Mom,") and shown.contains("built from 3 dreams")
  })
}

test "a command wins over a bare name, and so does the rest of a dream" with scenarios {
  with_tool(() => {
    dream = "Rulings, name tags, May 1984, Baker St.\n\n"
    _ = sitting("yesterday: {dream}today: {dream}name name tags\nname may 1984\nname baker st")
    expect sitting("rulings").contains("help.) name name tags name may 1984")
    expect sitting("name tags").contains("Ruling saved: name tags")
    expect sitting("swim to rulings\ngo name tags\nmay 1984\nBaker St.").count("Below you is") == 4
    expect sitting("The calendar said\nMay 1984\n\nappend\nread 3")
      .contains("| The calendar said | | May 1984 You wake.")
  })
}

test "inside a dream, a ruling is just text" with scenarios {
  with_tool(() => {
    _ = sitting(mom_and_mother)
    (typed, saved) = each(
      ("Name tags were everywhere.\n", "Name tags were everywhere. | "),
      ("today: ", ""),
      ("today:\n\n", ""),
    )
    expect sitting("{typed}banish piano\n\nread 5\nrulings")
      .contains("Entry 5, 6 January 2027 | {saved}banish piano There are no rulings.")
  })
}

test "help explains rulings, and their limits" with scenarios {
  with_tool(() => {
    shown = sitting("help")
    expect shown.contains("join mother to mom") and shown.contains(`name may counts every "may"`)
    expect shown.contains("reads as a ruling, put today: before it")
  })
}
