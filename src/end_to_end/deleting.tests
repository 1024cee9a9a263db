// Deleting an entry removes all that stood on it alone.
import server/scenarios
import ../main { saved_journal, sitting, with_tool }

test "deleting an entry takes its landmarks, streets and words with it" with scenarios {
  with_tool(() => {
    _ = sitting("today: A heron, a piano.\n\ntoday: A heron, a moon.\n\ntoday: A moon.")
    expect sitting("today: A piano on the secret moon.").contains("Piano rises from the water.")
    expect sitting(each("delete 4\nno", "delete 4")).contains("Entry 4 is kept.")

    (_, some(after)) = sitting("land at piano\ndelete 4\nyes\nmore\nlook\ntown\njournal")
        .cut_text("Entry 4 is deleted. Piano dissolves, leaving no trace.")
      else panic("the deletion is reported")
    expect not after.contains("Piano") and not after.contains("secret")
    expect not (saved_journal() else "secret").contains("secret")
    expect sitting("today: Snow.").contains("Saved as entry 5")
  })
}

test "a street loses its name and a dream with the entry that it was named from" with scenarios {
  with_tool(() => {
    _ = sitting("2027-01-03: A heron, a piano and a tunnel.")
    for day in 4..=6 { _ = sitting("2027-01-0{day}: Heron, piano.") }
    (before, some(after)) = sitting("heron\npiano\ndelete entry 1\nY\nheron")
        .cut_text("Entry 1 is deleted.")
      else panic("the deletion is reported")
    expect before.contains("Tunnel Avenue, which joins Heron to Piano and is paved with 4 dreams.")
    expect after.contains(
      "Heron-Piano Street, which joins Piano to Heron and is paved with 3 dreams."
    )
  })
}
