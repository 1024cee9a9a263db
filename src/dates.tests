import ./samples { Age, days_ago, today }

test "a date is today, yesterday, or a year, a month and a day" {
  expect read(each("today: A wolf", "Today :A wolf"), today) == (today, "A wolf")
  expect read("YESTERDAY: At 3:15: wolves", today) == (days_ago(1), "At 3:15: wolves")
  expect read("2024-02-29:", today) == (Date { year: 2024, month: 2, day: 29 }, "")
}

test "a date in any other form is noticed, and isn't guessed at" {
  label = each(
    "2027-0103:",
    "2027-01-O3:",
    "3 January 2027:",
    "2027-01-03",
    "2026-02-30:",
    "3/1/27:",
    "3/1/27",
    "3.1.2027",
    "2027-1-3:",
    "20270103",
    "2027 01 03",
    "2027–01–03:",
    "2027-01-03;",
    "２０２７-０１-０３:",
    "[2027-01-03]",
    "2027-01-03 07:30:",
    "3/1:",
    "3 Jan:",
    "Jan. 3,",
    "3Jan2027:",
    "January 3, 2027 -",
    "3 Janury:",
    "3 Mya 2026:",
    "On the 3rd of January",
    "Sun 3 Jan",
    "Monday:",
    "last Friday night:",
    "two days ago:",
    "the day before yesterday:",
    "yesterday;",
    "tomorrow:",
  )
  expect read("{label} A wolf", today) is none and looks_dated("{label} A wolf")
}

test "a date that's spelled out is noticed too" {
  label = each(
    "A week ago:",
    "Four days ago:",
    "Last week:",
    "Night before last:",
    "Yesterday's dream:",
    "Yesterday afternoon:",
    "Yesterday at 7:30:",
    "The 3rd:",
    "Third of January:",
    "January twenty-first:",
    "Date: 2027-01-03",
  )
  expect read("{label} A wolf", today) is none and looks_dated("{label} A wolf")
}

test "a dream that only begins with a number, a day or a colon has no date" {
  line = each(
    "At 3:15 I fell",
    "3:15 came and went",
    "10:30: I missed the train",
    "3 wolves came in",
    "3, 2, 1, and we took off",
    "3-2-1 and we took off",
    "1,000,000 bees",
    "20,000,000 bees",
    "1984 was on every calendar",
    "1: I was at school",
    "2.5 of me were there",
    "May said: run",
    "Monday came twice",
    "It was Monday: no school",
    "Yesterday I was a wolf",
    "Last night: a wolf",
    "Today's dream: a wolf",
    "Early in the morning: a wolf",
    "At 10.30: a wolf",
    "The 10:30; I missed it",
    "Sunday dinner; everyone was there",
    "A sun: huge and red",
    "Before: a wolf",
    "Second dream: a wolf",
    "2nd: a wolf",
    "The sun said: hello",
    "1 match was left",
    "I counted 10000 sheep: all black",
    "swim to march",
    "Room 101: a wolf",
    "Money: it was everywhere",
    "The wall said 2027-01-03: run",
    "read 20270103",
    "march",
    ":",
    "",
  )
  expect read(line, today) is none and not looks_dated(line)
}

test "a dream may begin with a number straight after its date" {
  expect has_label(each("2027-01-03:2", "yesterday:5 wolves"))
    and not has_label("10:30-11:30 I slept")
}

test "a date is alone on its line until the dream's words begin" {
  date = each(
    "2027-01-03:",
    "2027-01-O3:",
    "2027-01-03",
    "3 January 2027",
    "3 Janury:",
    "yesterdy:",
    "A week ago:",
    "2027-01-03 07:30:",
    "Monday: 3 January, 4 am",
  )
  expect is_alone(date) and not is_alone("{date} {each("A wolf", "the sun.", "She said:")}")
  expect not is_alone(each("", "42", "Monday"))
}

// Every text that's one slip from this one: a key that's added, left out, wrong or too early.
fn slips(text: Str) -> List<Text> {
  var found = List<Text>()
  for at in 0..text.size {
    (before, here, after) = (text[..at], text[at..at + 1], text[at + 1..])
    found.push("{before}{after}")
    if not after.is_empty() { found.push("{before}{after[..1]}{here}{after[1..]}") }
    for key in ["0", "7", "O", "l", "x", "-", "_", "/", ".", ",", ";", ":", " ", "é"] {
      found += ["{before}{key}{after}", "{before}{key}{here}{after}"]
    }
  }

  found
}

test "no slip in typing a date leaves a dream looking undated" (age: Age, years: u8) {
  for label in slips("{days_ago(age + 365 * Int(years % 20))}:") {
    line = "{label} A wolf came in."
    expect looks_dated(line)

    // Some slips make another real date, which is then the one that's written there.
    if read(line, today) is some((date, _)) { expect line.trim().starts_with("{date}") }
  }
}

test "no slip in spelling a day or a month leaves a dream looking undated" {
  for label in slips(each("today", "yesterday", "3 January 2027")) {
    expect looks_dated("{label}: A wolf came in.")
  }
}

test "no count of days back leaves a dream looking undated" {
  count = each("a", "one", "two", "six", "ten", "twelve", "12", "a few", "a couple of", "several")
  unit = each("day", "days", "nights", "mornings", "week", "weeks", "months", "years", "Sundays")
  expect looks_dated("{each("", "About ", "From ")}{count} {unit} ago: A wolf came in.")
}

test "no time of an earlier day leaves a dream looking undated" {
  day = each("Yesterday", "Monday", "Saturday", "last Friday")
  hour = each("'s dream", " night", " afternoon", " evening", " (nap)", " at 7:30", ", 4 am")
  expect looks_dated("{each("", "On ", "From ", "Early ")}{day}{hour}: A wolf came in.")
}

test "every date that's accepted also looks like one" (age: Age, rest: Text) {
  line = "{days_ago(age)}:{rest}"
  expect read(line, today) == (days_ago(age), unicode.trim(rest)) and has_label(line)
}
