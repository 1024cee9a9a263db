import ./samples { today }

test "moves can be worded in a few ways" {
  expect parse(each("NE", "swim northeast", " go ne "), today) == :move(:stroke(:northeast))
  expect parse(each("swim heron", "Swim to the Heron", "look at heron"), today)
    == :move(:swim_to("heron"))
  expect parse("land on the heron", today) == :move(:land_at("heron"))
}

test "a sentence that begins like a command is a sentence" {
  line = each("Swim class was canceled", "Go to the attic.", "Help me, she said", "At 3:15 I fell")
  expect parse(line, today) == :sentence(line)
}

test "a date before a colon begins a dream" {
  expect parse("2027-01-03: wake", today) == :dated_dream(samples.days_ago(3), "wake")
}
