test "a line with no escape character is left as it is" (line: Text) {
  if not line.has(escape) { expect without_codes(line) == line }
}

test "an escape character that begins no code takes nothing with it" {
  rest = each("", "bird", "é", "[", "[ a", "[1; a", "[é", "O", "O, no")
  expect without_codes("A \u{1b}{rest}") == "A {rest}"
}

test "what follows a code is kept, even if it looks like one" {
  rest = each("[D", "OH", "~", "3~", "夢")
  expect without_codes("\u{1b}[D{rest}") == rest
}
