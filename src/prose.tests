test "a date is written with its month's name" {
  months = "January February March April May June July August September October November December"
  for at, name in months.words().list() {
    expect date(Date.parse("2024-{(at + 1).zero_pad(2)}-29") else panic("it's a leap year"))
      == "29 {name} 2024"
  }
}
