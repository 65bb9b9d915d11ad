fn span(from: Day, until: Day) -> Span { Span { from, until } }

test "days read and print as dates" {
  expect parse_day("9999-12-31") == last_day
  expect parse_day("2027-02-29") is none
  expect "{span(0, 31)}" == "1970-01-01 to 1970-02-01"
  expect "{span(1, 1)}" == "1970-01-02"
}
