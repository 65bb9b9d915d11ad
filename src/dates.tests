import ./spans { Day }

fn written(day: Day) -> List<u8> {
  var out = List<u8>()
  add(edit out, rows.offset_of(day))
  out
}

test "any day is written as the plain version writes it" (day: Day) {
  expect written(day) == concat(["{spans.date_of(day)}"])
}

test "so are the days around leap days and the ends of the calendar" {
  for start in [-719_528, -25_600, 10_950, 20_800, spans.last_day - 1499] {
    for day in start..start + 1500 {
      expect written(Day(day)) == concat(["{spans.date_of(Day(day))}"])
    }
  }
}

fn expect_read_alike(text: [u8]) {
  expect read(text, 0) == spans.parse_day(text.utf8_lossy()).map(day => rows.offset_of(day))
}

test "a date is read as the plain version reads it, even with a wrong byte" (
  day: Day,
  position: u8,
  byte: u8,
) {
  var text = written(day)
  expect_read_alike(text)
  for wrong in [byte, '0' + byte % 10, '/', ':', '-'] {
    text[position % 10] = wrong
    expect_read_alike(text)
  }
}

test "only the days that a month has are read" {
  for year in ["0000", "1900", "2000", "2027", "2028", "9999"] {
    for month in 0..=13 {
      for day in [0, 1, 28, 29, 30, 31, 32] {
        expect_read_alike("{year}-{month.zero_pad(2)}-{day.zero_pad(2)}")
      }
    }
  }
}
