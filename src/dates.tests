import ./spans { Day }

fn written(day: Day) -> List<u8> {
  var out = List<u8>()
  add(edit out, rows.offset_of(day))
  out
}

test "any day is written as the plain version writes it" (day: Day) {
  expect written(day) == concat(["{spans.date_of(day)}"])
}

test "so are the days around leap days and the ends of the calendar" {
  for start in [-719_528, -25_600, 10_950, 20_800, spans.last_day - 1499] {
    for day in start..start + 1500 {
      expect written(Day(day)) == concat(["{spans.date_of(Day(day))}"])
    }
  }
}
