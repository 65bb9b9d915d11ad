import ./spans { Day, last_day }

fn span(from: Day, until: Day) -> Span { Span { from, until } }

test "a renewal that starts the next day is continuous cover" {
  expect covers(join([span(11, 20), span(1, 10)]), span(5, 15))
}

test "one day between two certificates is a lapse" {
  runs = join([span(1, 10), span(12, 20)])
  expect not covers(runs, span(5, 15))
  expect uncovered(runs, span(5, 15)) == [span(11, 11)]
}

test "duplicates add no days" {
  expect join([span(1, 10), span(1, 10), span(3, 4)]) == [span(1, 10)]
}

test "the first and the last day of a certificate count" {
  expect covers([span(1, 10)], span(1, 10))
  expect uncovered([span(1, 10)], span(0, 11)) == [span(0, 0), span(11, 11)]
}

test "cover can run to the end of the calendar" {
  runs = join([span(5, last_day), span(1, last_day)])
  expect covers(runs, span(last_day, last_day))
  expect uncovered(runs, span(0, last_day)) == [span(0, 0)]
}
