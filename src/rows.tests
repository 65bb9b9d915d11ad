test "packed rows read back" (given: List<(Key, Span)>) {
  rows = given.map(((key_, span_)) => of_span(key_, span_))
  var page = List<u8>(), at: Size = 0
  put(edit page, rows)
  expect Packed.read(page, edit at).list().map(row => (key(row), span(row))) == given
  expect at == page.size
}

test "the widest rows fit" {
  rows: List<Row> = [of_span((1 << 20) - 1, Span { from: first_day, until: spans.last_day }), 0]
  var page = List<u8>(), at: Size = 0
  put(edit page, rows)
  expect Packed.read(page, edit at).list() == rows
}

test "rows sort by key and then by span" (given: List<(Key, Span)>) {
  var rows = (given + given).map(((key_, span_)) => of_span(key_, span_)), expected = given.sorted()
  tidy(edit rows)
  expected.dedup()
  expect rows.map(row => (key(row), span(row))) == expected
}

test "a union has each row once" (first: List<u8>, second: List<u8>) {
  var a = first.map(n => u64(n)), b = second.map(n => u64(n)), both = a + b
  tidy(edit a)
  tidy(edit b)
  tidy(edit both)
  expect union(a, b) == both
}
