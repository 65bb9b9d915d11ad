test "numbers of any width read back, one list after another" (first: List<u64>, second: List<u8>) {
  var page = List<u8>(), at: Size = 0
  put(edit page, first.size, first.max() else 0, n => first[n])
  put_sizes(edit page, second.map(n => Size(n)))
  wide = Numbers.read(page, edit at)
  expect wide.words() == first
  expect Numbers.read(page, edit at).list() == second.map(n => Size(n))
  expect at == page.size
}

test "a list that's cut short is reported" {
  var page = List<u8>(), at: Size = 0
  put_sizes(edit page, [1, 300])
  expect Numbers.read(page[..each(0..page.size)], edit at) fails Damaged { .. }
}

test "both searches find the boundary" {
  (low, boundary) = (each(0..4), each(0..12))
  expected = boundary.clamp(low, 10)
  expect search(low, 10, at => at < boundary) == expected
  expect gallop(low, 10, at => at < boundary) == expected
}
