test "labels read back from memory and from a page" (given: List<List<u8>>) {
  var first = Labels.new(), all = Labels.new(), page = List<u8>(), at: Size = 0
  for label in given { first.push(label) }
  all.extend(first, 0, given.size / 2)
  all.extend(first, given.size / 2, given.size)
  all.put(edit page)
  stored = Stored.read(page, edit at)
  expect at == page.size and stored.count() == given.size and all.count() == given.size
  for n, label in given {
    var thrice = List<u8>()
    all.add_to(edit thrice, n)
    stored.add_to(edit thrice, n)
    Phrase(label).add_to(edit thrice)
    expect thrice == label.repeat(3) and stored.at(n) == label[..] and all.at(n) == label[..]
  }
}

test "labels are put in order, even if they differ only near the end" (given: List<(Bool, Text)>) {
  texts = given.map(((is_long, text_)) => if is_long { "S00000000000{text_}" } else { "S{text_}" })
  var all = Labels.new()
  for label in texts { all.push(label) }
  expect all.is_sorted() == texts.is_sorted()
  in_order = all.picked(all.sorted_order())
  expect List.filled_by(in_order.count(), at => text(in_order.at(at))) == texts.sorted()
}
