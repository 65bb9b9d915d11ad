fn labels_of(texts: [Text]) -> Labels {
  var all = Labels.new()
  for each_ in texts { all.push(each_) }
  all
}

test "ids of any length read back and are found" (numbers: List<u16>, run: u8, is_long: Bool) {
  prefix = if is_long { "A".repeat(40) } else { "" }
  var sorted = (numbers.map(n => "{prefix}{n}") + List.filled_by(run, n => "S{n}")).sorted()
  sorted.dedup()
  var page = List<u8>()
  put_ids(edit page, labels_of(sorted))
  ids = Ids.read(page)
  expect ids.part(0, ids.count) == labels_of(sorted)
  for slot, id in sorted {
    expect ids.find(id) == slot
    expect ids.find("{id}!") is none and ids.count_before("{id}!") == slot + 1
  }
}

test "the ids before any other are counted, though some repeat or start alike" (
  numbers: List<u8>,
  step: u8,
) {
  all = numbers.map(n => Int(n)) + List.filled_by(100, n => n * (step % 16))
  sorted = all.map(n => "S{n}").sorted()
  var page = List<u8>()
  put_ids(edit page, labels_of(sorted))
  ids = Ids.read(page)
  for id in sorted {
    for other in [id, "{id}0", "{id}~", Text(id[..id.size - 1]), "", "A", "T"] {
      expect ids.count_before(other) == sorted.count(earlier => earlier < other)
    }
  }
}

test "names read back, with any number of spaces" (given: List<Text>, count: u8) {
  names = labels_of(given + List.filled_by(2 * Int(count), n => "Ana{n % 3} de la Peña {n}"))
  var page = List<u8>()
  put_names(edit page, names)
  expect Names.read(page).all() == names
}
