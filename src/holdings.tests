test "holdings read back, and are found by kind" (given: List<Holding>) {
  var all = given.sorted_by(holding => holding.kind)
  all.dedup_by(holding => holding.kind)
  all.retain(holding => holding.certificates?.size != 0 and holding.index?.size != 0)
  stored = Holdings.of(all)
  expect stored.list() == all
  for kind in given.map(holding => holding.kind) + [0, 1] {
    expect stored.get(kind) == all.first_where(holding => holding.kind == kind)
  }
}
