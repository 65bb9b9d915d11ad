test "a bitmap lists and counts the slots that were added, in order" (given: List<u8>) {
  var slots = no_slots(256), visited = List<u32>(), expected = given.map(n => u32(n)).sorted()
  for slot in given { add(edit slots, slot) }
  each_slot(slots, slot => visited.push(u32(slot)))
  expected.dedup()
  expect list(slots) == expected and visited == expected and count(slots) == expected.size
}

test "everyone has a bit, and nobody else" {
  people: Size = each(0, 1, 63, 64, 65, 128)
  expect list(all_slots(people)) == List.filled_by(people, slot => u32(slot))
}
