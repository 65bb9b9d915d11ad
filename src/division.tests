// Enough people for a bitmap to have a few words, and few enough for groups to overlap.
const people = 130

type Pick = u8 where it < 8
type Groups = List<List<Pick>> where 1 <= it.size <= 6

fn number_of(pick: Pick) -> u32 { [u32(0), 1, 2, 63, 64, 65, 128, 129][pick] }

fn bitmap_of(group: [u32]) -> Slots {
  var slots = bitmaps.no_slots(people)
  for person in group { bitmaps.add(edit slots, person) }
  slots
}

fn probe(groups: [List<u32>], allowed: Size, edit asked: List<(Int, Int)>) -> List<u32> {
  by_probing(groups[..allowed + 1], groups.size, (at, candidates) => {
    asked.push((at, candidates.size))
    candidates.map(person => groups[at].has(person))
  })
}

test "the three methods agree with the definition" (picks: Groups) {
  groups = picks.map(group => group.map(number_of))
  sets = groups.map(group => Frozen.of(bitmap_of(group)))
  var counters = Counters.new(people), asked = List<(Int, Int)>()
  for allowed in 0..groups.size {
    expected = List
      .filled_by(people, person => u32(person))
      .filter(person => groups.count(group => not group.has(person)) <= allowed)
    expect counters.by_counting(groups, allowed) == expected
    for missed, tier in by_bitmaps(sets, people, allowed) {
      expect bitmaps.list(tier)
        == expected.filter(person => groups.count(group => not group.has(person)) == missed)
    }

    expect probe(groups, allowed, edit asked) == expected
  }
}

test "being listed twice doesn't make up for a missing group" {
  var counters = Counters.new(people)
  expect counters.by_counting([[7, 7, 8], [8]], 0) == [8]
}

test "probing asks only about those who are left, and stops when nobody is" {
  var asked = List<(Int, Int)>()
  expect probe([[1, 2, 3], [2, 3, 4], [4, 5], [1, 2, 3]], 0, edit asked) == []
  expect asked == [(1, 3), (2, 2)]
}
