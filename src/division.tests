// Enough people for a bitmap to have a few words, and few enough for groups to overlap.
const people = 130

type Pick = u8 where it < 8
type Groups = List<List<Pick>> where 1 <= it.size <= 6

fn number_of(pick: Pick) -> u32 { [u32(0), 1, 2, 63, 64, 65, 128, 129][pick] }

fn bitmap_of(group: [u32]) -> Slots {
  var slots = bitmaps.no_slots(people)
  for person in group { bitmaps.add(edit slots, person) }
  slots
}

fn Probe.ask(edit self, group: [u32]) { @narrow(@candidates.map(person => group.has(person))) }

fn by_probing(groups: [List<u32>], allowed: Size) -> List<u32> {
  var probe = Probe.new(groups[..allowed + 1])
  for group in groups { probe.ask(group) }
  probe.candidates
}

test "the three methods agree with the definition" (picks: Groups) {
  groups = picks.map(group => group.map(number_of))
  sets = groups.map(group => Frozen.of(bitmap_of(group)))
  var counters = Counters.new(people)
  for allowed in 0..groups.size {
    expected = List
      .filled_by(people, person => u32(person))
      .filter(person => groups.count(group => not group.has(person)) <= allowed)
    expect counters.by_counting(groups, allowed) == expected
    for missed, tier in by_bitmaps(sets, people, allowed) {
      expect bitmaps.list(tier)
        == expected.filter(person => groups.count(group => not group.has(person)) == missed)
    }

    expect by_probing(groups, allowed) == expected
  }
}

test "being listed twice doesn't make up for a missing group" {
  var counters = Counters.new(people)
  expect counters.by_counting([[7, 7, 8], [8]], 0) == [8]
}

test "probing asks only about those who are left" {
  var probe = Probe.new([[1, 2, 3]])
  probe.ask([2, 3, 4])
  expect probe.candidates == [2, 3]
  probe.ask([4, 5])
  expect probe.candidates == []
}
