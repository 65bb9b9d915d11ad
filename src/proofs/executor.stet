// Why each method finds the right people, from what the index says of them.
part of executor

spec fn is_bitmap_of(slots: [u64], cover: Cover, voyage: Span) -> Bool {
  if cover.is_sound() {
    every slot: Int { is_in(slots, slot) == cover.covers(slot, voyage) }
  } else {
    true
  }
}

spec fn are_bitmaps(groups: [Frozen<Slots>], index: [Cover], kinds: [Size], voyage: Span) -> Bool {
  groups.size == kinds.size and every n in 0..kinds.size {
    every slot: Int {
      is_in(groups[n], slot) == is_covered(index, kinds[n], slot, voyage)
    }
  }
}

spec fn are_lists(groups: [List<u32>], index: [Cover], kinds: [Size], voyage: Span) -> Bool {
  groups.size == kinds.size and every n in 0..kinds.size {
    every slot: Int {
      is_listed(groups[n], slot) == is_covered(index, kinds[n], slot, voyage)
    }
  }
}

// `found` has just those who lack no more than is allowed, in order.
spec fn are_within(
  found: [u32],
  index: [Cover],
  kinds: [Size],
  voyage: Span,
  allowed: Int,
) -> Bool {
  bitmaps.are_ascending(found) and every slot: Int {
    is_listed(found, slot) == (miss_count(index, kinds, slot, voyage) <= allowed)
  }
}

// The probe has the answers about the first `done` kinds, and has dropped nobody that it shouldn't.
spec fn has_asked(probe: Probe, done: Int, index: [Cover], kinds: [Size], voyage: Span) -> Bool {
  0 <= done <= kinds.size
    and probe.misses.size == probe.candidates.size
    and (every n in 0..probe.candidates.size {
      probe.misses[n] == miss_count(index, kinds[..done], probe.candidates[n], voyage)
    })
    and every slot: Int {
      if miss_count(index, kinds, slot, voyage) <= probe.allowed {
        is_listed(probe.candidates, slot)
      }
    }
}

proof fn one_more_kind(index: [Cover], kinds: [Size], done: Int, voyage: Span) {
  require 0 <= done < kinds.size
  claim every slot: Int {
    miss_count(index, kinds[..done + 1], slot, voyage)
      == miss_count(index, kinds[..done], slot, voyage)
        + Int(not is_covered(index, kinds[done], slot, voyage))
  }

  claim every slot: Int {
    miss_count(index, kinds[..done + 1], slot, voyage) <= miss_count(index, kinds, slot, voyage)
  }
}

proof fn counting_finds_all(
  found: [u32],
  groups: [List<u32>],
  index: [Cover],
  kinds: [Size],
  voyage: Span,
  allowed: Int,
) {
  require are_lists(groups, index, kinds, voyage), allowed < kinds.size
  require every person: u32 {
    found.has(person) == (groups.count(group => not group.has(person)) <= allowed)
  }

  claim every slot: Int {
    is_listed(found, slot) == (miss_count(index, kinds, slot, voyage) <= allowed)
  }
}

proof fn probing_starts(
  probe: Probe,
  rarest: [List<u32>],
  index: [Cover],
  kinds: [Size],
  voyage: Span,
) {
  require probe.allowed < kinds.size, are_lists(rarest, index, kinds[..probe.allowed + 1], voyage)
  require probe.misses.size == probe.candidates.size, every missed in probe.misses { missed == 0 }
  require every slot: Int {
    is_listed(probe.candidates, slot) == any group in rarest { is_listed(group, slot) }
  }

  claim has_asked(probe, if probe.allowed == 0 { 1 } else { 0 }, index, kinds, voyage)

  // Someone who is in none of the first groups has missed too many already.
  prove every slot: Int {
    is_listed(probe.candidates, slot)
      == (miss_count(index, kinds[..probe.allowed + 1], slot, voyage) <= probe.allowed)
  }
}

// Someone who is covered for anything is in the shard.
proof fn is_in_shard(index: [Cover], kinds: [Size], slot: Int, voyage: Span, people: Int) {
  require is_sound(index, people)
  claim if miss_count(index, kinds, slot, voyage) < kinds.size { slot < people }

  if kinds.first_where(kind => is_covered(index, kind, slot, voyage)) is some(kind) {
    lapses.only_holders_are_covered(index[kind], slot, voyage)
  }
}
