// Sets of people, with one bit for each slot of a shard. The library's BitSet won't do, since
// proofs can't tell what's in its words.
import masks

pub type Slots = List<u64>

pub spec fn is_in(slots: [u64], slot: Int) -> Bool {
  0 <= slot < 64 * slots.size and has_bit(slots[slot / 64], slot % 64)
}

pub spec fn is_listed(slots: [u32], slot: Int) -> Bool {
  any listed in slots { listed == slot }
}

pub spec fn are_ascending(slots: [u32]) -> Bool {
  every j in 0..slots.size {
    every i in 0..j { slots[i] <= slots[j] }
  }
}

pub fn no_slots(people: Size) -> Slots {
  claim result.size == people.ceil_div(64)
  claim every slot: Int { not is_in(result, slot) }

  List.filled(people.ceil_div(64), u64(0))
}

pub fn all_slots(people: Size) -> Slots {
  claim result.size == people.ceil_div(64)
  claim every slot: Int { is_in(result, slot) == (0 <= slot < people) }

  var slots = List.filled(people / 64, ~u64(0))
  if people % 64 > 0 { slots.push(low_bits(people % 64)) }
  slots
}

inline fn low_bits(count: Size) -> u64 {
  require count < 64
  claim every bit in 0..64 { has_bit(result, bit) == (bit < count) }

  (u64(1) << count) - 1
}

pub inline fn has(slots: [u64], slot: Size) -> Bool {
  claim result == is_in(slots, slot)

  (slots[slot / 64] >> (slot % 64)) & 1 == 1
}

pub inline fn add(edit slots: [u64], slot: Size) {
  claim every other: Int {
    is_in(slots, other) == (is_in(old slots, other) or other == slot)
  }

  slots[slot / 64] |= u64(1) << (slot % 64)
}

// It takes no branch.
pub inline fn remove_if(edit slots: [u64], slot: Size, is_unwanted: Bool) {
  claim every other: Int {
    is_in(slots, other) == (is_in(old slots, other) and not (is_unwanted and other == slot))
  }

  slots[slot / 64] &= ~(u64(is_unwanted) << (slot % 64))
}

pub simd fn retain_all(edit slots: [u64], others: [u64]) {
  require slots.size == others.size
  claim every slot: Int {
    is_in(slots, slot) == (is_in(old slots, slot) and is_in(others, slot))
  }

  for at, edit word in slots { word &= others[at] }
}

pub simd fn add_all(edit slots: [u64], others: [u64]) {
  require slots.size == others.size
  claim every slot: Int {
    is_in(slots, slot) == (is_in(old slots, slot) or is_in(others, slot))
  }

  for at, edit word in slots { word |= others[at] }
}

pub simd fn remove_all(edit slots: [u64], others: [u64]) {
  require slots.size == others.size
  claim every slot: Int {
    is_in(slots, slot) == (is_in(old slots, slot) and not is_in(others, slot))
  }

  for at, edit word in slots { word &= ~others[at] }
}

// `marks` has a byte for each slot.
pub inline fn remove_marked(edit slots: [u64], marks: [u8]) {
  require marks.size >= 64 * slots.size
  claim every slot: Int {
    is_in(slots, slot) == (is_in(old slots, slot) and marks[slot] == 0)
  }

  for at in 0..slots.size {
    some_marks = marks[at * 64..at * 64 + 64]
    slots[at] &= masks.bitmask_x64(k => some_marks[k] == 0)
  }
}

pub simd fn count(slots: [u64]) -> Size {
  claim (result == 0) == every word in slots { word == 0 }

  slots.sum(word => word.count_ones())
}

// Returns the slots in order.
pub fn list(slots: [u64]) -> List<u32> {
  claim every slot: Int { is_in(slots, slot) == is_listed(result, slot) }

  var found = List<u32>()
  for at, word in slots {
    var left = word
    while left != 0 {
      invariant every bit in 0..64 {
        if has_bit(left, bit) { has_bit(word, bit) }
      }

      invariant every slot: Int {
        (is_in(slots, slot)
            and (slot < 64 * at or (slot / 64 == at and not has_bit(left, slot % 64))))
          == is_listed(found, slot)
      }

      found.push(u32(at * 64 + masks.first_set_bit(left)))
      left = masks.clear_first_set_bit(left)
    }
  }

  found
}

pub inline fn each_slot<E>(slots: [u64], visit: fn(Size) fails E) {
  for at, word in slots {
    var left = word
    while left != 0 {
      visit(at * 64 + masks.first_set_bit(left))
      left = masks.clear_first_set_bit(left)
    }
  }
}
