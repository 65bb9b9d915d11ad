// The index that queries read, for one kind of certificate in one shard. It has who holds the kind
// or a substitute, and the days on which a holder has no cover. It leaves out the days that are
// outside the *horizon*, a span that has every voyage in it. So most holders take just one bit.
part cover, gaps
part proofs/of_holders, proofs/index_page, proofs/cover

import ./bitmaps { Slots, is_in }
import ./columns { Numbers }
import ./plain_cover
import ./rows { Key, Offset, Packed, Row }
import ./spans { Span }

// Writes the index of these sorted certificates, and returns how many people hold one.
pub fn put(edit page: List<u8>, certificates: [Row], people: Size, horizon: Span?) -> Size {
  require certificates.is_sorted()
  spec first = (old page).size
  claim (old page).is_prefix_of(page)
  claim if horizon is some(days) and rows.are_spans(certificates) {
    is_page_of(page[first..], certificates, people, days)
  }

  held = holders_of(certificates, people)
  holders = bitmaps.count(held)
  is_bitmap = holders * 16 > people
  page.push(u8(is_bitmap))
  put_holders(edit page, held, is_bitmap)
  spec middle = page
  found = if horizon is some(days) { of_holders(certificates, days) } else { [] }
  rows.put(edit page, found)
  proof columns.more_may_follow(middle[first + 1..], page[first + 1..])
  holders
}

fn holders_of(certificates: [Row], people: Size) -> Slots {
  claim result.size == people.ceil_div(64)
  claim every slot: Int { is_in(result, slot) == rows.has_key(certificates, slot) }

  var held = bitmaps.no_slots(people)
  for row in certificates { bitmaps.add(edit held, rows.key(row)) }
  held
}

fn put_holders(edit page: List<u8>, held: [u64], is_bitmap: Bool) {
  spec first = (old page).size
  claim (old page).is_prefix_of(page)
    and columns.is_list(page[first..])
    and first + columns.end_of(page[first..]) == page.size
  claim if is_bitmap { columns.list_in(page[first..]) == held }
  claim every slot: Int {
    has_holder(columns.list_in(page[first..]), is_bitmap, slot) == is_in(held, slot)
  }

  if is_bitmap {
    return columns.put(edit page, held.size, ~u64(0), at => held[at])
  }

  slots = bitmaps.list(held)
  columns.put(edit page, slots.size, u64(slots.max() else 0), at => u64(slots[at]))
}

// This person has a certificate, but none for this day of the horizon.
spec fn is_lapsed(certificates: [Row], horizon: Span, slot: Int, day: Int) -> Bool {
  rows.has_key(certificates, slot)
    and rows.is_during(horizon, day)
    and not rows.has_day(certificates, slot, day)
}

// They have exactly the days that are lapsed, in order, and no stretch is cut in two.
spec fn are_lapses(found: [Row], certificates: [Row], horizon: Span) -> Bool {
  rows.are_apart(found) and every slot: Int {
    every day: Int {
      rows.has_day(found, slot, day) == is_lapsed(certificates, horizon, slot, day)
    }
  }
}

// Returns the stretches of the horizon that each holder's certificates leave uncovered. It goes a
// person at a time, by the proved functions, and is what `verify` holds the index to.
pub fn plain_of_holders(certificates: [Row], horizon: Span) -> List<Row> {
  require certificates.is_sorted()
  claim rows.are_spans(certificates) and are_lapses(result, certificates, horizon)

  proof rows.sorted_rows_are_in_order(certificates)
  var found = List<Row>()
  people = certificates.chunks_by(row => rows.key(row))
  spec var start = 0
  for at, own in people {
    invariant 0 <= start <= certificates.size and rows.are_spans(certificates[..start])
    invariant people[at..] == certificates[start..].chunks_by(row => rows.key(row))
    invariant every i in 0..start { rows.key(certificates[i]) < slot_at(certificates, start) }

    proof first_person(certificates[start..])
    prove own == certificates[start..start + own.size]
    theirs = plain_of_holder(own, horizon)
    proof adds_person(found, theirs, certificates, horizon, start, start + own.size)
    found.append(theirs)
    spec start += own.size
  }

  found
}

fn plain_of_holder(own: [Row], horizon: Span) -> List<Row> {
  require not own.is_empty()
  claim rows.are_spans(own)
  claim if every row in own { rows.key(row) == rows.key(own[0]) } {
    are_lapses(result, own, horizon)
  }

  slot = rows.key(own[0])
  valid = own.map(row => rows.span(row))
  lapses = plain_cover.uncovered(plain_cover.join(valid), horizon)
  found = lapses.map(lapse => rows.of_span(slot, lapse))
  proof rows.have_same_days(found, slot, lapses)
  proof if every row in own { rows.key(row) == slot } { rows.have_same_days(own, slot, valid) }
  found
}

// Each possible lapse is stored and only some are kept, which takes no branch.
simd fn of_holders(certificates: [Row], horizon: Span) -> List<Row> {
  require certificates.is_sorted()
  claim same as plain_of_holders
  claim if rows.are_spans(certificates) { are_lapses(result, certificates, horizon) }

  (first, last) = (rows.offset_of(horizon.from), rows.offset_of(horizon.until))
  var found = List.filled(2 * certificates.size + 1, u64(0)), kept: Size = 0, next = first
  for at, row in certificates {
    invariant if rows.are_spans(certificates) {
      has_got_to(found[..kept], certificates, horizon, at, next)
    }

    spec (before, start) = (found[..kept], next)
    slot = rows.key(row)
    end = min(rows.from(row), last + 1)
    found[kept] = rows.of(slot, next, max(end, 1) - 1)
    spec lapse = found[kept]
    kept += Int(next < end)
    next = max(next, min(rows.until(row), last) + 1)
    proof if rows.are_spans(certificates) {
      passes_certificate(before, found[..kept], lapse, certificates, horizon, at, start, next)
    }

    spec middle = found[..kept]
    is_last = at + 1 == certificates.size or rows.key(certificates[at + 1]) != slot
    found[kept] = rows.of(slot, next, last)
    spec tail = found[kept]
    kept += Int(is_last & (next <= last))
    proof if rows.are_spans(certificates) and is_last {
      passes_person(middle, found[..kept], tail, certificates, horizon, at, next)
    }

    next = if is_last { first } else { next }
  }

  found.truncate(kept)
  proof if rows.are_spans(certificates)
      and are_lapses(plain_of_holders(certificates, horizon), certificates, horizon) {
    rows.same_days_mean_same_rows(found, plain_of_holders(certificates, horizon))
  }

  found
}
