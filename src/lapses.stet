// The index that queries read, for one kind of certificate in one shard. It has who holds the kind
// or a substitute, and the days on which a holder has no cover. It leaves out the days that are
// outside the *horizon*, a span that has every voyage in it. So most holders take just one bit.
part proofs/of_holders, proofs/index_page, proofs/cover

import ./columns { Numbers }
import ./rows { Key, Offset, Packed, Row }
import ./spans { Span }
import ./bitmaps { Slots, is_in }

// Writes the index of these sorted certificates, and returns how many people hold one.
pub fn put(edit page: List<u8>, certificates: [Row], people: Size, horizon: Span?) -> Size {
  require certificates.is_sorted()
  spec first = (old page).size
  claim (old page).is_prefix_of(page)
  claim if horizon is some(days) and rows.are_spans(certificates) {
    is_page_of(page[first..], certificates, people, days)
  }

  held = holders_of(certificates, people)
  holders = bitmaps.count(held)
  is_bitmap = holders * 16 > people
  page.push(u8(is_bitmap))
  put_holders(edit page, held, is_bitmap)
  spec middle = page
  found = if horizon is some(days) { of_holders(certificates, days) } else { [] }
  rows.put(edit page, found)
  proof columns.more_may_follow(middle[first + 1..], page[first + 1..])
  holders
}

fn holders_of(certificates: [Row], people: Size) -> Slots {
  claim result.size == people.ceil_div(64)
  claim every slot: Int { is_in(result, slot) == rows.has_key(certificates, slot) }

  var held = bitmaps.no_slots(people)
  for row in certificates { bitmaps.add(edit held, rows.key(row)) }
  held
}

fn put_holders(edit page: List<u8>, held: [u64], is_bitmap: Bool) {
  spec first = (old page).size
  claim (old page).is_prefix_of(page)
    and columns.is_list(page[first..])
    and first + columns.end_of(page[first..]) == page.size
  claim if is_bitmap { columns.list_in(page[first..]) == held }
  claim every slot: Int {
    has_holder(columns.list_in(page[first..]), is_bitmap, slot) == is_in(held, slot)
  }

  if is_bitmap {
    return columns.put(edit page, held.size, ~u64(0), at => held[at])
  }

  slots = bitmaps.list(held)
  columns.put(edit page, slots.size, u64(slots.max() else 0), at => u64(slots[at]))
}

// This person has a certificate, but none for this day of the horizon.
spec fn is_lapsed(certificates: [Row], horizon: Span, slot: Int, day: Int) -> Bool {
  rows.has_key(certificates, slot)
    and rows.is_during(horizon, day)
    and not rows.has_day(certificates, slot, day)
}

// They have exactly the days that are lapsed, in order, and no stretch is cut in two.
spec fn are_lapses(found: [Row], certificates: [Row], horizon: Span) -> Bool {
  rows.are_apart(found) and every slot: Int {
    every day: Int {
      rows.has_day(found, slot, day) == is_lapsed(certificates, horizon, slot, day)
    }
  }
}

// Returns the stretches of the horizon that each holder's certificates leave uncovered. It goes a
// person at a time, by the proved functions, and is what `verify` holds the index to.
pub fn plain_of_holders(certificates: [Row], horizon: Span) -> List<Row> {
  require certificates.is_sorted()
  claim rows.are_spans(certificates) and are_lapses(result, certificates, horizon)

  proof rows.sorted_rows_are_in_order(certificates)
  var found = List<Row>()
  people = certificates.chunks_by(row => rows.key(row))
  spec var start = 0
  for at, own in people {
    invariant 0 <= start <= certificates.size and rows.are_spans(certificates[..start])
    invariant people[at..] == certificates[start..].chunks_by(row => rows.key(row))
    invariant every i in 0..start { rows.key(certificates[i]) < slot_at(certificates, start) }

    proof first_person(certificates[start..])
    prove own == certificates[start..start + own.size]
    theirs = plain_of_holder(own, horizon)
    proof adds_person(found, theirs, certificates, horizon, start, start + own.size)
    found.append(theirs)
    spec start += own.size
  }

  found
}

fn plain_of_holder(own: [Row], horizon: Span) -> List<Row> {
  require not own.is_empty()
  claim rows.are_spans(own)
  claim if every row in own { rows.key(row) == rows.key(own[0]) } {
    are_lapses(result, own, horizon)
  }

  slot = rows.key(own[0])
  valid = own.map(row => rows.span(row))
  lapses = spans.uncovered(spans.join(valid), horizon)
  found = lapses.map(lapse => rows.of_span(slot, lapse))
  proof rows.have_same_days(found, slot, lapses)
  proof if every row in own { rows.key(row) == slot } { rows.have_same_days(own, slot, valid) }
  found
}

// Each possible lapse is stored and only some are kept, which takes no branch.
simd fn of_holders(certificates: [Row], horizon: Span) -> List<Row> {
  require certificates.is_sorted()
  claim same as plain_of_holders
  claim if rows.are_spans(certificates) { are_lapses(result, certificates, horizon) }

  (first, last) = (rows.offset_of(horizon.from), rows.offset_of(horizon.until))
  var found = List.filled(2 * certificates.size + 1, u64(0)), kept: Size = 0, next = first
  for at, row in certificates {
    invariant if rows.are_spans(certificates) {
      has_got_to(found[..kept], certificates, horizon, at, next)
    }

    spec (before, start) = (found[..kept], next)
    slot = rows.key(row)
    end = min(rows.from(row), last + 1)
    found[kept] = rows.of(slot, next, max(end, 1) - 1)
    spec lapse = found[kept]
    kept += Int(next < end)
    next = max(next, min(rows.until(row), last) + 1)
    proof if rows.are_spans(certificates) {
      passes_certificate(before, found[..kept], lapse, certificates, horizon, at, start, next)
    }

    spec middle = found[..kept]
    is_last = at + 1 == certificates.size or rows.key(certificates[at + 1]) != slot
    found[kept] = rows.of(slot, next, last)
    spec tail = found[kept]
    kept += Int(is_last & (next <= last))
    proof if rows.are_spans(certificates) and is_last {
      passes_person(middle, found[..kept], tail, certificates, horizon, at, next)
    }

    next = if is_last { first } else { next }
  }

  found.truncate(kept)
  proof if rows.are_spans(certificates)
      and are_lapses(plain_of_holders(certificates, horizon), certificates, horizon) {
    rows.same_days_mean_same_rows(found, plain_of_holders(certificates, horizon))
  }

  found
}

// An index that has been read, with the sorted certificates that were added after it was written.
// `newcomers` are the holders who have only those.
pub type Cover {
  page: List<u8>,
  lapses_at: Size,
  horizon: Span?,
  pub readonly held: Slots,
  recent: List<Row> = [],
  newcomers: List<Key> = [],
}

spec fn Cover.stored_bytes(self) -> [u8] { @page[min(@lapses_at, @page.size)..] }

// The lapses that are in the page.
spec fn Cover.stored_rows(self) -> [Row] { rows.rows_in(@stored_bytes()) }

// What the index says of one person on one day. All that's read from it is claimed in these terms.
pub spec fn Cover.covers_day(self, slot: Int, day: Int) -> Bool {
  rows.has_day(@recent, slot, day)
    or (is_in(@held, slot) and not @is_new(slot) and not rows.has_day(@stored_rows(), slot, day))
}

pub spec fn Cover.covers(self, slot: Int, voyage: Span) -> Bool {
  every day: Int {
    if rows.is_during(voyage, day) { @covers_day(slot, day) }
  }
}

spec fn Cover.is_new(self, slot: Int) -> Bool {
  any newcomer in @newcomers { newcomer == slot }
}

// What reading the index takes for granted.
pub spec fn Cover.is_sound(self) -> Bool {
  rows.are_sound(@stored_bytes())
    and rows.are_apart(@stored_rows())
    and rows.are_in_order(@recent)
    and rows.are_spans(@recent)
    and (every row in @stored_rows() { is_in(@held, rows.key(row)) and not @is_new(rows.key(row)) })
    and (every row in @recent { is_in(@held, rows.key(row)) })
    and (every slot in @newcomers { rows.has_key(@recent, slot) })
    and every j in 0..@newcomers.size {
      every i in 0..j { @newcomers[i] < @newcomers[j] }
    }
}

// On each day of the horizon, the index says just what these certificates do.
pub spec fn Cover.stands_for(self, certificates: [Row], horizon: Span) -> Bool {
  @is_sound()
    and @horizon == horizon
    and (every slot: Int { is_in(@held, slot) == rows.has_key(certificates, slot) })
    and every slot: Int {
      every day: Int {
        if rows.is_during(horizon, day) {
          @covers_day(slot, day) == rows.has_day(certificates, slot, day)
        }
      }
    }
}

// `people` and `horizon` have to be the ones that the page was written with.
pub simd fn Cover.read(take page: List<u8>, people: Size, horizon: Span?) -> Cover {
  claim every certificates: List<Row> {
    if horizon is some(days) and is_page_of(old page, certificates, people, days) {
      succeeds and result.stands_for(certificates, days)
    }
  }

  var at: Size = 1
  holders = Numbers.read(page, edit at)
  held = if page[0] == 1 { holders.words() } else { bitmap_of(holders, people) }
  if held.size != people.ceil_div(64) { fail columns.undecodable() }

  lapses_at = at
  _ = Packed.read(page, edit at)
  cover = Cover { page, lapses_at, horizon, held }
  prove every certificates: List<Row> {
    if horizon is some(days) and is_page_of(old page, certificates, people, days) {
      cover.stands_for(certificates, days)
    }
  } by {
    if horizon is some(days) { lapses_give_cover(cover, certificates, days) }
  }

  cover
}

inline fn bitmap_of(holders: Numbers, people: Size) -> Slots {
  claim result.size == people.ceil_div(64)
  claim every slot: Int {
    is_in(result, slot) == has_holder(holders.all(), false, slot)
  }

  var held = bitmaps.no_slots(people)
  for at in 0..holders.size { bitmaps.add(edit held, holders.at(at)) }
  held
}

// The index of a kind that nobody in the shard holds.
pub fn Cover.empty(people: Size, horizon: Span?) -> Cover {
  claim if horizon is some(days) { result.stands_for([], days) }

  var page = List<u8>()
  rows.put(edit page, [])
  Cover { page, lapses_at: 0, horizon, held: bitmaps.no_slots(people) }
}

fn Cover.stored(self) -> Packed {
  claim result.rows() == @stored_rows()
  claim if @is_sound() { result.is_sound() }

  var at = @lapses_at
  Packed.read(@page, edit at) catch _ { panic("the page was checked as it was read") }
}

pub fn Cover.set_recent(edit self, take certificates: List<Row>) {
  require @recent.is_empty(), certificates.is_sorted()
  claim if (old self).is_sound() and rows.are_spans(old certificates) { @is_sound() }
  claim every slot: Int {
    is_in(@held, slot) == (is_in(old @held, slot) or rows.has_key(old certificates, slot))
  }

  claim if (old self).is_sound() {
    every slot: Int {
      every day: Int {
        @covers_day(slot, day)
          == ((old self).covers_day(slot, day) or rows.has_day(old certificates, slot, day))
      }
    }
  }

  proof rows.sorted_rows_are_in_order(certificates)
  for at, row in certificates {
    invariant every slot: Int {
      is_in(@held, slot) == (is_in(old @held, slot) or rows.has_key(certificates[..at], slot))
    }

    invariant if (old @newcomers).is_empty() {
      every slot: Int {
        @is_new(slot) == (is_in(@held, slot) and not is_in(old @held, slot))
      }
    }

    invariant if (old @newcomers).is_empty() {
      every slot in @newcomers { rows.has_key(certificates[..at], slot) }
    }

    invariant if (old @newcomers).is_empty() {
      every j in 0..@newcomers.size {
        every i in 0..j { @newcomers[i] < @newcomers[j] }
      }
    }

    if bitmaps.has(@held, rows.key(row)) { continue }
    bitmaps.add(edit @held, rows.key(row))
    @newcomers.push(rows.key(row))
  }

  @recent = certificates
  prove if (old self).is_sound() { (old @newcomers).is_empty() }
}

// An index has no lapses outside its horizon, so it would pass every holder on those days.
pub fn reaches(horizon: Span?, voyage: Span) -> Bool {
  horizon is some(days) and days.contains(voyage)
}

// Returns everyone who is covered for the whole voyage.
pub simd fn Cover.covered(self, voyage: Span) -> Slots {
  require reaches(@horizon, voyage)
  claim if @is_sound() {
    every slot: Int { is_in(result, slot) == @covers(slot, voyage) }
  }

  var slots = copy @held
  stored = @stored()
  remove_lapsed(edit slots, stored, voyage)
  spec unlapsed = slots
  for at, slot in @newcomers {
    invariant every other: Int {
      is_in(slots, other)
        == (is_in(unlapsed, other) and not any newcomer in @newcomers[..at] { newcomer == other })
    }

    bitmaps.remove_if(edit slots, slot, true)
  }

  prove every slot: Int {
    if @is_sound() and (is_in(slots, slot) or not is_touched(@recent, slot, voyage)) {
      is_in(slots, slot) == @covers(slot, voyage)
    }
  } by {
    without_renewals(self, slot, voyage)
  }

  var at: Size = 0
  for n, row in @recent {
    invariant if @is_sound() {
      every slot: Int {
        if is_in(slots, slot) or not is_touched(@recent[n..], slot, voyage) {
          is_in(slots, slot) == @covers(slot, voyage)
        }
      }
    }

    invariant if @is_sound() and n < @recent.size {
      rows.are_before(@stored_rows(), at, rows.key(@recent[n]))
    }

    slot = rows.key(row)
    if bitmaps.has(slots, slot) | (not rows.overlaps(row, voyage)) { continue }
    at = stored.seek(slot, at)
    if @is_mended(stored, at, slot, voyage) { bitmaps.add(edit slots, slot) }
  }

  slots
}

// Many lapses are quicker to mark in a byte for each slot, and those that miss in a spare one.
simd fn remove_lapsed(edit slots: [u64], stored: Packed, voyage: Span) {
  claim if stored.is_sound() {
    every slot: Int {
      is_in(slots, slot) == (is_in(old slots, slot) and not is_touched(stored.rows(), slot, voyage))
    }
  }

  sieve = stored.sieve(voyage) else return
  if stored.count() < slots.size {
    for at in 0..stored.count() {
      invariant if stored.is_sound() {
        every slot: Int {
          is_in(slots, slot)
            == (is_in(old slots, slot) and not is_touched(stored.rows()[..at], slot, voyage))
        }
      }

      (slot, overlaps) = sieve.at(at)
      bitmaps.remove_if(edit slots, slot, overlaps)
    }

    return
  }

  spare = slots.size * 64
  var marks = List.filled(spare + 1, u8(0))
  for at in 0..stored.count() {
    invariant if stored.is_sound() {
      every slot in 0..spare {
        (marks[slot] != 0) == is_touched(stored.rows()[..at], slot, voyage)
      }
    }

    (slot, overlaps) = sieve.at(at)
    marks[if overlaps { slot } else { spare }] = 1
  }

  bitmaps.remove_marked(edit slots, marks)
}

// Tells whether each of some people is covered for the whole voyage. They have to be in order.
pub simd fn Cover.are_covered(self, slots: [u32], voyage: Span) -> List<Bool> {
  require reaches(@horizon, voyage)
  claim result.size == slots.size
  claim if @is_sound() and bitmaps.are_ascending(slots) {
    every n in 0..slots.size { result[n] == @covers(slots[n], voyage) }
  }

  stored = @stored()
  var at: Size = 0, renewal: Size = 0, answers = List.filled(slots.size, false)
  for n, slot in slots {
    spec is_fair = @is_sound() and bitmaps.are_ascending(slots)

    invariant answers.size == slots.size and every i in n..slots.size { not answers[i] }
    invariant if is_fair {
      every i in 0..n { answers[i] == @covers(slots[i], voyage) }
    }

    invariant if is_fair and n < slots.size {
      rows.are_before(@stored_rows(), at, slots[n]) and rows.are_before(@recent, renewal, slots[n])
    }

    proof if @is_sound() { without_renewals(self, slot, voyage) }
    if not bitmaps.has(@held, slot) { continue }
    at = stored.seek(Key(slot), at)
    renewal = columns.gallop(renewal, @recent.size, i => rows.key(@recent[i]) < slot)
    answers[n] = if renewal < @recent.size and rows.key(@recent[renewal]) == slot {
      @is_mended(stored, at, Key(slot), voyage)
    } else {
      prove if is_fair { not rows.has_key(@recent, slot) }
      not has_lapse(stored, at, Key(slot), voyage)
    }
  }

  answers
}

// The person's lapses are at `start`.
inline fn has_lapse(stored: Packed, start: Size, slot: Key, voyage: Span) -> Bool {
  claim if stored.is_sound()
      and rows.are_in_order(stored.rows())
      and rows.is_start_of(stored.rows(), start, slot) {
    result == is_touched(stored.rows(), slot, voyage)
  }

  var at = start
  while at < stored.count() and stored.key_at(at) == slot {
    invariant if stored.is_sound() {
      every i in start..min(at, stored.count()) { not rows.overlaps(stored.rows()[i], voyage) }
    }

    if rows.overlaps(stored.at(at), voyage) { return true }
    at += 1
  }

  false
}

// Tells whether a holder is covered, with their recent certificates. Their lapses are at `start`.
fn Cover.is_mended(self, stored: Packed, start: Size, slot: Key, voyage: Span) -> Bool {
  spec all = @stored_rows()
  spec is_fair = @is_sound()
    and stored.is_sound()
    and stored.rows() == all
    and rows.is_start_of(all, start, slot)
    and is_in(@held, slot)
  claim if is_fair { result == @covers(slot, voyage) }

  first = @recent.partition_point(row => rows.key(row) < slot)
  if @is_newcomer(slot) { return is_filled(rows.of_span(slot, voyage), @recent, first) }

  var at = start
  while at < stored.count() and stored.key_at(at) == slot {
    invariant if is_fair {
      at <= all.size and every i in start..at {
        every day in rows.from(all[i])..rows.until(all[i]) + 1 {
          if rows.is_during(voyage, day) { rows.has_day(@recent, slot, day) }
        }
      }
    }

    lapse = stored.at(at)
    if rows.overlaps(lapse, voyage) and not is_filled(rows.clipped(lapse, voyage), @recent, first) {
      return false
    }

    at += 1
  }

  true
}

fn Cover.is_newcomer(self, slot: Key) -> Bool {
  claim if @is_sound() { result == @is_new(slot) }

  @newcomers.get(@newcomers.partition_point(other => other < slot)) == slot
}

// Tells whether the person's certificates, which are at `start`, have every day of a lapse.
inline fn is_filled(lapse: Row, certificates: [Row], start: Size) -> Bool {
  spec is_fair = rows.are_in_order(certificates)
    and rows.is_start_of(certificates, start, rows.key(lapse))
    and rows.from(lapse) <= rows.until(lapse)
  claim if is_fair {
    result == every day in rows.from(lapse)..rows.until(lapse) + 1 {
      rows.has_day(certificates, rows.key(lapse), day)
    }
  }

  (slot, last) = (rows.key(lapse), rows.until(lapse))
  var next = rows.from(lapse)
  for at in start..certificates.size {
    invariant rows.from(lapse) <= next and (next <= last or not is_fair)
    invariant every day in rows.from(lapse)..next { rows.has_day(certificates, slot, day) }
    invariant if is_fair {
      every i in start..at { rows.until(certificates[i]) < next }
    }

    row = certificates[at]
    if rows.key(row) != slot or rows.from(row) > next { break }
    if rows.until(row) >= last { return true }
    next = max(next, rows.until(row) + 1)
  }

  false
}

// Returns the stretches of the voyage that some holders lack, in order. `among` says which, for the
// slots from `start` on.
pub simd fn Cover.lapses(self, voyage: Span, among: [u64], start: Key) -> List<Row> {
  require reaches(@horizon, voyage)
  claim if @is_sound() { rows.are_apart(result) }
  claim if @is_sound() {
    every slot: Int {
      every day: Int {
        rows.has_day(result, slot, day)
          == (is_in(among, slot - start)
            and is_in(@held, slot)
            and rows.is_during(voyage, day)
            and not @covers_day(slot, day))
      }
    }
  }

  var found = lapses_among(@stored(), voyage, among, start)
  if @recent.is_empty() { return found }

  // Apart from their recent certificates, a newcomer lacks the whole voyage.
  new = whole_voyages(@newcomers, voyage, among, start)
  prove every row in found {
    if @is_sound() { not @is_new(rows.key(row)) }
  } by {
    prove rows.has_day(found, rows.key(row), rows.from(row))
  }

  prove every row in new {
    if @is_sound() { @is_new(rows.key(row)) }
  } by {
    prove rows.has_day(new, rows.key(row), rows.from(row))
  }

  if not new.is_empty() { merge(edit found, new) }
  without(found, @recent)
}

simd fn lapses_among(stored: Packed, voyage: Span, among: [u64], start: Key) -> List<Row> {
  spec all = stored.rows()
  spec is_fair = stored.is_sound() and rows.are_apart(all)
  claim if is_fair { are_parts(result, all, voyage, among, start) }

  sieve = stored.sieve(voyage) else return []
  first = stored.seek(start, 0)
  end = stored.seek(start + among.size * 64, first)
  var found = List.filled(end - first + 1, u64(0)), kept: Size = 0
  spec var parts = List<Row>()
  for at in first..end {
    invariant parts.size == kept and kept <= at - first and found.size == end - first + 1
    invariant if is_fair {
      every n in 0..kept {
        found[n] < all.size and parts[n] == rows.clipped(all[found[n]], voyage)
      }
    }

    invariant if is_fair {
      at <= all.size and are_parts(parts, all[..at], voyage, among, start)
    }

    (slot, overlaps) = sieve.at(at)
    is_wanted = overlaps & bitmaps.has(among, slot - start)
    proof if is_fair { takes_part(parts, all, at, voyage, among, start) }
    spec parts = if is_wanted {
      parts + [if is_fair { rows.clipped(all[at], voyage) } else { 0 }]
    } else {
      parts
    }

    found[kept] = u64(at)
    kept += Int(is_wanted)
  }

  found.truncate(kept)
  for edit row in found { row = rows.clipped(stored.at(Size(row)), voyage) }
  prove if is_fair { found == parts }
  found
}

fn whole_voyages(slots: [Key], voyage: Span, among: [u64], start: Key) -> List<Row> {
  spec is_fair = every j in 0..slots.size {
    every i in 0..j { slots[i] < slots[j] }
  }

  claim if is_fair { rows.are_apart(result) }
  claim every slot: Int {
    every day: Int {
      rows.has_day(result, slot, day)
        == ((any other in slots { other == slot })
          and is_in(among, slot - start)
          and rows.is_during(voyage, day))
    }
  }

  var found = List<Row>()
  for at, slot in slots {
    invariant every row in found {
      any other in slots[..at] { other == rows.key(row) }
    }

    if start <= slot < start + among.size * 64 and bitmaps.has(among, slot - start) {
      found.push(rows.of_span(slot, voyage))
    }
  }

  found
}

// Adds the lapses of other people.
fn merge(edit found: List<Row>, others: [Row]) {
  claim every slot: Int {
    every day: Int {
      rows.has_day(found, slot, day)
        == (rows.has_day(old found, slot, day) or rows.has_day(others, slot, day))
    }
  }

  claim if rows.are_apart(old found)
      and rows.are_apart(others)
      and every row in others { not rows.has_key(old found, rows.key(row)) } {
    rows.are_apart(found)
  }

  found.extend(others)
  rows.tidy(edit found)
  prove every row: Row { found.has(row) == ((old found).has(row) or others.has(row)) }
  proof if rows.are_apart(old found)
      and rows.are_apart(others)
      and every row in others { not rows.has_key(old found, rows.key(row)) } {
    rows.merged_rows_are_apart(found, old found, others)
  }
}

// Returns what's left of some lapses, after these certificates.
simd fn without(found: [Row], certificates: [Row]) -> List<Row> {
  spec is_fair =
    rows.are_apart(found) and rows.are_in_order(certificates) and rows.are_spans(certificates)
  claim if is_fair { is_rest(result, found, certificates) }

  first = found.first() else return []
  var left = List<Row>()
  var start = certificates.partition_point(row => rows.key(row) < rows.key(first))
  left.reserve(found.size)
  for at, lapse in found {
    invariant if is_fair { is_rest(left, found[..at], certificates) }
    invariant if is_fair and at < found.size {
      rows.are_before(certificates, start, rows.key(found[at]))
    }

    while start < certificates.size and rows.key(certificates[start]) < rows.key(lapse) {
      invariant if is_fair { rows.are_before(certificates, start, rows.key(lapse)) }

      start += 1
    }

    prove every row in left {
      if is_fair { rows.ends_before(row, rows.key(lapse), rows.from(lapse)) }
    } by {
      prove rows.has_day(left, rows.key(row), rows.until(row))
    }

    add_left(edit left, lapse, certificates, start)
  }

  left
}

// Adds what's left of a lapse, after the person's certificates, which are at `start`.
inline fn add_left(edit left: List<Row>, lapse: Row, certificates: [Row], start: Size) {
  spec is_fair = rows.are_in_order(certificates)
    and rows.are_spans(certificates)
    and rows.is_start_of(certificates, start, rows.key(lapse))
    and rows.from(lapse) <= rows.until(lapse)
    and rows.are_apart(old left)
    and every row in old left { rows.ends_before(row, rows.key(lapse), rows.from(lapse)) }
  claim if is_fair {
    has_gained(
      left,
      old left,
      certificates,
      rows.key(lapse),
      rows.from(lapse),
      rows.until(lapse) + 1,
    )
  }

  (slot, last) = (rows.key(lapse), rows.until(lapse))
  var next = rows.from(lapse)
  for at in start..certificates.size {
    invariant if is_fair {
      rows.from(lapse) <= next <= last
        and has_gained(left, old left, certificates, slot, rows.from(lapse), next)
    }

    invariant if is_fair {
      every row in left { rows.ends_before(row, slot, next) }
    }

    invariant if is_fair {
      every i in start..at { rows.until(certificates[i]) < next }
    }

    row = certificates[at]
    if rows.key(row) != slot or rows.from(row) > last { break }
    if rows.until(row) < next { continue }
    if rows.from(row) > next {
      proof rows.one_more(left, rows.of(slot, next, rows.from(row) - 1))
      left.push(rows.of(slot, next, rows.from(row) - 1))
    }

    if rows.until(row) >= last { return }
    next = rows.until(row) + 1
  }

  proof rows.one_more(left, rows.of(slot, next, last))
  left.push(rows.of(slot, next, last))
}
