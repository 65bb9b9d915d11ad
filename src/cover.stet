// Reads an index, and tells who is covered for a voyage.
part of lapses

// An index that has been read, with the sorted certificates that were added after it was written.
// `newcomers` are the holders who have only those.
pub type Cover {
  page: List<u8>,
  lapses_at: Size,
  horizon: Span?,
  pub readonly held: Slots,
  recent: List<Row> = [],
  newcomers: List<Key> = [],
}

spec fn Cover.stored_bytes(self) -> [u8] { @page[min(@lapses_at, @page.size)..] }

// The lapses that are in the page.
spec fn Cover.stored_rows(self) -> [Row] { rows.rows_in(@stored_bytes()) }

// What the index says of one person on one day. All that's read from it is claimed in these terms.
pub spec fn Cover.covers_day(self, slot: Int, day: Int) -> Bool {
  rows.has_day(@recent, slot, day)
    or (is_in(@held, slot) and not @is_new(slot) and not rows.has_day(@stored_rows(), slot, day))
}

pub spec fn Cover.covers(self, slot: Int, voyage: Span) -> Bool {
  every day: Int {
    if rows.is_during(voyage, day) { @covers_day(slot, day) }
  }
}

spec fn Cover.is_new(self, slot: Int) -> Bool {
  any newcomer in @newcomers { newcomer == slot }
}

// What reading the index takes for granted.
pub spec fn Cover.is_sound(self) -> Bool {
  rows.are_sound(@stored_bytes())
    and rows.are_apart(@stored_rows())
    and rows.are_in_order(@recent)
    and rows.are_spans(@recent)
    and (every row in @stored_rows() { is_in(@held, rows.key(row)) and not @is_new(rows.key(row)) })
    and (every row in @recent { is_in(@held, rows.key(row)) })
    and (every slot in @newcomers { rows.has_key(@recent, slot) })
    and every j in 0..@newcomers.size {
      every i in 0..j { @newcomers[i] < @newcomers[j] }
    }
}

// On each day of the horizon, the index says just what these certificates do.
pub spec fn Cover.stands_for(self, certificates: [Row], horizon: Span) -> Bool {
  @is_sound()
    and @horizon == horizon
    and (every slot: Int { is_in(@held, slot) == rows.has_key(certificates, slot) })
    and every slot: Int {
      every day: Int {
        if rows.is_during(horizon, day) {
          @covers_day(slot, day) == rows.has_day(certificates, slot, day)
        }
      }
    }
}

// `people` and `horizon` have to be the ones that the page was written with.
pub simd fn Cover.read(take page: List<u8>, people: Size, horizon: Span?) -> Cover {
  claim every certificates: List<Row> {
    if horizon is some(days) and is_page_of(old page, certificates, people, days) {
      succeeds and result.stands_for(certificates, days)
    }
  }

  var at: Size = 1
  holders = Numbers.read(page, edit at)
  held = if page[0] == 1 { holders.words() } else { bitmap_of(holders, people) }
  if held.size != people.ceil_div(64) { fail columns.undecodable() }

  lapses_at = at
  _ = Packed.read(page, edit at)
  cover = Cover { page, lapses_at, horizon, held }
  prove every certificates: List<Row> {
    if horizon is some(days) and is_page_of(old page, certificates, people, days) {
      cover.stands_for(certificates, days)
    }
  } by {
    if horizon is some(days) { lapses_give_cover(cover, certificates, days) }
  }

  cover
}

inline fn bitmap_of(holders: Numbers, people: Size) -> Slots {
  claim result.size == people.ceil_div(64)
  claim every slot: Int {
    is_in(result, slot) == has_holder(holders.all(), false, slot)
  }

  var held = bitmaps.no_slots(people)
  for at in 0..holders.size { bitmaps.add(edit held, holders.at(at)) }
  held
}

// The index of a kind that nobody in the shard holds.
pub fn Cover.empty(people: Size, horizon: Span?) -> Cover {
  claim if horizon is some(days) { result.stands_for([], days) }

  var page = List<u8>()
  rows.put(edit page, [])
  Cover { page, lapses_at: 0, horizon, held: bitmaps.no_slots(people) }
}

fn Cover.stored(self) -> Packed {
  claim result.rows() == @stored_rows()
  claim if @is_sound() { result.is_sound() }

  var at = @lapses_at
  Packed.read(@page, edit at) catch _ { panic("the page was checked as it was read") }
}

pub fn Cover.set_recent(edit self, take certificates: List<Row>) {
  require @recent.is_empty(), certificates.is_sorted()
  claim if (old self).is_sound() and rows.are_spans(old certificates) { @is_sound() }
  claim every slot: Int {
    is_in(@held, slot) == (is_in(old @held, slot) or rows.has_key(old certificates, slot))
  }

  claim if (old self).is_sound() {
    every slot: Int {
      every day: Int {
        @covers_day(slot, day)
          == ((old self).covers_day(slot, day) or rows.has_day(old certificates, slot, day))
      }
    }
  }

  proof rows.sorted_rows_are_in_order(certificates)
  for at, row in certificates {
    invariant every slot: Int {
      is_in(@held, slot) == (is_in(old @held, slot) or rows.has_key(certificates[..at], slot))
    }

    invariant if (old @newcomers).is_empty() {
      every slot: Int {
        @is_new(slot) == (is_in(@held, slot) and not is_in(old @held, slot))
      }
    }

    invariant if (old @newcomers).is_empty() {
      every slot in @newcomers { rows.has_key(certificates[..at], slot) }
    }

    invariant if (old @newcomers).is_empty() {
      every j in 0..@newcomers.size {
        every i in 0..j { @newcomers[i] < @newcomers[j] }
      }
    }

    if bitmaps.has(@held, rows.key(row)) { continue }
    bitmaps.add(edit @held, rows.key(row))
    @newcomers.push(rows.key(row))
  }

  @recent = certificates
  prove if (old self).is_sound() { (old @newcomers).is_empty() }
}

// An index has no lapses outside its horizon, so it would pass every holder on those days.
pub fn reaches(horizon: Span?, voyage: Span) -> Bool {
  horizon is some(days) and days.contains(voyage)
}

// Returns everyone who is covered for the whole voyage.
pub simd fn Cover.covered(self, voyage: Span) -> Slots {
  require reaches(@horizon, voyage)
  claim if @is_sound() {
    every slot: Int { is_in(result, slot) == @covers(slot, voyage) }
  }

  var slots = copy @held
  stored = @stored()
  remove_lapsed(edit slots, stored, voyage)
  spec unlapsed = slots
  for at, slot in @newcomers {
    invariant every other: Int {
      is_in(slots, other)
        == (is_in(unlapsed, other) and not any newcomer in @newcomers[..at] { newcomer == other })
    }

    bitmaps.remove_if(edit slots, slot, true)
  }

  prove every slot: Int {
    if @is_sound() and (is_in(slots, slot) or not is_touched(@recent, slot, voyage)) {
      is_in(slots, slot) == @covers(slot, voyage)
    }
  } by {
    without_renewals(self, slot, voyage)
  }

  // A person may have many recent certificates, and is only looked at for the first.
  var at: Size = 0, settled: Key? = none
  for n, row in @recent {
    invariant if @is_sound() and settled is some(slot) {
      is_in(slots, slot) == @covers(slot, voyage)
    }

    invariant if @is_sound() {
      every slot: Int {
        if is_in(slots, slot) or not is_touched(@recent[n..], slot, voyage) {
          is_in(slots, slot) == @covers(slot, voyage)
        }
      }
    }

    invariant if @is_sound() and n < @recent.size {
      rows.are_before(@stored_rows(), at, rows.key(@recent[n]))
    }

    slot = rows.key(row)
    if bitmaps.has(slots, slot) | (not rows.overlaps(row, voyage)) { continue }
    if settled == slot { continue }
    settled = slot
    at = stored.seek(slot, at)
    if @is_mended(stored, at, slot, voyage) { bitmaps.add(edit slots, slot) }
  }

  slots
}

// Many lapses are quicker to mark in a byte for each slot, and those that miss in a spare one.
simd fn remove_lapsed(edit slots: [u64], stored: Packed, voyage: Span) {
  claim if stored.is_sound() {
    every slot: Int {
      is_in(slots, slot) == (is_in(old slots, slot) and not is_touched(stored.rows(), slot, voyage))
    }
  }

  sieve = stored.sieve(voyage) else return
  if stored.count() < slots.size {
    for at in 0..stored.count() {
      invariant if stored.is_sound() {
        every slot: Int {
          is_in(slots, slot)
            == (is_in(old slots, slot) and not is_touched(stored.rows()[..at], slot, voyage))
        }
      }

      (slot, overlaps) = sieve.at(at)
      bitmaps.remove_if(edit slots, slot, overlaps)
    }

    return
  }

  spare = slots.size * 64
  var marks = List.filled(spare + 1, u8(0))
  for at in 0..stored.count() {
    invariant if stored.is_sound() {
      every slot in 0..spare {
        (marks[slot] != 0) == is_touched(stored.rows()[..at], slot, voyage)
      }
    }

    (slot, overlaps) = sieve.at(at)
    marks[if overlaps { slot } else { spare }] = 1
  }

  bitmaps.remove_marked(edit slots, marks)
}

// Tells whether each of some people is covered for the whole voyage. They have to be in order.
pub simd fn Cover.are_covered(self, slots: [u32], voyage: Span) -> List<Bool> {
  require reaches(@horizon, voyage)
  claim result.size == slots.size
  claim if @is_sound() and bitmaps.are_ascending(slots) {
    every n in 0..slots.size { result[n] == @covers(slots[n], voyage) }
  }

  stored = @stored()
  var at: Size = 0, renewal: Size = 0, answers = List.filled(slots.size, false)
  for n, slot in slots {
    spec is_valid = @is_sound() and bitmaps.are_ascending(slots)

    invariant answers.size == slots.size and every i in n..slots.size { not answers[i] }
    invariant if is_valid {
      every i in 0..n { answers[i] == @covers(slots[i], voyage) }
    }

    invariant if is_valid and n < slots.size {
      rows.are_before(@stored_rows(), at, slots[n]) and rows.are_before(@recent, renewal, slots[n])
    }

    proof if @is_sound() { without_renewals(self, slot, voyage) }
    if not bitmaps.has(@held, slot) { continue }
    at = stored.seek(Key(slot), at)
    renewal = columns.gallop(renewal, @recent.size, i => rows.key(@recent[i]) < slot)
    answers[n] = if renewal < @recent.size and rows.key(@recent[renewal]) == slot {
      @is_mended(stored, at, Key(slot), voyage)
    } else {
      prove if is_valid { not rows.has_key(@recent, slot) }
      not has_lapse(stored, at, Key(slot), voyage)
    }
  }

  answers
}

// The person's lapses are at `start`.
inline fn has_lapse(stored: Packed, start: Size, slot: Key, voyage: Span) -> Bool {
  claim if stored.is_sound()
      and rows.are_in_order(stored.rows())
      and rows.is_start_of(stored.rows(), start, slot) {
    result == is_touched(stored.rows(), slot, voyage)
  }

  var at = start
  while at < stored.count() and stored.key_at(at) == slot {
    if rows.overlaps(stored.at(at), voyage) { return true }
    at += 1
  }

  false
}

// Tells whether a holder is covered, with their recent certificates. Their lapses are at `start`.
fn Cover.is_mended(self, stored: Packed, start: Size, slot: Key, voyage: Span) -> Bool {
  spec all = @stored_rows()
  spec is_valid = @is_sound()
    and stored.is_sound()
    and stored.rows() == all
    and rows.is_start_of(all, start, slot)
    and is_in(@held, slot)
  claim if is_valid { result == @covers(slot, voyage) }

  first = @recent.partition_point(row => rows.key(row) < slot)
  if @is_newcomer(slot) { return is_filled(rows.of_span(slot, voyage), @recent, first) }

  var at = start
  while at < stored.count() and stored.key_at(at) == slot {
    invariant if is_valid {
      at <= all.size and every i in start..at {
        every day in rows.from(all[i])..rows.until(all[i]) + 1 {
          if rows.is_during(voyage, day) { rows.has_day(@recent, slot, day) }
        }
      }
    }

    lapse = stored.at(at)
    if rows.overlaps(lapse, voyage) and not is_filled(rows.clipped(lapse, voyage), @recent, first) {
      return false
    }

    at += 1
  }

  true
}

fn Cover.is_newcomer(self, slot: Key) -> Bool {
  claim if @is_sound() { result == @is_new(slot) }

  @newcomers.get(@newcomers.partition_point(other => other < slot)) == slot
}

// Tells whether the person's certificates, which are at `start`, have every day of a lapse.
inline fn is_filled(lapse: Row, certificates: [Row], start: Size) -> Bool {
  spec is_valid = rows.are_in_order(certificates)
    and rows.is_start_of(certificates, start, rows.key(lapse))
    and rows.from(lapse) <= rows.until(lapse)
  claim if is_valid {
    result == every day in rows.from(lapse)..rows.until(lapse) + 1 {
      rows.has_day(certificates, rows.key(lapse), day)
    }
  }

  (slot, last) = (rows.key(lapse), rows.until(lapse))
  var next = rows.from(lapse)
  for at in start..certificates.size {
    invariant rows.from(lapse) <= next and (next <= last or not is_valid)
    invariant every day in rows.from(lapse)..next { rows.has_day(certificates, slot, day) }
    invariant if is_valid {
      every i in start..at { rows.until(certificates[i]) < next }
    }

    row = certificates[at]
    if rows.key(row) != slot or rows.from(row) > next { break }
    if rows.until(row) >= last { return true }
    next = max(next, rows.until(row) + 1)
  }

  false
}
