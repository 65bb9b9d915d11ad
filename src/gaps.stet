// Finds the days of a voyage on which holders aren't covered, from an index that has been read.
part of lapses

// Returns the stretches of the voyage that some holders lack, in order. `among` says which, for the
// slots from `start` on.
pub simd fn Cover.lapses(self, voyage: Span, among: [u64], start: Key) -> List<Row> {
  require reaches(@horizon, voyage)
  claim if @is_sound() { rows.are_apart(result) }
  claim if @is_sound() {
    every slot: Int {
      every day: Int {
        rows.has_day(result, slot, day)
          == (is_in(among, slot - start)
            and is_in(@held, slot)
            and rows.is_during(voyage, day)
            and not @covers_day(slot, day))
      }
    }
  }

  var found = lapses_among(@stored(), voyage, among, start)
  if @recent.is_empty() { return found }

  // Apart from their recent certificates, a newcomer lacks the whole voyage.
  new = whole_voyages(@newcomers, voyage, among, start)
  prove every row in found {
    if @is_sound() { not @is_new(rows.key(row)) }
  } by {
    prove rows.has_day(found, rows.key(row), rows.from(row))
  }

  prove every row in new {
    if @is_sound() { @is_new(rows.key(row)) }
  } by {
    prove rows.has_day(new, rows.key(row), rows.from(row))
  }

  if not new.is_empty() { merge(edit found, new) }
  without(found, @recent)
}

simd fn lapses_among(stored: Packed, voyage: Span, among: [u64], start: Key) -> List<Row> {
  spec all = stored.rows()
  spec is_valid = stored.is_sound() and rows.are_apart(all)
  claim if is_valid { are_parts(result, all, voyage, among, start) }

  sieve = stored.sieve(voyage) else return []
  first = stored.seek(start, 0)
  end = stored.seek(start + among.size * 64, first)
  var found = List.filled(end - first + 1, u64(0)), kept: Size = 0
  spec var parts = List<Row>()
  for at in first..end {
    invariant parts.size == kept and kept <= at - first and found.size == end - first + 1
    invariant if is_valid {
      every n in 0..kept {
        found[n] < all.size and parts[n] == rows.clipped(all[found[n]], voyage)
      }
    }

    invariant if is_valid {
      at <= all.size and are_parts(parts, all[..at], voyage, among, start)
    }

    (slot, overlaps) = sieve.at(at)
    is_wanted = overlaps & bitmaps.has(among, slot - start)
    proof if is_valid { takes_part(parts, all, at, voyage, among, start) }
    spec parts = if is_wanted {
      parts + [if is_valid { rows.clipped(all[at], voyage) } else { 0 }]
    } else {
      parts
    }

    found[kept] = u64(at)
    kept += Int(is_wanted)
  }

  found.truncate(kept)
  for edit row in found { row = rows.clipped(stored.at(Size(row)), voyage) }
  prove if is_valid { found == parts }
  found
}

fn whole_voyages(slots: [Key], voyage: Span, among: [u64], start: Key) -> List<Row> {
  spec is_valid = every j in 0..slots.size {
    every i in 0..j { slots[i] < slots[j] }
  }

  claim if is_valid { rows.are_apart(result) }
  claim every slot: Int {
    every day: Int {
      rows.has_day(result, slot, day)
        == ((any other in slots { other == slot })
          and is_in(among, slot - start)
          and rows.is_during(voyage, day))
    }
  }

  var found = List<Row>()
  for at, slot in slots {
    invariant every row in found {
      any other in slots[..at] { other == rows.key(row) }
    }

    if start <= slot < start + among.size * 64 and bitmaps.has(among, slot - start) {
      found.push(rows.of_span(slot, voyage))
    }
  }

  found
}

// Adds the lapses of other people.
fn merge(edit found: List<Row>, others: [Row]) {
  claim every slot: Int {
    every day: Int {
      rows.has_day(found, slot, day)
        == (rows.has_day(old found, slot, day) or rows.has_day(others, slot, day))
    }
  }

  claim if rows.are_apart(old found)
      and rows.are_apart(others)
      and every row in others { not rows.has_key(old found, rows.key(row)) } {
    rows.are_apart(found)
  }

  found.extend(others)
  rows.tidy(edit found)
  prove every row: Row { found.has(row) == ((old found).has(row) or others.has(row)) }
  proof if rows.are_apart(old found)
      and rows.are_apart(others)
      and every row in others { not rows.has_key(old found, rows.key(row)) } {
    rows.merged_rows_are_apart(found, old found, others)
  }
}

// Returns what's left of some lapses, after these certificates.
simd fn without(found: [Row], certificates: [Row]) -> List<Row> {
  spec is_valid =
    rows.are_apart(found) and rows.are_in_order(certificates) and rows.are_spans(certificates)
  claim if is_valid { is_rest(result, found, certificates) }

  first = found.first() else return []
  var left = List<Row>()
  var start = certificates.partition_point(row => rows.key(row) < rows.key(first))
  left.reserve(found.size)
  for at, lapse in found {
    invariant if is_valid { is_rest(left, found[..at], certificates) }
    invariant if is_valid and at < found.size {
      rows.are_before(certificates, start, rows.key(found[at]))
    }

    while start < certificates.size and rows.key(certificates[start]) < rows.key(lapse) {
      invariant if is_valid { rows.are_before(certificates, start, rows.key(lapse)) }

      start += 1
    }

    prove every row in left {
      if is_valid { rows.ends_before(row, rows.key(lapse), rows.from(lapse)) }
    } by {
      prove rows.has_day(left, rows.key(row), rows.until(row))
    }

    add_left(edit left, lapse, certificates, start)
  }

  left
}

// Adds what's left of a lapse, after the person's certificates, which are at `start`.
inline fn add_left(edit left: List<Row>, lapse: Row, certificates: [Row], start: Size) {
  spec is_valid = rows.are_in_order(certificates)
    and rows.are_spans(certificates)
    and rows.is_start_of(certificates, start, rows.key(lapse))
    and rows.from(lapse) <= rows.until(lapse)
    and rows.are_apart(old left)
    and every row in old left { rows.ends_before(row, rows.key(lapse), rows.from(lapse)) }
  claim if is_valid {
    has_gained(
      left,
      old left,
      certificates,
      rows.key(lapse),
      rows.from(lapse),
      rows.until(lapse) + 1,
    )
  }

  (slot, last) = (rows.key(lapse), rows.until(lapse))
  var next = rows.from(lapse)
  for at in start..certificates.size {
    invariant if is_valid {
      rows.from(lapse) <= next <= last
        and has_gained(left, old left, certificates, slot, rows.from(lapse), next)
    }

    invariant if is_valid {
      every row in left { rows.ends_before(row, slot, next) }
    }

    invariant if is_valid {
      every i in start..at { rows.until(certificates[i]) < next }
    }

    row = certificates[at]
    if rows.key(row) != slot or rows.from(row) > last { break }
    if rows.until(row) < next { continue }
    if rows.from(row) > next {
      proof rows.one_more(left, rows.of(slot, next, rows.from(row) - 1))
      left.push(rows.of(slot, next, rows.from(row) - 1))
    }

    if rows.until(row) >= last { return }
    next = rows.until(row) + 1
  }

  proof rows.one_more(left, rows.of(slot, next, last))
  left.push(rows.of(slot, next, last))
}
