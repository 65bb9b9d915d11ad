// Why the ways of reading an index agree with what it says of each day.
part of lapses

// One of this person's rows shares a day with the voyage.
spec fn is_touched(all: [Row], slot: Int, voyage: Span) -> Bool {
  any row in all { rows.key(row) == slot and rows.overlaps(row, voyage) }
}

proof fn without_renewals(cover: Cover, slot: Int, voyage: Span) {
  require cover.is_sound()

  spec is_clear = is_in(cover.held, slot)
    and not cover.is_new(slot)
    and not is_touched(cover.stored_rows(), slot, voyage)
  claim if is_clear or not is_touched(cover.recent, slot, voyage) {
    cover.covers(slot, voyage) == is_clear
  }

  first = rows.offset_of(voyage.from)
  prove rows.is_during(voyage, first)
  if cover.stored_rows().first_where(row => rows.key(row) == slot and rows.overlaps(row, voyage))
      is some(lapse) {
    day = max(first, rows.from(lapse))
    prove rows.is_during(voyage, day) and rows.has_day(cover.stored_rows(), slot, day)
  }
}

// `parts` has the days of `all` that are during the voyage, for the people in `among`.
spec fn are_parts(parts: [Row], all: [Row], voyage: Span, among: [u64], start: Int) -> Bool {
  rows.are_apart(parts) and every slot: Int {
    every day: Int {
      rows.has_day(parts, slot, day)
        == (rows.has_day(all, slot, day)
          and rows.is_during(voyage, day)
          and is_in(among, slot - start))
    }
  }
}

proof fn takes_part(parts: [Row], all: [Row], at: Int, voyage: Span, among: [u64], start: Int) {
  require 0 <= at < all.size, rows.are_apart(all), are_parts(parts, all[..at], voyage, among, start)

  spec is_wanted = rows.overlaps(all[at], voyage) and is_in(among, rows.key(all[at]) - start)
  claim are_parts(
    if is_wanted { parts + [rows.clipped(all[at], voyage)] } else { parts },
    all[..at + 1],
    voyage,
    among,
    start,
  )

  rows.one_more(all[..at], all[at])
  prove every row in parts { rows.ends_before(row, rows.key(all[at]), rows.from(all[at])) } by {
    prove rows.has_day(parts, rows.key(row), rows.until(row))
  }
}

// `left` has the days of `found` that no certificate has.
spec fn is_rest(left: [Row], found: [Row], certificates: [Row]) -> Bool {
  rows.are_apart(left) and every slot: Int {
    every day: Int {
      rows.has_day(left, slot, day)
        == (rows.has_day(found, slot, day) and not rows.has_day(certificates, slot, day))
    }
  }
}

// `left` has also got this person's days from `first` up to `end` that no certificate has.
spec fn has_gained(
  left: [Row],
  before: [Row],
  certificates: [Row],
  slot: Int,
  first: Int,
  end: Int,
) -> Bool {
  rows.are_apart(left) and every other: Int {
    every day: Int {
      rows.has_day(left, other, day)
        == (rows.has_day(before, other, day)
          or (other == slot and first <= day < end and not rows.has_day(certificates, slot, day)))
    }
  }
}

pub proof fn only_holders_are_covered(cover: Cover, slot: Int, voyage: Span) {
  require cover.is_sound(), cover.covers(slot, voyage)
  claim is_in(cover.held, slot)

  prove rows.is_during(voyage, rows.offset_of(voyage.from))
}
