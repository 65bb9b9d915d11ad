// Why the ways of reading an index agree with what it says of each day.
part of lapses

// One of this person's rows shares a day with the voyage.
spec fn is_touched(all: [Row], slot: Int, voyage: Span) -> Bool {
  any row in all { rows.key(row) == slot and rows.overlaps(row, voyage) }
}

proof fn without_renewals(cover: Cover, slot: Int, voyage: Span) {
  require cover.is_sound()

  spec is_clear = is_in(cover.held, slot)
    and not cover.is_new(slot)
    and not is_touched(cover.stored_rows(), slot, voyage)
  claim if is_clear or not is_touched(cover.recent, slot, voyage) {
    cover.covers(slot, voyage) == is_clear
  }

  first = rows.offset_of(voyage.from)
  prove rows.is_during(voyage, first)
  if cover.stored_rows().first_where(row => rows.key(row) == slot and rows.overlaps(row, voyage))
      is some(lapse) {
    day = max(first, rows.from(lapse))
    prove rows.is_during(voyage, day) and rows.has_day(cover.stored_rows(), slot, day)
  }
}
