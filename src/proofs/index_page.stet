// Why an index that's written and read back says what its certificates do.
part of lapses

spec fn has_holder(numbers: [u64], is_bitmap: Bool, slot: Int) -> Bool {
  if is_bitmap {
    is_in(numbers, slot)
  } else {
    any number in numbers { number == slot }
  }
}

// The page has a byte that's 1 if the holders are a bitmap, then the holders, and then their
// lapses.
pub spec fn is_page_of(page: [u8], certificates: [Row], people: Int, horizon: Span) -> Bool {
  if page.is_empty() or not columns.is_list(page[1..]) { return false }
  (holders, rest) = (columns.list_in(page[1..]), page[1 + columns.end_of(page[1..])..])
  (page[0] != 1 or holders.size == people.ceil_div(64))
    and (every slot: Int {
      has_holder(holders, page[0] == 1, slot) == rows.has_key(certificates, slot)
    })
    and rows.are_sound(rest)
    and are_lapses(rows.rows_in(rest), certificates, horizon)
}

proof fn lapses_give_cover(cover: Cover, certificates: [Row], horizon: Span) {
  require cover.recent.is_empty(), cover.newcomers.is_empty(), rows.are_sound(cover.stored_bytes())
  require cover.horizon == horizon, are_lapses(cover.stored_rows(), certificates, horizon)
  require every slot: Int { is_in(cover.held, slot) == rows.has_key(certificates, slot) }
  claim cover.stands_for(certificates, horizon)

  prove every row in cover.stored_rows() { is_in(cover.held, rows.key(row)) } by {
    prove rows.has_day(cover.stored_rows(), rows.key(row), rows.from(row))
  }
}

// Takes the steps that a shard does, from writing its index to merging later certificates with it.
// It's here to prove that their claims fit together.
pub fn written_and_read(stored: [Row], recent: [Row], people: Size, horizon: Span) -> Cover {
  claim if rows.are_spans(stored) and rows.are_spans(recent) {
    succeeds and result.stands_for(stored + recent, horizon)
  }

  var page = List<u8>()
  _ = put(edit page, stored, people, horizon)
  var cover = Cover.read(page, people, horizon)
  cover.set_recent(copy recent)
  cover
}
