import ./bitmaps
import ./plain_cover

// The plain version is a person at a time, by the proved functions of plain_cover.stet.
const people = 200

type Pick = u8 where it < 6
type Near = u8 where it < 12
type Held = (Pick, Near, Near)

const picked_slots: List<u32> = [0, 1, 63, 64, 65, 199]

fn span_of(start: Int, length: Int) -> Span {
  Span { from: spans.Day(start), until: spans.Day(start + length) }
}

fn rows_of(given: [Held]) -> List<Row> {
  var all = given.map(((pick, start, length)) => {
    rows.of_span(Key(picked_slots[pick]), span_of(start, length / 2))
  })

  rows.tidy(edit all)
  all
}

fn runs_of(certificates: [Row], slot: Int) -> List<Span> {
  plain_cover.join(certificates.filter(row => rows.key(row) == slot).map(row => rows.span(row)))
}

fn expect_agrees(cover: Cover, certificates: [Row], voyage: Span) {
  var held = bitmaps.no_slots(people), covered = bitmaps.no_slots(people), lapses = List<Row>()
  for slot in 0..people {
    runs = runs_of(certificates, slot)
    if runs.is_empty() { continue }
    bitmaps.add(edit held, slot)
    if plain_cover.covers(runs, voyage) { bitmaps.add(edit covered, slot) }
    lapses.append(plain_cover.uncovered(runs, voyage).map(lapse => rows.of_span(slot, lapse)))
  }

  expect cover.held == held and cover.covered(voyage) == covered
  expect cover.are_covered(picked_slots, voyage)
    == picked_slots.map(slot => bitmaps.has(covered, slot))
  expect cover.lapses(voyage, held[..1], 0) + cover.lapses(voyage, held[1..], 64) == lapses
  expect cover.lapses(voyage, [2], 0) == lapses.filter(row => rows.key(row) == 1)
}

test "the index agrees with joining each person's certificates" (
  given: List<Held>,
  added: List<Held>,
  start: Near,
  length: Near,
  is_common: Bool,
) {
  var certificates = rows_of(given), page = List<u8>()
  if is_common {
    certificates.append(List.filled_by(20, n => rows.of_span(100 + n, span_of(n, 5))))
  }

  rows.tidy(edit certificates)
  holders = put(edit page, certificates, people, span_of(2, 14))
  var cover = Cover.read(page, people, span_of(2, 14))
  expect holders == bitmaps.count(cover.held)
  voyage = span_of(2 + start, length / 3)
  expect_agrees(cover, certificates, voyage)
  cover.set_recent(rows_of(added))
  expect_agrees(cover, certificates + rows_of(added), voyage)
}

test "both ways of finding lapses agree" (given: List<Held>, start: Near, length: Near) {
  (certificates, horizon) = (rows_of(given), span_of(start, length))
  expect of_holders(certificates, horizon) == plain_of_holders(certificates, horizon)
}

test "the horizon can be the whole calendar" {
  always_ = Span { from: -719_528, until: spans.last_day }
  certificates = [rows.of_span(0, always_), rows.of_span(1, span_of(0, 1))]
  expect_agrees(written_and_read(certificates, [], people, always_), certificates, always_)
}

test "nobody is covered by a kind that nobody holds" {
  expect_agrees(Cover.empty(people, span_of(0, 1)), [], span_of(0, 1))
}
