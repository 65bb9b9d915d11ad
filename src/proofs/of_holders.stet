// Why both ways of making the index find exactly the lapses.
part of lapses

// Like `are_lapses`, for just the people before `slot`, and that one's days before `next`.
spec fn are_lapses_before(
  found: [Row],
  certificates: [Row],
  horizon: Span,
  slot: Int,
  next: Int,
) -> Bool {
  rows.are_apart(found) and every other: Int {
    every day: Int {
      rows.has_day(found, other, day)
        == (is_lapsed(certificates, horizon, other, day)
          and (other < slot or (other == slot and day < next)))
    }
  }
}

spec fn slot_at(certificates: [Row], at: Int) -> Int {
  if 0 <= at < certificates.size { rows.key(certificates[at]) } else { 1 << 20 }
}

// The person has used their certificates before `at`, and `next` is the first day after those.
spec fn is_at_day(
  found: [Row],
  certificates: [Row],
  horizon: Span,
  at: Int,
  slot: Int,
  next: Int,
) -> Bool {
  0 <= at <= certificates.size
    and are_lapses_before(found, certificates, horizon, slot, next)
    and (every lapse in found {
      not rows.is_during(horizon, next) or rows.ends_before(lapse, slot, next)
    })
    and every i in 0..at {
      if rows.key(certificates[i]) == slot and rows.is_during(horizon, next) {
        rows.until(certificates[i]) < next
      }
    }
}

spec fn has_got_to(found: [Row], certificates: [Row], horizon: Span, at: Int, next: Int) -> Bool {
  is_at_day(found, certificates, horizon, at, slot_at(certificates, at), next)
}

proof fn passes_certificate(
  before: [Row],
  after: [Row],
  lapse: Row,
  certificates: [Row],
  horizon: Span,
  at: Int,
  start: Int,
  next: Int,
) {
  require 0 <= at < certificates.size, rows.are_in_order(certificates), rows.are_spans(certificates)

  spec row = certificates[at]
  spec last = rows.offset_of(horizon.until)
  spec end = min(rows.from(row), last + 1)

  require rows.offset_of(horizon.from) <= start <= last + 1
  require next == max(start, min(rows.until(row), last) + 1)
  require has_got_to(before, certificates, horizon, at, start)
  require rows.is_row(lapse, rows.key(row), start, max(end, 1) - 1)
  require after == if start < end { before + [lapse] } else { before }

  claim is_at_day(after, certificates, horizon, at + 1, rows.key(row), next)
}

proof fn passes_person(
  before: [Row],
  after: [Row],
  lapse: Row,
  certificates: [Row],
  horizon: Span,
  at: Int,
  next: Int,
) {
  require 0 <= at < certificates.size, rows.are_in_order(certificates)

  spec slot = rows.key(certificates[at])
  spec last = rows.offset_of(horizon.until)

  require rows.offset_of(horizon.from) <= next <= last + 1
  require slot_at(certificates, at + 1) != slot
  require is_at_day(before, certificates, horizon, at + 1, slot, next)
  require rows.is_row(lapse, slot, next, last)
  require after == if next <= last { before + [lapse] } else { before }

  claim has_got_to(after, certificates, horizon, at + 1, rows.offset_of(horizon.from))

  prove every row in after { rows.key(row) <= slot } by {
    prove rows.has_day(after, rows.key(row), rows.from(row))
  }
}

proof fn first_person(certificates: [Row]) {
  spec people = certificates.chunks_by(row => rows.key(row))

  require people.size > 0

  spec own = people[0]
  claim 0 < own.size <= certificates.size and own == certificates[..own.size]
  claim people[1..] == certificates[own.size..].chunks_by(row => rows.key(row))
  claim every row in own { rows.key(row) == rows.key(own[0]) }
  claim own.size == certificates.size or rows.key(certificates[own.size]) != rows.key(own[0])
}

proof fn adds_person(
  found: [Row],
  theirs: [Row],
  certificates: [Row],
  horizon: Span,
  start: Int,
  end: Int,
) {
  require 0 <= start < end <= certificates.size, rows.are_in_order(certificates)

  spec (slot, own) = (slot_at(certificates, start), certificates[start..end])

  require every i in 0..certificates.size {
    (rows.key(certificates[i]) == slot) == (start <= i < end)
  }

  require are_lapses_before(found, certificates, horizon, slot, 0), are_lapses(theirs, own, horizon)

  claim are_lapses_before(found + theirs, certificates, horizon, slot_at(certificates, end), 0)

  prove every row in found { rows.key(row) < slot } by {
    prove rows.has_day(found, rows.key(row), rows.from(row))
  }

  prove every row in theirs { rows.key(row) == slot } by {
    prove rows.has_day(theirs, rows.key(row), rows.from(row))
  }
}
