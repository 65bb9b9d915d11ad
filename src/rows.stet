// A row is a small key and a span of days in one number, so rows sort by key and then by span. The
// key is usually a person's slot in a shard.
part proofs/rows

import sorted/numbers
import ./columns { Numbers }
import ./spans { Day, Span }

pub type Row = u64

pub type Key = Int where 0 <= it < 1 << 20

// A day, counted from the first that there is.
pub type Offset = Int where 0 <= it < 1 << 22

const first_day = -719_528
const offset_mask = (1 << 22) - 1

pub inline fn of(key: Key, from: Offset, until: Offset) -> Row {
  claim is_row(result, key, from, until)

  (u64(key) << 44) | (u64(from) << 22) | u64(until)
}

pub fn of_span(key: Key, span: Span) -> Row { of(key, offset_of(span.from), offset_of(span.until)) }

pub inline fn with_key(row: Row, key: Key) -> Row { (u64(key) << 44) | (row & ((1 << 44) - 1)) }

pub inline fn key(row: Row) -> Key { Int(row >> 44) }

pub inline fn from(row: Row) -> Offset { Int((row >> 22) & offset_mask) }

pub inline fn until(row: Row) -> Offset { Int(row & offset_mask) }

pub fn span(row: Row) -> Span { Span { from: day_at(from(row)), until: day_at(until(row)) } }

pub inline fn offset_of(day: Day) -> Offset { day - first_day }

pub inline fn day_at(offset: Offset) -> Day { Day(offset + first_day) }

pub inline fn overlaps(row: Row, days: Span) -> Bool {
  (from(row) <= offset_of(days.until)) & (until(row) >= offset_of(days.from))
}

// Returns the part of the row that's within these days, which it has to overlap.
pub inline fn clipped(row: Row, days: Span) -> Row {
  of(key(row), max(from(row), offset_of(days.from)), min(until(row), offset_of(days.until)))
}

pub spec fn is_row(row: Row, slot: Int, first: Int, last: Int) -> Bool {
  key(row) == slot and from(row) == first and until(row) == last
}

// In claims, a `day` is an offset.
pub spec fn is_during(days: Span, day: Int) -> Bool { days.from <= day + first_day <= days.until }

pub spec fn has_key(rows: [Row], slot: Int) -> Bool {
  any row in rows { key(row) == slot }
}

pub spec fn has_day(rows: [Row], slot: Int, day: Int) -> Bool {
  any row in rows { key(row) == slot and from(row) <= day <= until(row) }
}

// No row ends before it starts.
pub spec fn are_spans(rows: [Row]) -> Bool {
  every row in rows { from(row) <= until(row) }
}

// The rows are in order of key, and then of first day.
pub spec fn are_in_order(rows: [Row]) -> Bool {
  every j in 0..rows.size {
    every i in 0..j {
      key(rows[i]) < key(rows[j])
        or (key(rows[i]) == key(rows[j]) and from(rows[i]) <= from(rows[j]))
    }
  }
}

// The rows are in order, with at least one free day between any two that have the same key.
pub spec fn are_apart(rows: [Row]) -> Bool {
  are_spans(rows) and every j in 0..rows.size {
    every i in 0..j { ends_before(rows[i], key(rows[j]), from(rows[j])) }
  }
}

pub spec fn ends_before(row: Row, slot: Int, day: Int) -> Bool {
  key(row) < slot or (key(row) == slot and until(row) + 1 < day)
}

// Sorts the rows and drops repeats. Most rows are in place already, or close to it.
pub fn tidy(edit rows: List<Row>) {
  var moves_left = rows.size
  for next in 1..rows.size {
    row = rows[next]
    if rows[next - 1] <= row { continue }
    var at = next
    while at > 0 and rows[at - 1] > row {
      rows[at] = rows[at - 1]
      at -= 1
    }

    rows[at] = row
    moves_left -= next - at
    if moves_left < 0 {
      numbers.sort_u64s(edit rows)
      break
    }
  }

  rows.dedup()
}

// Merges two lists that `tidy` has made. It takes no branch on their order.
pub fn union(first: [Row], second: [Row]) -> List<Row> {
  var all = List<Row>(), a: Size = 0, b: Size = 0
  all.reserve(first.size + second.size)
  while a < first.size and b < second.size {
    (x, y) = (first[a], second[b])
    all.push(min(x, y))
    a += Int(x <= y)
    b += Int(y <= x)
  }

  all.extend(first[a..])
  all.extend(second[b..])
  all
}

type KeyBits = Int where 0 <= it <= 20
type DayBits = Int where 0 <= it <= 22

// Rows that are read in place from a page, where they take only the bits that they need.
pub type Packed { words: Numbers, base: Offset, key_bits: KeyBits, day_bits: DayBits }

pub simd fn put(edit page: List<u8>, rows: [Row]) {
  var base: u32 = offset_mask, last: u32 = 0, keys: u32 = 0
  for row in rows {
    base = min(base, u32(from(row)))
    last = max(last, u32(until(row)))
    keys |= u32(key(row))
  }

  (key_bits, day_bits) = (KeyBits(keys.bit_width()), DayBits(last.saturating_sub(base).bit_width()))
  page.put_le32(base)
  page.extend([u8(key_bits), u8(day_bits)])
  largest = ((u64(1) << key_bits << day_bits) -% 1) <<% day_bits | ((u64(1) << day_bits) - 1)
  columns.put(edit page, rows.size, largest, at => {
    row = rows[at]
    days = (u64(from(row)) - base) | ((u64(until(row)) - base) << day_bits)
    u64(key(row)) | (days << key_bits)
  })
}

// Reads the rows that start at `at`, and moves `at` past them.
pub fn Packed.read(page: [u8], edit at: Size) -> Packed {
  from page

  header = page.slice(at, at + 6) else fail columns.undecodable()
  at += header.size
  Packed {
    base: Offset.of(header.load_le32(0)) else fail columns.undecodable(),
    key_bits: KeyBits.of(header[4]) else fail columns.undecodable(),
    day_bits: DayBits.of(header[5]) else fail columns.undecodable(),
    words: Numbers.read(page, edit at),
  }
}

pub inline fn Packed.count(self) -> Size { @words.size }

pub inline fn Packed.key_at(self, at: Size) -> Key {
  Key(@words.bits_at(at) & ((u64(1) << @key_bits) - 1))
}

pub inline fn Packed.at(self, at: Size) -> Row {
  word = @words.bits_at(at)
  days = word >> @key_bits
  first = days & ((u64(1) << @day_bits) - 1)
  of(@key_at(at), @base, @base) + ((first << 22) | (days >> @day_bits))
}

pub simd fn Packed.list(self) -> List<Row> { List.filled_by(@count(), at => @at(at)) }

// Returns where this key's rows start or would, in sorted rows. That has to be `start` or later.
pub inline fn Packed.seek(self, wanted: Key, start: Size) -> Size {
  columns.gallop(start, @count(), at => @key_at(at) < wanted)
}

// Visits the key of each row from `start` up to `end` that could share a day with the span, and
// whether it does. Callers use that as a number, since a branch on it couldn't be predicted.
pub inline fn Packed.each_key(
  self,
  start: Size,
  end: Size,
  during: Span,
  visit: fn(Size, Size, Bool),
) {
  require @key_bits < 20

  // The days are compared where they are in the word, and the differences' signs give the answer.
  day_mask = (1 << @day_bits) - 1
  (first, last) = (offset_of(during.from) - @base, offset_of(during.until) - @base)
  if last < 0 or first > day_mask { return }
  latest_start = u64(min(last, day_mask)) << @key_bits
  earliest_end = u64(max(first, 0)) << @day_bits << @key_bits
  (key_mask, start_mask) = ((u64(1) << @key_bits) - 1, u64(day_mask) << @key_bits)
  @words.each(start, end, (at, word) => {
    is_during = ((latest_start -% (word & start_mask)) | (word -% earliest_end)) >> 63 == 0
    visit(at, Size(word & key_mask), is_during)
  })
}
