// Facts about lists of rows.
part of rows

pub proof fn sorted_rows_are_in_order(rows: [Row]) {
  require every i in 1..rows.size { rows[i - 1] <= rows[i] }
  claim are_in_order(rows)
}

pub proof fn one_more(rows: [Row], row: Row) {
  claim every slot: Int {
    every day: Int {
      has_day(rows + [row], slot, day)
        == (has_day(rows, slot, day) or (key(row) == slot and from(row) <= day <= until(row)))
    }
  }

  claim if are_apart(rows)
      and from(row) <= until(row)
      and every earlier in rows { ends_before(earlier, key(row), from(row)) } {
    are_apart(rows + [row])
  }
}

// One person's rows mean what their spans do.
pub proof fn have_same_days(rows: [Row], slot: Int, all: [Span]) {
  require rows.size == all.size
  require every i in 0..rows.size {
    is_row(rows[i], slot, all[i].from - first_day, all[i].until - first_day)
  }

  claim every other: Int {
    every day: Int {
      has_day(rows, other, day) == (other == slot and spans.has_day(all, day + first_day))
    }
  }

  claim if spans.are_apart(all) { are_apart(rows) }
}

// There's only one way to write some days as rows that are apart.
pub proof fn same_days_mean_same_rows(a: [Row], b: [Row]) {
  require are_apart(a), are_apart(b)
  require every slot: Int {
    every day: Int { has_day(a, slot, day) == has_day(b, slot, day) }
  }

  claim a == b

  prove every row in a { b.has(row) } by { is_in_both(a, b, row) }
  prove every row in b { a.has(row) } by { is_in_both(b, a, row) }
}

proof fn is_in_both(a: [Row], b: [Row], row: Row) {
  require are_apart(a), are_apart(b), a.has(row)
  require every slot: Int {
    every day: Int { has_day(a, slot, day) == has_day(b, slot, day) }
  }

  claim b.has(row)

  prove has_day(a, key(row), from(row))

  if b.first_where(other => key(other) == key(row) and from(other) <= from(row) <= until(other))
      is some(other) {
    is_whole(a, row)
    is_whole(b, other)
  }
}

proof fn is_whole(rows: [Row], row: Row) {
  require are_apart(rows), rows.has(row)
  claim not has_day(rows, key(row), from(row) - 1) and not has_day(rows, key(row), until(row) + 1)
}

// This word is how the row is stored.
spec fn spells(word: u64, base: Int, key_bits: KeyBits, day_bits: DayBits, row: Row) -> Bool {
  days = word >> key_bits
  (first, last) = (days & ((u64(1) << day_bits) - 1), days >> day_bits)
  last < u64(1) << day_bits
    and is_row(row, word & ((u64(1) << key_bits) - 1), base + first, base + last)
}

spec fn spell(words: [u64], base: Int, key_bits: KeyBits, day_bits: DayBits, all: [Row]) -> Bool {
  words.size == all.size
    and every at in 0..words.size { spells(words[at], base, key_bits, day_bits, all[at]) }
}

spec fn unpacked(words: [u64], base: Int, key_bits: KeyBits, day_bits: DayBits) -> [Row] {
  opaque

  claim result.size == words.size

  words.map(word => row_for(word, base, key_bits, day_bits))
}

spec fn row_for(word: u64, base: Int, key_bits: KeyBits, day_bits: DayBits) -> Row {
  days = word >> key_bits
  (first, last) = (days & ((u64(1) << day_bits) - 1), days >> day_bits)
  u64.wrap(((word & ((u64(1) << key_bits) - 1)) << 44) + ((base + first) << 22) + base + last)
}

proof fn words_have_one_meaning(
  words: [u64],
  base: Int,
  key_bits: KeyBits,
  day_bits: DayBits,
  all: [Row],
) {
  require spell(words, base, key_bits, day_bits, all)
  claim unpacked(words, base, key_bits, day_bits) == all
}

proof fn word_fits(row: Row, base: u32, key_bits: KeyBits, day_bits: DayBits) {
  require key(row) < 1 << key_bits,
    base <= from(row) <= until(row),
    until(row) - base < 1 << day_bits
  claim word_for(row, base, key_bits, day_bits) <= largest_word(key_bits, day_bits)
  claim spells(word_for(row, base, key_bits, day_bits), base, key_bits, day_bits, row)

  fields_fit(u64(key(row)), u64(from(row) - base), u64(until(row) - base), key_bits, day_bits)
}

proof fn fields_fit(slot: u64, first: u64, last: u64, key_bits: KeyBits, day_bits: DayBits) {
  require slot < u64(1) << key_bits, first < u64(1) << day_bits, last < u64(1) << day_bits

  spec word = slot | ((first | (last <<% day_bits)) <<% key_bits)
  claim word <= largest_word(key_bits, day_bits) by bits
  claim word & ((u64(1) << key_bits) - 1) == slot by bits
  claim (word >> key_bits) & ((u64(1) << day_bits) - 1) == first by bits
  claim word >> key_bits >> day_bits == last by bits
}

proof fn compares_in_place(
  word: u64,
  key_bits: KeyBits,
  day_bits: DayBits,
  latest: u64,
  earliest: u64,
) {
  spec day_mask = (u64(1) << day_bits) - 1
  spec (first, last) = ((word >> key_bits) & day_mask, word >> key_bits >> day_bits)

  require key_bits < 20, latest <= day_mask, earliest <= day_mask, last <= day_mask

  claim is_between(
    word,
    day_mask <<% key_bits,
    latest <<% key_bits,
    earliest <<% day_bits <<% key_bits,
  ) == (first <= latest and last >= earliest)

  prove word >> 63 == 0 by bits
  prove (earliest <<% day_bits <<% key_bits) >> 63 == 0 by bits
  prove (word >= earliest <<% day_bits <<% key_bits) == (last >= earliest) by bits
  prove ((word & (day_mask <<% key_bits)) <= latest <<% key_bits) == (first <= latest) by bits
  prove (latest <<% key_bits) >> 63 == 0 by bits
}

pub proof fn merged_rows_are_apart(all: [Row], a: [Row], b: [Row]) {
  require are_apart(a), are_apart(b), every row in b { not has_key(a, key(row)) }
  require every i in 1..all.size { all[i - 1] < all[i] }
  require every row in all { a.has(row) or b.has(row) }
  claim are_apart(all)

  prove every j in 0..all.size {
    every i in 0..j { all[i] < all[j] }
  }
}
