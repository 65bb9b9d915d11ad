// Lists of numbers that are read in place from a page. Each number takes only as many bytes as the
// largest needs.
part proofs/columns

import ./page_file { Damaged }

// A number is read by loading 8 bytes, so that many follow the last one.
const padding = 8

const header_bytes = 9

type Width = Int where 0 <= it <= 8

pub type Numbers { bytes: [u8], pub readonly size: Size, width: Width, mask: u64 }
  claim @mask == mask_for(@width) and @bytes.size == @size * @width + padding

inline fn mask_for(width: Width) -> u64 {
  if width == 0 { 0 } else { ~u64(0) >> (64 - 8 * width) }
}

// These say what the list at the start of some bytes is. Other things may follow it.
pub spec fn is_list(bytes: [u8]) -> Bool {
  bytes.size >= header_bytes
    and bytes.load_le64(0) <= 1 << 56
    and bytes[8] <= 8
    and end_of(bytes) <= bytes.size
}

pub spec fn end_of(bytes: [u8]) -> Int {
  claim result >= 0

  if bytes.size < header_bytes { 0 } else { header_bytes + bytes.load_le64(0) * bytes[8] + padding }
}

pub spec fn list_in(bytes: [u8]) -> [u64] {
  if not is_list(bytes) { return [] }
  range_list(0, bytes.load_le64(0)).map(at => number_in(bytes[header_bytes..], bytes[8], at))
}

spec fn number_in(bytes: [u8], width: Int, at: Int) -> u64 {
  opaque

  start = at * width
  if 0 <= width <= 8 and 0 <= start <= bytes.size - 8 {
    bytes.load_le64(start) & mask_for(Width(width))
  } else {
    0
  }
}

// Adds a list of `size` numbers to the page. `largest` has to be at least as large as each of them.
pub inline fn put(edit page: List<u8>, size: Size, largest: u64, number_at: fn(Int) -> u64) {
  spec first = (old page).size
  claim (old page).is_prefix_of(page)
  claim is_list(page[first..])
    and first + end_of(page[first..]) == page.size
    and list_in(page[first..]).size == size
  claim every at in 0..size {
    if number_at(at) <= largest { list_in(page[first..])[at] == number_at(at) }
  }

  width = largest.bit_width().ceil_div(8)
  page.put_le64(u64(size))
  page.push(u8(width))
  start = page.size
  page.grow_by(size * width + padding, 0)
  spec header = page[..start]
  edit bytes = page[start..]
  for at in 0..size {
    invariant every n in 0..at { number_in(bytes, width, n) == number_at(n) & mask_for(width) }

    spec before = bytes
    number = number_at(at)
    bytes.store_le64(at * width, number)
    prove every n in 0..at { number_in(bytes, width, n) == number_in(before, width, n) } by {
      later_bytes_are_ignored(before, bytes, width, n, at * width)
    }

    prove number_in(bytes, width, at) == number & mask_for(width) by {
      unfold number_in(bytes, width, at)
    }
  }

  prove page[..start] == header
  prove page[first..].load_le64(0) == size and page[first..][8] == width
  prove page[first..][header_bytes..] == page[start..]
  prove every number: u64 {
    if number <= largest { number & mask_for(width) == number }
  }
}

pub fn put_sizes(edit page: List<u8>, sizes: [Size]) {
  put(edit page, sizes.size, u64(sizes.max() else 0), at => u64(sizes[at]))
}

// Reads the list that starts at `at`, and moves `at` past it.
pub fn Numbers.read(page: [u8], edit at: Size) -> Numbers {
  from page
  spec rest = page[min(old at, page.size)..]
  claim succeeds == is_list(rest)
  claim if succeeds {
    at == old at + end_of(rest) and result.all() == list_in(rest)
  }

  size = Size.of(page.le64(at) else fail undecodable()) else fail undecodable()
  width = Width.of(page.get(at + 8) else fail undecodable()) else fail undecodable()
  start = at + header_bytes
  bytes = page.slice(start, start + size * width + padding) else fail undecodable()
  at = start + bytes.size

  Numbers { bytes, size, width, mask: mask_for(width) }
}

pub spec fn Numbers.all(self) -> [u64] {
  claim result.size == @size

  range_list(0, @size).map(at => number_in(@bytes, @width, at))
}

pub inline fn Numbers.bits_at(self, at: Size) -> u64 {
  claim if at < @size { result == @all()[at] }

  @bytes.load_le64(at * @width) & @mask
}

pub inline fn Numbers.at(self, at: Size) -> Size { Size(@bits_at(at)) }

pub fn Numbers.words(self) -> List<u64> {
  claim result == @all()

  if @width == 8 { return @bytes[..8 * @size].load_le64s(word => word) }
  List.filled_by(@size, at => @bits_at(at))
}

pub fn Numbers.list(self) -> List<Size> { List.filled_by(@size, at => @at(at)) }

pub fn undecodable() -> Damaged { Damaged { reason: "a page can't be decoded" } }

// Returns the first position from `low` up to `high` that isn't before the one that's wanted.
pub inline fn search(low: Size, high: Size, is_before: fn(Size) -> Bool) -> Size {
  claim if low <= high {
    low <= result <= high and (result == high or not is_before(result))
  }

  claim result == low or is_before(result - 1)

  var start = low, end = high
  while start < end {
    middle = (start + end) / 2
    if is_before(middle) { start = middle + 1 } else { end = middle }
  }

  start
}

// The same as `search`, but quicker if the answer is near `low`.
pub inline fn gallop(low: Size, high: Size, is_before: fn(Size) -> Bool) -> Size {
  claim if low <= high {
    low <= result <= high and (result == high or not is_before(result))
  }

  claim result == low or is_before(result - 1)

  var start = low, step = 1
  while start + step <= high and is_before(start + step - 1) {
    start += step
    step *= 2
  }

  search(start, min(start + step - 1, high), is_before)
}
