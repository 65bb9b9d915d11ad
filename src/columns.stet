// Lists of numbers that are read in place from a page. Each number takes only as many bytes as the
// largest needs.
import ./page_file { Damaged }

// A number is read by loading 8 bytes, so that many follow the last one.
const padding = 8

const header_bytes = 9

type Width = Int where 0 <= it <= 8

pub type Numbers { bytes: [u8], pub readonly size: Size, width: Width, mask: u64 }

// Adds a list of `size` numbers to the page. `largest` has to be at least as large as each of them.
pub inline fn put(edit page: List<u8>, size: Size, largest: u64, number_at: fn(Int) -> u64) {
  width = largest.bit_width().ceil_div(8)
  page.put_le64(u64(size))
  page.push(u8(width))
  start = page.size
  page.grow_by(size * width + padding, 0)
  edit bytes = page[start..]
  for at in 0..size { bytes.store_le64(at * width, number_at(at)) }
}

pub fn put_sizes(edit page: List<u8>, sizes: [Size]) {
  put(edit page, sizes.size, u64(sizes.max() else 0), at => u64(sizes[at]))
}

// Reads the list that starts at `at`, and moves `at` past it.
pub fn Numbers.read(page: [u8], edit at: Size) -> Numbers {
  from page

  size = Size.of(page.le64(at) else fail undecodable()) else fail undecodable()
  width = Width.of(page.get(at + 8) else fail undecodable()) else fail undecodable()
  start = at + header_bytes
  bytes = page.slice(start, start + size * width + padding) else fail undecodable()
  at = start + bytes.size
  Numbers { bytes, size, width, mask: if width == 0 { 0 } else { ~u64(0) >> (64 - 8 * width) } }
}

pub spec fn Numbers.number(self, at: Int) -> u64 {
  opaque

  start = at * @width
  if 0 <= start <= @bytes.size - 8 { @bytes.load_le64(start) & @mask } else { 0 }
}

pub inline fn Numbers.bits_at(self, at: Size) -> u64 {
  claim result == @number(at)

  @bytes.load_le64(at * @width) & @mask
}

pub inline fn Numbers.at(self, at: Size) -> Size { Size(@bits_at(at)) }

pub inline fn Numbers.each(self, start: Size, end: Size, visit: fn(Size, u64)) {
  (bytes, width, mask) = (@bytes, @width, @mask)
  for at in start..end { visit(at, bytes.load_le64(at * width) & mask) }
}

pub fn Numbers.words(self) -> List<u64> {
  if @width == 8 { return @bytes[..8 * @size].load_le64s(word => word) }
  List.filled_by(@size, at => @bits_at(at))
}

pub fn Numbers.list(self) -> List<Size> { List.filled_by(@size, at => @at(at)) }

pub fn undecodable() -> Damaged { Damaged { reason: "a page can't be decoded" } }

// Returns the first position from `low` up to `high` that isn't before the one that's wanted.
pub inline fn search(low: Size, high: Size, is_before: fn(Size) -> Bool) -> Size {
  claim if low <= high {
    low <= result <= high and (result == high or not is_before(result))
  }

  claim result == low or is_before(result - 1)

  var start = low, end = high
  while start < end {
    middle = (start + end) / 2
    if is_before(middle) { start = middle + 1 } else { end = middle }
  }

  start
}

// The same as `search`, but quicker if the answer is near `low`.
pub inline fn gallop(low: Size, high: Size, is_before: fn(Size) -> Bool) -> Size {
  claim if low <= high {
    low <= result <= high and (result == high or not is_before(result))
  }

  claim result == low or is_before(result - 1)

  var start = low, step = 1
  while start + step <= high and is_before(start + step - 1) {
    start += step
    step *= 2
  }

  search(start, min(start + step - 1, high), is_before)
}
