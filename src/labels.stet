// Many short texts, such as ids or names, in one buffer.
import sorted/numbers
import ./columns { Numbers }

// A copy of a fixed size is a few instructions, where one of any size is a call.
const block = 32

// Adds `source[start..end]` to `out`. It's quickest if `source` has `step` bytes after `start`.
pub inline fn add_part(
  edit out: List<u8>,
  source: [u8],
  start: Size,
  end: Size,
  step: Size = block,
) {
  if end - start <= step and start + step <= source.size {
    size = out.size + end - start
    out.extend(source[start..start + step])
    out.truncate(size)
  } else {
    out.extend(source[start..end])
  }
}

// One text that's added to a great many lines.
pub type Phrase { start: [u8; block], size: Size, rest: List<u8> }

pub fn Phrase.new(words: [u8]) -> Phrase {
  var start = [u8(0); block]
  size = min(words.size, block)
  start[..size].copy_from(words[..size])
  Phrase { start, size, rest: copy words[size..] }
}

pub inline fn Phrase.add_to(self, edit out: List<u8>) {
  end = out.size + @size
  out.extend(@start)
  if @rest.is_empty() { out.truncate(end) } else { out.extend(@rest) }
}

// Label n is between `bounds[n]` and `bounds[n + 1]`.
pub type Labels { pub bytes: List<u8> = [], bounds: List<Size> = [0] }

pub fn Labels.new() -> Labels { Labels {} }

pub fn Labels.with_room(count: Size) -> Labels {
  var all = Labels {}
  all.bytes.reserve((count + 2) * block)
  all.bounds.reserve(count)
  all
}

// Makes the last labels as quick to copy as the rest. No more may be added.
pub fn Labels.pad(edit self) { @bytes.grow_by(2 * block, 0) }

pub inline fn Labels.count(self) -> Size { @bounds.size - 1 }

pub inline fn Labels.at(self, at: Size) -> [u8] { @bytes[@bounds[at]..@bounds[at + 1]] }

pub inline fn Labels.push(edit self, label: [u8]) {
  @bytes.extend(label)
  @end_label()
}

// Makes a label of what has been added to `bytes` since the last one.
pub inline fn Labels.end_label(edit self) { @bounds.push(@bytes.size) }

pub inline fn Labels.add_to(self, edit out: List<u8>, at: Size) {
  add_part(edit out, @bytes, @bounds[at], @bounds[at + 1])
}

// The same, for labels that are often longer than a block.
pub inline fn Labels.add_long_to(self, edit out: List<u8>, at: Size) {
  add_part(edit out, @bytes, @bounds[at], @bounds[at + 1], 2 * block)
}

// Adds the labels of `other` from `start` up to `end`.
pub fn Labels.extend(edit self, other: Labels, start: Size, end: Size) {
  shift = @bytes.size - other.bounds[start]
  @bytes.extend(other.bytes[other.bounds[start]..other.bounds[end]])
  for bound in other.bounds[start + 1..end + 1] { @bounds.push(bound + shift) }
}

pub fn Labels.is_sorted(self) -> Bool {
  for at in 1..@count() {
    if @at(at).less(@at(at - 1)) { return false }
  }

  true
}

// Tells whether they're sorted, with no repeats.
pub fn Labels.is_ascending(self) -> Bool {
  for at in 1..@count() {
    if not @at(at - 1).less(@at(at)) { return false }
  }

  true
}

// Finds a label among sorted ones, at `start` or later. It's most often the next.
pub inline fn Labels.find_from(self, label: [u8], start: Size) -> Size? {
  if start + 1 < @count() and @at(start + 1) == label { return start + 1 }
  found = columns.gallop(start, @count(), at => @at(at).less(label))
  if found < @count() and @at(found) == label { found } else { none }
}

// Returns the labels' positions in the order of the labels.
pub fn Labels.sorted_order(self) -> List<Size> {
  var shared = if @count() == 0 { 0 } else { @at(0).size }
  for at in 1..@count() { shared = @at(0)[..shared].common_prefix(@at(at)).size }

  // A position goes in one number with the first bits that differ, and those are sorted first.
  position_bits = @count().bit_width()
  var keys = List.filled_by(@count(), at => {
    start = @at(at)[shared..].first_items(8).load_le64_padded().swap_bytes()
    (start >> position_bits << position_bits) | u64(at)
  })

  numbers.sort_u64s(edit keys)
  var order = keys.map(key => Size(key & ((u64(1) << position_bits) - 1))), tied: Size = 0
  for end in 1..=keys.size {
    if end < keys.size and keys[end] >> position_bits == keys[tied] >> position_bits { continue }
    if end - tied > 1 { order[tied..end].sort_with((a, b) => @at(a).less(@at(b))) }
    tied = end
  }

  order
}

pub fn Labels.picked(self, positions: [Size]) -> Labels {
  var chosen = Labels.with_room(positions.size)
  for at in positions {
    @add_to(edit chosen.bytes, at)
    chosen.end_label()
  }

  chosen
}

pub fn Labels.put(self, edit page: List<u8>) {
  columns.put_sizes(edit page, @bounds)
  page.extend(@bytes)
  page.grow_by(block, 0)
}

// Labels that are read in place from a page.
pub type Stored { pub readonly bytes: [u8], bounds: Numbers }

// Reads the labels that start at `at`, and moves `at` past them.
pub fn Stored.read(page: [u8], edit at: Size) -> Stored {
  from page

  bounds = Numbers.read(page, edit at)
  if bounds.size == 0 { fail columns.undecodable() }
  bytes = page.slice(at, at + bounds.at(bounds.size - 1) + block) else fail columns.undecodable()
  at += bytes.size
  Stored { bytes, bounds }
}

pub inline fn Stored.count(self) -> Size { @bounds.size - 1 }

pub inline fn Stored.range(self, at: Size) -> (Size, Size) { (@bounds.at(at), @bounds.at(at + 1)) }

pub inline fn Stored.at(self, at: Size) -> [u8] { @bytes[@bounds.at(at)..@bounds.at(at + 1)] }

pub inline fn Stored.add_to(self, edit out: List<u8>, at: Size) {
  add_part(edit out, @bytes, @bounds.at(at), @bounds.at(at + 1))
}

// Reports print labels as they are, so none may start a line or move the cursor.
pub fn may_have(char: Char) -> Bool {
  char != '\t' and char != '\n' and not char.is_unsafe_to_print()
}

const invisible_spaces: List<Text> = ["\u{a0}", "\u{2007}", "\u{202f}", "\u{200b}", "\u{feff}"]

// Such a label looks just like the one without the space, but doesn't match it.
pub fn has_invisible_end(label: Str) -> Bool {
  if label.is_ascii() { return false }
  invisible_spaces.any(space => label.starts_with(space) or label.ends_with(space))
}

// Labels are checked as they're read from CSV, so this loses nothing.
pub fn text(label: [u8]) -> Text { label.utf8_lossy() }
