// Reads the rows of the two long tables, as long as they're valid and have no quotes or spare
// spaces. Any other line is left to the plain parser in records.stet, which decides what's refused.
import masks
import ./batches { Collector }
import ./dates
import ./labels
import ./records
import ./rows { Key }
import ./spans

// Where the next line starts, and how many have been read.
pub data Position { at: Size = 0, lines: Size = 0 }

// A certificate's id and kind have to end within this many bytes, and its dates follow.
const window = 64
const margin = 2 * window

// Where a kind was last seen, so that most rows need no lookup by name. No kind starts a line.
data Seen { at: Size = 0, key: Key = 0 }

pub type Reader { kinds: List<Seen> }

pub fn Reader.new() -> Reader { Reader { kinds: List.filled(1024, Seen {}) } }

pub simd fn Reader.read_certificates(
  edit self,
  text: [u8],
  edit position: Position,
  edit out: Collector,
) {
  edit seen = @kinds[..1024]
  var at = position.at, holder = at
  rows_before = out.held.size
  while at + margin <= text.size {
    line = text[at..at + margin]
    commas = masks.bitmask_x64(k => line[k] == ',')
    later_commas = masks.clear_first_set_bit(commas)
    if later_commas == 0 { break }
    (id_end, kind_end) = (masks.first_set_bit(commas), masks.first_set_bit(later_commas))
    (from, until, size) = dates_at(line, kind_end + 1) else break

    kind = id_end + 1
    edit entry = seen[hash(line, kind, kind_end)]
    if entry.at == 0 or not same(line[kind..], text[entry.at..], kind_end - id_end) {
      if not is_plain(line[kind..kind_end]) { break }
      entry = Seen { at: at + kind, key: out.key_of(labels.text(line[kind..kind_end])) }
    }

    if holder == at or not same(line, text[holder..], kind) {
      if not is_plain(line[..id_end]) { break }
      out.start_holder(line[..id_end])
      holder = at
    }

    out.held.push(rows.of(entry.key, from, until))
    at += size
  }

  position = Position { at, lines: position.lines + out.held.size - rows_before }
}

// Reads a certificate's two dates, and returns them with the size of the line.
inline fn dates_at(line: [u8], at: Size) -> (rows.Offset, rows.Offset, Size)? {
  require at <= window, line.size == margin

  from = try dates.read(line, at)
  if line[at + 10] != ',' { return none }
  var until = rows.offset_of(spans.last_day), end = at + 11
  if line[end].is_digit() {
    until = try dates.read(line, end)
    end += 10
  }

  if line[end] == '\r' { end += 1 }
  if line[end] != '\n' or until < from { return none }
  (from, until, end + 1)
}

// Tells whether both start with the same `size` bytes.
inline fn same(first: [u8], second: [u8], size: Size) -> Bool {
  (a, b) = (first[..window], second[..window])
  masks.bitmask_x64(k => a[k] != b[k]).trailing_zeros() >= size
}

// Mixes a cell's first and last eight bytes into ten bits.
inline fn hash(line: [u8], start: Size, end: Size) -> Size {
  unused = 8 * (8 - (end - start).clamp(1, 8))
  first = line.load_le64(start) <<% unused
  last = line.load_le64(max(start, end - 8)) <<% unused
  Size(((first +% last.rotate_left(29)) *% 0x9e37_79b9_7f4a_7c15) >> 54)
}

pub simd fn read_seafarers(text: [u8], edit position: Position, edit out: Collector) {
  loop {
    rest = text[position.at..]
    size = rest.find('\n') else return
    line = if size > 0 and rest[size - 1] == '\r' { rest[..size - 1] } else { rest[..size] }
    (id, some(name)) = line.cut(',') else return
    if not is_plain(id) or not is_plain(name, is_id: false) or records.may_end_header(name) {
      return
    }

    out.add_seafarer(id, name)
    position = Position { at: position.at + size + 1, lines: position.lines + 1 }
  }
}

const ordinary = ascii_set_where(c => c is ' '..='~' and c != ',' and c != '"')

// Tells whether a cell is a valid label just as it's written. A kind counts as an id.
inline fn is_plain(cell: [u8], is_id: Bool = true) -> Bool {
  if cell.is_empty() or cell[0] == ' ' or cell[cell.size - 1] == ' ' { return false }
  cell.skip(0, ordinary) == cell.size or is_plain_unicode(cell, is_id)
}

fn is_plain_unicode(cell: [u8], is_id: Bool) -> Bool {
  text = cell.utf8() else return false
  for char in text.chars {
    if char == ',' or char == '"' or not labels.may_have(char) { return false }
  }

  not (is_id and labels.has_invisible_end(text))
}
