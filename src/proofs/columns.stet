// Why a list of numbers reads back as it was written.
part of columns

// A load takes 8 bytes, but the number depends only on its own.
proof fn later_bytes_are_ignored(a: [u8], b: [u8], width: Int, at: Int, end: Int) {
  require 0 <= width <= 8, 0 <= at, at * width + width <= end, end + 8 <= a.size, end + 8 <= b.size
  require every i in 0..end { a[i] == b[i] }
  claim number_in(a, width, at) == number_in(b, width, at)

  same_low_bytes(a, b, Width(width), at * width)
}

proof fn same_low_bytes(a: [u8], b: [u8], width: Width, start: Int) {
  require 0 <= start, start + 8 <= a.size, start + 8 <= b.size
  require every i in start..start + width { a[i] == b[i] }
  claim a.load_le64(start) & mask_for(width) == b.load_le64(start) & mask_for(width)
}

pub proof fn more_may_follow(bytes: [u8], longer: [u8]) {
  require is_list(bytes), bytes.is_prefix_of(longer)
  claim is_list(longer) and end_of(longer) == end_of(bytes) and list_in(longer) == list_in(bytes)
}
