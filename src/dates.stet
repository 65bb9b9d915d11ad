// Reads and writes dates by the million. The plain versions are `parse_day` and `date_of`, in
// spans.stet.
import ./rows { Offset }
import ./spans

// Each day of a year that starts in March, as "-MM-DD".
const month_and_day: List<u64> = List.filled_by(366, n => {
  "{spans.date_of(spans.Day(10_651 + n))}".bytes[4..].load_le64_padded()
})

const two_digits: List<u16> = List.filled_by(100, n => n.zero_pad(2).bytes.load_le16(0))

// Adds a date like 2027-03-31. Counting from a March, 400 years early, puts each leap day last.
pub inline fn add(edit out: List<u8>, day: Offset) {
  days = u32(day) + 146_097 - 60
  century = (4 * days + 3) / 146_097
  in_century = ((4 * days + 3) % 146_097) | 3
  in_year = in_century % 1461 / 4
  year = 100 * century + in_century / 1461 + u32(in_year >= 306) - 400
  var date = [u8(0); 12]
  date.store_le16(0, two_digits[year / 100])
  date.store_le16(2, two_digits[year % 100])
  date.store_le64(4, month_and_day[in_year])
  out.extend(date[..10])
}

// Twice the offset of each year's first day, plus 1 for a leap year.
const year_starts: List<u32> = List.filled_by(10_000, year => {
  leap_days = (year + 3) / 4 - (year + 99) / 100 + (year + 399) / 400
  u32(2 * (365 * year + leap_days) + Int(year % 4 == 0 and (year % 100 != 0 or year % 400 == 0)))
})

// How many days of the year come before each month, and after the last. A leap year's are second.
const month_starts: [[u16; 13]; 2] = [
  [0, 31, 59, 90, 120, 151, 181, 212, 243, 273, 304, 334, 365],
  [0, 31, 60, 91, 121, 152, 182, 213, 244, 274, 305, 335, 366],
]

// Reads the ten bytes at `at` as a date. It checks and converts all of the digits at once.
pub inline fn read(text: [u8], at: Size) -> Offset? {
  require at + 10 <= text.size

  head = text.load_le64(at) ^ 0x2d30_302d_3030_3030  // That's "0000-00-", backward.
  tail = u64(text.load_le16(at + 8) ^ 0x3030)
  digits = (head & 0xffff_ffff) | ((head >> 8) & 0xffff_0000_0000) | (tail << 48)
  over_nine = (digits | (digits +% 0x7676_7676_7676_7676)) & 0x8080_8080_8080_8080
  if over_nine | (head & 0xff00_00ff_0000_0000) != 0 { return none }

  pairs = digits *% 10 +% (digits >> 8)
  year = year_starts[100 * Int(pairs & 0xff) + Int((pairs >> 16) & 0xff)]
  (month, day) = (Int((pairs >> 32) & 0xff), Int((pairs >> 48) & 0xff))
  if month < 1 or month > 12 or day < 1 { return none }
  in_year = Int(month_starts[year & 1][month - 1]) + day
  if in_year > month_starts[year & 1][month] { return none }
  Offset(Int(year / 2) + in_year - 1)
}
