// Reads and writes dates by the million. The plain versions are `parse_day` and `date_of`, in
// spans.stet.
import ./rows { Offset }
import ./spans

// Each day of a year that starts in March, as "-MM-DD".
const month_and_day: List<u64> = List.filled_by(366, n => {
  "{spans.date_of(spans.Day(10_651 + n))}".bytes[4..].load_le64_padded()
})

const two_digits: List<u16> = List.filled_by(100, n => n.zero_pad(2).bytes.load_le16(0))

// Adds a date like 2027-03-31. Counting from a March, 400 years early, puts each leap day last.
pub inline fn add(edit out: List<u8>, day: Offset) {
  days = u32(day) + 146_097 - 60
  century = (4 * days + 3) / 146_097
  in_century = ((4 * days + 3) % 146_097) | 3
  in_year = in_century % 1461 / 4
  year = 100 * century + in_century / 1461 + u32(in_year >= 306) - 400
  var date = [u8(0); 12]
  date.store_le16(0, two_digits[year / 100])
  date.store_le16(2, two_digits[year % 100])
  date.store_le64(4, month_and_day[in_year])
  out.extend(date[..10])
}
