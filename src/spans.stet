// Stretches of days: when a certificate is valid, and when a voyage runs.
import bytes { Bytes }
import time
import ./tables { Column }

// A count of days from 1970-01-01, in the years 0 to 9999.
pub type Day = i32 where -719_528 <= it <= 2_932_896

// The day on which a certificate with no expiry ends: 9999-12-31.
pub const last_day: Day = 2_932_896

// Both `from` and `until` are included.
pub data Span { from: Day, until: Day } where from <= until

pub Span is Ordered
pub Span is Bytes
pub Span is Column

pub fn parse_day(text: Str) -> Day? { Day((try time.Date.parse(text)).day_number()) }

pub fn date_of(day: Day) -> time.Date { time.Date.from_day_number(day) }

pub Span is Shown {
  fn text(self) -> Text {
    if @from == @until { "{date_of(@from)}" } else { "{date_of(@from)} to {date_of(@until)}" }
  }
}

pub fn Span.contains(self, other: Span) -> Bool { (@from <= other.from) & (other.until <= @until) }

pub fn Span.overlaps(self, other: Span) -> Bool {
  claim result == share_a_day(self, other)

  spec first = max(@from, other.from)
  prove if @from <= other.until and other.from <= @until { is_in_both(self, other, first) }
  @from <= other.until and other.from <= @until
}

pub spec fn share_a_day(first: Span, second: Span) -> Bool {
  any day: Int { is_in_both(first, second, day) }
}

spec fn is_in_both(first: Span, second: Span, day: Int) -> Bool {
  first.from <= day <= first.until and second.from <= day <= second.until
}

pub spec fn has_day(spans: [Span], day: Int) -> Bool {
  any span in spans { span.from <= day <= span.until }
}

// The spans are in order, with at least one free day between any two.
pub spec fn are_apart(spans: [Span]) -> Bool {
  every j in 0..spans.size {
    every i in 0..j { spans[i].until + 1 < spans[j].from }
  }
}
