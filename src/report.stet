// Writes the answer for a berth.
import io
import ./executor { Answer, Gap }

pub fn write_text(answer: Answer, add: fn([u8]) fails io.Error) {
  qualified = answer.matches.count(found => found.gaps.is_empty())
  short = answer.matches.size - qualified
  add("{answer.berth.id}, {answer.berth.voyage}: {qualified} qualified")
  add(if short == 0 { "\n" } else { ", {short} short\n" })
  for found in answer.matches {
    if found.gaps.is_empty() {
      add("  qualified  {found.seafarer.id} {found.seafarer.name}\n")
    } else {
      add("  missing {found.gaps.size}  {found.seafarer.id} {found.seafarer.name}\n")
      for gap in found.gaps { add("               {gap.kind}: {describe(gap)}\n") }
    }
  }
}

fn describe(gap: Gap) -> Text {
  if not gap.is_held { return "not held" }
  "not valid {gap.lapses.map(lapse => "{lapse}").join(", ")}"
}
