// Writes the answer for a berth.
import csv
import io
import ./executor { Answer, Gap }
import ./spans { date_of }

pub const csv_header = "berth,seafarer,name,missing,certificate,first_day,last_day\n"

pub fn write_text(answer: Answer, add: fn([u8]) fails io.Error) {
  qualified = answer.matches.count(found => found.gaps.is_empty())
  short = answer.matches.size - qualified
  add("{answer.berth.id}, {answer.berth.voyage}: {qualified} qualified")
  add(if short == 0 { "\n" } else { ", {short} short\n" })
  for found in answer.matches {
    if found.gaps.is_empty() {
      add("  qualified  {found.seafarer.id} {found.seafarer.name}\n")
    } else {
      add("  missing {found.gaps.size}  {found.seafarer.id} {found.seafarer.name}\n")
      for gap in found.gaps { add("               {gap.kind}: {describe(gap)}\n") }
    }
  }
}

fn describe(gap: Gap) -> Text {
  if not gap.is_held { return "not held" }
  "not valid {gap.lapses.map(lapse => "{lapse}").join(", ")}"
}

// Writes a row for each qualified person, and one for each stretch of days that another lacks.
pub fn write_csv(answer: Answer, add: fn([u8]) fails io.Error) {
  var out = csv.Writer.for_programs(',', line_ending: :lf)
  for found in answer.matches {
    person = [answer.berth.id, found.seafarer.id, found.seafarer.name, "{found.gaps.size}"]
    if found.gaps.is_empty() { out.write_row(person + ["", "", ""]) }
    for gap in found.gaps {
      for lapse in gap.lapses {
        out.write_row(person + [gap.kind, "{date_of(lapse.from)}", "{date_of(lapse.until)}"])
      }
    }

    add(out.take_text())
  }
}

pub fn explanation(answer: Answer) -> Text {
  method = answer.plan.method else return "{answer.berth.id}: everyone is listed"
  order = answer.plan.needs.map(need => "{need.kind} ({need.holders})").join(", ")
  "{answer.berth.id}: {method.name} read {answer.pages_read.with_noun("page", "pages")}: {order}"
}
