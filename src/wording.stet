// How the lines about a berth's people and their gaps read, as text and as CSV. A requirement is
// known here by its position among the berth's, in order of name.
import ./dates
import ./executor { Berth }
import ./labels { Labels, Phrase }
import ./listing { Format }
import ./rows { Row }
import ./spans { Span, date_of }

// What a berth's lines have in common.
pub data Wording {
  format: Format,
  voyage: Span,
  berth: List<u8>,   // The berth's id, as a cell of CSV.
  not_held: Labels,  // For each requirement, the line of someone who doesn't hold it at all.
  lapsed: Labels,    // For each requirement, the start of a line about days that aren't covered.
}

pub fn Wording.new(about: Berth, format: Format) -> Wording {
  voyage = about.voyage
  var berth = List<u8>(), not_held = Labels.new(), lapsed = Labels.new()
  listing.add_cell(edit berth, about.id)
  for kind in about.kinds {
    match format {
      :text => {
        not_held.push("               {kind}: not held\n")
        lapsed.push("               {kind}: not valid ")
      }
      :csv => {
        var cell = List<u8>()
        listing.add_cell(edit cell, kind)
        not_held.push(concat([cell, ",{date_of(voyage.from)},{date_of(voyage.until)}\n"]))
        lapsed.push(concat([cell, ","]))
      }
    }
  }

  lapsed.pad()
  Wording { format, voyage, berth, not_held, lapsed }
}

// Returns what comes before and after a person's id and name.
pub fn Wording.around_person(self, misses: Size) -> (Phrase, Phrase) {
  match @format {
    :text =>
      (Phrase(if misses == 0 { "  qualified  " } else { "  missing {misses}  " }), Phrase("\n"))
    :csv =>
      (Phrase(concat([@berth, ","])), Phrase(if misses == 0 { ",0,,,\n" } else { ",{misses}," }))
  }
}

// Words the lapses of one person in one requirement. Text has them on one line, and CSV on one
// each. The caller writes the person before the first line, and `add_person` before any other.
pub inline fn Wording.add_lapses(
  self,
  edit out: List<u8>,
  requirement: Size,
  lapses: [Row],
  add_person: fn(edit List<u8>),
) {
  match @format {
    :text => {
      @lapsed.add_to(edit out, requirement)
      for n, lapse in lapses {
        if n > 0 { out.extend(", ") }
        add_days_as_text(edit out, lapse)
      }

      out.push('\n')
    }
    :csv => for n, lapse in lapses {
      if n > 0 { add_person(edit out) }
      @lapsed.add_to(edit out, requirement)
      dates.add(edit out, rows.from(lapse))
      out.push(',')
      dates.add(edit out, rows.until(lapse))
      out.push('\n')
    }
  }
}

inline fn add_days_as_text(edit out: List<u8>, lapse: Row) {
  dates.add(edit out, rows.from(lapse))
  if rows.from(lapse) == rows.until(lapse) { return }
  out.extend(" to ")
  dates.add(edit out, rows.until(lapse))
}
