// Reads the CSV files that are added to a database or removed from it. A file's header says which
// table it's for.
import csv
import system
import ./schema { Seafarer }
import ./spans { Day, Span }

pub table Sheet | header: Str {
  seafarers     | "seafarer,name"
  certificates  | "seafarer,certificate,valid_from,valid_until"
  berths        | "berth,first_day,last_day"
  requirements  | "berth,certificate"
  substitutes   | "certificate,substitute"
}

// The input breaks a rule, so nothing is done.
pub data Refused { reason: Text }

// `holder` is a position in the batch's `holders`.
pub data Certificate { holder: Size, valid: Span }

// The rows of any number of files. Certificates are most of them, so they're kept compactly.
pub data Batch {
  seafarers: List<(Text, Seafarer)> = [],
  holders: Map<Text, Size> = Map(),
  certificates: Map<Text, List<Certificate>> = Map(),
  berths: List<(Text, Span)> = [],
  requirements: List<(Text, Text)> = [],
  substitutes: List<(Text, Text)> = [],
}

// Reads one file, a line at a time.
pub type Parser { rows: csv.LineReader, sheet: Sheet? = none, pub readonly line: Int = 0 }

pub fn Parser.new() -> Parser {
  var rows = csv.line_reader(',')
  rows.max_row_bytes = system.no_limit
  Parser { rows }
}

pub fn Parser.add_line(edit self, line: [u8], edit batch: Batch) {
  @line += 1
  var outcome = @rows.add_line(line)
  if @rows.is_mid_row() { outcome = @rows.end() }  // No cell may have a line break.
  match outcome {
    :need_input => {}
    :invalid(kind) => fail Refused { reason: "{kind.message()}" }
    :row => if @sheet is some(sheet) {
      batch.add_row(sheet, @rows.row)
    } else {
      @sheet = sheet_with_header(@rows.row)
    }
  }
}

pub fn Parser.finish(self) {
  if @sheet is none { fail Refused { reason: "there's no header" } }
}

fn sheet_with_header(cells: [Text]) -> Sheet {
  header = cells.map(cell => cell.trim().lower_ascii()).join(",")
  Sheet.all.first_where(sheet => sheet.header == header) else {
    known = Sheet.all.map(sheet => "`{sheet.header}`").join(", ")
    fail Refused { reason: "the header has to be one of {known}" }
  }
}

fn Batch.add_row(edit self, sheet: Sheet, cells: [Text]) {
  match (sheet, cells) {
    (:seafarers, [id, name]) => {
      seafarer = Seafarer { id: label(id, "seafarer"), name: label(name, "name") }
      @seafarers.push((seafarer.id, seafarer))
    }
    (:certificates, [id, kind, from, until]) => {
      last = if until.trim().is_empty() { spans.last_day } else { day(until, "valid_until") }
      valid = span(day(from, "valid_from"), last)
      holder = @holders.get_or_insert(label(id, "seafarer"), @holders.size)
      @certificates.get_or_insert(label(kind, "certificate"), [])
        .push(Certificate { holder, valid })
    }
    (:berths, [id, first, last]) =>
      @berths.push((label(id, "berth"), span(day(first, "first_day"), day(last, "last_day"))))
    (:requirements, [id, kind]) =>
      @requirements.push((label(id, "berth"), label(kind, "certificate")))
    (:substitutes, [kind, other]) =>
      @substitutes.push((label(kind, "certificate"), label(other, "substitute")))
    else => fail Refused { reason: "expected a cell for each of {sheet.header}" }
  }
}

// Reports print labels as they are, so none may start a line or move the cursor.
fn label(cell: Str, column: Str) -> Str {
  from cell

  text = cell.trim()
  if text.is_empty() { fail Refused { reason: "{column} is blank" } }
  for char in text.chars {
    if char == '\t' or char == '\n' or char.is_unsafe_to_print() {
      fail Refused { reason: "{column} has a control character" }
    }
  }

  text
}

fn day(cell: Str, column: Str) -> Day {
  spans.parse_day(cell.trim()) else fail Refused { reason: "{column} isn't a date like 2027-03-31" }
}

fn span(from: Day, until: Day) -> Span {
  if until < from { fail Refused { reason: "it ends before it starts" } }
  Span { from, until }
}
