// Reads the CSV files that are added to a database or removed from it. A file's header says which
// table it's for.
import csv
import system
import ./batches { Batch, Collector }
import ./labels
import ./quick_rows { Position }
import ./refusals { Refused }
import ./spans { Day, Span }

pub table Sheet | header: Str {
  seafarers     | "seafarer,name"
  certificates  | "seafarer,certificate,valid_from,valid_until"
  berths        | "berth,first_day,last_day"
  requirements  | "berth,certificate"
  substitutes   | "certificate,substitute"
  signons       | "seafarer,berth"
}

// What a file's rows are read for.
pub type Purpose = add | remove

// Some lines of a file. If one of them has a problem, `lines` counts up to that one.
pub data Parsed { batch: Batch = Batch {}, lines: Size = 0, problem: Text? = none }

// Parses whole lines that come after the header. Only a file's last line may have no ending. Tests
// turn `is_quick` off, to compare the two.
pub fn parse(sheet: Sheet, text: [u8], purpose: Purpose, is_quick: Bool = true) -> Parsed {
  var parser = Parser.new(), quick = quick_rows.Reader.new()
  var out = Collector {}, position = Position {}
  _ = parser.rows.add_line(sheet.header)  // Only a file's first line may have a byte-order mark.
  loop {
    if is_quick and sheet is :certificates {
      quick.read_certificates(text, edit position, edit out)
    }

    if is_quick and sheet is :seafarers { quick_rows.read_seafarers(text, edit position, edit out) }
    if position.at >= text.size { return Parsed { batch: out.finish(), lines: position.lines } }

    (ended, rest) = text[position.at..].cut('\n')
    line = if rest is none { ended } else { ended.strip_suffix("\r") else ended }
    position = Position { at: text.size - (rest?.size else 0), lines: position.lines + 1 }
    {
      if parser.read_row(line) {
        add_row(edit out, sheet, parser.rows.row, purpose, is_ended: rest is not none)
      }
    } catch Refused(e) {
      return Parsed { lines: position.lines, problem: e.reason }
    }
  }
}

// Reads any line of CSV.
pub type Parser { rows: csv.LineReader }

pub fn Parser.new() -> Parser {
  var rows = csv.line_reader(',')
  rows.max_row_bytes = system.no_limit
  Parser { rows }
}

// Returns none if the line is blank.
pub fn Parser.read_header(edit self, line: [u8]) -> Sheet? {
  if not @read_row(line) { return none }
  sheet_with_header(@rows.row) else {
    known = Sheet.all.map(sheet => "`{sheet.header}`").join(", ")
    fail Refused { reason: "the header has to be one of {known}" }
  }
}

// Returns false if the line is blank.
fn Parser.read_row(edit self, line: [u8]) -> Bool {
  var outcome = @rows.add_line(line)
  if @rows.is_mid_row() { outcome = @rows.end() }  // No cell may have a line break.
  match outcome {
    :need_input => false
    :invalid(kind) => fail Refused { reason: "{kind.message()}" }
    :row => true
  }
}

// A byte-order mark is still there if the header isn't on the first line.
fn sheet_with_header(cells: [Text]) -> Sheet? {
  header = cells.map(cell => cell.trim_prefix("\u{feff}").trim().lower_ascii()).join(",")
  Sheet.all.first_where(sheet => sheet.header == header)
}

const last_columns: List<Text> =
  Sheet.all.map(sheet => Text(sheet.header.cut_last(',').1 else panic("it has two columns")))

// A quick test of a line's last cell, which every header passes.
pub inline fn may_end_header(cell: [u8]) -> Bool {
  last_columns.any(column => cell.equals_no_case_ascii(column))
}

fn add_row(edit out: Collector, sheet: Sheet, cells: [Text], purpose: Purpose, is_ended: Bool) {
  // If files were joined, the rows that follow may be for another table.
  if cells.last() is some(last)
      and may_end_header(last.trim())
      and sheet_with_header(cells) is not none {
    fail Refused { reason: "this is another header, so it has to start a file of its own" }
  }

  match (sheet, cells) {
    (:seafarers, [id, name]) =>
      out.add_seafarer(identifier(id, "seafarer", purpose), label(name, "name"))
    (:certificates, [id, kind, from, until]) => {
      last = expiry(until, is_ended)
      valid = span(day(from, "valid_from"), last)
      out.add_certificate(
        identifier(id, "seafarer", purpose),
        identifier(kind, "certificate", purpose),
        valid,
      )
    }
    (:berths, [id, first, last]) => out.others.berths.push(
      (identifier(id, "berth", purpose), span(day(first, "first_day"), day(last, "last_day")))
    )
    (:requirements, [id, kind]) => out.others.requirements.push(
      (identifier(id, "berth", purpose), identifier(kind, "certificate", purpose))
    )
    (:substitutes, [kind, other]) => out.others.substitutes.push(
      (identifier(kind, "certificate", purpose), identifier(other, "substitute", purpose))
    )
    (:signons, [id, berth]) => out.others.signons.push(
      (identifier(id, "seafarer", purpose), identifier(berth, "berth", purpose))
    )
    else => fail Refused { reason: "expected a cell for each of {sheet.header}" }
  }
}

fn label(cell: Str, column: Str) -> Str {
  from cell

  text = cell.trim()
  if text.is_empty() { fail Refused { reason: "{column} is blank" } }
  for char in text.chars {
    if not labels.may_have(char) { fail Refused { reason: "{column} has a control character" } }
  }

  text
}

// Reads a seafarer's id, a berth's or a certificate's name. Earlier releases saved them with
// invisible spaces, so those may still be removed.
fn identifier(cell: Str, column: Str, purpose: Purpose) -> Str {
  from cell

  text = label(cell, column)
  if purpose is :add and labels.has_invisible_end(text) {
    fail Refused { reason: "{column} begins or ends with an invisible space" }
  }

  text
}

// A blank never expires, but it's also what's left of a date if the file is cut off before it.
fn expiry(cell: Str, is_line_ended: Bool) -> Day {
  if not cell.trim().is_empty() { return day(cell, "valid_until") }
  if is_line_ended { return spans.last_day }
  fail Refused {
    reason: "the file may be cut off after this line's last comma; "
      + "if the certificate really never expires, end the line",
  }
}

fn day(cell: Str, column: Str) -> Day {
  spans.parse_day(cell.trim()) else fail Refused { reason: "{column} isn't a date like 2027-03-31" }
}

fn span(from: Day, until: Day) -> Span {
  if until < from { fail Refused { reason: "it ends before it starts" } }
  Span { from, until }
}
