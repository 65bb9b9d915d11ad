import sim
import system { FakeDisk, FakeStdin }
import ./labels
import ./rows
import ./spans { Span }
import ./refusals { Refused }

with Fs, Disk, FileInfo, FileControl = FakeDisk.new(), Stdin = FakeStdin.new("")

data Contents { seafarers: List<(Text, Text)> = [], certificates: List<(Text, Text, Span)> = [] }

fn contents_of(batch: Batch) -> Contents {
  var found = Contents {}
  for run in batch.seafarers {
    for at in 0..run.ids().count {
      found.seafarers.push((labels.text(run.ids().at(at)), labels.text(run.names().all().at(at))))
    }
  }

  for run in batch.certificates {
    (starts, held) = run.certificates()
    for at in 0..run.ids().count {
      id = labels.text(run.ids().at(at))
      for n in starts.at(at)..starts.at(at + 1) {
        found.certificates.push((id, run.kinds[held.key_at(n)], rows.span(held.at(n))))
      }
    }
  }

  Contents { seafarers: found.seafarers.sorted(), certificates: found.certificates.sorted() }
}

fn parse(text: [u8], piece_bytes: PieceBytes = 1000) -> Contents {
  Fs.files["file"] = copy text
  contents_of(read("file", "file", :add, piece_bytes))
}

fn refusal(text: Str) -> Text {
  _ = parse(text) catch Refused(e) { return e.reason.cut(' ').1 else "" }
  "accepted"
}

test "cells are unquoted and trimmed, and blank lines are skipped" {
  contents = parse("\u{feff}Seafarer, Name\n\n S1 ,\"Peña, José\"\n")
  expect contents.seafarers == [("S1", "Peña, José")]
}

test "a certificate with no last day never expires" {
  contents = parse("seafarer,certificate,valid_from,valid_until\nS1,BT,1970-01-02,\n")
  expect contents.certificates == [("S1", "BT", Span { from: 1, until: spans.last_day })]
}

test refusal {
  ""                                         => "there's no header"
  "berth,certificate"                        => "accepted"
  "berth,certificate\nB1"                    => "expected a cell for each of berth,certificate"
  "berth,certificate\nB1, "                  => "certificate is blank"
  "berth,certificate\n\"B\n1\",BT"           => "a quote isn't closed"
  "certificate,substitute\nA,B\u{1b}[2J"     => "substitute has a control character"
  "berth,first_day,last_day\nB1,2027-01-01," => "last_day isn't a date like 2027-03-31"
  "berth,first_day,last_day\nB1,2027-02-29,2027-03-01" => "first_day isn't a date like 2027-03-31"
  "berth,first_day,last_day\nB1,2027-01-02,2027-01-01" => "it ends before it starts"
}

test "an unknown header is refused" {
  expect refusal("id,name").starts_with("the header has to be one of `seafarer,name`, ")
}

const good_labels: List<Text> = [
  "S1",
  "S10",
  "S2",
  "A B",
  "Peña",
  "SEAFARERS-BOOK",
  "SEAFARERS-1-BOOK-OF-OLD",
  "SEAFARERS-2-BOOK-OF-OLD",
  "L".repeat(31),
  "L".repeat(300),
  " S1",
  "S1\t",
  `"S1"`,
  `"A, B"`,
  "\u{feff}S1",
]

const bad_cells: List<Text> = [
  "",
  " ",
  "A\tB",
  "A\u{7f}",
  "A\u{85}",
  "A\u{202e}",
  "A\rB",
  "A\nB",
  `A"B`,
  "A,B",
  "2027-02-29",
  "1999-01-01",
  "2027-01-011",
  "2027-1-01",
]

// Most lines are valid, so that the quick reader has lines before and after the odd ones.
fn any_line(sheet: Sheet, has_mistakes: Bool) -> Text {
  var cells = List.filled_by(2, _ => good_labels[Sim.below(sim.one_of([3, good_labels.size]))])
  if sheet is :certificates {
    cells.push(sim.one_of(["2027-01-01", "2027-01-01", "2024-02-29", " 0000-01-01"]))
    cells.push(sim.one_of(["2027-01-01", "2031-12-31", "9999-12-31", "", " "]))
  }

  if has_mistakes and Sim.below(10) == 0 { cells[Sim.below(cells.size)] = sim.one_of(bad_cells) }
  cells.join(",") + sim.one_of(["\n", "\n", "\n", "\r\n", "\n\n"])
}

test "a file that's read quickly, in pieces, has what the plain parser finds" (
  is_roster: Bool,
  has_mistakes: Bool,
  piece_bytes: u16,
  trimmed: u8,
) {
  purpose = each(Purpose.all)
  sheet: Sheet = if is_roster { :seafarers } else { :certificates }
  var body = concat([List.filled_by(30, _ => any_line(sheet, has_mistakes)).join("")])
  body.truncate(body.size - trimmed % 3)
  plain = records.parse(sheet, body, purpose, is_quick: false)
  text = concat(["\n{sheet.header}\n", body])
  Stdin.input = text
  Fs.files["file"] = text
  paths: List<Path?> = ["file", none]
  for path in paths {
    found = read(path, "f", purpose, 1 + piece_bytes % 900) catch Refused(e) {
      expect e.reason == "f:{plain.lines + 2}: {plain.problem else "nothing"}"
      continue
    }

    expect plain.problem is none and contents_of(found) == contents_of(plain.batch)
  }
}

test "the quick reader takes no line that the plain one refuses" {
  row = "S1,BT,2027-01-01,2027-12-31\n"
  for at in 0..row.size {
    for byte in [u8(0), '\n', '\r', ' ', '"', ',', '9', 0x7f, 0xc3] {
      var text = concat([row.repeat(8)])
      text[row.size + at] = byte
      quick = records.parse(:certificates, text, :add)
      plain = records.parse(:certificates, text, :add, is_quick: false)
      expect (quick.lines, quick.problem) == (plain.lines, plain.problem)
      expect contents_of(quick.batch) == contents_of(plain.batch)
    }
  }
}

const sample_rows: List<Text> = [
  "S1,Ana\n",
  "S1,BT,2027-01-01,\n",
  "B1,2027-01-01,2027-01-09\n",
  "B1,BT\n",
  "BT,AT\n",
  "S1,B1\n",
]

// Returns a file of some rows, with its header in any of the ways that it may be written.
fn any_file(sheet: Sheet, row_count: Size) -> Text {
  cells = sheet.header.split(',').map(cell => {
    sim.one_of([Text(cell), Text(cell), cell.upper_ascii(), " {cell}\t", "\"{cell}\""])
  })

  header = sim.one_of(["", "\u{feff}"]) + cells.join(",") + sim.one_of(["\n", "\r\n"])
  header + sample_rows[Int(sheet)].repeat(row_count)
}

test "no line that could start a file is taken for a row of another" (
  first: Sheet,
  second: Sheet,
  row_count: u8,
  piece_bytes: u16,
) {
  (start, rest) = (any_file(first, row_count), any_file(second, 10))
  for file in [start, rest] { expect refusal(file) == "accepted" }
  Stdin.input = concat([start, rest])
  Fs.files["file"] = concat([start, rest])
  paths: List<Path?> = ["file", none]
  for path in paths {
    _ = read(path, "f", :add, 1 + piece_bytes % 900) catch Refused(e) {
      expect e.reason.starts_with("f:{Int(row_count) + 2}: ")
      continue
    }

    panic("the joined files were accepted")
  }
}

// Returns a valid line, with its dates in any of the ways that they may be written.
fn any_certificate(number: Size) -> Text {
  dates = ["2020-01-01", sim.one_of(["2024-12-31", "2024-12-31", ""])].map(date => {
    sim.one_of([Text(date), Text(date), " {date}\t", "\"{date}\"", "\" {date} \""])
  })

  "S{number},ABLE-DECK,{dates.join(",")}" + sim.one_of(["\n", "\n", "\r\n", "\n\n"])
}

test "wherever certificates are cut off, they're refused or are some of the whole file's" (
  is_piped: Bool,
  piece_bytes: u16,
) {
  header = "{Sheet.certificates.header}\n"
  text = header + List.filled_by(6, n => any_certificate(n)).join("")
  whole = parse(text).certificates
  path: Path? = if is_piped { none } else { "file" }
  for size in header.size..=text.size {
    cut = text[..size]
    Stdin.input = concat([cut])
    Fs.files["file"] = concat([cut])
    found = contents_of(read(path, "f", :add, 1 + piece_bytes % 300)) catch Refused(e) {
      expect e.reason.starts_with("f:{cut.count("\n") + 1}: ")
      expect not ["\n", ",2024-12-31", "2024-12-31\t", `2024-12-31"`].any(end => cut.ends_with(end))
      continue
    }

    expect found.certificates == whole.first_items(cut.count("ABLE-DECK"))
  }
}

const invisible: List<Text> = ["\u{a0}", "\u{2007}", "\u{202f}", "\u{200b}", "\u{feff}"]

type Place = start | inside | end | alone

// Returns a sample row with a space put in one of its cells, which is written in any way.
fn row_with(sheet: Sheet, column: Size, space: Str, place: Place) -> Text {
  var cells = sample_rows[Int(sheet)].trim().split(',').map(cell => Text(cell))
  cell = match place {
    :start => "{space}{cells[column]}"
    :inside => "{cells[column]}{space}ñ"
    :end => "{cells[column]}{space}"
    :alone => Text(space)
  }

  cells[column] = sim.one_of([cell, cell, " {cell}\t", "\"{cell}\"", "\" {cell} \""])
  cells.join(",") + "\n"
}

table Label   | sheet: Sheet  | column: Size {
  seafarer    | :seafarers    | 0
  name        | :seafarers    | 1
  holder      | :certificates | 0
  held        | :certificates | 1
  berth       | :berths       | 0
  requiring   | :requirements | 0
  required    | :requirements | 1
  substituted | :substitutes  | 0
  substitute  | :substitutes  | 1
  signed_on   | :signons      | 0
  filled      | :signons      | 1
}

test "nothing that's matched by name is added with an invisible space at either end" (
  rows_before: u8,
  piece_bytes: u16,
) {
  purpose = each(Purpose.all)
  (space, path) = (sim.one_of(invisible), sim.one_of<Path?>(["file", none]))
  for label in Label.all {
    for place in Place.all {
      (sheet, sample) = (label.sheet, sample_rows[Int(label.sheet)])
      before = rows_before % 20
      row = row_with(sheet, label.column, space, place)
      Stdin.input = concat([any_file(sheet, before), row, sample.repeat(10)])
      Fs.files["file"] = Stdin.input
      is_allowed = label is :name or place is :inside or purpose is :remove
      _ = read(path, "f", purpose, 1 + piece_bytes % 900) catch Refused(e) {
        column = sheet.header.split(',').list()[label.column]
        expect e.reason == "f:{before + 2}: {column} begins or ends with an invisible space"
        expect not is_allowed
        continue
      }

      expect is_allowed
    }
  }
}
