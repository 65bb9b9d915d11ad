// Writes a table as the CSV that `add` reads.
import csv
import io
import ./database { Database, unknown_holder }
import ./records { Sheet }
import ./spans { date_of }

pub fn write_sheet(database: Database, sheet: Sheet, add: fn([u8]) fails io.Error) {
  var out = csv.Writer.for_programs(',', line_ending: :lf)
  add("{sheet.header}\n")
  each_row(database, sheet, cells => {
    out.write_row(cells)
    add(out.take_text())
  })
}

fn each_row(database: Database, sheet: Sheet, visit: fn([Text]) fails io.Error) {
  match sheet {
    :seafarers => database.schema.seafarers.each_row(database.file, (_, seafarer) => {
      visit([seafarer.id, seafarer.name])
    })
    :certificates => each_certificate(database, visit)
    :berths => database.schema.berths.each_row(database.file, (berth, voyage) => {
      visit([berth, "{date_of(voyage.from)}", "{date_of(voyage.until)}"])
    })
    :requirements =>
      database.schema.requirements.each_row(database.file, (berth, kind) => visit([berth, kind]))
    :substitutes =>
      database.schema.substitutes.each_row(database.file, (kind, other) => visit([kind, other]))
  }
}

fn each_certificate(database: Database, visit: fn([Text]) fails io.Error) {
  roster = database.roster()
  for kind in database.schema.certificates.keys().sorted() {
    database.schema.certificates[kind].each_row(database.file, (number, valid) => {
      holder = roster.get(number) else fail unknown_holder()
      until = if valid.until == spans.last_day { "" } else { "{date_of(valid.until)}" }
      visit([holder.id, kind, "{date_of(valid.from)}", until])
    })
  }
}
