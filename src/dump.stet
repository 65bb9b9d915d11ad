// Writes a table as the CSV that `add` reads. Seafarers are in the order that they were added.
import io
import ./database { Database }
import ./dates
import ./listing { add_cell }
import ./records { Sheet }
import ./rows
import ./spans { date_of }

pub fn write_sheet(database: Database, sheet: Sheet, add: fn([u8]) fails io.Error) {
  add("{sheet.header}\n")
  (schema, file) = (database.schema, database.file)
  match sheet {
    :seafarers => write_seafarers(database, add)
    :certificates => write_certificates(database, add)
    :berths => schema.berths.each_row(file, (berth, voyage) => {
      add(row_of([berth, "{date_of(voyage.from)}", "{date_of(voyage.until)}"]))
    })
    :requirements => schema.requirements.each_row(file, (berth, kind) => add(row_of([berth, kind])))
    :substitutes => schema.substitutes.each_row(file, (kind, other) => add(row_of([kind, other])))
    :signons => schema.signons.each_row(file, (id, signon) => add(row_of([id, signon.berth])))
  }
}

fn row_of(cells: [Text]) -> List<u8> {
  var line = List<u8>()
  for at, cell in cells {
    add_cell(edit line, cell)
    line.push(if at + 1 < cells.size { ',' } else { '\n' })
  }

  line
}

fn write_seafarers(database: Database, add: fn([u8]) fails io.Error) {
  rosters = database.schema.shards.map(shard => shard.read_roster(database.file))
  var people = List<(Size, Size)>(), line = List<u8>()
  for shard, roster in rosters {
    for slot in 0..roster.count() { people.push((shard, slot)) }
  }

  people.sort_by_int(((shard, slot)) => rosters[shard].joined[slot])
  for (shard, slot) in people {
    line.clear()
    add_cell(edit line, rosters[shard].ids.at(slot))
    line.push(',')
    add_cell(edit line, rosters[shard].names.at(slot))
    line.push('\n')
    add(line)
  }
}

fn write_certificates(database: Database, add: fn([u8]) fails io.Error) {
  rosters = database.schema.shards.map(shard => shard.read_roster(database.file))
  added = database.schema.shards.map(shard => shard.read_recent(database.file))
  var held = List<(Size, rows.Row)>(), line = List<u8>()
  for name in database.schema.kinds.keys().sorted() {
    held.clear()
    for at, shard in database.schema.shards {
      for row in shard.read_certificates(database.file, database.schema.kinds[name], added[at]) {
        held.push((at, row))
      }
    }

    held.sort_by_int(((shard, row)) => rosters[shard].joined[rows.key(row)])
    for (shard, row) in held {
      line.clear()
      add_cell(edit line, rosters[shard].ids.at(rows.key(row)))
      line.push(',')
      add_cell(edit line, name)
      line.push(',')
      dates.add(edit line, rows.from(row))
      line.push(',')
      if rows.span(row).until != spans.last_day { dates.add(edit line, rows.until(row)) }
      line.push('\n')
      add(line)
    }
  }
}
