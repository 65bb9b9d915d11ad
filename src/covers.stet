// Keeps the index that queries read. For each kind of certificate it has each holder's unbroken
// runs of cover, with substitutes, duplicates and renewals already joined. So a voyage fits in at
// most one of a person's runs, and the index has exactly one key for each holder.
import ./database { Database }
import ./spans { Span }
import ./tables { Table }

// What a change did that the index depends on.
pub data Touched {
  holders: Map<Text, List<u32>> = Map(),  // Whose certificates of each kind changed.
  relisted: Set<Text> = Set(),            // The kinds whose substitutes changed.
}

pub fn refresh(edit database: Database, touched: Touched) {
  var stale = copy touched.holders
  database.schema.substitutes.each_row(database.file, (kind, substitute) => {
    if touched.holders.get(substitute) is some(numbers) {
      stale.get_or_insert(kind, []).extend(numbers)
    }
  })

  for kind in touched.relisted {
    _ = database.schema.covers.swap_remove(kind)
    stale[kind] = holders_of(database, kind)
  }

  for kind, edit numbers in stale {
    numbers.sort_by_int(number => number)
    numbers.dedup()
    runs = runs_of(database, kind, numbers)
    edit index = database.schema.covers.get_or_insert(kind, Table.new())
    var next = 0
    index.update(edit database.file, numbers, (at, edit values) => {
      values.clear()
      while runs.get(next) is some((number, run)) and number == numbers[at] {
        values.push(run)
        next += 1
      }
    })
  }

  database.schema.covers.retain((_, index) => index.row_count() > 0)
}

// Returns everyone who has this kind or a substitute for it, in order.
pub fn holders_of(database: Database, kind: Str) -> List<u32> {
  var numbers = List<u32>()
  for held in accepted_tables(database, kind) {
    held.each_row(database.file, (number, _) => numbers.push(number))
  }

  numbers.sort_by_int(number => number)
  numbers.dedup()
  numbers
}

// Works out the index's rows for these people from their certificates.
pub fn runs_of(database: Database, kind: Str, numbers: [u32]) -> List<(u32, Span)> {
  var certificates = List<(u32, Span)>()
  for held in accepted_tables(database, kind) {
    var reader = held.reader()
    reader.look_up(database.file, numbers, (at, values) => {
      for valid in values { certificates.push((numbers[at], valid)) }
    })
  }

  certificates.sort_by_int(row => row.0)
  var runs = List<(u32, Span)>()
  for own in certificates.chunks_by(row => row.0) {
    for run in spans.join(own.map(row => row.1)) { runs.push((own[0].0, run)) }
  }

  runs
}

// A substitute's own substitutes aren't accepted.
fn accepted_tables(database: Database, kind: Str) -> List<Table<u32, Span>> {
  var kinds: List<Text> = [kind], reader = database.schema.substitutes.reader()
  reader.look_up(database.file, [kind], (_, substitutes) => kinds.extend(substitutes))
  kinds.filter_map(accepted => copy database.schema.certificates.get(accepted))
}
