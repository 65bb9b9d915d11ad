// Applies a batch of rows to the tables, and refuses one that would leave them inconsistent.
import ./page_file { PageFile }
import ./batches { Batch, Range }
import ./labels
import ./records { Refused }
import ./schema { Seafarer }
import ./spans { Span }
import ./covers { Touched }
import ./database { Database }
import ./tables { Column, Table }

pub fn apply(edit database: Database, removed: Batch, added: Batch) {
  var touched = Touched {}
  remove(edit database, removed, edit touched)
  add(edit database, added, edit touched)
  for (kind, _) in removed.substitutes + added.substitutes { touched.relisted.add(kind) }
  covers.refresh(edit database, touched)
}

// A row that's there already is left as it is. A seafarer or a berth that's there is updated.
fn add(edit database: Database, batch: Batch, edit touched: Touched) {
  add_seafarers(edit database, seafarers_of(batch))
  for kind, rows in numbered_certificates(database, batch) {
    touched.holders.get_or_insert(kind, []).append(rows.map(row => row.0))
    edit held = database.schema.certificates.get_or_insert(kind, Table.new())
    insert(edit held, edit database.file, rows)
  }

  put(edit database.schema.berths, edit database.file, one_each(batch.berths, "berth"))
  _ = database.voyages_of(keys_of(batch.requirements.sorted()))
  insert(edit database.schema.requirements, edit database.file, batch.requirements)
  insert(edit database.schema.substitutes, edit database.file, batch.substitutes)
}

// Every row has to be there, so that a mistyped one can't pass for a certificate that was revoked.
// A seafarer or a berth is found by its id, and takes its certificates or requirements with it.
fn remove(edit database: Database, batch: Batch, edit touched: Touched) {
  for kind, rows in numbered_certificates(database, batch) {
    touched.holders.get_or_insert(kind, []).append(rows.map(row => row.0))
    edit held = database.schema.certificates.get_or_insert(kind, Table.new())
    if delete(edit held, edit database.file, rows) is some((number, valid)) {
      holder = database.seafarers_at([number])[0]
      fail Refused { reason: "{holder.id} has no {kind} certificate for {valid}" }
    }
  }

  if delete(edit database.schema.requirements, edit database.file, batch.requirements)
      is some((berth, kind)) {
    fail Refused { reason: "{berth} doesn't require {kind}" }
  }

  if delete(edit database.schema.substitutes, edit database.file, batch.substitutes)
      is some((kind, other)) {
    fail Refused { reason: "{other} isn't a substitute for {kind}" }
  }

  remove_seafarers(edit database, keys_of(seafarers_of(batch).sorted()))
  remove_berths(edit database, keys_of(batch.berths.sorted()))
  database.schema.certificates.retain((_, held) => held.row_count() > 0)
}

fn remove_seafarers(edit database: Database, ids: [Text]) {
  numbers = database.numbers_of(ids).sorted()
  clear(edit database.schema.numbers, edit database.file, ids)
  clear(edit database.schema.seafarers, edit database.file, numbers)
  for _, edit held in database.schema.certificates { clear(edit held, edit database.file, numbers) }
  for _, edit index in database.schema.covers { clear(edit index, edit database.file, numbers) }
}

fn remove_berths(edit database: Database, berths: [Text]) {
  _ = database.voyages_of(berths)
  clear(edit database.schema.berths, edit database.file, berths)
  clear(edit database.schema.requirements, edit database.file, berths)
}

fn add_seafarers(edit database: Database, rows: [(Text, Seafarer)]) {
  seafarers = one_each(rows, "seafarer")
  var numbered = List<(u32, Seafarer)>(), next = database.schema.next_number
  database.schema.numbers.update(edit database.file, keys_of(seafarers), (at, edit number) => {
    if number.is_empty() {
      number.push(next)
      next = next.checked_add(1) else fail Refused { reason: "there are too many seafarers" }
    }

    numbered.push((number[0], seafarers[at].1))
  })

  database.schema.next_number = next
  numbered.sort_by_int(row => row.0)
  put(edit database.schema.seafarers, edit database.file, numbered)
}

fn seafarers_of(batch: Batch) -> List<(Text, Seafarer)> {
  var rows = List<(Text, Seafarer)>()
  batches.each_seafarer(batch.seafarers, Range {}, (id, name) => {
    rows.push((labels.text(id), Seafarer { id: labels.text(id), name: labels.text(name) }))
  })

  rows
}

// Returns each kind's certificates, by their holders' numbers.
fn numbered_certificates(database: Database, batch: Batch) -> Map<Text, List<(u32, Span)>> {
  var numbers = Map<Text, u32>(), by_kind = Map<Text, List<(u32, Span)>>()
  batches.each_certificate(batch.certificates, (id, _, _) => numbers[id] = 0)
  ids = numbers.keys().sorted()
  for at, number in database.numbers_of(ids) { numbers[ids[at]] = number }
  for run in batch.certificates {
    for kind in run.kinds { _ = by_kind.get_or_insert(kind, []) }
  }

  batches.each_certificate(batch.certificates, (id, kind, valid) => {
    by_kind[kind].push((numbers[id], valid))
  })

  by_kind
}

// Sorts the rows and drops repeats. Two that disagree are refused, since either could be right.
fn one_each<V: Column>(rows: [(Text, V)], noun: Str) -> List<(Text, V)> {
  var distinct = rows.sorted()
  distinct.dedup()
  for at in 1..distinct.size {
    if distinct[at - 1].0 == distinct[at].0 {
      fail Refused { reason: "{noun} {distinct[at].0} is given twice, with different details" }
    }
  }

  distinct
}

// Returns the keys of sorted rows, once each.
fn keys_of<K: Column, V>(rows: [(K, V)]) -> List<K> {
  var keys = rows.map(row => row.0)
  keys.dedup()
  keys
}

// Gives each key just this value. The rows are sorted, and have different keys.
fn put<K: Column, V: Column>(edit target: Table<K, V>, edit file: PageFile, rows: [(K, V)]) {
  target.update(edit file, keys_of(rows), (at, edit values) => values = [rows[at].1])
}

fn insert<K: Column, V: Column>(edit target: Table<K, V>, edit file: PageFile, rows: [(K, V)]) {
  in_order = rows.sorted()
  groups = in_order.chunks_by(row => row.0)
  target.update(edit file, keys_of(in_order), (at, edit values) => {
    for (_, value) in groups[at] { values.push(value) }
    values.sort()
    values.dedup()
  })
}

// Returns the first row that wasn't there, if any.
fn delete<K: Column, V: Column>(
  edit target: Table<K, V>,
  edit file: PageFile,
  rows: [(K, V)],
) -> (K, V)? {
  in_order = rows.sorted()
  groups = in_order.chunks_by(row => row.0)
  var absent: (K, V)? = none
  target.update(edit file, keys_of(in_order), (at, edit values) => {
    if absent is none {
      absent = groups[at].first_where(row => not has_sorted(values, row.1))
    }

    unwanted = groups[at].map(row => row.1)
    values.retain(value => not has_sorted(unwanted, value))
  })

  absent
}

fn has_sorted<V: Column>(values: [V], value: V) -> Bool {
  values.get(values.partition_point(each => each < value)) == value
}

fn clear<K: Column, V: Column>(edit target: Table<K, V>, edit file: PageFile, keys: [K]) {
  target.update(edit file, keys, (_, edit values) => values.clear())
}
