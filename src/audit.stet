// Commands that look at the database as a whole.
import ./covers
import ./database { Database, unknown_holder }
import ./page_file { Damaged, PageFile }
import ./spans { Span }
import ./tables { Column, Table }

pub fn statistics(database: Database) -> Text {
  schema = database.schema
  var text = """
    seafarers {schema.seafarers.row_count()}
    certificates {schema.certificates.values().sum(held => held.row_count())}
    berths {schema.berths.row_count()}
    requirements {schema.requirements.row_count()}
    substitutes {schema.substitutes.row_count()}
    holders, counting substitutes, rarest first:

    """
  for (holders, kind) in schema.covers.map((kind, index) => (index.key_count(), kind)).sorted() {
    text.add("  {kind} {holders}\n")
  }

  text
}

// Reads every page, and works out both indexes again from the tables.
pub fn verify(database: Database) {
  (schema, roster) = (database.schema, database.roster())
  if rows_of(schema.numbers, database.file)
      != roster.map((number, it) => (it.id, number)).sorted() {
    fail Damaged { reason: "the index of ids doesn't match the seafarers" }
  }

  berths = Map.of_pairs(rows_of(schema.berths, database.file))
  if not rows_of(schema.requirements, database.file).all(row => berths.has(row.0)) {
    fail Damaged { reason: "a requirement belongs to no berth" }
  }

  var kinds = Set.of(schema.certificates.keys() + schema.covers.keys())
  schema.substitutes.each_row(database.file, (kind, _) => _ = kinds.add(kind))
  for kind in kinds {
    holders = covers.holders_of(database, kind)
    if not holders.all(number => roster.has(number)) { fail unknown_holder() }
    index = schema.covers.get(kind) else Table<u32, Span>.new()
    if index.key_count() != holders.size
        or rows_of(index, database.file) != covers.runs_of(database, kind, holders) {
      fail Damaged { reason: "the index for {kind} doesn't match the certificates" }
    }
  }
}

fn rows_of<K: Column, V: Column>(source: Table<K, V>, file: PageFile) -> List<(K, V)> {
  var rows = List<(K, V)>()
  source.each_row(file, (key, value) => rows.push((key, value)))
  rows
}
