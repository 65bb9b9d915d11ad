import system { FakeDisk }
import ./changes
import ./batches { Batch }
import ./records
import ./schema { Schema }

with Fs, Disk, FileInfo, FileControl = FakeDisk.new()

fn sample() -> Database {
  var database = Database { schema: Schema {}, file: PageFile.create("pages") }
  var batch = records.parse(:seafarers, "S1,Ana").batch
  batch.append(records.parse(:certificates, "S1,BT,2027-01-01,2027-01-09").batch)
  batch.append(records.parse(:berths, "B1,2027-01-01,2027-01-09").batch)
  batch.append(records.parse(:requirements, "B1,BT").batch)
  changes.apply(edit database, Batch {}, batch)
  database
}

type Loss = numbers | people | berths | certificates | covers

test "verify notices tables that are out of step, though each page is sound" {
  var database = sample()
  expect verify(database) succeeds
  match each(Loss.all) {
    :numbers => database.schema.numbers = Table.new()
    :people => (database.schema.numbers, database.schema.seafarers) = (Table.new(), Table.new())
    :berths => database.schema.berths = Table.new()
    :certificates => database.schema.certificates.clear()
    :covers => database.schema.covers.clear()
  }

  expect verify(database) fails Damaged { .. }
}
