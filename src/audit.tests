import system { FakeDisk }
import ./changes
import ./batches { Batch }
import ./holdings { Holdings }
import ./records
import ./schema { Schema }
import ./tables { Table }

with Fs, Disk, FileInfo, FileControl = FakeDisk.new()

fn sample() -> Database {
  var database = Database { schema: Schema {}, file: PageFile.create("pages") }
  var batch = records.parse(:seafarers, "S1,Ana", :add).batch
  batch.append(records.parse(:certificates, "S1,BT,2027-01-01,2027-01-09", :add).batch)
  batch.append(records.parse(:berths, "B1,2027-01-01,2027-01-09", :add).batch)
  batch.append(records.parse(:requirements, "B1,BT", :add).batch)
  changes.apply(edit database, Batch {}, batch)
  database
}

type Loss = first_id | people | berths | certificates | index | substitutes | holders | horizon

test "verify notices tables that are out of step, though each page is sound" {
  var database = sample()
  expect verify(database) succeeds
  edit shard = database.schema.shards[0]
  var holding = shard.holdings.list()[0]
  match each(Loss.all) {
    :first_id => shard.first_id = copy "S0".bytes
    :people => shard.people = 2
    :berths => database.schema.berths = Table.new()
    :certificates => holding.certificates = none
    :index => holding.index = none
    :substitutes => database.schema.substitutes = database.schema.requirements
    :holders => holding.holders = 2
    :horizon => database.schema.horizon = none
  }

  shard.holdings = Holdings.of([holding])
  expect verify(database) fails Damaged { .. }
}
