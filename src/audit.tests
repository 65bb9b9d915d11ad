import io
import system { FakeDisk }
import ./batches { Batch }
import ./changes
import ./holdings { Holdings }
import ./records
import ./schema { Schema }
import ./signons { StoredSignon }
import ./tables { Table }

with Fs, Disk, FileInfo, FileControl = FakeDisk.new()

fn sample() -> Database {
  var database = Database {
    schema: Schema {},
    file: PageFile.create(io.Folder.open_to_edit("."), "pages"),
  }

  var batch = records.parse(:seafarers, "S1,Ana", :add).batch
  batch.append(records.parse(:certificates, "S1,BT,2027-01-01,2027-01-09", :add).batch)
  batch.append(records.parse(:berths, "B1,2027-01-01,2027-01-09", :add).batch)
  batch.append(records.parse(:requirements, "B1,BT", :add).batch)
  batch.append(records.parse(:signons, "S1,B1", :add).batch)
  changes.apply(edit database, Batch {}, batch)
  database
}

type Loss = first_id | people | berths | certificates | index | substitutes | holders | horizon

test "verify notices tables that are out of step, though each page is sound" {
  var database = sample()
  expect verify(database) succeeds
  edit shard = database.schema.shards[0]
  var holding = shard.holdings.list()[0]
  match each(Loss.all) {
    :first_id => shard.first_id = copy "S0".bytes
    :people => shard.people = 2
    :berths => database.schema.berths = Table.new()
    :certificates => holding.certificates = none
    :index => holding.index = none
    :substitutes => database.schema.substitutes = database.schema.requirements
    :holders => holding.holders = 2
    :horizon => database.schema.horizon = none
  }

  shard.holdings = Holdings.of([holding])
  expect verify(database) fails Damaged { .. }
}

table BadSignon | seafarer: Str | berth: Str | extra_days: Int | reason: Str {
  stranger      | "S2"          | "B2"       | 0               | "a sign-on belongs to no seafarer"
  no_berth      | "S1"          | "B3"       | 0               | "a sign-on doesn't match any berth's voyage"
  stale         | "S1"          | "B2"       | 1               | "a sign-on doesn't match any berth's voyage"
  two_people    | "S0"          | "B1"       | 0               | "berth B1 can't have both S0 and S1"
  two_berths    | "S1"          | "B2"       | 0               | "S1 can't be in both B1 and B2, which share a day"
}

test "verify notices a sign-on that no change would have saved" {
  var database = sample()
  var batch = records.parse(:berths, "B2,2027-01-09,2027-01-19", :add).batch
  batch.append(records.parse(:seafarers, "S0,Nena", :add).batch)
  changes.apply(edit database, Batch {}, batch)

  bad = each(BadSignon.all)
  days = database.voyages_of([if bad is :two_people { "B1" } else { "B2" }])[0]
  voyage = Span { ..days, until: spans.Day(days.until + bad.extra_days) }
  database.schema.signons.update(edit database.file, [Text(bad.seafarer)], (_, edit saved) => {
    saved.push(StoredSignon { berth: bad.berth, voyage })
  })

  expect verify(database) fails Damaged { reason: bad.reason }
}
