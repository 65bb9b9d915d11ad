import system { FakeDisk }
import ./changes
import ./records { Batch, Certificate }
import ./schema { Schema, Seafarer }

with Fs, Disk, FileInfo, FileControl = FakeDisk.new()

fn sample() -> Database {
  var database = Database { schema: Schema {}, file: PageFile.create("pages") }
  valid = Span { from: 1, until: 9 }
  changes.apply(
    edit database,
    Batch {},
    Batch {
      seafarers: [("S1", Seafarer { id: "S1", name: "Ana" })],
      holders: Map.of_pairs([("S1", 0)]),
      certificates: Map.of_pairs([("BT", [Certificate { holder: 0, valid }])]),
      berths: [("B1", valid)],
      requirements: [("B1", "BT")],
    },
  )

  database
}

type Loss = numbers | people | berths | certificates | covers

test "verify notices tables that are out of step, though each page is sound" {
  var database = sample()
  expect verify(database) succeeds
  match each(Loss.all) {
    :numbers => database.schema.numbers = Table.new()
    :people => (database.schema.numbers, database.schema.seafarers) = (Table.new(), Table.new())
    :berths => database.schema.berths = Table.new()
    :certificates => database.schema.certificates.clear()
    :covers => database.schema.covers.clear()
  }

  expect verify(database) fails Damaged { .. }
}
