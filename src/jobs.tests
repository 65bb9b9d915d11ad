import io
import random
import system { FakeDisk }
import ./audit
import ./batches { Collector }
import ./changes
import ./schema { Schema }

with Fs, Disk, FileInfo, FileControl = FakeDisk.new()

// A row's key can tell apart the people of this many shards, so no job may hold more. The test has
// the same limit for its smaller shards.
const shards_in_keys = (1 << 20) / shards.default_size

// With `dealt`, each file gets one of the lowest ids, then one of the next lowest, and so on.
type Order = ascending | descending | shuffled | dealt

type FileSize = Int where it > 0

fn files_of(numbers: [Int], file_size: FileSize) -> Batch {
  var batch = Batch {}
  for file in numbers.chunks(file_size) {
    var out = Collector {}
    for n in file { out.add_seafarer("p{n.zero_pad(6)}", "Nena") }
    batch.append(out.finish())
  }

  batch
}

test "however seafarers are ordered and divided, no job has too many, and they all load" {
  set_time_limit(120s)
  (order, has_people) = (each(Order.all), each(false, true))
  (shard_size, file_size) = (512, each(2, 3, 4, 6, 7, 8, 9, 12, 16, 24, 100, 5000))
  file_count = 48 * shard_size / file_size
  var rng = random.new(1), numbers = List.filled_by(file_count * file_size, n => n)
  match order {
    :ascending => {}
    :descending => numbers.reverse()
    :shuffled => rng.shuffle(edit numbers)
    :dealt => numbers.sort_by(n => n % file_count)
  }

  var database = Database {
    schema: Schema {},
    file: PageFile.create(io.Folder.open_to_edit("."), "pages"),
  }

  if has_people {
    changes.apply(edit database, Batch {}, files_of(numbers[..2 * shard_size], 24), shard_size)
  }

  added = files_of(numbers, file_size)
  ids = numbers.map(n => copy "p{n.zero_pad(6)}".bytes).sorted()
  for job in jobs_for(database.schema.shards, added, shard_size) {
    people = ids.partition_point(id => batches.is_before(id, job.range.end))
      - ids.partition_point(id => id < job.range.start)
    expect people <= shards_in_keys * shard_size
  }

  changes.apply(edit database, Batch {}, added, shard_size)
  expect database.schema.people() == numbers.size
  audit.verify(database)
}
