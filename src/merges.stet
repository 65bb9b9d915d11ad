// Makes one seafarer of two, for a person who is on file twice.
import ./batches { Batch, Collector }
import ./changes
import ./database { Database }
import ./roster { Ids, Names }
import ./rows
import ./shards { Shard, ShardSize }
import ./signons
import ./refusals { Refused }

// Gives `keep` all of `duplicate`'s certificates and sign-ons, and removes `duplicate`.
pub fn apply(
  edit database: Database,
  keep: Text,
  duplicate: Text,
  shard_size: ShardSize = shards.default_size,
) {
  if keep == duplicate {
    fail Refused { reason: "{keep} can't be merged with itself" }
  }

  if database.first_stranger([keep, duplicate]) is some(id) { fail refusals.no_seafarer(id) }

  signons.merge(edit database.schema.signons, edit database.file, keep, duplicate)
  shard = database.schema.shards[database.schema.shard_for(duplicate) else panic("they were found")]
  slot = Ids.read(database.file.read(shard.ids)).find(duplicate) else panic("they were found")
  moved = certificates_of(database, shard, slot, given_to: keep)
  var leaver = Collector {}, name = List<u8>()
  Names.read(database.file.read(shard.names)).add_to(edit name, slot)
  leaver.add_seafarer(duplicate, name)
  changes.apply_except_signons(edit database, leaver.finish(), moved, shard_size)
}

// Returns all of a seafarer's certificates, as rows to add for someone else.
fn certificates_of(database: Database, shard: Shard, slot: Size, given_to: Str) -> Batch {
  added = shard.read_recent(database.file)
  var batch = Batch {}
  for name, kind in database.schema.kinds {
    var out = Collector {}
    for row in shard.read_certificates(database.file, kind, added) {
      if rows.key(row) == slot { out.add_certificate(given_to, name, rows.span(row)) }
    }

    batch.append(out.finish())
  }

  batch
}
