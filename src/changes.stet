// Applies a batch of rows to the tables, and refuses one that would leave them inconsistent. The
// rules are in three modules, which run in this order: berth_changes, seafarer_changes and
// signon_changes.
import ./batches { Batch }
import ./berth_changes
import ./database { Database }
import ./jobs { Work }
import ./refusals { Refused }
import ./seafarer_changes { Change, Numbered }
import ./shards { ShardSize }
import ./signon_changes

// Removals come first. A row that's there already is left as it is, and a seafarer or a berth
// that's there is updated, but can't also be removed. With `allows_short`, a new sign-on's person
// needn't be qualified.
pub fn apply(
  edit database: Database,
  removed: Batch,
  added: Batch,
  shard_size: ShardSize = shards.default_size,
  allows_short: Bool = false,
) {
  apply_except_signons(edit database, removed, added, shard_size)
  signon_changes.apply(edit database, removed, added, allows_short)
}

// The caller has to see to the sign-ons, including those of any seafarer or berth that this
// changes.
pub fn apply_except_signons(
  edit database: Database,
  removed: Batch,
  added: Batch,
  shard_size: ShardSize,
) {
  terms_before = database.terms()

  // This refusal has to wait, since a mistake in the seafarers' rows may rank ahead of it.
  var refusal: Refused? = none
  berth_changes.apply(edit database, removed, added) catch Refused(found) { refusal = found }
  database.number_substitutes()
  database.schema.horizon = database.needed_horizon()
  change = Change {
    removed: Numbered.new(removed, edit database.schema),
    added: Numbered.new(added, edit database.schema),
    joined: database.schema.next_joined,
  }

  if not added.seafarers.is_empty() {
    database.schema.next_joined = database.schema.next_joined.checked_add(1)
      else fail Refused { reason: "there are too many seafarers" }
  }

  terms = database.terms()
  work = Work { change, terms, is_index_stale: not terms.is_like(terms_before), shard_size }
  jobs.run_all(edit database, work, refusal)
}
