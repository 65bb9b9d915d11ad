// Applies a change to the berths, their requirements and the list of substitutes.
import ./batches { Batch }
import ./database { Database }
import ./refusals { Rank, Refused }
import ./spans { Span }
import ./tables

// It stops at the first mistake, so these steps have to be in the order of `refusals.Fault`.
pub fn apply(edit database: Database, removed: Batch, added: Batch) {
  removed_ids = tables.keys_of(removed.berths.sorted())
  expect_apart(removed_ids, added.berths)
  remove_listings(edit database, removed)
  remove_berths(edit database, removed.berths, removed_ids)
  database.schema.berths.put(edit database.file, one_each(added.berths))
  add_listings(edit database, added)
}

fn expect_apart(removed_ids: [Text], added: [(Text, Span)]) {
  if added.map(row => row.0).filter(id => tables.has_sorted(removed_ids, id)).min() is some(id) {
    fail refusals.added_again("berth", id)
  }
}

// A listing is a requirement or a substitute. Every one that's removed has to be there.
fn remove_listings(edit database: Database, removed: Batch) {
  rank = Rank { fault: :absent_listing }
  if database.schema.requirements.delete(edit database.file, removed.requirements)
      is some((berth, kind)) {
    fail Refused { reason: "{berth} doesn't require {kind}", rank }
  }

  if database.schema.substitutes.delete(edit database.file, removed.substitutes)
      is some((kind, other)) {
    fail Refused { reason: "{other} isn't a substitute for {kind}", rank }
  }
}

// A berth is removed only by its saved row, and takes its requirements with it. `ids` has the
// berths' ids in order, once each.
fn remove_berths(edit database: Database, berths: [(Text, Span)], ids: [Text]) {
  saved = database.voyages_by_berth(ids, if_unknown: :absent_berth)
  if berths.filter(((id, voyage)) => saved[id] != voyage).min() is some((id, given)) {
    fail refusals.not_as_saved("berth", id, "{saved[id]}", "{given}", :absent_berth)
  }

  database.schema.berths.clear(edit database.file, ids)
  database.schema.requirements.clear(edit database.file, ids)
}

// Sorts berths and drops repeats, and refuses two that disagree.
fn one_each(berths: [(Text, Span)]) -> List<(Text, Span)> {
  var distinct = berths.sorted()
  distinct.dedup()
  for at in 1..distinct.size {
    if distinct[at - 1].0 == distinct[at].0 {
      fail refusals.given_twice("berth", distinct[at].0, :bad_berth)
    }
  }

  distinct
}

// A requirement needs its berth.
fn add_listings(edit database: Database, added: Batch) {
  _ = database.voyages_of(tables.keys_of(added.requirements.sorted()), if_unknown: :bad_berth)
  database.schema.requirements.insert(edit database.file, added.requirements)
  database.schema.substitutes.insert(edit database.file, added.substitutes)
}
