// Applies a change to the sign-ons. That comes after the other tables, since they're judged by how
// things stand after all of it.
import ./batches { Batch }
import ./database { Database }
import ./executor
import ./refusals { Refused }
import ./signons { Signon }

// A sign-on as a file gives it, which is a seafarer's id and a berth's.
type SignonIds = (Text, Text)

pub fn apply(edit database: Database, removed: Batch, added: Batch, allows_short: Bool) {
  if not may_affect(database, removed, added) { return }
  kept = remaining(database.signons(), removed)
  all = with_voyages(database, kept + added.signons)
  were_kept = Set.of(kept)
  new = all.filter(signon => not were_kept.has((signon.seafarer, signon.berth)))
  if database.first_stranger(new.map(signon => signon.seafarer)) is some(id) {
    fail refusals.no_seafarer(id)
  }

  if signons.first_clash(all) is some(clash) { fail Refused { reason: clash.reason() } }
  signons.write(edit database.schema.signons, edit database.file, all)
  if not allows_short and not new.is_empty() { expect_qualified(database, new) }
}

// Asks what `crew` would show if the change were committed, so the two can't disagree.
fn expect_qualified(database: Database, new: [Signon]) {
  hired = Map.of(new, signon => (signon.berth, signon.seafarer))
  for status in executor.statuses_of(database, hired.keys()) {
    occupant = status.occupant else panic("someone has just been signed on")
    if occupant.lacking.first() is some(kind) {
      berth = status.berth.id
      fail Refused { reason: "{hired[berth]} isn't qualified for {berth}: {kind} is lacking" }
    }
  }
}

// Most changes, such as a day's renewals, needn't read the sign-ons.
fn may_affect(database: Database, removed: Batch, added: Batch) -> Bool {
  if not removed.signons.is_empty() or not added.signons.is_empty() { return true }
  database.schema.signons.row_count() > 0
    and not (removed.seafarers.is_empty() and removed.berths.is_empty() and added.berths.is_empty())
}

// Every sign-on that's removed has to be there. A seafarer or a berth takes its sign-ons with it.
fn remaining(saved: [Signon], removed: Batch) -> List<SignonIds> {
  pairs = saved.map(signon => (signon.seafarer, signon.berth))
  (present, unwanted) = (Set.of(pairs), Set.of(removed.signons))
  if removed.signons.filter(pair => not present.has(pair)).min() is some((seafarer, berth)) {
    fail Refused { reason: "{seafarer} isn't signed on to {berth}" }
  }

  var staying = Set.of(saved.map(signon => copy signon.seafarer.bytes))
  batches.each_id(removed.seafarers, id => _ = staying.swap_remove(id))
  closed = Set.of(removed.berths.map(berth => berth.0))
  pairs.filter(
    pair => staying.has(pair.0.bytes) and not closed.has(pair.1) and not unwanted.has(pair)
  )
}

// Sorts the sign-ons, drops repeats, and looks up each berth's voyage as it is now.
fn with_voyages(database: Database, take pairs: List<SignonIds>) -> List<Signon> {
  var distinct = pairs.sorted()
  distinct.dedup()
  voyages = database.voyages_by_berth(distinct.map(pair => pair.1))
  distinct.map(((seafarer, berth)) => Signon { seafarer, berth, voyage: voyages[berth] })
}
