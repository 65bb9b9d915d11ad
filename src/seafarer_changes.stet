// Applies the seafarers and certificates of a change to the people in one range of ids.
import ./batches { Batch, Range, Run }
import ./columns
import ./labels { Labels }
import ./refusals { Fault, Rank, Refused }
import ./roster { Roster }
import ./rows { Key, Row }
import ./schema { Schema }
import ./shards { Kind, ShardContents }

// A batch, with the number of each kind in each of its runs. `order` has the numbers in the order
// that the kinds first appear.
pub type Numbered {
  pub readonly batch: read Batch,
  kinds: List<List<Kind>>,
  order: Map<Kind, Text>,
}

pub fn Numbered.new(batch: Batch, edit schema: Schema) -> Numbered {
  from batch

  var order = Map<Kind, Text>()
  kinds = batch.certificates.map(run => run.kinds.map(name => {
    kind = schema.number_kind(name)
    if not order.has(kind) { order[kind] = name }
    kind
  }))

  Numbered { batch, kinds, order }
}

// `joined` is for the seafarers who are new.
pub data Change { removed: Numbered, added: Numbered, joined: Size }

// Some rows of seafarers, in order of id.
data SeafarerRows { ids: Labels, names: Labels }

pub fn apply(edit contents: ShardContents, change: Change, range: Range) {
  leavers = seafarers_in(change.removed.batch.seafarers, range)
  joiners = seafarers_in(change.added.batch.seafarers, range)
  expect_apart(leavers.ids, joiners.ids)
  revoke(edit contents, change.removed, range)
  dismiss(edit contents, leavers)
  enlist(edit contents, joiners, change.joined)
  gather_for(edit contents.certificates, contents.roster.ids, change.added, range, :unknown_holder)
}

fn expect_apart(leavers: Labels, joiners: Labels) {
  var next: Size = 0
  for at in 0..leavers.count() {
    id = leavers.at(at)
    next = columns.gallop(next, joiners.count(), n => joiners.at(n).less(id))
    if next < joiners.count() and joiners.at(next) == id {
      fail refusals.added_again("seafarer", id)
    }
  }
}

simd fn gather_for(
  edit lists: [List<Row>],
  ids: Labels,
  given: Numbered,
  range: Range,
  fault: Fault,
) {
  unknown = gather(edit lists, given, range, (id, start) => ids.find_from(id, start))
  if unknown is some(id) { fail refusals.no_seafarer(id, fault) }
}

// Adds the batch's certificates to the list for each kind, and leaves the lists sorted. `slot_of`
// finds an id, and is told a slot that it isn't before. Returns the first id that isn't found.
pub inline fn gather(
  edit lists: [List<Row>],
  given: Numbered,
  range: Range,
  slot_of: fn([u8], Size) -> Size?,
) -> List<u8>? {
  var id = List<u8>(), unknown: List<u8>? = none
  for n, run in given.batch.certificates {
    (start, end) = run.part(range)
    if start == end { continue }
    (holders, (starts, held), kinds) = (run.ids(), run.certificates(), given.kinds[n])
    var slot: Size = 0
    for at in start..end {
      id.clear()
      holders.add_to(edit id, at)
      slot = slot_of(id, slot) else {
        unknown = min(unknown else id, id)
        break
      }

      for position in starts.at(at)..starts.at(at + 1) {
        row = held.at(position)
        lists[kinds[rows.key(row)]].push(rows.with_key(row, Key(slot)))
      }
    }
  }

  for edit list in lists { rows.tidy(edit list) }
  unknown
}

// Every row has to be there, so that a mistyped one can't pass for a certificate that was revoked.
fn revoke(edit contents: ShardContents, given: Numbered, range: Range) {
  if given.order.is_empty() { return }
  var unwanted = List.filled(contents.certificates.size, List<Row>())
  gather_for(edit unwanted, contents.roster.ids, given, range, :unknown_former_holder)
  for kind_order, kind in given.order.keys() {
    absent = without(unwanted[kind], contents.certificates[kind])
    if absent.min_by(row => contents.roster.joined[rows.key(row)]) is some(row) {
      (id, joined) = (contents.roster.ids.at(rows.key(row)), contents.roster.joined[rows.key(row)])
      fail Refused {
        reason: "{labels.text(id)} has no {given.order[kind]} certificate for {rows.span(row)}",
        rank: Rank { fault: :absent_certificate, kind_order, joined, id: copy id },
      }
    }

    contents.certificates[kind] = without(contents.certificates[kind], unwanted[kind])
  }
}

// Both lists are sorted.
fn without(all: [Row], unwanted: [Row]) -> List<Row> {
  var at: Size = 0
  all.filter(row => {
    at = columns.gallop(at, unwanted.size, n => unwanted[n] < row)
    unwanted.get(at) != row
  })
}

// A seafarer takes their certificates with them.
fn dismiss(edit contents: ShardContents, leavers: SeafarerRows) {
  if leavers.ids.count() == 0 { return }
  var moved = List<Key?>.filled(contents.roster.count(), 0), slot: Size = 0
  for at in 0..leavers.ids.count() {
    id = leavers.ids.at(at)
    slot =
      contents.roster.ids.find_from(id, slot) else fail refusals.no_seafarer(id, :absent_leaver)
    (saved, given) = (contents.roster.names.at(slot), leavers.names.at(at))
    if saved != given {
      fail refusals.not_as_saved("seafarer", id, saved, given, :absent_leaver)
    }

    moved[slot] = none
  }

  var kept = Roster {}
  for old_slot, edit new_slot in moved {
    if new_slot is none { continue }
    new_slot = Key(kept.count())
    kept.extend(contents.roster, old_slot, old_slot + 1)
  }

  contents.renumber(kept, moved)
}

// A seafarer who is there already gets the new name.
fn enlist(edit contents: ShardContents, take joiners: SeafarerRows, joined: Size) {
  SeafarerRows { ids, names } = take joiners
  if ids.count() == 0 { return }
  if contents.roster.count() == 0 and ids.is_ascending() {
    contents.roster = Roster { joined: List.filled(ids.count(), joined), ids, names }
    return
  }

  present = replace(edit contents.roster, Roster {})
  var all = Roster {}, moved = List<Key?>()
  for at in 0..ids.count() {
    id = ids.at(at)
    if at > 0 and ids.at(at - 1) == id {
      if names.at(at - 1) == names.at(at) { continue }
      fail refusals.given_twice("seafarer", id, :two_names)
    }

    slot = columns.gallop(moved.size, present.count(), n => present.ids.at(n).less(id))
    carry_over(present, slot, edit all, edit moved)
    is_known = slot < present.count() and present.ids.at(slot) == id
    if is_known { moved.push(Key(all.count())) }
    all.push(id, names.at(at), if is_known { present.joined[slot] } else { joined })
  }

  carry_over(present, present.count(), edit all, edit moved)
  contents.renumber(all, moved)
}

// Copies the people before `end` who haven't been given a new slot yet.
inline fn carry_over(present: Roster, end: Size, edit all: Roster, edit moved: List<Key?>) {
  start = moved.size
  if start == end { return }
  for n in 0..end - start { moved.push(Key(all.count() + n)) }
  all.extend(present, start, end)
}

simd fn seafarers_in(runs: [Run], range: Range) -> SeafarerRows {
  var ids = Labels.new(), names = Labels.new(), is_sorted = true
  for run in runs {
    (start, end) = run.part(range)
    if start == end { continue }
    (run_ids, run_names, first) = (run.ids(), run.names(), ids.count())
    for at in start..end {
      run_ids.add_to(edit ids.bytes, at)
      ids.end_label()
      run_names.add_to(edit names.bytes, at)
      names.end_label()
    }

    if first > 0 and ids.at(first).less(ids.at(first - 1)) { is_sorted = false }
  }

  if is_sorted { return SeafarerRows { ids, names } }
  order = ids.sorted_order()
  SeafarerRows { ids: ids.picked(order), names: names.picked(order) }
}
