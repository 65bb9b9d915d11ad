// Seafarers are divided by id into shards, each of which has pages for its people, their
// certificates and its index. So cores work on shards by themselves, and the answers from each in
// turn are already in order of id.
import ./bitmaps
import ./columns { Numbers }
import ./holdings { Holding, Holdings }
import ./labels { Labels }
import ./lapses { Cover }
import ./page_file { Draft, Extent, PageFile }
import ./recent { Recent }
import ./roster { Ids, Names, Roster }
import ./rows { Key, Packed, Row }
import ./spans { Span }

// The number of a kind of certificate.
pub type Kind = Size

// New shards have about this many people, and one that grows past twice as many is split.
pub const default_size = 32_000

pub type ShardSize = Int where 1 <= it <= default_size

// It has the ids from `first_id` up to the next shard's.
pub data Shard {
  first_id: List<u8>,
  people: Size,
  ids: Extent,
  names: Extent,
  joined: Extent,
  holdings: Holdings,
  recent: Extent? = none,
}

// What the index depends on, apart from the certificates. `substitutes` has a list for each kind.
pub data Terms { horizon: Span?, substitutes: List<List<Kind>> }

// Tells whether an index for one will do for the other, which may know of fewer kinds.
pub fn Terms.is_like(self, earlier: Terms) -> Bool {
  (known, new) =
    (@substitutes[..earlier.substitutes.size], @substitutes[earlier.substitutes.size..])
  @horizon == earlier.horizon and known == earlier.substitutes[..] and new.all(it => it.is_empty())
}

// A shard's people in memory, with the sorted certificates of each kind.
pub data ShardContents { roster: Roster = Roster {}, certificates: List<List<Row>> }

pub fn ShardContents.new(kind_count: Size) -> ShardContents {
  ShardContents { certificates: List.filled(kind_count, List<Row>()) }
}

// Returns the people from `start` up to `end`.
pub fn ShardContents.part(self, start: Size, end: Size) -> ShardContents {
  var people = Roster {}
  people.extend(@roster, start, end)
  certificates = @certificates.map(all => {
    first = all.partition_point(row => rows.key(row) < start)
    all[first..all.partition_point(row => rows.key(row) < end)].map(
      row => rows.with_key(row, rows.key(row) - start)
    )
  })

  ShardContents { roster: people, certificates }
}

// Changes to a new roster. `moved` has everyone's new slot, in the same order, unless they've left.
pub fn ShardContents.renumber(edit self, take people: Roster, moved: [Key?]) {
  @roster = people
  for edit own in @certificates {
    own = own.filter_map(row => moved[rows.key(row)].map(slot => rows.with_key(row, slot)))
  }
}

// Returns the certificates that count for this kind. A substitute's own substitutes don't.
pub fn accepted(certificates: [List<Row>], kind: Kind, terms: Terms) -> List<Row> {
  claim every row: Row {
    result.has(row)
      == (certificates[kind].has(row)
        or any other in terms.substitutes[kind] { certificates[other].has(row) })
  }

  var all = copy certificates[kind]
  for other in terms.substitutes[kind] { all = rows.union(all, certificates[other]) }
  all
}

pub fn ShardContents.write(self, terms: Terms, edit draft: Draft) -> Shard {
  require @roster.count() > 0

  var all = write_indexes(@certificates, @roster.count(), terms, edit draft)
  for edit holding in all {
    own = @certificates[holding.kind]
    if own.is_empty() { continue }
    holding.certificates = draft.add((edit page) => rows.put(edit page, own))
    holding.row_count = own.size
  }

  Shard {
    first_id: copy @roster.ids.at(0),
    people: @roster.count(),
    ids: draft.add((edit page) => roster.put_ids(edit page, @roster.ids)),
    names: draft.add((edit page) => roster.put_names(edit page, @roster.names)),
    joined: draft.add((edit page) => columns.put_sizes(edit page, @roster.joined)),
    holdings: Holdings.of(all),
  }
}

// Returns a holding, with just its index, for each kind that someone holds.
fn write_indexes(
  certificates: [List<Row>],
  people: Size,
  terms: Terms,
  edit draft: Draft,
) -> List<Holding> {
  var all = List<Holding>()
  for kind, own in certificates {
    has_others = terms.substitutes[kind].any(other => not certificates[other].is_empty())
    if own.is_empty() and not has_others { continue }
    merged = if has_others { accepted(certificates, kind, terms) } else { [] }
    accepted_rows = if has_others { merged[..] } else { own[..] }
    var holders: Size = 0
    index = draft.add((edit page) => {
      // allow(slow-guard): The index's proof needs them in order, and it's one quick pass.
      holders = lapses.put(edit page, accepted_rows, people, terms.horizon)
    })

    all.push(Holding { kind, holders, index })
  }

  all
}

// Makes the index again, for new terms, and keeps the other pages. The recent certificates are then
// in the index too, but merging them a second time changes nothing.
pub fn Shard.reindex(edit self, file: PageFile, terms: Terms, edit draft: Draft) {
  certificates = @read_all_certificates(file, terms.substitutes.size)
  var all = write_indexes(certificates, @people, terms, edit draft)
  for edit holding in all {
    before = @holding(holding.kind) else continue
    (holding.certificates, holding.row_count) = (before.certificates, before.row_count)
  }

  @holdings = Holdings.of(all)
}

// Lets `change` edit the address of each of the shard's pages.
pub fn Shard.each_extent<E>(edit self, change: fn(edit Extent) fails E) {
  change(edit @ids)
  change(edit @names)
  change(edit @joined)
  if edit @recent is some(extent) { change(edit extent) }
  var all = @holdings.list()
  for edit holding in all {
    if edit holding.certificates is some(extent) { change(edit extent) }
    if edit holding.index is some(extent) { change(edit extent) }
  }

  @holdings = Holdings.of(all)
}

pub fn Shard.byte_count(self) -> Size {
  @ids.size
    + @names.size
    + @joined.size
    + (@recent?.size else 0)
    + @holdings.list()
      .sum(holding => (holding.certificates?.size else 0) + (holding.index?.size else 0))
}

pub fn Shard.holding(self, kind: Kind) -> Holding? { @holdings.get(kind) }

pub fn Shard.read_ids(self, file: PageFile) -> Labels {
  page = file.read(@ids)
  ids = Ids.read(page)
  if ids.count != @people { fail columns.undecodable() }
  ids.part(0, @people)
}

pub fn Shard.read_roster(self, file: PageFile) -> Roster {
  var at: Size = 0
  Roster {
    ids: @read_ids(file),
    names: Names.read(file.read(@names)).all(),
    joined: Numbers.read(file.read(@joined), edit at).list(),
  }
}

pub fn Shard.read_recent(self, file: PageFile) -> Recent {
  if @recent is some(extent) { Recent.read(file.read(extent)) } else { Recent.empty() }
}

// Returns the certificates of one kind, in order.
pub fn Shard.read_certificates(self, file: PageFile, kind: Kind, added: Recent) -> List<Row> {
  extent = @holding(kind)?.certificates else return added.of_kind(kind)
  var at: Size = 0
  built = Packed.read(file.read(extent), edit at).list()
  if added.has(kind) { rows.union(built, added.of_kind(kind)) } else { built }
}

// A recent certificate may be one that was there already, so its kind has to be read.
pub fn Shard.count_certificates(self, file: PageFile) -> Size {
  added = @read_recent(file)
  @holdings.list().sum(holding => if added.has(holding.kind) {
    @read_certificates(file, holding.kind, added).size
  } else {
    holding.row_count
  })
}

fn Shard.read_all_certificates(self, file: PageFile, kind_count: Size) -> List<List<Row>> {
  var all = List.filled(kind_count, List<Row>())
  added = @read_recent(file)
  for holding in @holdings.list() {
    all[holding.kind] = @read_certificates(file, holding.kind, added)
  }

  all
}

pub fn Shard.read_contents(self, file: PageFile, kind_count: Size) -> ShardContents {
  ShardContents {
    roster: @read_roster(file),
    certificates: @read_all_certificates(file, kind_count),
  }
}

pub fn Shard.read_cover(self, file: PageFile, kind: Kind, added: Recent, terms: Terms) -> Cover {
  var cover = if @holding(kind)?.index is some(extent) {
    Cover.read(file.read(extent), @people, terms.horizon)
  } else {
    Cover.empty(@people, terms.horizon)
  }

  cover.set_recent(added.accepted(kind, terms.substitutes[kind]))
  cover
}

// Adds some certificates of each kind as recent ones, or returns false if there's no room for them.
pub fn Shard.add_recent(
  edit self,
  file: PageFile,
  new: [List<Row>],
  terms: Terms,
  edit draft: Draft,
) -> Bool {
  before = @read_recent(file)
  if before.count() + new.sum(own => own.size) > recent.limit(@people) { return false }
  var page = List<u8>()
  recent.put(
    edit page,
    List.filled_by(new.size, kind => rows.union(before.of_kind(kind), new[kind])),
  )
  @recent = draft.add((edit pages) => pages.extend(page))

  after = Recent.read(page)
  var all = @holdings.list()
  for kind, own in new {
    if own.is_empty() and terms.substitutes[kind].all(other => new[other].is_empty()) { continue }
    holders = bitmaps.count(@read_cover(file, kind, after, terms).held)
    at = all.partition_point(holding => holding.kind < kind)
    if all.get(at)?.kind != kind { all.insert(at, Holding { kind, holders }) }
    all[at].holders = holders
  }

  @holdings = Holdings.of(all)
  true
}
