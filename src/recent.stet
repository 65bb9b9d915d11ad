// Certificates that were added to a shard since it was built. A day's renewals are spread over
// every shard, so they go in this one small page of each, and readers merge them with the rest.
import ./columns { Numbers }
import ./rows { Packed, Row }
import ./shards { Kind }

// Past this many rows, merging them costs queries more than building the shard again would.
pub fn limit(people: Size) -> Size { 8 + people / 8 }

// The page lists some kinds in order, where each one's rows start, and then the rows.
pub type Recent { page: List<u8>, kinds: List<Kind>, starts: List<Size>, rows_at: Size }

// `lists` has each kind's sorted rows.
pub fn put(edit page: List<u8>, lists: [List<Row>]) {
  var kinds = List<Kind>(), starts: List<Size> = [0], all = List<Row>()
  for kind, own in lists {
    if own.is_empty() { continue }
    all.extend(own)
    kinds.push(kind)
    starts.push(all.size)
  }

  columns.put_sizes(edit page, kinds)
  columns.put_sizes(edit page, starts)
  rows.put(edit page, all)
}

pub fn Recent.empty() -> Recent { Recent { page: [], kinds: [], starts: [0], rows_at: 0 } }

pub fn Recent.read(take page: List<u8>) -> Recent {
  var at: Size = 0
  kinds = Numbers.read(page, edit at).list()
  starts = Numbers.read(page, edit at).list()
  rows_at = at
  if starts.size != kinds.size + 1 or starts[kinds.size] != Packed.read(page, edit at).count() {
    fail columns.undecodable()
  }

  Recent { page, kinds, starts, rows_at }
}

pub fn Recent.count(self) -> Size { @starts[@kinds.size] }

pub fn Recent.has(self, kind: Kind) -> Bool { @position_of(kind) is not none }

fn Recent.position_of(self, kind: Kind) -> Size? {
  position = @kinds.partition_point(other => other < kind)
  if @kinds.get(position) == kind { position } else { none }
}

// Returns the certificates of one kind, in order.
pub simd fn Recent.of_kind(self, kind: Kind) -> List<Row> {
  position = @position_of(kind) else return []
  var at = @rows_at
  all = Packed.read(@page, edit at) catch _ { panic("the page was checked as it was read") }
  start = @starts[position]
  List.filled_by(@starts[position + 1] - start, n => all.at(start + n))
}

// Returns the certificates of a kind and of its substitutes, in order.
pub fn Recent.accepted(self, kind: Kind, substitutes: [Kind]) -> List<Row> {
  var all = @of_kind(kind)
  for other in substitutes { all = rows.union(all, @of_kind(other)) }
  all
}
