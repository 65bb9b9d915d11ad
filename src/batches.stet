// The rows of any number of files. Seafarers and certificates are nearly all of them, so they're
// kept packed, in runs that are each in order of id. A shard's rows are one part of each run.
import ./columns { Numbers }
import ./labels { Labels }
import ./roster { Ids, Names }
import ./rows { Key, Packed, Row }
import ./spans { Span }

pub data Batch {
  seafarers: List<Run> = [],
  certificates: List<Run> = [],
  berths: List<(Text, Span)> = [],
  requirements: List<(Text, Text)> = [],
  substitutes: List<(Text, Text)> = [],
  signons: List<(Text, Text)> = [],
}

pub fn Batch.append(edit self, take other: Batch) {
  @seafarers.append(take other.seafarers)
  @certificates.append(take other.certificates)
  @berths.append(take other.berths)
  @requirements.append(take other.requirements)
  @substitutes.append(take other.substitutes)
  @signons.append(take other.signons)
}

// An id may come more than once. In a run of seafarers, `details` has each one's name. In one of
// certificates it has where each one's rows start, and the rows, whose keys are places in `kinds`.
pub type Run {
  first_id: List<u8>,
  last_id: List<u8>,
  id_page: List<u8>,
  details: List<u8>,
  pub readonly kinds: List<Text>,
}

// The ids from `start` up to `end`, or without end.
pub data Range { start: List<u8> = [], end: List<u8>? = none }

pub fn is_before(id: [u8], end: List<u8>?) -> Bool {
  if end is some(last) { id.less(last) } else { true }
}

pub fn Run.ids(self) -> Ids {
  Ids.read(@id_page) catch _ { panic("it was written here") }
}

// Returns where the ids of a range start and end.
pub fn Run.part(self, range: Range) -> (Size, Size) {
  if @last_id < range.start or (range.end is some(end) and end <= @first_id) { return (0, 0) }
  ids = @ids()
  start = if range.start <= @first_id { 0 } else { ids.count_before(range.start) }
  (
    start,
    if range.end is some(end) and end <= @last_id { ids.count_before(end) } else { ids.count },
  )
}

pub fn Run.names(self) -> Names {
  Names.read(@details) catch _ { panic("it's a run of seafarers") }
}

pub fn Run.certificates(self) -> (Numbers, Packed) {
  var at: Size = 0
  {
    starts = Numbers.read(@details, edit at)
    (starts, Packed.read(@details, edit at))
  } catch _ {
    panic("it's a run of certificates")
  }
}

// Gathers the rows of one piece of a file, which are all for the same table. `starts` says where
// each id's certificates start in `held`.
pub data Collector {
  ids: Labels = Labels.new(),
  names: Labels = Labels.new(),
  starts: List<Size> = [],
  held: List<Row> = [],
  kinds: Map<Text, Key> = Map(),
  others: Batch = Batch {},
}

pub inline fn Collector.add_seafarer(edit self, id: [u8], name: [u8]) {
  @ids.push(id)
  @names.push(name)
}

pub fn Collector.add_certificate(edit self, id: [u8], kind: Str, valid: Span) {
  if @starts.is_empty() or @ids.at(@starts.size - 1) != id { @start_holder(id) }
  @held.push(rows.of_span(@key_of(kind), valid))
}

pub inline fn Collector.start_holder(edit self, id: [u8]) {
  @ids.push(id)
  @starts.push(@held.size)
}

// A piece is too small to have more kinds than there are keys.
pub fn Collector.key_of(edit self, kind: Str) -> Key {
  @kinds.get_or_insert(kind, Key(@kinds.size))
}

pub fn Collector.finish(take self) -> Batch {
  var gathered = self
  has_certificates = not gathered.held.is_empty()
  if has_certificates { gathered.starts.push(gathered.held.size) }
  if not gathered.ids.is_sorted() { gathered.sort() }
  if has_certificates {
    gathered.others.certificates.push(gathered.run())
  } else if gathered.ids.count() > 0 {
    gathered.others.seafarers.push(gathered.run())
  }

  take gathered.others
}

fn Collector.sort(edit self) {
  order = @ids.sorted_order()
  @ids = @ids.picked(order)
  if @held.is_empty() {
    @names = @names.picked(order)
    return
  }

  var starts: List<Size> = [0], held = List<Row>()
  for at in order {
    for row in @held[@starts[at]..@starts[at + 1]] { held.push(row) }
    starts.push(held.size)
  }

  (@starts, @held) = (starts, held)
}

fn Collector.run(self) -> Run {
  var id_page = List<u8>(), details = List<u8>()
  roster.put_ids(edit id_page, @ids)
  if @held.is_empty() {
    roster.put_names(edit details, @names)
  } else {
    columns.put_sizes(edit details, @starts)
    rows.put(edit details, @held)
  }

  id_page.shrink_to_fit()
  details.shrink_to_fit()
  (first_id, last_id) = (copy @ids.at(0), copy @ids.at(@ids.count() - 1))
  Run { first_id, last_id, id_page, details, kinds: @kinds.keys() }
}

pub fn has_any(runs: [Run], range: Range) -> Bool {
  runs.any(run => {
    (start, end) = run.part(range)
    start < end
  })
}

pub fn each_id(runs: [Run], visit: fn([u8])) {
  var id = List<u8>()
  for run in runs {
    ids = run.ids()
    for at in 0..ids.count {
      id.clear()
      ids.add_to(edit id, at)
      visit(id)
    }
  }
}

pub fn count_certificates(runs: [Run], range: Range) -> Size {
  runs.sum(run => {
    (start, end) = run.part(range)
    if start == end { return 0 }
    (starts, _) = run.certificates()
    starts.at(end) - starts.at(start)
  })
}

// Returns one id in every `stride`, in order.
pub fn sample_ids(runs: [Run], stride: Size) -> List<List<u8>> {
  require stride > 0

  var samples = List<List<u8>>(), next: Size = 0
  for run in runs {
    ids = run.ids()
    while next < ids.count {
      samples.push(ids.at(next))
      next += stride
    }

    next -= ids.count
  }

  samples.sorted()
}
