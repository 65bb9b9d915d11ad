// The agency's tables. A seafarer's number is internal. Numbers are handed out in order and never
// reused, so they can index a bitmap or an array of counters.
import ./page_file { PageFile }
import ./shards { Kind, Shard }
import ./spans { Span }
import ./tables { Column, Table }

pub data Seafarer { id: Text, name: Text }

pub Seafarer is Ordered
pub Seafarer is Column

// For each kind of certificate, spans of days by the seafarer's number.
pub type SpansByKind = Map<Text, Table<u32, Span>>

pub data Schema {
  next_number: u32 = 0,
  seafarers: Table<u32, Seafarer> = Table.new(),
  numbers: Table<Text, u32> = Table.new(),  // An index of `seafarers`, by id.
  certificates: SpansByKind = Map(),
  covers: SpansByKind = Map(),  // An index of `certificates` and `substitutes`. See covers.stet.
  berths: Table<Text, Span> = Table.new(),  // Each berth's voyage.
  requirements: Table<Text, Text> = Table.new(),  // The kinds that each berth requires.
  substitutes: Table<Text, Text> = Table.new(),  // The kinds that may stand in for each kind.
  kinds: Map<Text, Kind> = Map(),  // Each kind's number, which is its position here.
  shards: List<Shard> = [],  // In order of id.
  horizon: Span? = none,  // The days that the shards' index is about. Every voyage is within it.
}

// Returns a kind's number, and gives it one if it's new.
pub fn Schema.number_kind(edit self, name: Str) -> Kind { @kinds.get_or_insert(name, @kinds.size) }

pub fn Schema.people(self) -> Size { @shards.sum(shard => shard.people) }

// Counts the people who have this kind or a substitute for it.
pub fn Schema.holders(self, name: Str) -> Size {
  kind = @kinds.get(name) else return 0
  @shards.sum(shard => shard.holding(kind)?.holders else 0)
}

pub fn Schema.byte_count(self) -> Size {
  @seafarers.byte_count()
    + @numbers.byte_count()
    + @berths.byte_count()
    + @requirements.byte_count()
    + @substitutes.byte_count()
    + @certificates.values().sum(kind => kind.byte_count())
    + @covers.values().sum(kind => kind.byte_count())
}

// Copies every table to another file.
pub fn Schema.move(edit self, from: PageFile, edit to: PageFile) {
  @seafarers.move(from, edit to)
  @numbers.move(from, edit to)
  for _, edit kind in @certificates { kind.move(from, edit to) }
  for _, edit kind in @covers { kind.move(from, edit to) }
  @berths.move(from, edit to)
  @requirements.move(from, edit to)
  @substitutes.move(from, edit to)
}
