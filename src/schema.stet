// What a database has in it: shards for seafarers and their certificates, and tables for the rest.
import bytes { Bytes }
import ./page_file { PageFile }
import ./shards { Kind, Shard }
import ./signons { StoredSignon }
import ./spans { Span }
import ./tables { Column, Table }

pub data Seafarer { id: Text, name: Text }

pub Seafarer is Ordered
pub Seafarer is Column

pub data Schema {
  kinds: Map<Text, Kind> = Map(),  // Each kind's number, which is its position here.
  shards: List<Shard> = [],  // In order of id.
  horizon: Span? = none,  // The days that the shards' index is about. Every voyage is within it.
  next_joined: u32 = 0,  // More than the `joined` of anyone on a roster.
  berths: Table<Text, Span> = Table.new(),  // Each berth's voyage.
  requirements: Table<Text, Text> = Table.new(),  // The kinds that each berth requires.
  substitutes: Table<Text, Text> = Table.new(),  // The kinds that may stand in for each kind.
  // The berths that each seafarer is signed on to.
  signons: Table<Text, StoredSignon> = Table.new(),

  // The first release had these in place of shards. See legacy.stet.
  is_converted: Bool = false,
  old_seafarers: Table<u32, Seafarer> = Table.new(),
  old_certificates: Map<Text, Table<u32, Span>> = Map(),
}

pub Schema is Bytes {
  next_joined as "next_number"
  old_seafarers as "seafarers"
  old_certificates as "certificates"
  removed = ["numbers", "covers"]
}

// Returns a kind's number, and gives it one if it's new.
pub fn Schema.number_kind(edit self, name: Str) -> Kind { @kinds.get_or_insert(name, @kinds.size) }

pub fn Schema.people(self) -> Size { @shards.sum(shard => shard.people) }

pub fn Schema.shard_positions(self) -> List<Size> { List.filled_by(@shards.size, at => at) }

// Returns the position of the only shard that could have this id.
pub fn Schema.shard_for(self, id: [u8]) -> Size? {
  Size.of(@shards.partition_point(shard => not id.less(shard.first_id)) - 1)
}

// Counts the people who have this kind or a substitute for it.
pub fn Schema.holders(self, name: Str) -> Size {
  kind = @kinds.get(name) else return 0
  @shards.sum(shard => shard.holding(kind)?.holders else 0)
}

pub fn Schema.byte_count(self) -> Size {
  @shards.sum(shard => shard.byte_count())
    + @berths.byte_count()
    + @requirements.byte_count()
    + @substitutes.byte_count()
    + @signons.byte_count()
}

// Copies every page that's in use to another file.
pub fn Schema.move(edit self, from: PageFile, edit to: PageFile) {
  require @is_converted

  for edit shard in @shards {
    var draft = to.draft()
    shard.each_extent((edit extent) => {
      page = from.read(extent)
      extent = draft.add((edit pages) => pages.extend(page))
    })

    _ = to.append_draft(draft)
  }

  @berths.move(from, edit to)
  @requirements.move(from, edit to)
  @substitutes.move(from, edit to)
  @signons.move(from, edit to)
}
