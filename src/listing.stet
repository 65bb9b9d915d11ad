// The ids and names of the people in one shard who are in an answer, as they're printed.
import csv
import ./bitmaps { Slots }
import ./labels { Labels }
import ./lapses
import ./page_file { PageFile }
import ./roster { Ids, Names }
import ./shards { Shard }

pub type Format = text | csv

// `before` says how many people are listed before each word of `slots`.
pub type Listing {
  slots: Slots,
  before: List<u32> = [],
  pub readonly people: Labels = Labels.new(),
}

// Who to list, with the pages that have their ids and names. It isn't in any format yet.
pub type Source { slots: Slots = [], id_page: List<u8> = [], name_page: List<u8> = [] }

pub fn Source.read(file: PageFile, shard: Shard, take slots: Slots) -> Source {
  if slots.all(word => word == 0) { return Source {} }
  Source { slots, id_page: file.read(shard.ids), name_page: file.read(shard.names) }
}

pub fn Listing.empty() -> Listing { Listing { slots: [] } }

pub fn Listing.new(source: Source, format: Format) -> Listing {
  slots = source.slots
  if slots.is_empty() { return Listing.empty() }
  (ids, names) = (Ids.read(source.id_page), Names.read(source.name_page))
  var people = joined(ids, names, slots, if format is :csv { ',' } else { ' ' })
  if format is :csv and may_need_quotes(people) { people = quoted(ids, names, slots) }
  people.pad()
  before = counts_before(slots)
  Listing { slots, before, people }
}

simd fn joined(ids: Ids, names: Names, slots: [u64], separator: u8) -> Labels {
  var people = Labels.with_room(bitmaps.count(slots))
  bitmaps.each_slot(slots, slot => {
    ids.add_to(edit people.bytes, slot)
    people.bytes.push(separator)
    names.add_to(edit people.bytes, slot)
    people.end_label()
  })

  people
}

// A cell is quoted if it has a comma or a quote, or starts with a byte-order mark.
simd fn may_need_quotes(people: Labels) -> Bool {
  people.bytes.count(byte => (byte == ',') | (byte == '"') | (byte == 0xef)) > people.count()
}

fn quoted(ids: Ids, names: Names, slots: [u64]) -> Labels {
  var people = Labels.new(), cell = List<u8>()
  bitmaps.each_slot(slots, slot => {
    cell.clear()
    ids.add_to(edit cell, slot)
    add_cell(edit people.bytes, cell)
    people.bytes.push(',')
    cell.clear()
    names.add_to(edit cell, slot)
    add_cell(edit people.bytes, cell)
    people.end_label()
  })

  people
}

// Adds a label to a row of CSV.
pub fn add_cell(edit out: List<u8>, label: [u8]) {
  if label.all(byte => byte != ',' and byte != '"' and byte != 0xef) { return out.extend(label) }
  var writer = csv.Writer.for_programs(',', line_ending: :lf)
  writer.write_row([labels.text(label)])
  out.extend(writer.take_text().strip_suffix("\n") else panic("a row has an ending"))
}

simd fn counts_before(slots: [u64]) -> List<u32> {
  var total: u32 = 0
  slots.map(word => {
    before = total
    total += u32(word.count_ones())
    before
  })
}

// Returns the position in `people` of a person who is listed.
pub inline fn Listing.position(self, slot: Size) -> Size {
  earlier = @slots[slot / 64] & ((u64(1) << (slot % 64)) - 1)
  @before[slot / 64] + earlier.count_ones()
}
