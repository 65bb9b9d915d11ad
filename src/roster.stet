// The seafarers of one shard, in order of id. A person's position is their slot. A query reads all
// of the ids and names to print a few, so their pages are small and can be read at any slot.
import ./columns { Numbers }
import ./labels { Labels, Stored }

// `joined` counts up from one change to the next, and gives the order in which people were added.
pub data Roster {
  ids: Labels = Labels.new(),
  names: Labels = Labels.new(),
  joined: List<Size> = [],
}

pub fn Roster.count(self) -> Size { @joined.size }

pub fn Roster.push(edit self, id: [u8], name: [u8], joined: Size) {
  @ids.push(id)
  @names.push(name)
  @joined.push(joined)
}

// Adds the people of `other` from `start` up to `end`.
pub fn Roster.extend(edit self, other: Roster, start: Size, end: Size) {
  @ids.extend(other.ids, start, end)
  @names.extend(other.names, start, end)
  @joined.extend(other.joined[start..end])
}

const ids_in_group = 32

// Sorted ids, in groups. A group has what its ids start with, and then the rest of each, which is
// filled out to one width with zeros. No id has a zero byte.
pub type Ids { pub readonly count: Size, shared: Numbers, widths: Numbers, groups: Stored }

pub fn put_ids(edit page: List<u8>, ids: Labels) {
  var shared = List<Size>(), widths = List<Size>(), groups = Labels.new()
  for start in 0..ids.count() by ids_in_group {
    end = min(start + ids_in_group, ids.count())
    prefix = ids.at(start).common_prefix(ids.at(end - 1))
    var width = 0
    for at in start..end { width = max(width, ids.at(at).size - prefix.size) }
    groups.bytes.extend(prefix)
    first = groups.bytes.size
    groups.bytes.grow_by((end - start) * width, 0)
    for at in start..end {
      for n, byte in ids.at(at)[prefix.size..] {
        groups.bytes[first + (at - start) * width + n] = byte
      }
    }

    groups.end_label()
    shared.push(prefix.size)
    widths.push(width)
  }

  page.put_le64(u64(ids.count()))
  columns.put_sizes(edit page, shared)
  columns.put_sizes(edit page, widths)
  groups.put(edit page)
}

pub fn Ids.read(page: [u8]) -> Ids {
  count = Size.of(page.le64(0) else fail columns.undecodable()) else fail columns.undecodable()
  var at: Size = 8
  shared = Numbers.read(page, edit at)
  widths = Numbers.read(page, edit at)
  Ids { count, shared, widths, groups: Stored.read(page, edit at) }
}

pub inline fn Ids.add_to(self, edit out: List<u8>, slot: Size) {
  group = slot / ids_in_group
  (start, shared, width) = (@groups.range(group).0, @shared.at(group), @widths.at(group))
  rest = start + shared + slot % ids_in_group * width
  var end = rest + width
  while end > rest and @groups.bytes[end - 1] == 0 { end -= 1 }
  labels.add_part(edit out, @groups.bytes, start, start + shared)
  labels.add_part(edit out, @groups.bytes, rest, end)
}

pub fn Ids.at(self, slot: Size) -> List<u8> {
  var id = List<u8>()
  @add_to(edit id, slot)
  id
}

// Returns how many of the ids come before this one. They're compared where they are, since the
// zeros that fill one out don't change whether it comes before another id.
pub fn Ids.count_before(self, id: [u8]) -> Size {
  started = columns.search(0, @groups.count(), group => @first_in(group).less(id))
  group = Size.of(started - 1) else return 0
  end = min(started * ids_in_group, @count)
  rest = id.strip_prefix(@groups.at(group)[..@shared.at(group)]) else return end
  columns.search(group * ids_in_group, end, slot => @rest_at(slot).less(rest))
}

fn Ids.first_in(self, group: Size) -> [u8] {
  @groups.at(group)[..@shared.at(group) + @widths.at(group)]
}

// Returns what follows the start that an id shares with its group.
fn Ids.rest_at(self, slot: Size) -> [u8] {
  group = slot / ids_in_group
  width = @widths.at(group)
  @groups.at(group)[@shared.at(group) + slot % ids_in_group * width..][..width]
}

pub fn Ids.find(self, id: [u8]) -> Size? {
  slot = @count_before(id)
  if slot < @count and @at(slot)[..] == id { slot } else { none }
}

// Returns the ids from `start` up to `end`.
pub fn Ids.part(self, start: Size, end: Size) -> Labels {
  var ids = Labels.new()
  for slot in start..end {
    @add_to(edit ids.bytes, slot)
    ids.end_label()
  }

  ids
}

// Texts of which many are the same. Each is stored once, and people have its number.
type Words { codes: Numbers, distinct: Stored }

// Given names repeat, and so do surnames, so a name is cut at its first space.
pub type Names { first: Words, rest: Words }

pub fn put_names(edit page: List<u8>, names: Labels) {
  cuts = List.filled_by(names.count(), at => names.at(at).find_or_end(' '))
  for is_first in [true, false] {
    var numbers = Map<List<u8>, Size>(), distinct = Labels.new()
    codes = List.filled_by(names.count(), at => {
      word = if is_first { names.at(at)[..cuts[at]] } else { names.at(at)[cuts[at]..] }
      code = numbers.get_or_insert(word, distinct.count())
      if code == distinct.count() { distinct.push(word) }
      code
    })

    columns.put_sizes(edit page, codes)
    distinct.put(edit page)
  }
}

fn Words.read(page: [u8], edit at: Size) -> Words {
  from page

  codes = Numbers.read(page, edit at)
  Words { codes, distinct: Stored.read(page, edit at) }
}

pub fn Names.read(page: [u8]) -> Names {
  var at: Size = 0
  first = Words.read(page, edit at)
  Names { first, rest: Words.read(page, edit at) }
}

pub inline fn Names.add_to(self, edit out: List<u8>, slot: Size) {
  @first.distinct.add_to(edit out, @first.codes.at(slot))
  @rest.distinct.add_to(edit out, @rest.codes.at(slot))
}

pub fn Names.all(self) -> Labels {
  var names = Labels.new()
  for slot in 0..@first.codes.size {
    @add_to(edit names.bytes, slot)
    names.end_label()
  }

  names
}
