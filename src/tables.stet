// A table of rows in the order of their keys, stored in pages. A key may have several rows, which
// are always in the same page. A change writes new copies of the pages that it touches, so it has
// no effect until the new list of pages is committed.
import bytes { Bytes }
import ./columns
import ./page_file { Damaged, Extent, PageFile }

const default_page_rows = 1024

type PageRows = Int where 1 <= it <= default_page_rows

// Rows, as two columns.
pub data Rows<K, V> { keys: List<K> = [], values: List<V> = [] }

Rows<K: Bytes<For>, V: Bytes<For>> is Bytes

// Nothing reads `key_count` now. It's still saved, since earlier releases can't open a catalog
// without it.
data Page<K> { first_key: K, key_count: Size, row_count: Size, extent: Extent }

pub type Table<K, V> { pages: List<Page<K>> = [] }

pub Table<K: Bytes<For>, V> is Bytes

// What a key or a value has to be.
pub trait Column: Bytes<bytes.Anywhere> + Ordered + Equal + Copy + Owned {}

u32 is Column
Text is Column

pub fn Table.new() -> Table<K, V> { Table {} }

pub fn Table.row_count(self) -> Size { @pages.sum(page => page.row_count) }

pub fn Table.byte_count(self) -> Size { @pages.sum(page => page.extent.size) }

// Visits every row in order, and keeps only one page in memory.
pub fn Table.each_row<K: Column, V: Column, E>(self, file: PageFile, visit: fn(K, V) fails E) {
  for page in @pages {
    rows = read_page<K, V>(file, page)
    for at, key in rows.keys { visit(key, rows.values[at]) }
  }
}

// Visits the rows whose keys are from `start` up to `end`, or without end. It reads only the pages
// that could have one.
pub fn Table.each_row_in<K: Column, V: Column, E>(
  self,
  file: PageFile,
  start: K,
  end: K?,
  visit: fn(K, V) fails E,
) {
  for page in @pages[max(@pages.partition_point(page => page.first_key <= start), 1) - 1..] {
    if end is some(limit) and limit <= page.first_key { return }
    rows = read_page<K, V>(file, page)
    for at in rows.keys.partition_point(key => key < start)..rows.keys.size {
      if end is some(limit) and limit <= rows.keys[at] { return }
      visit(rows.keys[at], rows.values[at])
    }
  }
}

// Lets `change` edit the values of each of `keys`, which it's given the position of. A key that's
// left with no values is gone.
pub fn Table.update<K: Column, V: Column, E>(
  edit self,
  edit file: PageFile,
  keys: [K],
  page_rows: PageRows = default_page_rows,
  change: fn(Int, edit List<V>) fails E,
) {
  require is_ascending(keys)

  var pages = List<Page<K>>(), done = 0
  for at in 0..max(@pages.size, 1) {
    page = @pages.get(at)
    end = if @pages.get(at + 1) is some(next) {
      keys.partition_point(key => key < next.first_key)
    } else {
      keys.size
    }

    before = if end > done and page is some(touched) {
      read_page<K, V>(file, touched)
    } else {
      Rows {}
    }

    after =
      changed(before, keys[done..end], (index, edit values) => change(done + index, edit values))
    if after != before {
      pages.append(write_pages(edit file, after, page_rows))
    } else if page is some(kept) {
      pages.push(kept)
    }

    done = end
  }

  @pages = pages
}

// Gives each key just this value. The rows are sorted, and have different keys.
pub fn Table.put<K: Column, V: Column>(edit self, edit file: PageFile, rows: [(K, V)]) {
  @update(edit file, keys_of(rows), (at, edit values) => values = [rows[at].1])
}

// Adds the rows that aren't there yet, and keeps each key's values sorted.
pub fn Table.insert<K: Column, V: Column>(edit self, edit file: PageFile, rows: [(K, V)]) {
  in_order = rows.sorted()
  groups = in_order.chunks_by(row => row.0)
  @update(edit file, keys_of(in_order), (at, edit values) => {
    for (_, value) in groups[at] { values.push(value) }
    values.sort()
    values.dedup()
  })
}

// Removes rows that `insert` added. Returns the first that wasn't there, if any.
pub fn Table.delete<K: Column, V: Column>(
  edit self,
  edit file: PageFile,
  rows: [(K, V)],
) -> (K, V)? {
  in_order = rows.sorted()
  groups = in_order.chunks_by(row => row.0)
  var absent: (K, V)? = none
  @update(edit file, keys_of(in_order), (at, edit values) => {
    if absent is none {
      absent = groups[at].first_where(row => not has_sorted(values, row.1))
    }

    unwanted = groups[at].map(row => row.1)
    values.retain(value => not has_sorted(unwanted, value))
  })

  absent
}

// Removes all the rows of these keys, which are in order.
pub fn Table.clear<K: Column, V: Column>(edit self, edit file: PageFile, keys: [K]) {
  @update(edit file, keys, (_, edit values) => values.clear())
}

// Returns the keys of sorted rows, once each.
pub fn keys_of<K: Column, V>(rows: [(K, V)]) -> List<K> {
  var keys = rows.map(row => row.0)
  keys.dedup()
  keys
}

pub fn has_sorted<V: Column>(values: [V], value: V) -> Bool {
  values.get(values.partition_point(each => each < value)) == value
}

// Copies the pages to another file, and points the table at the copies.
pub fn Table.move(edit self, from: PageFile, edit to: PageFile) {
  for edit page in @pages { page.extent = to.append(from.read(page.extent)) }
}

fn changed<K: Column, V: Column, E>(
  before: Rows<K, V>,
  keys: [K],
  change: fn(Int, edit List<V>) fails E,
) -> Rows<K, V> {
  var after = Rows<K, V> {}, values = List<V>(), done = 0
  for index, key in keys {
    (start, end) = before.range_of(key, done)
    after.keys.extend(before.keys[done..start])
    after.values.extend(before.values[done..start])
    done = end

    values.clear()
    values.extend(before.values[start..end])
    change(index, edit values)
    after.keys.grow_by(values.size, key)
    after.values.extend(values)
  }

  after.keys.extend(before.keys[done..])
  after.values.extend(before.values[done..])
  after
}

fn is_ascending<K: Column>(keys: [K]) -> Bool {
  for at in 1..keys.size {
    if keys[at - 1] >= keys[at] { return false }
  }

  true
}

// Finds a key's rows, which are at `from` or later. It gallops, so that a near key is found soon.
fn Rows.range_of<K: Column, V>(self, key: K, from: Int) -> (Int, Int) {
  start = columns.gallop(from, @keys.size, at => @keys[at] < key)
  var end = start
  while end < @keys.size and @keys[end] == key { end += 1 }
  (start, end)
}

// Splits the rows evenly, so that a full page which gains a row doesn't leave a tiny one behind.
fn write_pages<K: Column, V: Column>(
  edit file: PageFile,
  rows: Rows<K, V>,
  page_rows: PageRows,
) -> List<Page<K>> {
  var pages = List<Page<K>>(), start = 0
  while start < rows.keys.size {
    left = rows.keys.size - start
    (_, end) = rows.range_of(rows.keys[start + left.ceil_div(left.ceil_div(page_rows)) - 1], start)
    part = Rows<K, V> { keys: copy rows.keys[start..end], values: copy rows.values[start..end] }
    var key_count = 1
    for at in 1..part.keys.size { key_count += Int(part.keys[at - 1] != part.keys[at]) }
    extent = file.append(bytes.encode(part))
    pages.push(Page { first_key: part.keys[0], key_count, row_count: end - start, extent })
    start = end
  }

  pages
}

fn read_page<K: Column, V: Column>(file: PageFile, page: Page<K>) -> Rows<K, V> {
  if bytes.try_decode<Rows<K, V>>(file.read(page.extent)) is some(rows)
      and rows.keys.size == page.row_count
      and rows.values.size == page.row_count {
    return rows
  }

  fail Damaged { reason: "the page at byte {page.extent.at} can't be decoded" }
}

// Reads a table's pages as they're needed, and keeps them for later lookups.
pub type Reader<K, V> { pages: List<Page<K>>, cache: List<Rows<K, V>> }

pub fn Table.reader<K: Column, V: Column>(self) -> Reader<K, V> {
  Reader { pages: @pages, cache: List.filled(@pages.size, Rows<K, V> {}) }
}

// Visits the values of each of `keys`, with its position. It reads only the pages that could have
// one of them.
pub fn Reader.look_up<K: Column, V: Column, E>(
  edit self,
  file: PageFile,
  keys: [K],
  visit: fn(Int, [V]) fails E,
) {
  require is_ascending(keys)

  var page = 0, row = 0
  for index, key in keys {
    if @pages.is_empty() {
      visit(index, [])
      continue
    }

    if @pages.get(page + 1) is some(next) and next.first_key <= key {
      page += @pages[page + 1..].partition_point(later => later.first_key <= key)
      row = 0
    }

    @load(file, page)
    (start, end) = @cache[page].range_of(key, row)
    visit(index, @cache[page].values[start..end])
    row = end
  }
}

// No stored page is empty, so an empty one hasn't been read yet.
fn Reader.load<K: Column, V: Column>(edit self, file: PageFile, at: Size) {
  if @cache[at].keys.is_empty() { @cache[at] = read_page<K, V>(file, @pages[at]) }
}
