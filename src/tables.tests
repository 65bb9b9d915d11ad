import io
import system { FakeDisk }

with Fs, Disk, FileInfo, FileControl = FakeDisk.new()

type SmallKey = u32 where it < 12
type SmallPage = Int where 1 <= it <= 5
type Edit = keep | clear | add(u32) | add_twice(u32)
type Step = List<(SmallKey, Edit)> where it.size <= 12
type Steps = List<Step> where it.size <= 8

fn apply(step: Edit, edit values: List<u32>) {
  match step {
    :keep => {}
    :clear => values.clear()
    :add(value) => values.push(value)
    :add_twice(value) => values.extend([value, value])
  }
}

fn found<K: Column, V: Column>(
  edit reader: Reader<K, V>,
  file: PageFile,
  keys: [K],
) -> List<List<V>> {
  var all = List<List<V>>()
  reader.look_up(file, keys, (at, values) => all.insert(at, copy values))
  all
}

fn expect_holds(table: Table<u32, u32>, file: PageFile, model: [List<u32>]) {
  var expected = List<(u32, u32)>(), scanned = List<(u32, u32)>(), reader = table.reader()
  for key, values in model { expected.append(values.map(value => (u32(key), value))) }
  table.each_row(file, (key, value) => scanned.push((key, value)))
  expect scanned == expected
  ranges: List<(u32, u32?)> = [(0, 0), (0, 4), (3, 9), (7, 8), (5, none), (12, none)]
  for (start, end) in ranges {
    scanned.clear()
    table.each_row_in(file, start, end, (key, value) => scanned.push((key, value)))
    expect scanned == expected.filter(row => start <= row.0 < (end else 12))
  }

  expect table.row_count() == expected.size
  expect table.pages.sum(page => page.key_count) == model.count(values => not values.is_empty())
  for stride in [5, 2, 1] {
    keys = List.filled_by(12.ceil_div(stride), n => u32(n * stride))
    expect found(edit reader, file, keys) == keys.map(key => model[key])
  }
}

test "a table and its earlier versions agree with plain lists" (steps: Steps, size: SmallPage) {
  var file = PageFile.create(io.Folder.open_to_edit("."), "pages"), table = Table<u32, u32>.new()
  var model = List.filled(12, List<u32>())
  for step in steps {
    (old_table, old_model) = (copy table, copy model)
    edits = Map.of(step, ((key, edit_)) => (u32(key), edit_))
    keys = edits.keys().sorted()
    table.update(edit file, keys, size, (at, edit values) => apply(edits[keys[at]], edit values))
    for key, change in edits { apply(change, edit model[key]) }
    expect_holds(table, file, model)
    expect_holds(old_table, file, old_model)
  }

  var other = PageFile.create(io.Folder.open_to_edit("."), "other")
  table.move(file, edit other)
  expect_holds(table, other, model)
  expect other.end == table.byte_count()
}

fn squares(edit file: PageFile) -> Table<u32, u32> {
  var table = Table<u32, u32>.new()
  table.update(
    edit file,
    List.filled_by(100, n => u32(n)),
    10,
    (n, edit values) => values.push(u32(n * n)),
  )
  table
}

test "a lookup reads one page, and a change writes only what it touches" {
  var file = PageFile.create(io.Folder.open_to_edit("."), "pages")
  var table = squares(edit file)
  var reader = table.reader()
  expect found(edit reader, file, [57]) == [[3249]]
  expect reader.cache.count(page => not page.keys.is_empty()) == 1

  before = copy table.pages
  table.update(edit file, [3, 57], 10, (at, edit values) => if at == 1 { values[0] = 0 })
  expect table.pages.count(page => not before.has(page)) == 1
}

test "a changed byte is reported" (position: u16, flip: u8) {
  var file = PageFile.create(io.Folder.open_to_edit("."), "pages"), table = squares(edit file)
  Fs.files["pages"][Int(position) % file.end] ^= max(flip, 1)
  expect table.each_row(file, (_, _) => {}) fails Damaged { .. }
}
