// A database is a folder with two files. `pages-N` has the rows, and `catalog` says which of its
// pages make up each table. A change adds pages, syncs them, and then replaces the catalog in one
// step. So a crash leaves the old tables or the new ones, and there's never anything to replay.
//
// A copy that's made of hard links shares both files. The catalog is never written in place, and a
// change moves to a page file of its own before it adds any pages.
//
// A command opens the folder once, and reaches its files through that. So it stays with one
// database, even if the folder is renamed and another takes its place.
import bytes { Bytes }
import crc
import io
import ./database { Database }
import ./legacy
import ./page_file { Damaged, PageFile }
import ./schema { Schema }

const magic = "muster catalog\n"
const page_file_prefix = "pages-"

// Less unused space than this isn't worth a compaction.
const min_unused_bytes = 1 << 20

pub data NoDatabase {}

// The new catalog may or may not have replaced the old one.
pub data Unconfirmed { cause: io.Error }

// `generation` is the N of the page file, and `end` is how much of that file is committed.
data Catalog { generation: Size, end: Size, schema: Schema }

Catalog is Bytes { is_saved = true }

// Makes an empty database, unless the folder has one already.
pub fn create(path: Path) {
  // It writes nothing over a database, even one that it can't read.
  claim before save_catalog(_, _) { read_catalog failed NoDatabase(_) }
  claim before PageFile.create(_, _, _) { read_catalog failed NoDatabase(_) }

  io.make_folders(path)
  folder = open_folder(path)
  _lock = folder.lock()
  _ = read_catalog(folder) catch NoDatabase(_) {
    _ = PageFile.create(folder, page_file_name(1))
    return save_catalog(folder, Catalog { generation: 1, end: 0, schema: Schema {} })
  }

  folder.sync()  // An earlier run may have been killed before the catalog's name was durable.
}

// The result stays as it is whatever changes come later, and doesn't hold them up.
pub fn open(path: Path) -> Database {
  folder = io.Folder.open_to_read("{path}/") catch io.Error { reason: :missing, .. } {
    fail NoDatabase {}
  }

  _lock = folder.lock(shared: true)
  open_to_read(folder, read_catalog(folder))
}

fn open_to_read(folder: io.Folder, take catalog: Catalog) -> Database {
  file = PageFile.open(folder, page_file_name(catalog.generation), catalog.end)
  var database = Database { schema: take catalog.schema, file }
  legacy.convert(edit database)
  database
}

// Opens a database's folder, for changes and compactions.
pub fn open_folder(path: Path) -> io.Folder {
  io.Folder.open_to_edit("{path}/") catch io.Error { reason: :missing, .. } { fail NoDatabase {} }
}

// Saves all that `work` does to the tables, or nothing if it fails. Changes take turns.
pub fn change<E>(folder: io.Folder, work: fn(edit Database) fails E) {
  // A change is never reported as saved unless it was committed.
  claim if succeeds { commit returned _ }

  // If it moves to a new page file, it does so as a compaction does.
  claim before remove_other_page_files(_, kept) { commit(generation: kept) returned _ }
  claim before start_page_file(_, new, _) {
    last read_catalog returned catalog and new > catalog.generation
  }

  claim never uses io.Folder.remove except [
    start_page_file,
    drop_uncommitted,
    remove_other_page_files,
  ]

  _lock = folder.lock()
  catalog = read_catalog(folder)
  match take PageFile.open_to_append(folder, page_file_name(catalog.generation), catalog.end) {
    some(file) => commit_in_place(folder, catalog, file, work)
    none => change_linked_copy(folder, catalog, work)
  }
}

// The page file is shared, so the change goes in a new one.
fn change_linked_copy<E>(
  folder: io.Folder,
  take catalog: Catalog,
  work: fn(edit Database) fails E,
) {
  generation = commit_to_new_file(folder, catalog, work)
  remove_other_page_files(folder, generation) catch _ {}  // It's saved, and `compact` tries again.
}

// Copies the pages that are in use to a new file, and removes the old one. Unless `is_forced`, it
// waits until half of the file is unused, so that copying costs no more than the changes did.
pub fn compact(folder: io.Folder, is_forced: Bool) {
  // The old page file stays until the catalog points to the new one.
  claim before remove_other_page_files(_, kept) { commit(generation: kept) returned _ }
  claim before start_page_file(_, new, _) {
    last read_catalog returned catalog and new > catalog.generation
  }

  claim never uses io.Folder.remove except [
    start_page_file,
    drop_uncommitted,
    remove_other_page_files,
  ]

  _lock = folder.lock()
  catalog = read_catalog(folder)
  used = catalog.schema.byte_count()
  is_due = is_forced or catalog.end - used > max(used, min_unused_bytes)
  if not is_due and page_file_names(folder).size == 1 { return }

  generation = commit_to_new_file(folder, catalog, (edit _) => {})
  remove_other_page_files(folder, generation)
}

// Commits what `work` does at the end of the page file that's in use.
fn commit_in_place<E>(
  folder: io.Folder,
  take catalog: Catalog,
  take file: PageFile,
  work: fn(edit Database) fails E,
) {
  present = Database { schema: take catalog.schema, file }
  commit_or_drop(folder, catalog.generation, present, (edit database) => {
    legacy.convert(edit database)
    work(edit database)
  })
}

// Copies the pages that are in use to a new file, and commits them with what `work` does there. The
// old file is only read. Returns the new one's generation.
fn commit_to_new_file<E>(
  folder: io.Folder,
  take catalog: Catalog,
  work: fn(edit Database) fails E,
) -> Size {
  generation = catalog.generation + 1
  commit_or_drop(folder, generation, open_to_read(folder, catalog), (edit database) => {
    new_file = start_page_file(folder, generation, replacing: generation - 1)
    old_file = replace(edit database.file, new_file)
    database.schema.move(old_file, edit database.file)
    work(edit database)
  })

  generation
}

// Commits what `work` does to the database, or gives back the space that it took.
fn commit_or_drop<E>(
  folder: io.Folder,
  generation: Size,
  take present: Database,
  work: fn(edit Database) fails E,
) {
  {
    // If this block fails, it closes the page file, so that removing it frees the space at once.
    var database = present
    work(edit database)
    commit(folder, generation, database.schema, database.file)
  } catch e {
    drop_uncommitted(folder)
    fail e
  }
}

fn start_page_file(folder: io.Folder, generation: Size, replacing: Size) -> PageFile {
  PageFile.create(folder, page_file_name(generation), page_file_name(replacing))
}

// Gives back the space that a failed change or compaction took, which may have filled the disk. It
// reads the catalog again, since a commit that fails may still have replaced it.
fn drop_uncommitted(folder: io.Folder) {
  {
    catalog = read_catalog(folder)
    _ = PageFile.open_to_append(folder, page_file_name(catalog.generation), catalog.end)
    folder.remove(page_file_name(catalog.generation + 1))
  } catch _ {}  // The first failure is the one to report, and the next change tidies up too.
}

fn remove_other_page_files(folder: io.Folder, generation: Size) {
  for name in page_file_names(folder) {
    if name != page_file_name(generation) { folder.remove(name) }
  }
}

fn commit(folder: io.Folder, generation: Size, schema: Schema, file: PageFile) {
  // The catalog never points to a page that a power cut could lose.
  claim before save_catalog(_, _) { io.File.sync returned _ }
  claim never uses files except [io.File.sync, io.File.size, save_catalog]
  claim if succeeds { io.Folder.save returned _ }

  end = file.sync()
  save_catalog(folder, Catalog { generation, end, schema })
}

fn page_file_name(generation: Size) -> Text { "{page_file_prefix}{generation}" }

fn page_file_names(folder: io.Folder) -> List<Text> {
  folder.list_names().filter(name => name.strip_prefix(page_file_prefix)?.to_u64() is not none)
}

fn save_catalog(folder: io.Folder, catalog: Catalog) {
  var contents = concat([magic, bytes.encode(catalog)])
  contents.put_le32(crc.crc32(0, contents))
  folder.save("catalog", contents) catch cause { fail Unconfirmed { cause } }
}

fn read_catalog(folder: io.Folder) -> Catalog {
  contents = folder.read("catalog") catch io.Error { reason: :missing, .. } {
    // `create` may have been cut off, but then no page was ever written.
    for name in page_file_names(folder) {
      if folder.open(name).size() > 0 { fail Damaged { reason: "the catalog is missing" } }
    }

    fail NoDatabase {}
  }

  end = contents.size - 4
  if end < 0 or contents.le32(end) != crc.crc32(0, contents[..end]) {
    fail Damaged { reason: "the catalog has the wrong checksum" }
  }

  if contents[..end].strip_prefix(magic) is some(encoded)
      and bytes.try_decode<Catalog>(encoded) is some(catalog) {
    return catalog
  }

  fail Damaged { reason: "the catalog isn't in a format that this version reads" }
}
