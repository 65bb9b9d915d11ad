// A file of checksummed pages. Pages are only ever added at its end, so whatever a catalog points
// to stays as it is, for readers who are still using it and for a restart after a crash.
import crc
import file_details
import io

// A disk may spoil a whole block if the power fails while it writes a part of it.
const block_bytes = 4096

// A large change is synced as it goes, while other cores work, so that its commit has less to wait
// for.
const early_sync_bytes = 8 << 20

// The stored data isn't what was written.
pub data Damaged { reason: Text }

// Where a page is. The checksum is kept here and not in the page, so that it also catches a whole
// page that's stale or in the wrong place.
pub data Extent { at: Size, size: Size, checksum: u32 }

// A file that's only open for reading keeps what's appended to it in `unsaved`.
pub type PageFile { file: io.File, pub readonly end: Size, unsaved: List<u8>? = none }

// `end` is the size that the file had at the last commit.
pub fn PageFile.open(folder: io.Folder, name: Str, end: Size) -> PageFile {
  file = folder.open(name) catch io.Error { reason: :missing, .. } { fail missing(folder) }
  details = file_details.metadata_of(file)
  if details.size < end { fail cut_short() }
  if details.links > 1 { file.lock(shared: true) }  // See `is_shared`.
  PageFile { file, end, unsaved: [] }
}

// Drops whatever an unfinished change left after `end`, and starts on a fresh block. Returns none
// if the file is shared with a copy of the database, whose pages may be what's after `end`.
pub fn PageFile.open_to_append(folder: io.Folder, name: Str, end: Size) -> PageFile? {
  claim before io.File.resize(_, _) { is_shared returned false }
  claim if succeeds and result is not none { is_shared returned false }

  file = folder.open_to_write(name, create: false) catch io.Error { reason: :missing, .. } {
    fail missing(folder)
  }

  if file.size() < end { fail cut_short() }
  if is_shared(file) { return none }
  file.resize(end)
  PageFile { file, end: end.round_up(block_bytes) }
}

// A copy that's made of hard links has another name for the file. Its queries may still be reading
// after it has given up that name, so they hold a lock.
fn is_shared(file: io.File) -> Bool {
  if file_details.metadata_of(file).links > 1 { return true }
  file.lock(wait: 0s) catch io.Error { reason: :busy, .. } { return true }
  file.unlock()
  false
}

// Makes an empty file, in place of any that has this name. If it's to take over from another, it
// gets that one's owner and permissions.
pub fn PageFile.create(folder: io.Folder, name: Str, replacing: Str? = none) -> PageFile {
  folder.remove(name, durable: false)
  file = folder.create_new(name, replacing)
  folder.sync()
  PageFile { file, end: 0 }
}

pub fn PageFile.read(self, extent: Extent) -> List<u8> {
  if @unsaved is some(tail) and extent.at >= @end - tail.size {
    start = extent.at - (@end - tail.size)
    return copy (tail.slice(start, start + extent.size) else fail cut_short())
  }

  page = @file.read_exact(extent.at, extent.size) else fail cut_short()
  if crc.crc32(0, page) != extent.checksum {
    fail Damaged { reason: "the page at byte {extent.at} has the wrong checksum" }
  }

  page
}

pub fn PageFile.append(edit self, page: [u8]) -> Extent {
  extent = Extent { at: @end, size: page.size, checksum: crc.crc32(0, page) }
  if edit @unsaved is some(tail) { tail.extend(page) } else { @file.write_at(@end, page) }
  @end += page.size
  extent
}

// Pages that are put together in memory, on any core, and then appended in one write. They're
// addressed as if they came at `start`, so an extent before that is of a page that's in the file.
pub type Draft { start: Size, bytes: List<u8> = [] }

pub fn PageFile.draft(self) -> Draft { Draft { start: @end } }

pub inline fn Draft.add(edit self, write: fn(edit List<u8>)) -> Extent {
  at = @bytes.size
  write(edit @bytes)
  Extent { at: @start + at, size: @bytes.size - at, checksum: crc.crc32(0, @bytes[at..]) }
}

pub fn Draft.size(self) -> Size { @bytes.size }

// Returns where a page is, once the draft has been written at `position`.
pub fn Draft.placed(self, extent: Extent, position: Size) -> Extent {
  if extent.at < @start { extent } else { Extent { ..extent, at: extent.at - @start + position } }
}

// Returns where the draft was written.
pub fn PageFile.append_draft(edit self, draft: Draft) -> Size { @append(draft.bytes).at }

// Cores that are reading the file can't edit it. So they take turns to write drafts past its end,
// and `grow_to` then makes those a part of it.
pub fn PageFile.write_draft(self, draft: Draft, position: Size) {
  require position >= @end

  @file.write_at(position, draft.bytes)
  written = position - @end
  if (written + draft.size()) / early_sync_bytes > written / early_sync_bytes { @file.sync() }
}

pub fn PageFile.grow_to(edit self, end: Size) {
  require end >= @end

  @end = end
}

// Makes every page durable, and returns the size of the file.
pub fn PageFile.sync(self) -> Size {
  @file.sync()
  @file.size()
}

fn missing(folder: io.Folder) -> Damaged {
  // It isn't damage if the whole database has been deleted since its catalog was read.
  if folder.list_names().is_empty() { fail folder.error("", :missing) }
  Damaged { reason: "the page file is missing" }
}

fn cut_short() -> Damaged { Damaged { reason: "the page file is cut short" } }
