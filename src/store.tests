import file_details
import system { FakeDisk }

with Fs, Disk, FileInfo, FileControl = FakeDisk.new()

// Returns a file's mode, owner and group.
fn access_to(path: Path) -> (Int, Int, Int) {
  details = file_details.metadata(path, follow: false) else panic("the file is there")
  (details.mode, details.user, details.group)
}

test "compaction doesn't change who may read or write the files" {
  create("db")
  (mode, user, group) = each((0o600, 0, 0), (0o660, 1000, 50))
  for name in io.list_names("db") {
    file_details.chmod("db/{name}", mode)
    file_details.chown("db/{name}", user, group)
  }

  compact("db", is_forced: true)
  expect io.list_names("db") == ["catalog", "pages-2"]
  for name in io.list_names("db") { expect access_to("db/{name}") == (mode, user, group) }
}
