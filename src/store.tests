import file_details
import system { FakeDisk }
import ./refusals { Refused }

with Fs, Disk, FileInfo, FileControl = FakeDisk.new()

// Returns a file's mode, owner and group.
fn access_to(path: Path) -> (Int, Int, Int) {
  details = file_details.metadata(path, follow: false) else panic("the file is there")
  (details.mode, details.user, details.group)
}

test "a new page file doesn't change who may read or write the files" {
  create("db")
  (mode, user, group) = each((0o600, 0, 0), (0o660, 1000, 50))
  for name in io.list_names("db") {
    file_details.chmod("db/{name}", mode)
    file_details.chown("db/{name}", user, group)
  }

  step = each(Step.compaction, :change)
  if step is :change { file_details.make_hard_link("db/pages-1", "copy") }
  take_step(step)
  expect io.list_names("db") == ["catalog", "pages-2"]
  for name in io.list_names("db") { expect access_to("db/{name}") == (mode, user, group) }
}

type Step = change | refused_change | compaction

fn set_substitute(edit database: Database, other: Str) {
  database.schema.substitutes.update(edit database.file, ["A"], (_, edit all) => all = [
    Text(other),
  ])
}

fn take_step(step: Step) {
  if step is :compaction { return compact(open_folder("db"), is_forced: true) }
  change(open_folder("db"), (edit database) => {
    set_substitute(edit database, "C")
    if step is :refused_change { fail Refused { reason: "it's the last row that's wrong" } }
  })
}

test "whatever fails, a step that saves nothing leaves the files as they were" {
  create("db")
  change(open_folder("db"), (edit database) => set_substitute(edit database, "B"))
  if each(false, true) { file_details.make_hard_link("db/pages-1", "copy") }
  before = copy Fs.files
  step = each(Step.all)

  // A second fault could stop it from tidying up.
  if step is not :refused_change {
    if each(true, false) {
      Fs.failing_changes = [each(0..16)]
    } else {
      Fs.free_bytes = 32 * each(0..16)
    }
  }

  take_step(step) catch _ {}
  expect Fs.files == before or Fs.files["db/catalog"] != before["db/catalog"]
}

test "a change stays in a page file that isn't shared, even beside a query" {
  create("db")
  if each(false, true) {
    file_details.make_hard_link("db/pages-1", "copy")
    _ = open("db")
    io.remove("copy")
  }

  _query = open("db")
  take_step(:change)
  expect io.list_names("db") == ["catalog", "pages-1"]
}
