// What the tests in end_to_end/ share. They run the real main on a simulated machine, and most
// start from the agency in examples/.
import file_details
import sim
import server/scenarios {
  CommandResult, check_all_or_nothing, check_concurrent, main_host, read_file, read_file_bytes,
  run_command, write_file,
}

const examples = embed "../examples/"

// These are all of them but signons.csv.
pub const example_files =
  "berths.csv certificates.csv requirements.csv seafarers.csv substitutes.csv"

pub const signons = "seafarer,berth\n"

pub const certificates = "seafarer,certificate,valid_from,valid_until\n"

pub fn with_tool(scene: fn()) { scenarios.run(main, autostart: false, scene) }

pub fn write_examples() {
  for (name, contents) in examples { write_file(name, contents) }
}

// Runs the scene with the files of examples/ loaded into `db`, apart from the sign-ons.
pub fn with_examples(scene: fn()) {
  with_tool(() => {
    write_examples()
    expect output_of("init db") == ""
    expect output_of("add db {example_files}") == ""
    scene()
  })
}

// Runs the scene with S1 in LUZON-AB, and S2 in CEBU, which starts on the day after that ends.
pub fn with_signons(scene: fn()) {
  with_examples(() => {
    write_file("cebu", "berth,first_day,last_day\nCEBU,2027-09-01,2027-12-31")
    write_file("hired", "{signons}S1,LUZON-AB\nS2,CEBU")
    _ = output_of("add db cebu hired")
    scene()
  })
}

// The first release wrote this. It has the examples, and then S0 was added with one certificate.
pub const first_release = embed "../test/first_release/"

pub fn with_first_release(scene: fn()) {
  with_tool(() => {
    for (name, contents) in first_release { write_file("old/{name}", contents) }
    write_file("person", "seafarer,name\nS0,Nena")
    write_file("held", "{certificates}S0,MEDICAL,2027-01-01,\n")
    scene()
  })
}

// Runs a command that has to succeed.
pub fn output_of(arguments: Str, input: Str = "") -> Text {
  outcome = run_command(arguments, input: input)
  expect outcome.exit_code == 0 and outcome.stderr == ""
  outcome.stdout
}

pub fn dumps() -> List<Text> { Sheet.all.map(sheet => output_of("dump db {sheet.name}")) }

pub fn failure(exit_code: u8, message: Str) -> CommandResult {
  CommandResult { exit_code, stderr: "muster: {message}\n" }
}

pub fn added_again(what: Str) -> CommandResult {
  failure(1, "{what} is both removed and added; to correct it, add the new row by itself")
}

// Adds rows to `db` even if they have invisible spaces, as earlier releases did. It reads them as
// rows to remove, since only those may have one now.
pub fn add_as_earlier_release(csv: Str) {
  write_file("earlier", csv)
  saved = intake.read("./earlier", "earlier", :remove)
  store.change(store.open_folder("db"), (edit database) => {
    changes.apply(edit database, Batch {}, saved)
  })
}

// One command of each kind, for any database that has the examples. Most need `write_act_files`.
pub table Act | command: Str | rest: Str {
  correct     | "add"        | "right --remove wrong"
  renew       | "add"        | "right"
  enlist      | "add"        | "person"
  reschedule  | "add"        | "voyage"
  sign_on     | "add"        | "signons.csv"
  dismiss     | "remove"     | "seafarers.csv"
  disallow    | "remove"     | "substitutes.csv"
  refused     | "remove"     | "stranger"
  merge       | "merge"      | "S3 S1"
  compact     | "compact"    | ""
  init        | "init"       | ""
  read        | "dump"       | "certificates"
}

pub fn Act.on(self, folder: Str) -> Text { "{@command} {folder} {@rest}" }

pub fn write_act_files() {
  write_file("wrong", "{certificates}S3,MEDICAL,2027-06-04,2029-06-03")
  write_file("right", "{certificates}S3,MEDICAL,2027-06-01,2029-05-31")
  write_file("person", "seafarer,name\nS9,Nena")
  write_file("voyage", "berth,first_day,last_day\nLUZON-AB,2028-06-01,2029-12-31")
  write_file("stranger", "seafarer,name\nS404,Nobody")
}

pub fn reads_of(folder: Str) -> List<Text> {
  ["verify {folder}", "find {folder} -m 9", "dump {folder} certificates"]
}

pub fn answers_of(folder: Str) -> List<Text> { reads_of(folder).map(read => output_of(read)) }

// Does what `cp -al` does.
pub fn link(from: Path, to: Path) {
  io.make_folders(to)
  for name in io.list_names(from) { file_details.make_hard_link("{from}/{name}", "{to}/{name}") }
}

test "whatever fails, an addition is saved whole or not at all" with scenarios {
  with_examples(() => {
    write_file("person", "seafarer,name\nS9,Nena")
    write_file("held", "{certificates}S9,MEDICAL,2027-01-01,\n")
    check_all_or_nothing("add db person held", reads: ["dump db seafarers", "dump db certificates"])
  })
}

test "whatever fails, a compaction loses nothing" with scenarios {
  with_examples(() => check_all_or_nothing("compact db", reads: ["dump db certificates"]))
}

test "whatever fails, a correction is saved whole or not at all" with scenarios {
  with_examples(() => {
    write_act_files()
    check_all_or_nothing("add db right --remove wrong", reads: ["dump db certificates"])
  })
}

test "whatever fails, a renewal is saved whole or not at all" with scenarios {
  with_examples(() => {
    write_act_files()
    check_all_or_nothing("add db right", reads: ["dump db certificates", "find db"])
  })
}

test "two commands at once act as if one ran after the other" (first: Act, second: Act)
    with scenarios {
  with_examples(() => {
    write_act_files()
    check_concurrent(first.on("db"), second.on("db"), reads: [
      "dump db seafarers",
      "dump db certificates",
      "dump db signons",
    ])
  })
}

test "a query beside any other command has the answer from before it or from after it"
    with scenarios {
  set_time_limit(120s)
  with_examples(() => {
    write_act_files()
    (query, other) = ("find db", each(Act.all).on("db"))
    (paused, running) = each((query, other), (other, query))
    check_concurrent(paused, running, reads: [query])
  })
}

test "whatever fails, a new voyage is saved with its index or not at all" with scenarios {
  with_examples(() => {
    write_act_files()
    check_all_or_nothing("add db voyage", reads: ["find db", "verify db"])
  })
}

type StoredFile = catalog | pages

test "a changed byte or a file that's cut short is reported" (
  which: StoredFile,
  position: u16,
  flip: u8,
) with scenarios {
  with_examples(() => {
    _ = output_of("add db -", "{certificates}S3,MEDICAL,2027-06-01,2027-06-02")
    _ = output_of("add db signons.csv")
    _ = output_of("compact db")  // Now every byte is in use.
    path = if which is :catalog { "db/catalog" } else { "db/pages-2" }
    answers = ["find db", "crew db"].map(query => (Text(query), output_of(query)))
    var contents = read_file_bytes(path) else panic("the database has both files")
    at = Int(position) % contents.size
    if flip == 0 { contents.truncate(at) } else { contents[at] ^= flip }
    write_file(path, contents)
    for command in ["verify db", "compact db"] {
      outcome = run_command(command)
      expect outcome.exit_code == 3 and outcome.stdout == ""
    }

    // A query reads only some pages, so it may not meet the damage.
    for (query, answer) in answers {
      found = run_command(query)
      expect found == CommandResult { stdout: answer }
        or (found.exit_code == 3 and answer.starts_with(found.stdout))
    }
  })
}

test "damage that's met after a change is saved is reported in words" with scenarios {
  with_examples(() => {
    var pages = read_file_bytes("db/pages-1") else panic("the database has a page file")
    pages[pages.size - 1] ^= 1
    write_file("db/pages-1", pages)
    write_file("db/pages-2", "")  // A compaction was killed, so the next change runs another.
    outcome = run_command("add db -", input: "berth,certificate\n")
    expect outcome.exit_code == 0
    expect outcome.stderr.contains("wasn't given back: the database is damaged: ")
  })
}

test "a change that doesn't fit leaves the disk no fuller" with scenarios {
  with_examples(() => {
    _ = output_of("invent crew --seafarers 1000")
    main_host().edit_disk(disk => { disk.free_bytes = 20_000 })
    expect run_command("add db crew/seafarers.csv crew/certificates.csv")
      == failure(2, `"db/pages-1": the disk is full`)
    expect run_command("compact db") == CommandResult {}
  })
}

test "nothing is added to a page file that's cut short" with scenarios {
  with_examples(() => {
    write_file("db/pages-1", "")
    expect run_command("add db seafarers.csv")
      == failure(3, "the database is damaged: the page file is cut short")
    expect read_file("db/pages-1") == ""
  })
}

test "a change to a linked copy, even a refused one, leaves the database whole" with scenarios {
  with_examples(() => {
    before = output_of("dump db seafarers")
    link("db", "copy")
    _ = output_of("add db -", "seafarer,name\nS6,Nena")
    is_refused = each(false, true)
    outcome = run_command(
      if is_refused { "remove copy -" } else { "add copy -" },
      input: "seafarer,name\nS7,Lito",
    )

    expect outcome
      == if is_refused { failure(1, "there's no seafarer S7") } else { CommandResult {} }
    for folder in ["db", "copy"] { expect output_of("verify {folder}") == "ok\n" }
    expect output_of("dump db seafarers") == "{before}S6,Nena\n"
    expect output_of("dump copy seafarers") == if is_refused { before } else { "{before}S7,Lito\n" }
  })
}

// Runs the scene with `db` and its linked `copy`, and the same two as ordinary files in plain/. A
// copy is behind if an earlier release changed `db` after they were linked.
fn with_copies(is_first_release: Bool, is_behind: Bool, scene: fn()) {
  with_examples(() => {
    write_act_files()
    if is_first_release {
      io.remove_tree("db")
      for (name, contents) in first_release { write_file("db/{name}", contents) }
    }

    catalog = io.read("db/catalog")
    if is_behind { _ = output_of("add db -", "seafarer,name\nS6,Lito") }
    link("db", "copy")
    if is_behind { io.save("copy/catalog", catalog) }
    for folder in ["db", "copy"] {
      for name in io.list_names("./{folder}") {
        write_file("plain/{folder}/{name}", io.read("./{folder}/{name}"))
      }
    }

    io.sync_tree(".")
    scene()
  })
}

type Acts = List<(Bool, Act)> where 1 <= it.size <= 5

test "whatever is done to linked copies, they behave as ordinary copies do" (
  is_first_release: Bool,
  is_behind: Bool,
  acts: Acts,
) with scenarios {
  with_copies(is_first_release, is_behind, () => {
    for (is_on_copy, act) in acts {
      changed = if is_on_copy { "copy" } else { "db" }
      expect run_command(act.on(changed)) == run_command(act.on("plain/{changed}"))
      for folder in ["db", "copy"] {
        expect answers_of(folder) == answers_of("plain/{folder}")
        expect io.list_names("./{folder}").size == 2
      }
    }
  })
}

test "whatever fails in a linked copy, it's changed whole or not at all, and the other isn't"
    with scenarios {
  set_time_limit(120s)
  with_copies(is_first_release: each(false, true), is_behind: true, () => {
    act = each(Act.enlist, :compact)
    check_all_or_nothing(act.on("copy"), reads: ["dump copy seafarers", "verify db"])
  })
}

test "linked copies may be changed at the same time" with scenarios {
  set_time_limit(120s)
  with_copies(is_first_release: false, is_behind: true, () => {
    (first, second) = (Act.enlist.on("db"), each(Act.correct, :refused, :compact).on("copy"))
    (paused, running) = each((first, second), (second, first))
    check_concurrent(paused, running, reads: reads_of("db") + reads_of("copy"))
  })
}

test "a query keeps its answer as its database leaves a page file to a copy that's behind"
    with scenarios {
  with_copies(is_first_release: false, is_behind: true, () => {
    answer = output_of("dump db seafarers")
    operation = each(1..=24)
    (found, meanwhile) = sim.pause_at_file_operation(
      operation,
      5s,  // While the query has the folder locked, the others wait for this long.
      () => run_command("dump db seafarers"),
      _ => ["compact db", Act.refused.on("copy"), Act.enlist.on("copy")].map(command => {
        run_command(command).exit_code
      }),
    )

    expect found == CommandResult { stdout: answer }
    if meanwhile is some(exit_codes) { expect exit_codes == [0, 1, 0] and operation < 24 }
  })
}

// A way for the name `db` to pass from a database to its backup.
type Swap = moved | linked_and_moved | switched

// Leaves the database as `old`.
fn Swap.put_back(self) {
  if self is :switched {
    io.remove("db")
    file_details.make_symlink("backup", "db")
  } else {
    io.rename("db", "old")
    io.rename("backup", "db")
  }
}

fn files_in(folder: Path) -> List<(Text, List<u8>)> {
  io.list_names(folder).map(name => (name, io.read("{folder}/{name}")))
}

// Runs the scene with `db`, a copy of it in `plain`, and a `backup`. Unless that's made of hard
// links, it's from before the last change.
fn with_backup(swap: Swap, scene: fn()) {
  with_examples(() => {
    write_act_files()
    earlier = files_in("db")
    _ = output_of("add db -", "seafarer,name\nS6,Lito")
    write_file("db/pages-7", "")  // This leftover makes a compaction follow a change.
    for (name, contents) in files_in("db") { write_file("plain/{name}", contents) }
    if swap is :linked_and_moved {
      link("db", "backup")
    } else {
      for (name, contents) in earlier { write_file("backup/{name}", contents) }
    }

    if swap is :switched {
      io.rename("db", "old")
      file_details.make_symlink("old", "db")
    }

    scene()
  })
}

const commands_on_db: List<Text> =
  Act.all.filter(act => act is not :init).map(act => act.on("db")) + ["verify db", "find db -m 9"]

const max_file_operations = 100

test "whenever a backup is put back, a command finishes on its own database and spares the backup"
    with scenarios {
  set_time_limit(120s)
  (swap, command) = (each(Swap.all), each(commands_on_db))
  with_backup(swap, () => {
    backup = files_in("backup")
    operation = each(2..=max_file_operations)  // The command starts with the first.
    (outcome, swapped) =
      sim.pause_at_file_operation(operation, 1m, () => run_command(command), _ => swap.put_back())

    if swapped is none { return }
    expect operation < max_file_operations
    expect files_in("db") == backup
    expect outcome == run_command(command.replace(" db", " plain"))
    expect answers_of("old") == answers_of("plain")
  })
}

fn overwrite_db() {
  io.remove_tree("db")
  io.rename("backup", "db")
}

test "whenever a database is deleted for a backup, a command on it spares the backup"
    with scenarios {
  set_time_limit(120s)
  command = each(commands_on_db)
  with_backup(:moved, () => {
    backup = files_in("backup")
    operation = each(2..=max_file_operations)
    (outcome, swapped) =
      sim.pause_at_file_operation(operation, 1m, () => run_command(command), _ => overwrite_db())

    if swapped is none { return }
    expect files_in("db") == backup

    // It may have got far enough to finish.
    undisturbed = run_command(command.replace(" db", " plain"))
    expect (outcome.exit_code, outcome.stdout) == (undisturbed.exit_code, undisturbed.stdout)
      or (outcome.exit_code, outcome.stdout) == (2, "")
  })
}
