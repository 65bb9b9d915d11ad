// The `muster` command: reads the arguments, runs one command, and turns a failure into a message.
import cli
import file_details
import io
import system
import ./audit
import ./batches { Batch }
import ./changes
import ./dump
import ./executor { Question }
import ./intake
import ./invent { Agency }
import ./merges
import ./page_file { Damaged, PageFile }
import ./plans { Method }
import ./records { Purpose, Sheet }
import ./refusals { Refused }
import ./report
import ./store

// No command can save a catalog without syncing its pages. `create` writes no pages.
claim never uses store.save_catalog except [store.commit, store.create]

// No command can write in a page file that's there without asking whether a copy shares it.
claim never uses io.Folder.open_to_write except [PageFile.open_to_append]

// A path may come to lead to another database. So it's only good for reading input, or for making
// or opening a folder, and all other files are reached through a folder that's open.
claim never uses files except [
  intake.read,
  io.exists,
  io.make_folders,
  io.Folder.open_to_read,
  io.Folder.open_to_edit,
  io.Folder.create_new,
  io.Folder.list_names,
  io.Folder.lock,
  io.Folder.open,
  io.Folder.open_to_write,
  io.Folder.read,
  io.Folder.remove,
  io.Folder.save,
  io.Folder.save_with,
  io.Folder.sync,
  io.File.lock,
  io.File.read_exact,
  io.File.resize,
  io.File.size,
  io.File.sync,
  io.File.unlock,
  io.File.write_at,
  file_details.metadata_of,
]

// Finds the seafarers who hold every certificate that a berth requires.
type Command =
  // make an empty database in a folder
  | init(database: cli.File)
  // add the rows of CSV files, all or nothing
  | add(database: cli.File, files: Files, AddOptions)
  // remove the rows of CSV files, all or nothing
  | remove(database: cli.File, files: Files)
  // make one seafarer of two, by id
  | merge(database: cli.File, keep: Text, duplicate: Text)
  // match people to some berths, or to all
  | find(database: cli.File, berths: List<Text>, FindOptions)
  // show who is in some berths, or in all
  | crew(database: cli.File, berths: List<Text>, CrewOptions)
  // print a table as CSV
  | dump(database: cli.File, table: Sheet)
  // count the rows, and each certificate's holders
  | stats(database: cli.File)
  // check every page and index
  | verify(database: cli.File)
  // give back the space that changes have left unused
  | compact(database: cli.File)
  // write CSV files of invented records in a new folder
  | invent(folder: cli.File, Agency)

type Files = List<cli.FileOrDash> where it.size > 0

data AddOptions {
  remove: List<cli.FileOrDash>,  // first remove this file's rows, in the same change
  allow_short: Bool,             // sign people on even if they aren't qualified
}

data FindOptions {
  missing: Size = 2,  // also list those who lack up to N requirements
  method: Method?,    // use this method, whichever looks cheapest
  csv: Bool,          // print CSV, for another program
  explain: Bool,      // say on standard error how each berth was answered
  with_away: Bool,    // also list those who are signed on to another berth on those days
}

data CrewOptions {
  csv: Bool,       // print CSV, for another program
  problems: Bool,  // show only the berths that are open, or whose person is short
}

Command is cli.Cli
CrewOptions is cli.Cli
FindOptions is cli.Cli { missing as "-m --missing N", method as "--method" }
AddOptions is cli.Cli { remove as "--remove FILE" }

fn run(command: Command) {
  // A command works in one folder from start to end, whatever happens to the folder's name. It's
  // the one that was there before the input was read, which may be slow to come.
  claim io.Folder.open_to_read.calls.size + io.Folder.open_to_edit.calls.size <= 1
  claim before intake.read(_, _, _) { io.Folder.open_to_edit called }

  match command {
    :init(database) => store.create(database.path())
    :add(database, files, options) =>
      change(database.path(), options.remove, files, options.allow_short)
    :remove(database, files) => change(database.path(), files, [], allows_short: false)
    :merge(database, keep, duplicate) => merge(database.path(), keep, duplicate)
    :find(database, berths, options) => find(database.path(), berths, options)
    :crew(database, berths, options) => crew(database.path(), berths, options)
    :dump(database, sheet) => {
      opened = store.open(database.path())
      io.with_stdout(add => dump.write_sheet(opened, sheet, add))
    }
    :stats(database) => io.write_stdout(audit.statistics(store.open(database.path())))
    :verify(database) => {
      audit.verify(store.open(database.path()))
      io.write_stdout("ok\n")
    }
    :compact(database) => store.compact(store.open_folder(database.path()), is_forced: true)
    :invent(folder, agency) => write_invented(folder.path(), agency)
  }
}

fn find(folder: Path, berths: [Text], options: FindOptions) {
  // Nothing is printed until every berth has been found, so a refusal can't pass for an answer.
  claim before io.with_stdout(_) { executor.chosen_berths returned _ }

  database = store.open(folder)
  question = Question {
    berths: copy berths,
    allowed: options.missing,
    method: options.method,
    format: if options.csv { :csv } else { :text },
    with_away: options.with_away,
  }

  var is_header_due = options.csv
  executor.run(database, question, answers => {
    if replace(edit is_header_due, false) { report.print(report.csv_header) }
    report.print_all(answers, options.explain)
  })

  if is_header_due { report.print(report.csv_header) }  // There are no berths.
}

fn crew(folder: Path, berths: [Text], options: CrewOptions) {
  claim before io.with_stdout(_) { executor.crew_of returned _ }

  answer = executor.crew_of(store.open(folder), berths, if options.csv { :csv } else { :text })
  report.print_crew(answer, only_problems: options.problems)
}

fn change(path: Path, to_remove: [cli.FileOrDash], to_add: [cli.FileOrDash], allows_short: Bool) {
  // A failure to save is never passed over.
  claim if succeeds { store.change returned _ }

  // The folder is opened before the input is read, but a mistake in the input is reported first.
  opening = Opening.new(path)
  (removed, added) = (read_batch(to_remove, :remove), read_batch(to_add, :add))
  folder = opening.folder()
  store.change(folder, (edit database) => {
    changes.apply(edit database, removed, added, allows_short: allows_short)
  })

  give_back_space(folder)
}

// How an attempt to open a database's folder ended, for a caller that isn't ready to fail yet.
type Opening = opened(io.Folder) | no_database | failed(io.Error)

fn Opening.new(path: Path) -> Opening {
  Opening.opened(store.open_folder(path)) catch failure {
    match failure {
      store.NoDatabase(_) => :no_database
      io.Error(e) => :failed(e)
    }
  }
}

fn Opening.folder(take self) -> io.Folder {
  match take self {
    :opened(folder) => folder
    :no_database => fail store.NoDatabase {}
    :failed(e) => fail e
  }
}

fn merge(path: Path, keep: Text, duplicate: Text) {
  // A merge is one change, and a failure to save it is never passed over.
  claim store.change.calls.size <= 1
  claim if succeeds { store.change returned _ }

  folder = store.open_folder(path)
  store.change(folder, (edit database) => merges.apply(edit database, keep, duplicate))
  give_back_space(folder)
}

// This comes after a change has been saved, so a failure here isn't the command's.
fn give_back_space(folder: io.Folder) {
  store.compact(folder, is_forced: false) catch failure {
    reason = match failure {
      io.Error(e) => "{e}"
      store.NoDatabase(_) => "the database is gone"
      store.Unconfirmed(e) => "{e.cause}"
      Damaged(e) => "the database is damaged: {e.reason}"
    }

    io.print_error("muster: the change is saved, but unused space wasn't given back: {reason}")
  }
}

fn read_batch(files: [cli.FileOrDash], purpose: Purpose) -> Batch {
  var batch = Batch {}
  for file in files { batch.append(intake.read(file.path(), file.text(), purpose)) }
  batch
}

fn write_invented(path: Path, agency: Agency) {
  if io.exists(path) { fail io.error(path, :exists) }  // It might have someone's real records.
  io.make_folders(path)
  folder = io.Folder.open_to_edit(path)
  for sheet in invent.sheets {
    folder.save_with("{sheet.name}.csv", add => invent.write_sheet(agency, sheet, add))
  }
}

// A shell makes several files of `--remove revoked*.csv`, and all but the first would be added.
// Returns the first file to add that's in such a place. The arguments have to be a valid `add`.
//
// It has to go through the arguments a second time. `cli.read` puts the files to add and those to
// remove in separate lists, so a `Command` doesn't say which argument came straight after which.
fn file_after_removal(arguments: [Text]) -> Text? {
  var has_database = false, follows_removal = false
  for at in 1..arguments.size {
    argument = arguments[at]
    if argument == "--" { break }
    is_removal = arguments[at - 1] == "--remove" or argument.starts_with("--remove=")
    if not is_removal and (argument == "-" or not argument.starts_with("-")) {
      if has_database and follows_removal { return argument }
      has_database = true
    }

    follows_removal = is_removal
  }

  none
}

fn report_error(exit_code: u8, message: Str) -> u8 {
  io.report(exit_code, "muster: {system.unquoted_line(message)}")
}

fn main() -> u8 {
  command = cli.read<Command>("muster") catch e { return cli.report(e) }
  if command is :add(_, _, _) and file_after_removal(Env.args().map(it => "{it}")) is some(file) {
    advice = "repeat --remove for each file, or put the files to add first"
    return report_error(2, "{file} comes straight after a file to remove; {advice}")
  }

  run(command) catch failure {
    return match failure {
      Refused(e) => report_error(1, e.reason)
      io.Error(e) => report_error(2, "{e}")
      store.NoDatabase(_) => report_error(2, "there's no database there; `muster init` makes one")
      store.Unconfirmed(e) => report_error(2, "the change may not have been saved: {e.cause}")
      Damaged(e) => report_error(3, "the database is damaged: {e.reason}")
    }
  }

  0
}
