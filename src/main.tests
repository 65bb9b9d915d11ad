// What the tests in end_to_end/ share. They run the real main on a simulated machine, and most
// start from the agency in examples/.
import file_details
import server/scenarios { CommandResult, run_command, write_file }

const examples = embed "../examples/"

// These are all of them but signons.csv.
pub const example_files =
  "berths.csv certificates.csv requirements.csv seafarers.csv substitutes.csv"

pub const signons = "seafarer,berth\n"

pub const certificates = "seafarer,certificate,valid_from,valid_until\n"

pub fn with_tool(scene: fn()) { scenarios.run(main, autostart: false, scene) }

pub fn write_examples() {
  for (name, contents) in examples { write_file(name, contents) }
}

// Runs the scene with the files of examples/ loaded into `db`, apart from the sign-ons.
pub fn with_examples(scene: fn()) {
  with_tool(() => {
    write_examples()
    expect output_of("init db") == ""
    expect output_of("add db {example_files}") == ""
    scene()
  })
}

// Runs the scene with S1 in LUZON-AB, and S2 in CEBU, which starts on the day after that ends.
pub fn with_signons(scene: fn()) {
  with_examples(() => {
    write_file("cebu", "berth,first_day,last_day\nCEBU,2027-09-01,2027-12-31")
    write_file("hired", "{signons}S1,LUZON-AB\nS2,CEBU")
    _ = output_of("add db cebu hired")
    scene()
  })
}

// The first release wrote this. It has the examples, and then S0 was added with one certificate.
pub const first_release = embed "../test/first_release/"

pub fn with_first_release(scene: fn()) {
  with_tool(() => {
    for (name, contents) in first_release { write_file("old/{name}", contents) }
    write_file("person", "seafarer,name\nS0,Nena")
    write_file("held", "{certificates}S0,MEDICAL,2027-01-01,\n")
    scene()
  })
}

// Runs a command that has to succeed.
pub fn output_of(arguments: Str, input: Str = "") -> Text {
  outcome = run_command(arguments, input: input)
  expect outcome.exit_code == 0 and outcome.stderr == ""
  outcome.stdout
}

pub fn dumps() -> List<Text> { Sheet.all.map(sheet => output_of("dump db {sheet.name}")) }

pub fn failure(exit_code: u8, message: Str) -> CommandResult {
  CommandResult { exit_code, stderr: "muster: {message}\n" }
}

pub fn added_again(what: Str) -> CommandResult {
  failure(1, "{what} is both removed and added; to correct it, add the new row by itself")
}

// Adds rows to `db` even if they have invisible spaces, as earlier releases did. It reads them as
// rows to remove, since only those may have one now.
pub fn add_as_earlier_release(csv: Str) {
  write_file("earlier", csv)
  saved = intake.read("./earlier", "earlier", :remove)
  store.change(store.open_folder("db"), (edit database) => {
    changes.apply(edit database, Batch {}, saved)
  })
}

// One command of each kind, for any database that has the examples. Most need `write_act_files`.
pub table Act | command: Str | rest: Str {
  correct     | "add"        | "right --remove wrong"
  renew       | "add"        | "right"
  enlist      | "add"        | "person"
  reschedule  | "add"        | "voyage"
  sign_on     | "add"        | "signons.csv"
  dismiss     | "remove"     | "seafarers.csv"
  disallow    | "remove"     | "substitutes.csv"
  refused     | "remove"     | "stranger"
  merge       | "merge"      | "S3 S1"
  compact     | "compact"    | ""
  init        | "init"       | ""
  read        | "dump"       | "certificates"
}

pub fn Act.on(self, folder: Str) -> Text { "{@command} {folder} {@rest}" }

pub fn write_act_files() {
  write_file("wrong", "{certificates}S3,MEDICAL,2027-06-04,2029-06-03")
  write_file("right", "{certificates}S3,MEDICAL,2027-06-01,2029-05-31")
  write_file("person", "seafarer,name\nS9,Nena")
  write_file("voyage", "berth,first_day,last_day\nLUZON-AB,2028-06-01,2029-12-31")
  write_file("stranger", "seafarer,name\nS404,Nobody")
}

pub fn reads_of(folder: Str) -> List<Text> {
  ["verify {folder}", "find {folder} -m 9", "dump {folder} certificates"]
}

pub fn answers_of(folder: Str) -> List<Text> { reads_of(folder).map(read => output_of(read)) }

// Does what `cp -al` does.
pub fn link(from: Path, to: Path) {
  io.make_folders(to)
  for name in io.list_names(from) { file_details.make_hard_link("{from}/{name}", "{to}/{name}") }
}
