// What the tests in end_to_end/ share. They run the real main on a simulated machine, and most
// start from the agency in examples/.
import file_details
import sim
import server/scenarios {
  CommandResult, check_all_or_nothing, check_concurrent, main_host, read_file, read_file_bytes,
  run_command, write_file,
}

const examples = embed "../examples/"

// These are all of them but signons.csv.
pub const example_files =
  "berths.csv certificates.csv requirements.csv seafarers.csv substitutes.csv"

pub const signons = "seafarer,berth\n"

pub const certificates = "seafarer,certificate,valid_from,valid_until\n"

pub fn with_tool(scene: fn()) { scenarios.run(main, autostart: false, scene) }

pub fn write_examples() {
  for (name, contents) in examples { write_file(name, contents) }
}

// Runs the scene with the files of examples/ loaded into `db`, apart from the sign-ons.
pub fn with_examples(scene: fn()) {
  with_tool(() => {
    write_examples()
    expect output_of("init db") == ""
    expect output_of("add db {example_files}") == ""
    scene()
  })
}

// Runs the scene with S1 in LUZON-AB, and S2 in CEBU, which starts on the day after that ends.
pub fn with_signons(scene: fn()) {
  with_examples(() => {
    write_file("cebu", "berth,first_day,last_day\nCEBU,2027-09-01,2027-12-31")
    write_file("hired", "{signons}S1,LUZON-AB\nS2,CEBU")
    _ = output_of("add db cebu hired")
    scene()
  })
}

// The first release wrote this. It has the examples, and then S0 was added with one certificate.
pub const first_release = embed "../test/first_release/"

pub fn with_first_release(scene: fn()) {
  with_tool(() => {
    for (name, contents) in first_release { write_file("old/{name}", contents) }
    write_file("person", "seafarer,name\nS0,Nena")
    write_file("held", "{certificates}S0,MEDICAL,2027-01-01,\n")
    scene()
  })
}

// Runs a command that has to succeed.
pub fn output_of(arguments: Str, input: Str = "") -> Text {
  outcome = run_command(arguments, input: input)
  expect outcome.exit_code == 0 and outcome.stderr == ""
  outcome.stdout
}

pub fn dumps() -> List<Text> { Sheet.all.map(sheet => output_of("dump db {sheet.name}")) }

pub fn failure(exit_code: u8, message: Str) -> CommandResult {
  CommandResult { exit_code, stderr: "muster: {message}\n" }
}

pub fn added_again(what: Str) -> CommandResult {
  failure(1, "{what} is both removed and added; to correct it, add the new row by itself")
}

// Adds rows to `db` even if they have invisible spaces, as earlier releases did. It reads them as
// rows to remove, since only those may have one now.
pub fn add_as_earlier_release(csv: Str) {
  write_file("earlier", csv)
  saved = intake.read("./earlier", "earlier", :remove)
  store.change(store.open_folder("db"), (edit database) => {
    changes.apply(edit database, Batch {}, saved)
  })
}

// One command of each kind, for any database that has the examples. Most need `write_act_files`.
pub table Act | command: Str | rest: Str {
  correct     | "add"        | "right --remove wrong"
  renew       | "add"        | "right"
  enlist      | "add"        | "person"
  reschedule  | "add"        | "voyage"
  sign_on     | "add"        | "signons.csv"
  dismiss     | "remove"     | "seafarers.csv"
  disallow    | "remove"     | "substitutes.csv"
  refused     | "remove"     | "stranger"
  merge       | "merge"      | "S3 S1"
  compact     | "compact"    | ""
  init        | "init"       | ""
  read        | "dump"       | "certificates"
}

pub fn Act.on(self, folder: Str) -> Text { "{@command} {folder} {@rest}" }

pub fn write_act_files() {
  write_file("wrong", "{certificates}S3,MEDICAL,2027-06-04,2029-06-03")
  write_file("right", "{certificates}S3,MEDICAL,2027-06-01,2029-05-31")
  write_file("person", "seafarer,name\nS9,Nena")
  write_file("voyage", "berth,first_day,last_day\nLUZON-AB,2028-06-01,2029-12-31")
  write_file("stranger", "seafarer,name\nS404,Nobody")
}

pub fn reads_of(folder: Str) -> List<Text> {
  ["verify {folder}", "find {folder} -m 9", "dump {folder} certificates"]
}

pub fn answers_of(folder: Str) -> List<Text> { reads_of(folder).map(read => output_of(read)) }

// Does what `cp -al` does.
pub fn link(from: Path, to: Path) {
  io.make_folders(to)
  for name in io.list_names(from) { file_details.make_hard_link("{from}/{name}", "{to}/{name}") }
}

test "whatever fails, an addition is saved whole or not at all" with scenarios {
  with_examples(() => {
    write_file("person", "seafarer,name\nS9,Nena")
    write_file("held", "{certificates}S9,MEDICAL,2027-01-01,\n")
    check_all_or_nothing("add db person held", reads: ["dump db seafarers", "dump db certificates"])
  })
}

test "whatever fails, a compaction loses nothing" with scenarios {
  with_examples(() => check_all_or_nothing("compact db", reads: ["dump db certificates"]))
}

test "a seafarer or a berth takes its rows with it" with scenarios {
  with_examples(() => {
    _ = output_of("remove db berths.csv seafarers.csv")
    _ = output_of("add db berths.csv seafarers.csv")
    expect output_of("dump db certificates") == certificates
    expect output_of("dump db requirements") == "berth,certificate\n"
  })
}

test "removing all that was added leaves the tables empty" with scenarios {
  with_examples(() => {
    _ = output_of("add db signons.csv")
    _ = output_of("remove db {example_files} signons.csv")
    expect dumps() == Sheet.all.map(sheet => "{sheet.header}\n")
  })
}

table BadRemoval | input: Str                                       | message: Str {
  seafarer       | "seafarer,name\nS0,Nena"                         | "there's no seafarer S0"
  berth          | "berth,first_day,last_day\nB0,2027-01-01,2027-01-01" | "there's no berth B0"
  certificate    | "seafarer,certificate,valid_from,valid_until\nS4,MEDICAL,2026-12-01,2028-11-29" | "S4 has no MEDICAL certificate for 2026-12-01 to 2028-11-29"
  requirement    | "berth,certificate\nLUZON-AB,TANKER"             | "LUZON-AB doesn't require TANKER"
  substitute     | "certificate,substitute\nDECK-OFFICER,ABLE-DECK" | "ABLE-DECK isn't a substitute for DECK-OFFICER"
  signon         | "seafarer,berth\nS1,LUZON-AB"                    | "S1 isn't signed on to LUZON-AB"
}

test "removing a row that isn't there refuses the whole change" with scenarios {
  with_examples(() => {
    before = dumps()
    for bad in BadRemoval.all {
      expect run_command("remove db certificates.csv -", input: bad.input)
        == failure(1, bad.message)
    }

    expect dumps() == before
  })
}

test "whatever fails, a correction is saved whole or not at all" with scenarios {
  with_examples(() => {
    write_act_files()
    check_all_or_nothing("add db right --remove wrong", reads: ["dump db certificates"])
  })
}

test "whatever fails, a renewal is saved whole or not at all" with scenarios {
  with_examples(() => {
    write_act_files()
    check_all_or_nothing("add db right", reads: ["dump db certificates", "find db"])
  })
}

test "two commands at once act as if one ran after the other" (first: Act, second: Act)
    with scenarios {
  with_examples(() => {
    write_act_files()
    check_concurrent(first.on("db"), second.on("db"), reads: [
      "dump db seafarers",
      "dump db certificates",
      "dump db signons",
    ])
  })
}

test "a query beside any other command has the answer from before it or from after it"
    with scenarios {
  set_time_limit(120s)
  with_examples(() => {
    write_act_files()
    (query, other) = ("find db", each(Act.all).on("db"))
    (paused, running) = each((query, other), (other, query))
    check_concurrent(paused, running, reads: [query])
  })
}

test "whatever fails, a new voyage is saved with its index or not at all" with scenarios {
  with_examples(() => {
    write_act_files()
    check_all_or_nothing("add db voyage", reads: ["find db", "verify db"])
  })
}

type StoredFile = catalog | pages

test "a changed byte or a file that's cut short is reported" (
  which: StoredFile,
  position: u16,
  flip: u8,
) with scenarios {
  with_examples(() => {
    _ = output_of("add db -", "{certificates}S3,MEDICAL,2027-06-01,2027-06-02")
    _ = output_of("add db signons.csv")
    _ = output_of("compact db")  // Now every byte is in use.
    path = if which is :catalog { "db/catalog" } else { "db/pages-2" }
    answers = ["find db", "crew db"].map(query => (Text(query), output_of(query)))
    var contents = read_file_bytes(path) else panic("the database has both files")
    at = Int(position) % contents.size
    if flip == 0 { contents.truncate(at) } else { contents[at] ^= flip }
    write_file(path, contents)
    for command in ["verify db", "compact db"] {
      outcome = run_command(command)
      expect outcome.exit_code == 3 and outcome.stdout == ""
    }

    // A query reads only some pages, so it may not meet the damage.
    for (query, answer) in answers {
      found = run_command(query)
      expect found == CommandResult { stdout: answer }
        or (found.exit_code == 3 and answer.starts_with(found.stdout))
    }
  })
}

test "damage that's met after a change is saved is reported in words" with scenarios {
  with_examples(() => {
    var pages = read_file_bytes("db/pages-1") else panic("the database has a page file")
    pages[pages.size - 1] ^= 1
    write_file("db/pages-1", pages)
    write_file("db/pages-2", "")  // A compaction was killed, so the next change runs another.
    outcome = run_command("add db -", input: "berth,certificate\n")
    expect outcome.exit_code == 0
    expect outcome.stderr.contains("wasn't given back: the database is damaged: ")
  })
}

test "a change that doesn't fit leaves the disk no fuller" with scenarios {
  with_examples(() => {
    _ = output_of("invent crew --seafarers 1000")
    main_host().edit_disk(disk => { disk.free_bytes = 20_000 })
    expect run_command("add db crew/seafarers.csv crew/certificates.csv")
      == failure(2, `"db/pages-1": the disk is full`)
    expect run_command("compact db") == CommandResult {}
  })
}

test "nothing is added to a page file that's cut short" with scenarios {
  with_examples(() => {
    write_file("db/pages-1", "")
    expect run_command("add db seafarers.csv")
      == failure(3, "the database is damaged: the page file is cut short")
    expect read_file("db/pages-1") == ""
  })
}

test "a database of the first release has the same answers, before and after it's changed"
    with scenarios {
  with_first_release(() => {
    write_examples()
    for command in ["init db", "add db {example_files}", "add db person held"] {
      _ = output_of(command)
    }

    for change in ["verify old", each("compact old", "add old held")] {
      _ = output_of(change)
      for command in ["find", "stats", "verify"] {
        expect output_of("{command} old") == output_of("{command} db")
      }

      expect Sheet.all.map(sheet => output_of("dump old {sheet.name}")) == dumps()
      expect output_of("dump old seafarers").ends_with("S5,Efren Bautista\nS0,Nena\n")
    }
  })
}

test "only a change or a compaction converts the first release's database" with scenarios {
  with_first_release(() => {
    _ = output_of(each("init old", "find old", "stats old", "verify old", "dump old berths"))
    for (name, contents) in first_release { expect read_file_bytes("old/{name}") == contents }
  })
}

test "whatever fails, converting the first release's database loses nothing" with scenarios {
  with_first_release(() => check_all_or_nothing("remove old held", reads: [
    "dump old certificates",
  ]))
}

test "a change to a linked copy, even a refused one, leaves the database whole" with scenarios {
  with_examples(() => {
    before = output_of("dump db seafarers")
    link("db", "copy")
    _ = output_of("add db -", "seafarer,name\nS6,Nena")
    is_refused = each(false, true)
    outcome = run_command(
      if is_refused { "remove copy -" } else { "add copy -" },
      input: "seafarer,name\nS7,Lito",
    )

    expect outcome
      == if is_refused { failure(1, "there's no seafarer S7") } else { CommandResult {} }
    for folder in ["db", "copy"] { expect output_of("verify {folder}") == "ok\n" }
    expect output_of("dump db seafarers") == "{before}S6,Nena\n"
    expect output_of("dump copy seafarers") == if is_refused { before } else { "{before}S7,Lito\n" }
  })
}

// Runs the scene with `db` and its linked `copy`, and the same two as ordinary files in plain/. A
// copy is behind if an earlier release changed `db` after they were linked.
fn with_copies(is_first_release: Bool, is_behind: Bool, scene: fn()) {
  with_examples(() => {
    write_act_files()
    if is_first_release {
      io.remove_tree("db")
      for (name, contents) in first_release { write_file("db/{name}", contents) }
    }

    catalog = io.read("db/catalog")
    if is_behind { _ = output_of("add db -", "seafarer,name\nS6,Lito") }
    link("db", "copy")
    if is_behind { io.save("copy/catalog", catalog) }
    for folder in ["db", "copy"] {
      for name in io.list_names("./{folder}") {
        write_file("plain/{folder}/{name}", io.read("./{folder}/{name}"))
      }
    }

    io.sync_tree(".")
    scene()
  })
}

type Acts = List<(Bool, Act)> where 1 <= it.size <= 5

test "whatever is done to linked copies, they behave as ordinary copies do" (
  is_first_release: Bool,
  is_behind: Bool,
  acts: Acts,
) with scenarios {
  with_copies(is_first_release, is_behind, () => {
    for (is_on_copy, act) in acts {
      changed = if is_on_copy { "copy" } else { "db" }
      expect run_command(act.on(changed)) == run_command(act.on("plain/{changed}"))
      for folder in ["db", "copy"] {
        expect answers_of(folder) == answers_of("plain/{folder}")
        expect io.list_names("./{folder}").size == 2
      }
    }
  })
}

test "whatever fails in a linked copy, it's changed whole or not at all, and the other isn't"
    with scenarios {
  set_time_limit(120s)
  with_copies(is_first_release: each(false, true), is_behind: true, () => {
    act = each(Act.enlist, :compact)
    check_all_or_nothing(act.on("copy"), reads: ["dump copy seafarers", "verify db"])
  })
}

test "linked copies may be changed at the same time" with scenarios {
  set_time_limit(120s)
  with_copies(is_first_release: false, is_behind: true, () => {
    (first, second) = (Act.enlist.on("db"), each(Act.correct, :refused, :compact).on("copy"))
    (paused, running) = each((first, second), (second, first))
    check_concurrent(paused, running, reads: reads_of("db") + reads_of("copy"))
  })
}

test "a query keeps its answer as its database leaves a page file to a copy that's behind"
    with scenarios {
  with_copies(is_first_release: false, is_behind: true, () => {
    answer = output_of("dump db seafarers")
    operation = each(1..=24)
    (found, meanwhile) = sim.pause_at_file_operation(
      operation,
      5s,  // While the query has the folder locked, the others wait for this long.
      () => run_command("dump db seafarers"),
      _ => ["compact db", Act.refused.on("copy"), Act.enlist.on("copy")].map(command => {
        run_command(command).exit_code
      }),
    )

    expect found == CommandResult { stdout: answer }
    if meanwhile is some(exit_codes) { expect exit_codes == [0, 1, 0] and operation < 24 }
  })
}

test "sign-ons are dumped by seafarer and then berth, counted, and leave with either"
    with scenarios {
  with_examples(() => {
    write_file("person", "seafarer,name\nS10,Nena")
    write_file("berth", "berth,first_day,last_day\nZAMBO,2027-01-01,2027-01-02")
    write_file("other", "berth,first_day,last_day\nAKLAN,2029-01-01,2029-01-02")
    given = "{signons}S2,VISAYAS-MATE\nS10,ZAMBO\nS10,AKLAN\nS1,LUZON-AB\nS10,ZAMBO\n"
    _ = output_of("add db - person berth other", given)
    expect output_of("dump db signons")
      == "{signons}S1,LUZON-AB\nS10,AKLAN\nS10,ZAMBO\nS2,VISAYAS-MATE\n"
    expect output_of("stats db").contains("substitutes 1\nsignons 4\nholders")

    // What's removed has lost its sign-ons, even if it comes back.
    comes_back = each(false, true)
    _ = output_of("remove db berth")
    if comes_back { _ = output_of("add db berth") }
    expect output_of("dump db signons") == "{signons}S1,LUZON-AB\nS10,AKLAN\nS2,VISAYAS-MATE\n"
    _ = output_of("remove db person")
    if comes_back { _ = output_of("add db person") }
    expect output_of("dump db signons") == "{signons}S1,LUZON-AB\nS2,VISAYAS-MATE\n"
    expect output_of("verify db") == "ok\n"
  })
}

test "nobody can be signed on in a database that has no seafarers" with scenarios {
  with_tool(() => {
    write_file("berth", "berth,first_day,last_day\nB1,2027-01-01,2027-01-02")
    _ = output_of("init db")
    expect run_command("add db berth -", input: "{signons}S1,B1")
      == failure(1, "there's no seafarer S1")
  })
}

test "a database of the first release has no sign-ons, and takes some" with scenarios {
  with_first_release(() => {
    expect output_of("dump old signons") == signons
    _ = output_of("add old -", "{signons}S1,LUZON-AB")
    expect output_of("dump old signons") == "{signons}S1,LUZON-AB\n"
    expect output_of("verify old") == "ok\n"
  })
}

table DoubleBooking | input: Str                                       | message: Str {
  filled            | "seafarer,berth\nS2,LUZON-AB"                    | "berth LUZON-AB can't have both S1 and S2"
  both_new          | "seafarer,berth\nS5,LUZON-GUEST\nS4,LUZON-GUEST" | "berth LUZON-GUEST can't have both S4 and S5"
  at_sea            | "seafarer,berth\nS1,LUZON-GUEST"                 | "S1 can't be in both LUZON-AB and LUZON-GUEST, which share a day"
  earlier           | "seafarer,berth\nS2,VISAYAS-MATE"                | "S2 can't be in both VISAYAS-MATE and CEBU, which share a day"
}

test "a berth never has two people, nor a person two berths on one day" with scenarios {
  with_signons(() => {
    before = dumps()
    for bad in DoubleBooking.all {
      for command in ["add db -", "add db - --allow-short"] {
        expect run_command(command, input: bad.input) == failure(1, bad.message)
      }
    }

    expect dumps() == before
  })
}

test "a person may join on the day after leaving, and no voyage may then move closer"
    with scenarios {
  with_signons(() => {
    write_file("leaving", "{signons}S2,CEBU")
    _ = output_of("add db - --remove leaving", "{signons}S1,CEBU")
    before = dumps()
    moved = each("LUZON-AB,2027-03-01,2027-09-01", "CEBU,2027-08-31,2027-12-31")
    write_file("moved", "berth,first_day,last_day\n{moved}")
    expect run_command(each("add db moved", "add db moved --allow-short"))
      == failure(1, "S1 can't be in both LUZON-AB and CEBU, which share a day")
    expect dumps() == before

    _ = output_of("add db moved --remove -", "{signons}S1,CEBU")
    expect output_of("verify db") == "ok\n"
  })
}

test "whatever fails, one change swaps two people or does nothing" with scenarios {
  with_signons(() => {
    write_file("swapped", "{signons}S2,LUZON-AB\nS1,CEBU")
    check_all_or_nothing("add db swapped --remove hired", reads: ["dump db signons", "verify db"])
    expect output_of("dump db signons") == "{signons}S1,CEBU\nS2,LUZON-AB\n"
  })
}

// Each is accepted by itself, and at most one of the two can be.
table Rivals | first: Str                       | second: Str {
  one_berth  | "seafarer,berth\nS4,LUZON-GUEST" | "seafarer,berth\nS5,LUZON-GUEST"
  one_person | "seafarer,berth\nS5,LUZON-GUEST" | "seafarer,berth\nS5,SPARE"
  new_dates  | "seafarer,berth\nS2,LUZON-GUEST" | "berth,first_day,last_day\nCEBU,2027-03-07,2027-12-31"
}

test "two changes at once can't make a double booking between them" with scenarios {
  set_time_limit(120s)
  with_signons(() => {
    _ = output_of("add db -", "berth,first_day,last_day\nSPARE,2027-03-07,2027-03-09")
    rivals = each(Rivals.all)
    write_file("first", rivals.first)
    write_file("second", rivals.second)
    (paused, running) = each(("add db first", "add db second"), ("add db second", "add db first"))
    check_concurrent(paused, running, reads: ["dump db signons", "dump db berths", "verify db"])
    expect [paused, running].map(command => run_command(command).exit_code).sorted() == [0, 1]
  })
}

test "crew shows how each person's papers stand now, however many they lack" with scenarios {
  with_signons(() => {
    expect output_of("crew db LUZON-AB LUZON-AB")
      == "LUZON-AB, 2027-03-01 to 2027-08-31: signed on\n  qualified  S1 Ana Reyes\n"

    // A revoked certificate, a longer voyage and a new requirement all leave the sign-on.
    _ = output_of("remove db -", "{certificates}S1,ABLE-DECK,2024-05-02,\n")
    _ = output_of("add db -", "berth,first_day,last_day\nLUZON-AB,2025-05-30,2027-08-31")
    _ = output_of("add db -", "berth,certificate\nLUZON-AB,POLAR")
    problems = """
      LUZON-AB, 2025-05-30 to 2027-08-31: signed on
        missing 3  S1 Ana Reyes
                     ABLE-DECK: not held
                     MEDICAL: not valid 2025-05-30 to 2025-05-31
                     POLAR: not held
      LUZON-GUEST, 2027-03-01 to 2027-03-07: open
      VISAYAS-MATE, 2027-04-15 to 2028-01-14: open

      """
    expect output_of("crew db --problems") == problems
    expect output_of("crew db")
      == "{problems}CEBU, 2027-09-01 to 2027-12-31: signed on\n  qualified  S2 Benigno Santos\n"
    expect output_of("crew db --csv") == """
      berth,seafarer,name,missing,certificate,first_day,last_day
      LUZON-AB,S1,Ana Reyes,3,ABLE-DECK,2025-05-30,2027-08-31
      LUZON-AB,S1,Ana Reyes,3,MEDICAL,2025-05-30,2025-05-31
      LUZON-AB,S1,Ana Reyes,3,POLAR,2025-05-30,2027-08-31
      LUZON-GUEST,,,,,,
      VISAYAS-MATE,,,,,,
      CEBU,S2,Benigno Santos,0,,,

      """
    expect output_of("crew db CEBU --problems") == ""
    expect output_of("crew db CEBU --problems --csv") == report.csv_header
  })
}

test "someone who is short is signed on only if that's allowed, and then stays" with scenarios {
  with_examples(() => {
    before = dumps()
    write_file("hired", "{signons}S3,VISAYAS-MATE")
    refusal = failure(1, "S3 isn't qualified for VISAYAS-MATE: DECK-OFFICER is lacking")
    expect run_command("add db hired") == refusal
    expect dumps() == before
    expect run_command("add db - --allow-short", input: "{signons}S0,LUZON-AB")
      == failure(1, "there's no seafarer S0")

    _ = output_of("add db hired --allow-short")
    _ = output_of("add db hired seafarers.csv berths.csv")  // It's saved, so it isn't new.
    expect run_command("add db hired --remove hired") == refusal
    expect run_command("add db hired berths.csv requirements.csv --remove berths.csv")
      == added_again("berth LUZON-AB")
    expect run_command("add db hired seafarers.csv certificates.csv --remove seafarers.csv")
      == added_again("seafarer S1")
    expect output_of("dump db signons") == "{signons}S3,VISAYAS-MATE\n"
    expect output_of("verify db") == "ok\n"
  })
}

test "a new sign-on is judged by the papers and the voyage that its change leaves" with scenarios {
  with_examples(() => {
    write_act_files()
    write_file("ana", "{signons}S1,LUZON-AB")
    write_file("benigno", "{signons}S2,LUZON-AB")
    write_file("carmela", "{signons}S3,LUZON-AB")
    expect run_command("add db ana voyage")
      == failure(1, "S1 isn't qualified for LUZON-AB: MEDICAL is lacking")
    expect run_command("add db benigno --remove substitutes.csv")
      == failure(1, "S2 isn't qualified for LUZON-AB: ABLE-DECK is lacking")
    _ = output_of("add db carmela right")
    expect output_of("crew db LUZON-AB").ends_with("  qualified  S3 Carmela Dizon\n")
  })
}

test "find leaves out those who are away, and counts the ones that it would have listed"
    with scenarios {
  with_examples(() => {
    method = each([""] + Method.all.map(method => "--method {method.name}"))
    queries = ["find db {method}", "find db --csv {method}"]
    before = queries.map(query => output_of(query))
    write_file("hired", "{signons}S1,LUZON-AB\nS3,LUZON-GUEST\nS5,VISAYAS-MATE")
    _ = output_of("add db hired --allow-short")
    expect queries.map(query => output_of("{query} --with-away")) == before

    expect output_of("find db LUZON-AB {method}") == """
      LUZON-AB, 2027-03-01 to 2027-08-31: 2 qualified, 1 short, 1 away
        qualified  S1 Ana Reyes
        qualified  S2 Benigno Santos
        missing 1  S4 Danilo Peña
                     ABLE-DECK: not held

      """
    expect output_of("find db LUZON-GUEST --csv {method}") == """
      berth,seafarer,name,missing,certificate,first_day,last_day
      LUZON-GUEST,S2,Benigno Santos,0,,,
      LUZON-GUEST,S3,Carmela Dizon,0,,,
      LUZON-GUEST,S4,Danilo Peña,0,,,
      LUZON-GUEST,S5,Efren Bautista,0,,,

      """
    _ = output_of("add db - --remove hired", "{signons}S2,LUZON-AB")
    expect output_of("find db VISAYAS-MATE -m 0 {method}")
      == "VISAYAS-MATE, 2027-04-15 to 2028-01-14: 0 qualified, 1 away\n"
  })
}

test "people are signed on to voyages that touch, relieved, and shown as they stand"
    with scenarios {
  with_tool(() => {
    write_examples()
    write_file(
      "berths",
      """
        berth,first_day,last_day
        CEBU-AB,2027-09-01,2027-12-31
        BOHOL-MATE,2027-08-31,2027-10-15
        PANAY-AB,2027-05-01,2027-08-30
        """,
    )
    ranks = [("CEBU-AB", "ABLE-DECK"), ("PANAY-AB", "ABLE-DECK"), ("BOHOL-MATE", "DECK-OFFICER")]
    required = ranks.map(((id, rank)) => "{id},{rank}\n{id},BASIC-TRAINING\n{id},MEDICAL\n")
    write_file("required", "berth,certificate\n{required.join("")}")
    write_file("hired", "{signons}S1,LUZON-AB\nS1,CEBU-AB\nS2,BOHOL-MATE\nS1,LUZON-AB")
    write_file("late", "berth,first_day,last_day\nLUZON-AB,2027-03-01,2027-09-01")
    write_file("relief", "{signons}S3,LUZON-AB")
    write_file("leaving", "{signons}S1,LUZON-AB")
    write_file("revoked", "{certificates}S2,MEDICAL,2026-11-15,2028-11-14")

    _ = output_of("init db")
    _ = output_of("add db hired berths required {example_files}")
    expect run_command("add db late --allow-short")
      == failure(1, "S1 can't be in both LUZON-AB and CEBU-AB, which share a day")
    expect run_command("add db relief --remove leaving")
      == failure(1, "S3 isn't qualified for LUZON-AB: MEDICAL is lacking")
    expect output_of("find db BOHOL-MATE LUZON-AB PANAY-AB") == """
      LUZON-AB, 2027-03-01 to 2027-08-31: 1 qualified, 2 short, 1 away
        qualified  S1 Ana Reyes
        missing 1  S3 Carmela Dizon
                     MEDICAL: not valid 2027-06-01 to 2027-06-03
        missing 1  S4 Danilo Peña
                     ABLE-DECK: not held
      PANAY-AB, 2027-05-01 to 2027-08-30: 1 qualified, 2 short, 1 away
        qualified  S2 Benigno Santos
        missing 1  S3 Carmela Dizon
                     MEDICAL: not valid 2027-06-01 to 2027-06-03
        missing 1  S4 Danilo Peña
                     ABLE-DECK: not held
      BOHOL-MATE, 2027-08-31 to 2027-10-15: 1 qualified, 2 short, 1 away
        qualified  S2 Benigno Santos
        missing 1  S3 Carmela Dizon
                     DECK-OFFICER: not held
        missing 1  S4 Danilo Peña
                     DECK-OFFICER: not held

      """
    _ = output_of("add db relief --remove leaving --remove revoked --allow-short")
    expect output_of("crew db") == """
      LUZON-GUEST, 2027-03-01 to 2027-03-07: open
      LUZON-AB, 2027-03-01 to 2027-08-31: signed on
        missing 1  S3 Carmela Dizon
                     MEDICAL: not valid 2027-06-01 to 2027-06-03
      VISAYAS-MATE, 2027-04-15 to 2028-01-14: open
      PANAY-AB, 2027-05-01 to 2027-08-30: open
      BOHOL-MATE, 2027-08-31 to 2027-10-15: signed on
        missing 1  S2 Benigno Santos
                     MEDICAL: not held
      CEBU-AB, 2027-09-01 to 2027-12-31: signed on
        qualified  S1 Ana Reyes

      """
    expect output_of("crew db --problems --csv") == """
      berth,seafarer,name,missing,certificate,first_day,last_day
      LUZON-GUEST,,,,,,
      LUZON-AB,S3,Carmela Dizon,1,MEDICAL,2027-06-01,2027-06-03
      VISAYAS-MATE,,,,,,
      PANAY-AB,,,,,,
      BOHOL-MATE,S2,Benigno Santos,1,MEDICAL,2027-08-31,2027-10-15

      """
  })
}

// Runs the scene with Ana on file as both S1 and S7. Both have her basic training, but only S7 has
// the renewal of her medical. S1 is in VISAYAS-MATE, which she's short for, and S7 in LUZON-GUEST.
fn with_ana_twice(scene: fn()) {
  with_examples(() => {
    renewal = "MEDICAL,2027-06-01,2029-05-31"
    write_file("person", "seafarer,name\nS7,Ana M. Reyes")
    write_file("taken", "{certificates}S1,{renewal}")
    write_file("held", "{certificates}S7,{renewal}\nS7,BASIC-TRAINING,2025-01-10,2030-01-09")
    write_file("hired", "{signons}S1,VISAYAS-MATE\nS7,LUZON-GUEST")
    _ = output_of("add db person held hired --remove taken --allow-short")
    scene()
  })
}

// Returns the lines of `dump db certificates` that are, or aren't, Ana's.
fn held(by_ana: Bool) -> List<Text> {
  lines = output_of("dump db certificates").lines().map(line => Text(line))
  lines.filter(line => (line.starts_with("S1,") or line.starts_with("S7,")) == by_ana)
}

test "a merge makes one person who qualifies, and keeps a sign-on that they're short for"
    with scenarios {
  with_ana_twice(() => {
    others = held(by_ana: false)
    expect run_command("merge db S7 S1") == CommandResult {}
    expect output_of("find db LUZON-AB -m 0") == """
      LUZON-AB, 2027-03-01 to 2027-08-31: 1 qualified, 1 away
        qualified  S2 Benigno Santos

      """
    expect output_of("find db LUZON-AB -m 0 --with-away") == """
      LUZON-AB, 2027-03-01 to 2027-08-31: 2 qualified
        qualified  S2 Benigno Santos
        qualified  S7 Ana M. Reyes

      """
    expect output_of("crew db") == """
      LUZON-GUEST, 2027-03-01 to 2027-03-07: signed on
        qualified  S7 Ana M. Reyes
      LUZON-AB, 2027-03-01 to 2027-08-31: open
      VISAYAS-MATE, 2027-04-15 to 2028-01-14: signed on
        missing 2  S7 Ana M. Reyes
                     DECK-OFFICER: not held
                     TANKER: not held

      """
    expect run_command("merge db S1 S2") == failure(1, "there's no seafarer S1")
    expect held(by_ana: false) == others
    expect held(by_ana: true) == [
      "S7,ABLE-DECK,2024-05-02,",
      "S7,BASIC-TRAINING,2025-01-10,2030-01-09",
      "S7,MEDICAL,2025-06-01,2027-05-31",
      "S7,MEDICAL,2027-06-01,2029-05-31",
    ]
    expect output_of("stats db").ends_with("  ABLE-DECK 3\n  BASIC-TRAINING 4\n  MEDICAL 4\n")
    expect output_of("verify db") == "ok\n"
  })
}

test "a merged person keeps their name and place, and the other id starts afresh" with scenarios {
  with_ana_twice(() => {
    _ = output_of("add db -", "seafarer,name\nS0,Ana Cruz")
    people = output_of("dump db seafarers").replace("S1,Ana Reyes\n", "")
    expect people.ends_with("S5,Efren Bautista\nS7,Ana M. Reyes\nS0,Ana Cruz\n")
    _ = output_of("merge db S0 S1")
    expect output_of("dump db seafarers") == people
    before = dumps()
    _ = output_of("add db -", "seafarer,name\nS1,Lito")
    expect dumps() == ["{people}S1,Lito\n"] + before[1..]
  })
}

table BadMerge | ids: Str | message: Str {
  same         | "S7 S7"  | "S7 can't be merged with itself"
  same_unknown | "S9 S9"  | "S9 can't be merged with itself"
  no_keep      | "S9 S1"  | "there's no seafarer S9"
  no_duplicate | "S1 S0"  | "there's no seafarer S0"
  neither      | "S9 S0"  | "there's no seafarer S9"
  nor_reversed | "S0 S9"  | "there's no seafarer S0"
  at_sea       | "S2 S1"  | "S2 can't be in both LUZON-AB and VISAYAS-MATE, which share a day"
}

test "a merge that's refused says why, and changes nothing" with scenarios {
  with_ana_twice(() => {
    _ = output_of("add db -", "{signons}S2,LUZON-AB")
    before = dumps()
    for bad in BadMerge.all {
      expect run_command("merge db {bad.ids}") == failure(1, bad.message)
    }

    expect dumps() == before
  })
}

test "a merge reports a wrong command line, a missing database and damage as add does"
    with scenarios {
  with_ana_twice(() => {
    for ids in ["", "S7", "S7 S1 S2", "S7 S1 --allow-short"] {
      expect run_command("merge db {ids}").exit_code == 2
    }

    expect run_command("merge other S7 S1") == run_command("add other person")
    _ = output_of("init other")
    expect run_command("merge other S7 S1") == failure(1, "there's no seafarer S7")
    write_file("db/pages-1", "")
    expect run_command("merge db S7 S1")
      == failure(3, "the database is damaged: the page file is cut short")
  })
}

const merge_reads: List<Text> = [
  "dump db seafarers",
  "dump db certificates",
  "dump db signons",
  "verify db",
]

test "whatever fails, a merge is saved whole or not at all" with scenarios {
  set_time_limit(120s)
  with_ana_twice(() => check_all_or_nothing("merge db S7 S1", reads: merge_reads))
}

table MergeRival | arguments: Str {
  reversed       | "merge db S1 S7"
  onward         | "merge db S2 S7"
  renewal        | "add db renewal"
  sign_on        | "add db cebu"
}

test "a merge beside another change to the same people loses nothing and books nobody twice"
    with scenarios {
  set_time_limit(120s)
  with_ana_twice(() => {
    write_file("renewal", "{certificates}S1,TANKER,2027-01-01,\n")
    _ = output_of("add db -", "berth,first_day,last_day\nCEBU,2027-09-01,2027-12-31")
    write_file("cebu", "{signons}S7,CEBU")  // That shares days with S1's berth.
    (merging, other) = ("merge db S7 S1", each(MergeRival.all).arguments)
    (paused, running) = each((merging, other), (other, merging))
    check_concurrent(paused, running, reads: merge_reads)
  })
}

test "with a changed byte, a merge reports damage and saves nothing, or moves every row" (
  position: u16,
) with scenarios {
  with_ana_twice(() => {
    _ = output_of("compact db")  // Now every byte is in use.
    whole = io.read("db/pages-2")
    var damaged = copy whole
    damaged[Int(position) % whole.size] ^= 1
    write_file("db/pages-2", damaged)
    catalog = io.read("db/catalog")
    outcome = run_command("merge db S7 S1")
    if outcome.exit_code == 3 {
      expect io.read("db/catalog") == catalog
      return
    }

    // The byte is in a page that a merge doesn't read, such as an index.
    expect outcome == CommandResult {}
    expect output_of("dump db certificates").count("S7,") == 4
    expect output_of("dump db signons") == "{signons}S7,LUZON-GUEST\nS7,VISAYAS-MATE\n"
  })
}

test "a database of the first release can be merged in" with scenarios {
  with_first_release(() => {
    held = output_of("dump old certificates")
    _ = output_of("merge old S5 S0")
    expect output_of("dump old certificates").lines().sorted()
      == held.replace("S0,", "S5,").lines().sorted()
    expect output_of("verify old") == "ok\n"
  })
}

test "rows that were saved with invisible spaces can be merged" with scenarios {
  with_ana_twice(() => {
    add_as_earlier_release("seafarer,name\nS2\u{a0},Benigno Santos")
    add_as_earlier_release("{certificates}S2\u{a0},WELDING\u{200b},2020-01-01,\n")

    (keep, duplicate) = each(("S2", "S2\u{a0}"), ("S2\u{a0}", "S2"))
    _ = output_of("merge db {keep} {duplicate}")
    expect output_of("dump db certificates").ends_with("{keep},WELDING\u{200b},2020-01-01,\n")
    expect output_of("stats db").starts_with("seafarers 6\ncertificates 17\n")
  })
}

// A way for the name `db` to pass from a database to its backup.
type Swap = moved | linked_and_moved | switched

// Leaves the database as `old`.
fn Swap.put_back(self) {
  if self is :switched {
    io.remove("db")
    file_details.make_symlink("backup", "db")
  } else {
    io.rename("db", "old")
    io.rename("backup", "db")
  }
}

fn files_in(folder: Path) -> List<(Text, List<u8>)> {
  io.list_names(folder).map(name => (name, io.read("{folder}/{name}")))
}

// Runs the scene with `db`, a copy of it in `plain`, and a `backup`. Unless that's made of hard
// links, it's from before the last change.
fn with_backup(swap: Swap, scene: fn()) {
  with_examples(() => {
    write_act_files()
    earlier = files_in("db")
    _ = output_of("add db -", "seafarer,name\nS6,Lito")
    write_file("db/pages-7", "")  // This leftover makes a compaction follow a change.
    for (name, contents) in files_in("db") { write_file("plain/{name}", contents) }
    if swap is :linked_and_moved {
      link("db", "backup")
    } else {
      for (name, contents) in earlier { write_file("backup/{name}", contents) }
    }

    if swap is :switched {
      io.rename("db", "old")
      file_details.make_symlink("old", "db")
    }

    scene()
  })
}

const commands_on_db: List<Text> =
  Act.all.filter(act => act is not :init).map(act => act.on("db")) + ["verify db", "find db -m 9"]

const max_file_operations = 100

test "whenever a backup is put back, a command finishes on its own database and spares the backup"
    with scenarios {
  set_time_limit(120s)
  (swap, command) = (each(Swap.all), each(commands_on_db))
  with_backup(swap, () => {
    backup = files_in("backup")
    operation = each(2..=max_file_operations)  // The command starts with the first.
    (outcome, swapped) =
      sim.pause_at_file_operation(operation, 1m, () => run_command(command), _ => swap.put_back())

    if swapped is none { return }
    expect operation < max_file_operations
    expect files_in("db") == backup
    expect outcome == run_command(command.replace(" db", " plain"))
    expect answers_of("old") == answers_of("plain")
  })
}

fn overwrite_db() {
  io.remove_tree("db")
  io.rename("backup", "db")
}

test "whenever a database is deleted for a backup, a command on it spares the backup"
    with scenarios {
  set_time_limit(120s)
  command = each(commands_on_db)
  with_backup(:moved, () => {
    backup = files_in("backup")
    operation = each(2..=max_file_operations)
    (outcome, swapped) =
      sim.pause_at_file_operation(operation, 1m, () => run_command(command), _ => overwrite_db())

    if swapped is none { return }
    expect files_in("db") == backup

    // It may have got far enough to finish.
    undisturbed = run_command(command.replace(" db", " plain"))
    expect (outcome.exit_code, outcome.stdout) == (undisturbed.exit_code, undisturbed.stdout)
      or (outcome.exit_code, outcome.stdout) == (2, "")
  })
}

// Writes files for right and wrong ways to change Ana, her berth, and her and Benigno's medicals.
fn write_corrections() {
  write_file("new.csv", "seafarer,name\nS9,Jose Cruz\n")
  write_file("revoked1.csv", "{certificates}S1,MEDICAL,2025-06-01,2027-05-31\n")
  write_file("revoked2.csv", "{certificates}S2,MEDICAL,2026-11-15,2028-11-14\n")
  write_file("luzon.csv", "berth,first_day,last_day\nLUZON-AB,2027-03-01,2027-08-31\n")
  write_file("moved.csv", "berth,first_day,last_day\nLUZON-AB,2027-03-02,2027-08-31\n")
  write_file("ana.csv", "seafarer,name\nS1,Ana Reyes\n")
  write_file("married.csv", "seafarer,name\nS1,Ana Reyes-Cruz\n")
}

fn follows_removal(file: Str) -> CommandResult {
  failure(
    2,
    "{file} comes straight after a file to remove; repeat --remove for each file, "
      + "or put the files to add first",
  )
}

test "a second file after --remove isn't taken for one to add" with scenarios {
  with_signons(() => {
    write_corrections()
    before = dumps()
    expect run_command("add db new.csv --remove revoked1.csv revoked2.csv")
      == follows_removal("revoked2.csv")
    expect run_command("add db --remove=revoked1.csv -") == follows_removal("-")
    expect dumps() == before
  })
}

type Argument = to_add | to_remove | joined_removal | allow_short | dashes

// There's a seafarer to remove for each.
type Arguments = List<Argument> where it.size <= 5

test "in any order, each file is added or removed as it seems to be, or nothing is done" (
  arguments: Arguments,
  database_at: u8,
) with scenarios {
  with_examples(() => {
    before = output_of("dump db seafarers").lines().map(line => Text(line))
    var words = List<Text>(), expected = copy before, has_dashes = false
    for n, argument in arguments {
      (leaver, joiner) = (before[n + 1], "T{n},Nena")
      write_file("out{n}", "seafarer,name\n{leaver}")
      write_file("in{n}", "seafarer,name\n{joiner}")
      if has_dashes or argument is :to_add {
        words.push("in{n}")
        expected.push(joiner)
      } else if argument is :to_remove | :joined_removal {
        words.push("--remove{if argument is :to_remove { " " } else { "=" }}out{n}")
        expected.retain(line => line != leaver)
      } else {
        has_dashes = argument is :dashes
        words.push(if has_dashes { "--" } else { "--allow-short" })
      }
    }

    first_file = words.find_where(word => word.starts_with("in")) else return
    words.insert(Int(database_at) % (first_file + 1), "db")
    outcome = run_command("add {words.join(" ")}")
    unclear = List
      .filled_by(words.size - 1, n => (words[n], words[n + 1]))
      .first_where(((first, next)) => first.starts_with("--remove") and next.starts_with("in"))

    expect outcome
      == if unclear is some((_, file)) { follows_removal(file) } else { CommandResult {} }
    expect output_of("dump db seafarers").lines().map(line => Text(line))
      == if unclear is none { expected } else { before }
  })
}

test "a seafarer or a berth can't be corrected by removing it in the same change" with scenarios {
  with_signons(() => {
    write_corrections()
    before = dumps()
    expect run_command("add db moved.csv --remove luzon.csv") == added_again("berth LUZON-AB")
    expect run_command("add db married.csv --remove ana.csv") == added_again("seafarer S1")
    expect run_command("add db luzon.csv requirements.csv signons.csv --remove luzon.csv")
      == added_again("berth LUZON-AB")
    expect dumps() == before
  })
}

test "a row that isn't the saved one removes no seafarer and no berth" with scenarios {
  with_signons(() => {
    write_corrections()
    before = dumps()
    write_file("mistyped.csv", "seafarer,name\nS1,Efren Bautista\n")
    for command in ["remove db", "add db new.csv --remove"] {
      expect run_command("{command} mistyped.csv")
        == failure(1, "seafarer S1 is saved as Ana Reyes, not Efren Bautista")
      expect run_command("{command} moved.csv") == failure(
        1,
        "berth LUZON-AB is saved as 2027-03-01 to 2027-08-31, not 2027-03-02 to 2027-08-31",
      )
    }

    expect run_command("remove db -", input: "seafarer,name\nS1,")
      == failure(1, "-:2: name is blank")
    expect run_command("remove db -", input: "berth,first_day,last_day\nLUZON-AB,,")
      == failure(1, "-:2: first_day isn't a date like 2027-03-31")
    expect dumps() == before
  })
}

test "one change corrects a berth and a name, revokes papers and removes someone" with scenarios {
  with_signons(() => {
    write_corrections()
    write_file("efren.csv", "seafarer,name\nS5,Efren Bautista\n")
    removals = "--remove revoked1.csv --remove revoked2.csv --remove efren.csv"
    _ = output_of("add db moved.csv married.csv {removals}")
    expect output_of("find db LUZON-AB") == """
      LUZON-AB, 2027-03-02 to 2027-08-31: 0 qualified, 4 short
        missing 1  S1 Ana Reyes-Cruz
                     MEDICAL: not valid 2027-03-02 to 2027-05-31
        missing 1  S2 Benigno Santos
                     MEDICAL: not held
        missing 1  S3 Carmela Dizon
                     MEDICAL: not valid 2027-06-01 to 2027-06-03
        missing 1  S4 Danilo Peña
                     ABLE-DECK: not held

      """
    expect output_of("dump db signons") == "{signons}S1,LUZON-AB\nS2,CEBU\n"
    expect not output_of("dump db seafarers").contains("S5")
  })
}

const odd_names: List<Text> = [
  "Ana",
  "Ana  Reyes",
  `"Reyes, Ana"`,
  `"Ana ""Anita"" Reyes"`,
  " Peña ",
  "\u{feff}Ana\u{a0}",
  "=1+1",
]

test "any seafarer's or berth's row that dump prints can be removed" with scenarios {
  with_first_release(() => {
    people = List.filled_by(odd_names.size, n => "T{n},{odd_names[n]}\n").join("")
    _ = output_of("add old -", "seafarer,name\n{people}")
    _ = output_of("add old -", "berth,first_day,last_day\n\"A,B\",0000-01-01,9999-12-31")
    for sheet in [Sheet.seafarers, :berths] {
      _ = output_of("remove old -", output_of("dump old {sheet.name}"))
      expect output_of("dump old {sheet.name}") == "{sheet.header}\n"
    }
  })
}
