// What the tests in end_to_end/ share. They run the real main on a simulated machine, and most
// start from the agency in examples/.
import file_details
import sim
import server/scenarios {
  CommandResult, check_all_or_nothing, check_concurrent, main_host, read_file, read_file_bytes,
  run_command, write_file,
}

const examples = embed "../examples/"

// These are all of them but signons.csv.
pub const example_files =
  "berths.csv certificates.csv requirements.csv seafarers.csv substitutes.csv"

pub const signons = "seafarer,berth\n"

pub const certificates = "seafarer,certificate,valid_from,valid_until\n"

pub fn with_tool(scene: fn()) { scenarios.run(main, autostart: false, scene) }

pub fn write_examples() {
  for (name, contents) in examples { write_file(name, contents) }
}

// Runs the scene with the files of examples/ loaded into `db`, apart from the sign-ons.
pub fn with_examples(scene: fn()) {
  with_tool(() => {
    write_examples()
    expect output_of("init db") == ""
    expect output_of("add db {example_files}") == ""
    scene()
  })
}

// Runs the scene with S1 in LUZON-AB, and S2 in CEBU, which starts on the day after that ends.
pub fn with_signons(scene: fn()) {
  with_examples(() => {
    write_file("cebu", "berth,first_day,last_day\nCEBU,2027-09-01,2027-12-31")
    write_file("hired", "{signons}S1,LUZON-AB\nS2,CEBU")
    _ = output_of("add db cebu hired")
    scene()
  })
}

// The first release wrote this. It has the examples, and then S0 was added with one certificate.
pub const first_release = embed "../test/first_release/"

pub fn with_first_release(scene: fn()) {
  with_tool(() => {
    for (name, contents) in first_release { write_file("old/{name}", contents) }
    write_file("person", "seafarer,name\nS0,Nena")
    write_file("held", "{certificates}S0,MEDICAL,2027-01-01,\n")
    scene()
  })
}

// Runs a command that has to succeed.
pub fn output_of(arguments: Str, input: Str = "") -> Text {
  outcome = run_command(arguments, input: input)
  expect outcome.exit_code == 0 and outcome.stderr == ""
  outcome.stdout
}

pub fn dumps() -> List<Text> { Sheet.all.map(sheet => output_of("dump db {sheet.name}")) }

pub fn failure(exit_code: u8, message: Str) -> CommandResult {
  CommandResult { exit_code, stderr: "muster: {message}\n" }
}

pub fn added_again(what: Str) -> CommandResult {
  failure(1, "{what} is both removed and added; to correct it, add the new row by itself")
}

// Adds rows to `db` even if they have invisible spaces, as earlier releases did. It reads them as
// rows to remove, since only those may have one now.
pub fn add_as_earlier_release(csv: Str) {
  write_file("earlier", csv)
  saved = intake.read("./earlier", "earlier", :remove)
  store.change(store.open_folder("db"), (edit database) => {
    changes.apply(edit database, Batch {}, saved)
  })
}

// One command of each kind, for any database that has the examples. Most need `write_act_files`.
pub table Act | command: Str | rest: Str {
  correct     | "add"        | "right --remove wrong"
  renew       | "add"        | "right"
  enlist      | "add"        | "person"
  reschedule  | "add"        | "voyage"
  sign_on     | "add"        | "signons.csv"
  dismiss     | "remove"     | "seafarers.csv"
  disallow    | "remove"     | "substitutes.csv"
  refused     | "remove"     | "stranger"
  merge       | "merge"      | "S3 S1"
  compact     | "compact"    | ""
  init        | "init"       | ""
  read        | "dump"       | "certificates"
}

pub fn Act.on(self, folder: Str) -> Text { "{@command} {folder} {@rest}" }

pub fn write_act_files() {
  write_file("wrong", "{certificates}S3,MEDICAL,2027-06-04,2029-06-03")
  write_file("right", "{certificates}S3,MEDICAL,2027-06-01,2029-05-31")
  write_file("person", "seafarer,name\nS9,Nena")
  write_file("voyage", "berth,first_day,last_day\nLUZON-AB,2028-06-01,2029-12-31")
  write_file("stranger", "seafarer,name\nS404,Nobody")
}

pub fn reads_of(folder: Str) -> List<Text> {
  ["verify {folder}", "find {folder} -m 9", "dump {folder} certificates"]
}

pub fn answers_of(folder: Str) -> List<Text> { reads_of(folder).map(read => output_of(read)) }

// Does what `cp -al` does.
pub fn link(from: Path, to: Path) {
  io.make_folders(to)
  for name in io.list_names(from) { file_details.make_hard_link("{from}/{name}", "{to}/{name}") }
}

test "whatever fails, an addition is saved whole or not at all" with scenarios {
  with_examples(() => {
    write_file("person", "seafarer,name\nS9,Nena")
    write_file("held", "{certificates}S9,MEDICAL,2027-01-01,\n")
    check_all_or_nothing("add db person held", reads: ["dump db seafarers", "dump db certificates"])
  })
}

test "whatever fails, a compaction loses nothing" with scenarios {
  with_examples(() => check_all_or_nothing("compact db", reads: ["dump db certificates"]))
}

test "whatever fails, a correction is saved whole or not at all" with scenarios {
  with_examples(() => {
    write_act_files()
    check_all_or_nothing("add db right --remove wrong", reads: ["dump db certificates"])
  })
}

test "whatever fails, a renewal is saved whole or not at all" with scenarios {
  with_examples(() => {
    write_act_files()
    check_all_or_nothing("add db right", reads: ["dump db certificates", "find db"])
  })
}

test "two commands at once act as if one ran after the other" (first: Act, second: Act)
    with scenarios {
  with_examples(() => {
    write_act_files()
    check_concurrent(first.on("db"), second.on("db"), reads: [
      "dump db seafarers",
      "dump db certificates",
      "dump db signons",
    ])
  })
}

test "a query beside any other command has the answer from before it or from after it"
    with scenarios {
  set_time_limit(120s)
  with_examples(() => {
    write_act_files()
    (query, other) = ("find db", each(Act.all).on("db"))
    (paused, running) = each((query, other), (other, query))
    check_concurrent(paused, running, reads: [query])
  })
}

test "whatever fails, a new voyage is saved with its index or not at all" with scenarios {
  with_examples(() => {
    write_act_files()
    check_all_or_nothing("add db voyage", reads: ["find db", "verify db"])
  })
}

type StoredFile = catalog | pages

test "a changed byte or a file that's cut short is reported" (
  which: StoredFile,
  position: u16,
  flip: u8,
) with scenarios {
  with_examples(() => {
    _ = output_of("add db -", "{certificates}S3,MEDICAL,2027-06-01,2027-06-02")
    _ = output_of("add db signons.csv")
    _ = output_of("compact db")  // Now every byte is in use.
    path = if which is :catalog { "db/catalog" } else { "db/pages-2" }
    answers = ["find db", "crew db"].map(query => (Text(query), output_of(query)))
    var contents = read_file_bytes(path) else panic("the database has both files")
    at = Int(position) % contents.size
    if flip == 0 { contents.truncate(at) } else { contents[at] ^= flip }
    write_file(path, contents)
    for command in ["verify db", "compact db"] {
      outcome = run_command(command)
      expect outcome.exit_code == 3 and outcome.stdout == ""
    }

    // A query reads only some pages, so it may not meet the damage.
    for (query, answer) in answers {
      found = run_command(query)
      expect found == CommandResult { stdout: answer }
        or (found.exit_code == 3 and answer.starts_with(found.stdout))
    }
  })
}

test "damage that's met after a change is saved is reported in words" with scenarios {
  with_examples(() => {
    var pages = read_file_bytes("db/pages-1") else panic("the database has a page file")
    pages[pages.size - 1] ^= 1
    write_file("db/pages-1", pages)
    write_file("db/pages-2", "")  // A compaction was killed, so the next change runs another.
    outcome = run_command("add db -", input: "berth,certificate\n")
    expect outcome.exit_code == 0
    expect outcome.stderr.contains("wasn't given back: the database is damaged: ")
  })
}

test "a change that doesn't fit leaves the disk no fuller" with scenarios {
  with_examples(() => {
    _ = output_of("invent crew --seafarers 1000")
    main_host().edit_disk(disk => { disk.free_bytes = 20_000 })
    expect run_command("add db crew/seafarers.csv crew/certificates.csv")
      == failure(2, `"db/pages-1": the disk is full`)
    expect run_command("compact db") == CommandResult {}
  })
}

test "nothing is added to a page file that's cut short" with scenarios {
  with_examples(() => {
    write_file("db/pages-1", "")
    expect run_command("add db seafarers.csv")
      == failure(3, "the database is damaged: the page file is cut short")
    expect read_file("db/pages-1") == ""
  })
}

test "a database of the first release has the same answers, before and after it's changed"
    with scenarios {
  with_first_release(() => {
    write_examples()
    for command in ["init db", "add db {example_files}", "add db person held"] {
      _ = output_of(command)
    }

    for change in ["verify old", each("compact old", "add old held")] {
      _ = output_of(change)
      for command in ["find", "stats", "verify"] {
        expect output_of("{command} old") == output_of("{command} db")
      }

      expect Sheet.all.map(sheet => output_of("dump old {sheet.name}")) == dumps()
      expect output_of("dump old seafarers").ends_with("S5,Efren Bautista\nS0,Nena\n")
    }
  })
}

test "only a change or a compaction converts the first release's database" with scenarios {
  with_first_release(() => {
    _ = output_of(each("init old", "find old", "stats old", "verify old", "dump old berths"))
    for (name, contents) in first_release { expect read_file_bytes("old/{name}") == contents }
  })
}

test "whatever fails, converting the first release's database loses nothing" with scenarios {
  with_first_release(() => check_all_or_nothing("remove old held", reads: [
    "dump old certificates",
  ]))
}

test "a change to a linked copy, even a refused one, leaves the database whole" with scenarios {
  with_examples(() => {
    before = output_of("dump db seafarers")
    link("db", "copy")
    _ = output_of("add db -", "seafarer,name\nS6,Nena")
    is_refused = each(false, true)
    outcome = run_command(
      if is_refused { "remove copy -" } else { "add copy -" },
      input: "seafarer,name\nS7,Lito",
    )

    expect outcome
      == if is_refused { failure(1, "there's no seafarer S7") } else { CommandResult {} }
    for folder in ["db", "copy"] { expect output_of("verify {folder}") == "ok\n" }
    expect output_of("dump db seafarers") == "{before}S6,Nena\n"
    expect output_of("dump copy seafarers") == if is_refused { before } else { "{before}S7,Lito\n" }
  })
}

// Runs the scene with `db` and its linked `copy`, and the same two as ordinary files in plain/. A
// copy is behind if an earlier release changed `db` after they were linked.
fn with_copies(is_first_release: Bool, is_behind: Bool, scene: fn()) {
  with_examples(() => {
    write_act_files()
    if is_first_release {
      io.remove_tree("db")
      for (name, contents) in first_release { write_file("db/{name}", contents) }
    }

    catalog = io.read("db/catalog")
    if is_behind { _ = output_of("add db -", "seafarer,name\nS6,Lito") }
    link("db", "copy")
    if is_behind { io.save("copy/catalog", catalog) }
    for folder in ["db", "copy"] {
      for name in io.list_names("./{folder}") {
        write_file("plain/{folder}/{name}", io.read("./{folder}/{name}"))
      }
    }

    io.sync_tree(".")
    scene()
  })
}

type Acts = List<(Bool, Act)> where 1 <= it.size <= 5

test "whatever is done to linked copies, they behave as ordinary copies do" (
  is_first_release: Bool,
  is_behind: Bool,
  acts: Acts,
) with scenarios {
  with_copies(is_first_release, is_behind, () => {
    for (is_on_copy, act) in acts {
      changed = if is_on_copy { "copy" } else { "db" }
      expect run_command(act.on(changed)) == run_command(act.on("plain/{changed}"))
      for folder in ["db", "copy"] {
        expect answers_of(folder) == answers_of("plain/{folder}")
        expect io.list_names("./{folder}").size == 2
      }
    }
  })
}

test "whatever fails in a linked copy, it's changed whole or not at all, and the other isn't"
    with scenarios {
  set_time_limit(120s)
  with_copies(is_first_release: each(false, true), is_behind: true, () => {
    act = each(Act.enlist, :compact)
    check_all_or_nothing(act.on("copy"), reads: ["dump copy seafarers", "verify db"])
  })
}

test "linked copies may be changed at the same time" with scenarios {
  set_time_limit(120s)
  with_copies(is_first_release: false, is_behind: true, () => {
    (first, second) = (Act.enlist.on("db"), each(Act.correct, :refused, :compact).on("copy"))
    (paused, running) = each((first, second), (second, first))
    check_concurrent(paused, running, reads: reads_of("db") + reads_of("copy"))
  })
}

test "a query keeps its answer as its database leaves a page file to a copy that's behind"
    with scenarios {
  with_copies(is_first_release: false, is_behind: true, () => {
    answer = output_of("dump db seafarers")
    operation = each(1..=24)
    (found, meanwhile) = sim.pause_at_file_operation(
      operation,
      5s,  // While the query has the folder locked, the others wait for this long.
      () => run_command("dump db seafarers"),
      _ => ["compact db", Act.refused.on("copy"), Act.enlist.on("copy")].map(command => {
        run_command(command).exit_code
      }),
    )

    expect found == CommandResult { stdout: answer }
    if meanwhile is some(exit_codes) { expect exit_codes == [0, 1, 0] and operation < 24 }
  })
}

test "sign-ons are dumped by seafarer and then berth, counted, and leave with either"
    with scenarios {
  with_examples(() => {
    write_file("person", "seafarer,name\nS10,Nena")
    write_file("berth", "berth,first_day,last_day\nZAMBO,2027-01-01,2027-01-02")
    write_file("other", "berth,first_day,last_day\nAKLAN,2029-01-01,2029-01-02")
    given = "{signons}S2,VISAYAS-MATE\nS10,ZAMBO\nS10,AKLAN\nS1,LUZON-AB\nS10,ZAMBO\n"
    _ = output_of("add db - person berth other", given)
    expect output_of("dump db signons")
      == "{signons}S1,LUZON-AB\nS10,AKLAN\nS10,ZAMBO\nS2,VISAYAS-MATE\n"
    expect output_of("stats db").contains("substitutes 1\nsignons 4\nholders")

    // What's removed has lost its sign-ons, even if it comes back.
    comes_back = each(false, true)
    _ = output_of("remove db berth")
    if comes_back { _ = output_of("add db berth") }
    expect output_of("dump db signons") == "{signons}S1,LUZON-AB\nS10,AKLAN\nS2,VISAYAS-MATE\n"
    _ = output_of("remove db person")
    if comes_back { _ = output_of("add db person") }
    expect output_of("dump db signons") == "{signons}S1,LUZON-AB\nS2,VISAYAS-MATE\n"
    expect output_of("verify db") == "ok\n"
  })
}

test "nobody can be signed on in a database that has no seafarers" with scenarios {
  with_tool(() => {
    write_file("berth", "berth,first_day,last_day\nB1,2027-01-01,2027-01-02")
    _ = output_of("init db")
    expect run_command("add db berth -", input: "{signons}S1,B1")
      == failure(1, "there's no seafarer S1")
  })
}

test "a database of the first release has no sign-ons, and takes some" with scenarios {
  with_first_release(() => {
    expect output_of("dump old signons") == signons
    _ = output_of("add old -", "{signons}S1,LUZON-AB")
    expect output_of("dump old signons") == "{signons}S1,LUZON-AB\n"
    expect output_of("verify old") == "ok\n"
  })
}

table DoubleBooking | input: Str                                       | message: Str {
  filled            | "seafarer,berth\nS2,LUZON-AB"                    | "berth LUZON-AB can't have both S1 and S2"
  both_new          | "seafarer,berth\nS5,LUZON-GUEST\nS4,LUZON-GUEST" | "berth LUZON-GUEST can't have both S4 and S5"
  at_sea            | "seafarer,berth\nS1,LUZON-GUEST"                 | "S1 can't be in both LUZON-AB and LUZON-GUEST, which share a day"
  earlier           | "seafarer,berth\nS2,VISAYAS-MATE"                | "S2 can't be in both VISAYAS-MATE and CEBU, which share a day"
}

test "a berth never has two people, nor a person two berths on one day" with scenarios {
  with_signons(() => {
    before = dumps()
    for bad in DoubleBooking.all {
      for command in ["add db -", "add db - --allow-short"] {
        expect run_command(command, input: bad.input) == failure(1, bad.message)
      }
    }

    expect dumps() == before
  })
}

test "a person may join on the day after leaving, and no voyage may then move closer"
    with scenarios {
  with_signons(() => {
    write_file("leaving", "{signons}S2,CEBU")
    _ = output_of("add db - --remove leaving", "{signons}S1,CEBU")
    before = dumps()
    moved = each("LUZON-AB,2027-03-01,2027-09-01", "CEBU,2027-08-31,2027-12-31")
    write_file("moved", "berth,first_day,last_day\n{moved}")
    expect run_command(each("add db moved", "add db moved --allow-short"))
      == failure(1, "S1 can't be in both LUZON-AB and CEBU, which share a day")
    expect dumps() == before

    _ = output_of("add db moved --remove -", "{signons}S1,CEBU")
    expect output_of("verify db") == "ok\n"
  })
}

test "whatever fails, one change swaps two people or does nothing" with scenarios {
  with_signons(() => {
    write_file("swapped", "{signons}S2,LUZON-AB\nS1,CEBU")
    check_all_or_nothing("add db swapped --remove hired", reads: ["dump db signons", "verify db"])
    expect output_of("dump db signons") == "{signons}S1,CEBU\nS2,LUZON-AB\n"
  })
}

// Each is accepted by itself, and at most one of the two can be.
table Rivals | first: Str                       | second: Str {
  one_berth  | "seafarer,berth\nS4,LUZON-GUEST" | "seafarer,berth\nS5,LUZON-GUEST"
  one_person | "seafarer,berth\nS5,LUZON-GUEST" | "seafarer,berth\nS5,SPARE"
  new_dates  | "seafarer,berth\nS2,LUZON-GUEST" | "berth,first_day,last_day\nCEBU,2027-03-07,2027-12-31"
}

test "two changes at once can't make a double booking between them" with scenarios {
  set_time_limit(120s)
  with_signons(() => {
    _ = output_of("add db -", "berth,first_day,last_day\nSPARE,2027-03-07,2027-03-09")
    rivals = each(Rivals.all)
    write_file("first", rivals.first)
    write_file("second", rivals.second)
    (paused, running) = each(("add db first", "add db second"), ("add db second", "add db first"))
    check_concurrent(paused, running, reads: ["dump db signons", "dump db berths", "verify db"])
    expect [paused, running].map(command => run_command(command).exit_code).sorted() == [0, 1]
  })
}

test "crew shows how each person's papers stand now, however many they lack" with scenarios {
  with_signons(() => {
    expect output_of("crew db LUZON-AB LUZON-AB")
      == "LUZON-AB, 2027-03-01 to 2027-08-31: signed on\n  qualified  S1 Ana Reyes\n"

    // A revoked certificate, a longer voyage and a new requirement all leave the sign-on.
    _ = output_of("remove db -", "{certificates}S1,ABLE-DECK,2024-05-02,\n")
    _ = output_of("add db -", "berth,first_day,last_day\nLUZON-AB,2025-05-30,2027-08-31")
    _ = output_of("add db -", "berth,certificate\nLUZON-AB,POLAR")
    problems = """
      LUZON-AB, 2025-05-30 to 2027-08-31: signed on
        missing 3  S1 Ana Reyes
                     ABLE-DECK: not held
                     MEDICAL: not valid 2025-05-30 to 2025-05-31
                     POLAR: not held
      LUZON-GUEST, 2027-03-01 to 2027-03-07: open
      VISAYAS-MATE, 2027-04-15 to 2028-01-14: open

      """
    expect output_of("crew db --problems") == problems
    expect output_of("crew db")
      == "{problems}CEBU, 2027-09-01 to 2027-12-31: signed on\n  qualified  S2 Benigno Santos\n"
    expect output_of("crew db --csv") == """
      berth,seafarer,name,missing,certificate,first_day,last_day
      LUZON-AB,S1,Ana Reyes,3,ABLE-DECK,2025-05-30,2027-08-31
      LUZON-AB,S1,Ana Reyes,3,MEDICAL,2025-05-30,2025-05-31
      LUZON-AB,S1,Ana Reyes,3,POLAR,2025-05-30,2027-08-31
      LUZON-GUEST,,,,,,
      VISAYAS-MATE,,,,,,
      CEBU,S2,Benigno Santos,0,,,

      """
    expect output_of("crew db CEBU --problems") == ""
    expect output_of("crew db CEBU --problems --csv") == report.csv_header
  })
}

test "someone who is short is signed on only if that's allowed, and then stays" with scenarios {
  with_examples(() => {
    before = dumps()
    write_file("hired", "{signons}S3,VISAYAS-MATE")
    refusal = failure(1, "S3 isn't qualified for VISAYAS-MATE: DECK-OFFICER is lacking")
    expect run_command("add db hired") == refusal
    expect dumps() == before
    expect run_command("add db - --allow-short", input: "{signons}S0,LUZON-AB")
      == failure(1, "there's no seafarer S0")

    _ = output_of("add db hired --allow-short")
    _ = output_of("add db hired seafarers.csv berths.csv")  // It's saved, so it isn't new.
    expect run_command("add db hired --remove hired") == refusal
    expect run_command("add db hired berths.csv requirements.csv --remove berths.csv")
      == added_again("berth LUZON-AB")
    expect run_command("add db hired seafarers.csv certificates.csv --remove seafarers.csv")
      == added_again("seafarer S1")
    expect output_of("dump db signons") == "{signons}S3,VISAYAS-MATE\n"
    expect output_of("verify db") == "ok\n"
  })
}

test "a new sign-on is judged by the papers and the voyage that its change leaves" with scenarios {
  with_examples(() => {
    write_act_files()
    write_file("ana", "{signons}S1,LUZON-AB")
    write_file("benigno", "{signons}S2,LUZON-AB")
    write_file("carmela", "{signons}S3,LUZON-AB")
    expect run_command("add db ana voyage")
      == failure(1, "S1 isn't qualified for LUZON-AB: MEDICAL is lacking")
    expect run_command("add db benigno --remove substitutes.csv")
      == failure(1, "S2 isn't qualified for LUZON-AB: ABLE-DECK is lacking")
    _ = output_of("add db carmela right")
    expect output_of("crew db LUZON-AB").ends_with("  qualified  S3 Carmela Dizon\n")
  })
}

test "find leaves out those who are away, and counts the ones that it would have listed"
    with scenarios {
  with_examples(() => {
    method = each([""] + Method.all.map(method => "--method {method.name}"))
    queries = ["find db {method}", "find db --csv {method}"]
    before = queries.map(query => output_of(query))
    write_file("hired", "{signons}S1,LUZON-AB\nS3,LUZON-GUEST\nS5,VISAYAS-MATE")
    _ = output_of("add db hired --allow-short")
    expect queries.map(query => output_of("{query} --with-away")) == before

    expect output_of("find db LUZON-AB {method}") == """
      LUZON-AB, 2027-03-01 to 2027-08-31: 2 qualified, 1 short, 1 away
        qualified  S1 Ana Reyes
        qualified  S2 Benigno Santos
        missing 1  S4 Danilo Peña
                     ABLE-DECK: not held

      """
    expect output_of("find db LUZON-GUEST --csv {method}") == """
      berth,seafarer,name,missing,certificate,first_day,last_day
      LUZON-GUEST,S2,Benigno Santos,0,,,
      LUZON-GUEST,S3,Carmela Dizon,0,,,
      LUZON-GUEST,S4,Danilo Peña,0,,,
      LUZON-GUEST,S5,Efren Bautista,0,,,

      """
    _ = output_of("add db - --remove hired", "{signons}S2,LUZON-AB")
    expect output_of("find db VISAYAS-MATE -m 0 {method}")
      == "VISAYAS-MATE, 2027-04-15 to 2028-01-14: 0 qualified, 1 away\n"
  })
}

test "people are signed on to voyages that touch, relieved, and shown as they stand"
    with scenarios {
  with_tool(() => {
    write_examples()
    write_file(
      "berths",
      """
        berth,first_day,last_day
        CEBU-AB,2027-09-01,2027-12-31
        BOHOL-MATE,2027-08-31,2027-10-15
        PANAY-AB,2027-05-01,2027-08-30
        """,
    )
    ranks = [("CEBU-AB", "ABLE-DECK"), ("PANAY-AB", "ABLE-DECK"), ("BOHOL-MATE", "DECK-OFFICER")]
    required = ranks.map(((id, rank)) => "{id},{rank}\n{id},BASIC-TRAINING\n{id},MEDICAL\n")
    write_file("required", "berth,certificate\n{required.join("")}")
    write_file("hired", "{signons}S1,LUZON-AB\nS1,CEBU-AB\nS2,BOHOL-MATE\nS1,LUZON-AB")
    write_file("late", "berth,first_day,last_day\nLUZON-AB,2027-03-01,2027-09-01")
    write_file("relief", "{signons}S3,LUZON-AB")
    write_file("leaving", "{signons}S1,LUZON-AB")
    write_file("revoked", "{certificates}S2,MEDICAL,2026-11-15,2028-11-14")

    _ = output_of("init db")
    _ = output_of("add db hired berths required {example_files}")
    expect run_command("add db late --allow-short")
      == failure(1, "S1 can't be in both LUZON-AB and CEBU-AB, which share a day")
    expect run_command("add db relief --remove leaving")
      == failure(1, "S3 isn't qualified for LUZON-AB: MEDICAL is lacking")
    expect output_of("find db BOHOL-MATE LUZON-AB PANAY-AB") == """
      LUZON-AB, 2027-03-01 to 2027-08-31: 1 qualified, 2 short, 1 away
        qualified  S1 Ana Reyes
        missing 1  S3 Carmela Dizon
                     MEDICAL: not valid 2027-06-01 to 2027-06-03
        missing 1  S4 Danilo Peña
                     ABLE-DECK: not held
      PANAY-AB, 2027-05-01 to 2027-08-30: 1 qualified, 2 short, 1 away
        qualified  S2 Benigno Santos
        missing 1  S3 Carmela Dizon
                     MEDICAL: not valid 2027-06-01 to 2027-06-03
        missing 1  S4 Danilo Peña
                     ABLE-DECK: not held
      BOHOL-MATE, 2027-08-31 to 2027-10-15: 1 qualified, 2 short, 1 away
        qualified  S2 Benigno Santos
        missing 1  S3 Carmela Dizon
                     DECK-OFFICER: not held
        missing 1  S4 Danilo Peña
                     DECK-OFFICER: not held

      """
    _ = output_of("add db relief --remove leaving --remove revoked --allow-short")
    expect output_of("crew db") == """
      LUZON-GUEST, 2027-03-01 to 2027-03-07: open
      LUZON-AB, 2027-03-01 to 2027-08-31: signed on
        missing 1  S3 Carmela Dizon
                     MEDICAL: not valid 2027-06-01 to 2027-06-03
      VISAYAS-MATE, 2027-04-15 to 2028-01-14: open
      PANAY-AB, 2027-05-01 to 2027-08-30: open
      BOHOL-MATE, 2027-08-31 to 2027-10-15: signed on
        missing 1  S2 Benigno Santos
                     MEDICAL: not held
      CEBU-AB, 2027-09-01 to 2027-12-31: signed on
        qualified  S1 Ana Reyes

      """
    expect output_of("crew db --problems --csv") == """
      berth,seafarer,name,missing,certificate,first_day,last_day
      LUZON-GUEST,,,,,,
      LUZON-AB,S3,Carmela Dizon,1,MEDICAL,2027-06-01,2027-06-03
      VISAYAS-MATE,,,,,,
      PANAY-AB,,,,,,
      BOHOL-MATE,S2,Benigno Santos,1,MEDICAL,2027-08-31,2027-10-15

      """
  })
}

test "a database of the first release can be merged in" with scenarios {
  with_first_release(() => {
    held = output_of("dump old certificates")
    _ = output_of("merge old S5 S0")
    expect output_of("dump old certificates").lines().sorted()
      == held.replace("S0,", "S5,").lines().sorted()
    expect output_of("verify old") == "ok\n"
  })
}

// A way for the name `db` to pass from a database to its backup.
type Swap = moved | linked_and_moved | switched

// Leaves the database as `old`.
fn Swap.put_back(self) {
  if self is :switched {
    io.remove("db")
    file_details.make_symlink("backup", "db")
  } else {
    io.rename("db", "old")
    io.rename("backup", "db")
  }
}

fn files_in(folder: Path) -> List<(Text, List<u8>)> {
  io.list_names(folder).map(name => (name, io.read("{folder}/{name}")))
}

// Runs the scene with `db`, a copy of it in `plain`, and a `backup`. Unless that's made of hard
// links, it's from before the last change.
fn with_backup(swap: Swap, scene: fn()) {
  with_examples(() => {
    write_act_files()
    earlier = files_in("db")
    _ = output_of("add db -", "seafarer,name\nS6,Lito")
    write_file("db/pages-7", "")  // This leftover makes a compaction follow a change.
    for (name, contents) in files_in("db") { write_file("plain/{name}", contents) }
    if swap is :linked_and_moved {
      link("db", "backup")
    } else {
      for (name, contents) in earlier { write_file("backup/{name}", contents) }
    }

    if swap is :switched {
      io.rename("db", "old")
      file_details.make_symlink("old", "db")
    }

    scene()
  })
}

const commands_on_db: List<Text> =
  Act.all.filter(act => act is not :init).map(act => act.on("db")) + ["verify db", "find db -m 9"]

const max_file_operations = 100

test "whenever a backup is put back, a command finishes on its own database and spares the backup"
    with scenarios {
  set_time_limit(120s)
  (swap, command) = (each(Swap.all), each(commands_on_db))
  with_backup(swap, () => {
    backup = files_in("backup")
    operation = each(2..=max_file_operations)  // The command starts with the first.
    (outcome, swapped) =
      sim.pause_at_file_operation(operation, 1m, () => run_command(command), _ => swap.put_back())

    if swapped is none { return }
    expect operation < max_file_operations
    expect files_in("db") == backup
    expect outcome == run_command(command.replace(" db", " plain"))
    expect answers_of("old") == answers_of("plain")
  })
}

fn overwrite_db() {
  io.remove_tree("db")
  io.rename("backup", "db")
}

test "whenever a database is deleted for a backup, a command on it spares the backup"
    with scenarios {
  set_time_limit(120s)
  command = each(commands_on_db)
  with_backup(:moved, () => {
    backup = files_in("backup")
    operation = each(2..=max_file_operations)
    (outcome, swapped) =
      sim.pause_at_file_operation(operation, 1m, () => run_command(command), _ => overwrite_db())

    if swapped is none { return }
    expect files_in("db") == backup

    // It may have got far enough to finish.
    undisturbed = run_command(command.replace(" db", " plain"))
    expect (outcome.exit_code, outcome.stdout) == (undisturbed.exit_code, undisturbed.stdout)
      or (outcome.exit_code, outcome.stdout) == (2, "")
  })
}
