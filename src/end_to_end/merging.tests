// Making one seafarer of two.
import io
import server/scenarios {
  CommandResult, check_all_or_nothing, check_concurrent, run_command, write_file,
}
import ../main {
  add_as_earlier_release, certificates, dumps, failure, output_of, signons, with_examples,
}

// Runs the scene with Ana on file as both S1 and S7. Both have her basic training, but only S7 has
// the renewal of her medical. S1 is in VISAYAS-MATE, which she's short for, and S7 in LUZON-GUEST.
fn with_ana_twice(scene: fn()) {
  with_examples(() => {
    renewal = "MEDICAL,2027-06-01,2029-05-31"
    write_file("person", "seafarer,name\nS7,Ana M. Reyes")
    write_file("taken", "{certificates}S1,{renewal}")
    write_file("held", "{certificates}S7,{renewal}\nS7,BASIC-TRAINING,2025-01-10,2030-01-09")
    write_file("hired", "{signons}S1,VISAYAS-MATE\nS7,LUZON-GUEST")
    _ = output_of("add db person held hired --remove taken --allow-short")
    scene()
  })
}

// Returns the lines of `dump db certificates` that are, or aren't, Ana's.
fn held(by_ana: Bool) -> List<Text> {
  lines = output_of("dump db certificates").lines().map(line => Text(line))
  lines.filter(line => (line.starts_with("S1,") or line.starts_with("S7,")) == by_ana)
}

test "a merge makes one person who qualifies, and keeps a sign-on that they're short for"
    with scenarios {
  with_ana_twice(() => {
    others = held(by_ana: false)
    expect run_command("merge db S7 S1") == CommandResult {}
    expect output_of("find db LUZON-AB -m 0") == """
      LUZON-AB, 2027-03-01 to 2027-08-31: 1 qualified, 1 away
        qualified  S2 Benigno Santos

      """
    expect output_of("find db LUZON-AB -m 0 --with-away") == """
      LUZON-AB, 2027-03-01 to 2027-08-31: 2 qualified
        qualified  S2 Benigno Santos
        qualified  S7 Ana M. Reyes

      """
    expect output_of("crew db") == """
      LUZON-GUEST, 2027-03-01 to 2027-03-07: signed on
        qualified  S7 Ana M. Reyes
      LUZON-AB, 2027-03-01 to 2027-08-31: open
      VISAYAS-MATE, 2027-04-15 to 2028-01-14: signed on
        missing 2  S7 Ana M. Reyes
                     DECK-OFFICER: not held
                     TANKER: not held

      """
    expect run_command("merge db S1 S2") == failure(1, "there's no seafarer S1")
    expect held(by_ana: false) == others
    expect held(by_ana: true) == [
      "S7,ABLE-DECK,2024-05-02,",
      "S7,BASIC-TRAINING,2025-01-10,2030-01-09",
      "S7,MEDICAL,2025-06-01,2027-05-31",
      "S7,MEDICAL,2027-06-01,2029-05-31",
    ]
    expect output_of("stats db").ends_with("  ABLE-DECK 3\n  BASIC-TRAINING 4\n  MEDICAL 4\n")
    expect output_of("verify db") == "ok\n"
  })
}

test "a merged person keeps their name and place, and the other id starts afresh" with scenarios {
  with_ana_twice(() => {
    _ = output_of("add db -", "seafarer,name\nS0,Ana Cruz")
    people = output_of("dump db seafarers").replace("S1,Ana Reyes\n", "")
    expect people.ends_with("S5,Efren Bautista\nS7,Ana M. Reyes\nS0,Ana Cruz\n")
    _ = output_of("merge db S0 S1")
    expect output_of("dump db seafarers") == people
    before = dumps()
    _ = output_of("add db -", "seafarer,name\nS1,Lito")
    expect dumps() == ["{people}S1,Lito\n"] + before[1..]
  })
}

table BadMerge | ids: Str | message: Str {
  same         | "S7 S7"  | "S7 can't be merged with itself"
  same_unknown | "S9 S9"  | "S9 can't be merged with itself"
  no_keep      | "S9 S1"  | "there's no seafarer S9"
  no_duplicate | "S1 S0"  | "there's no seafarer S0"
  neither      | "S9 S0"  | "there's no seafarer S9"
  nor_reversed | "S0 S9"  | "there's no seafarer S0"
  at_sea       | "S2 S1"  | "S2 can't be in both LUZON-AB and VISAYAS-MATE, which share a day"
}

test "a merge that's refused says why, and changes nothing" with scenarios {
  with_ana_twice(() => {
    _ = output_of("add db -", "{signons}S2,LUZON-AB")
    before = dumps()
    for bad in BadMerge.all {
      expect run_command("merge db {bad.ids}") == failure(1, bad.message)
    }

    expect dumps() == before
  })
}

test "a merge reports a wrong command line, a missing database and damage as add does"
    with scenarios {
  with_ana_twice(() => {
    for ids in ["", "S7", "S7 S1 S2", "S7 S1 --allow-short"] {
      expect run_command("merge db {ids}").exit_code == 2
    }

    expect run_command("merge other S7 S1") == run_command("add other person")
    _ = output_of("init other")
    expect run_command("merge other S7 S1") == failure(1, "there's no seafarer S7")
    write_file("db/pages-1", "")
    expect run_command("merge db S7 S1")
      == failure(3, "the database is damaged: the page file is cut short")
  })
}

const merge_reads: List<Text> = [
  "dump db seafarers",
  "dump db certificates",
  "dump db signons",
  "verify db",
]

test "whatever fails, a merge is saved whole or not at all" with scenarios {
  set_time_limit(120s)
  with_ana_twice(() => check_all_or_nothing("merge db S7 S1", reads: merge_reads))
}

table MergeRival | arguments: Str {
  reversed       | "merge db S1 S7"
  onward         | "merge db S2 S7"
  renewal        | "add db renewal"
  sign_on        | "add db cebu"
}

test "a merge beside another change to the same people loses nothing and books nobody twice"
    with scenarios {
  set_time_limit(120s)
  with_ana_twice(() => {
    write_file("renewal", "{certificates}S1,TANKER,2027-01-01,\n")
    _ = output_of("add db -", "berth,first_day,last_day\nCEBU,2027-09-01,2027-12-31")
    write_file("cebu", "{signons}S7,CEBU")  // That shares days with S1's berth.
    (merging, other) = ("merge db S7 S1", each(MergeRival.all).arguments)
    (paused, running) = each((merging, other), (other, merging))
    check_concurrent(paused, running, reads: merge_reads)
  })
}

test "with a changed byte, a merge reports damage and saves nothing, or moves every row" (
  position: u16,
) with scenarios {
  with_ana_twice(() => {
    _ = output_of("compact db")  // Now every byte is in use.
    whole = io.read("db/pages-2")
    var damaged = copy whole
    damaged[Int(position) % whole.size] ^= 1
    write_file("db/pages-2", damaged)
    catalog = io.read("db/catalog")
    outcome = run_command("merge db S7 S1")
    if outcome.exit_code == 3 {
      expect io.read("db/catalog") == catalog
      return
    }

    // The byte is in a page that a merge doesn't read, such as an index.
    expect outcome == CommandResult {}
    expect output_of("dump db certificates").count("S7,") == 4
    expect output_of("dump db signons") == "{signons}S7,LUZON-GUEST\nS7,VISAYAS-MATE\n"
  })
}

test "rows that were saved with invisible spaces can be merged" with scenarios {
  with_ana_twice(() => {
    add_as_earlier_release("seafarer,name\nS2\u{a0},Benigno Santos")
    add_as_earlier_release("{certificates}S2\u{a0},WELDING\u{200b},2020-01-01,\n")

    (keep, duplicate) = each(("S2", "S2\u{a0}"), ("S2\u{a0}", "S2"))
    _ = output_of("merge db {keep} {duplicate}")
    expect output_of("dump db certificates").ends_with("{keep},WELDING\u{200b},2020-01-01,\n")
    expect output_of("stats db").starts_with("seafarers 6\ncertificates 17\n")
  })
}
