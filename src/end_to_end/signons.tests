// Signing people on, what `crew` shows, and who `find` leaves out for being away.
import server/scenarios { check_all_or_nothing, check_concurrent, run_command, write_file }
import ../main {
  added_again, certificates, dumps, example_files, failure, output_of, signons, with_examples,
  with_signons, with_tool, write_act_files, write_examples,
}
import ../plans { Method }
import ../report

test "sign-ons are dumped by seafarer and then berth, counted, and leave with either"
    with scenarios {
  with_examples(() => {
    write_file("person", "seafarer,name\nS10,Nena")
    write_file("berth", "berth,first_day,last_day\nZAMBO,2027-01-01,2027-01-02")
    write_file("other", "berth,first_day,last_day\nAKLAN,2029-01-01,2029-01-02")
    given = "{signons}S2,VISAYAS-MATE\nS10,ZAMBO\nS10,AKLAN\nS1,LUZON-AB\nS10,ZAMBO\n"
    _ = output_of("add db - person berth other", given)
    expect output_of("dump db signons")
      == "{signons}S1,LUZON-AB\nS10,AKLAN\nS10,ZAMBO\nS2,VISAYAS-MATE\n"
    expect output_of("stats db").contains("substitutes 1\nsignons 4\nholders")

    // What's removed has lost its sign-ons, even if it comes back.
    comes_back = each(false, true)
    _ = output_of("remove db berth")
    if comes_back { _ = output_of("add db berth") }
    expect output_of("dump db signons") == "{signons}S1,LUZON-AB\nS10,AKLAN\nS2,VISAYAS-MATE\n"
    _ = output_of("remove db person")
    if comes_back { _ = output_of("add db person") }
    expect output_of("dump db signons") == "{signons}S1,LUZON-AB\nS2,VISAYAS-MATE\n"
    expect output_of("verify db") == "ok\n"
  })
}

test "nobody can be signed on in a database that has no seafarers" with scenarios {
  with_tool(() => {
    write_file("berth", "berth,first_day,last_day\nB1,2027-01-01,2027-01-02")
    _ = output_of("init db")
    expect run_command("add db berth -", input: "{signons}S1,B1")
      == failure(1, "there's no seafarer S1")
  })
}

table DoubleBooking | input: Str                                       | message: Str {
  filled            | "seafarer,berth\nS2,LUZON-AB"                    | "berth LUZON-AB can't have both S1 and S2"
  both_new          | "seafarer,berth\nS5,LUZON-GUEST\nS4,LUZON-GUEST" | "berth LUZON-GUEST can't have both S4 and S5"
  at_sea            | "seafarer,berth\nS1,LUZON-GUEST"                 | "S1 can't be in both LUZON-AB and LUZON-GUEST, which share a day"
  earlier           | "seafarer,berth\nS2,VISAYAS-MATE"                | "S2 can't be in both VISAYAS-MATE and CEBU, which share a day"
}

test "a berth never has two people, nor a person two berths on one day" with scenarios {
  with_signons(() => {
    before = dumps()
    for bad in DoubleBooking.all {
      for command in ["add db -", "add db - --allow-short"] {
        expect run_command(command, input: bad.input) == failure(1, bad.message)
      }
    }

    expect dumps() == before
  })
}

test "a person may join on the day after leaving, and no voyage may then move closer"
    with scenarios {
  with_signons(() => {
    write_file("leaving", "{signons}S2,CEBU")
    _ = output_of("add db - --remove leaving", "{signons}S1,CEBU")
    before = dumps()
    moved = each("LUZON-AB,2027-03-01,2027-09-01", "CEBU,2027-08-31,2027-12-31")
    write_file("moved", "berth,first_day,last_day\n{moved}")
    expect run_command(each("add db moved", "add db moved --allow-short"))
      == failure(1, "S1 can't be in both LUZON-AB and CEBU, which share a day")
    expect dumps() == before

    _ = output_of("add db moved --remove -", "{signons}S1,CEBU")
    expect output_of("verify db") == "ok\n"
  })
}

test "whatever fails, one change swaps two people or does nothing" with scenarios {
  with_signons(() => {
    write_file("swapped", "{signons}S2,LUZON-AB\nS1,CEBU")
    check_all_or_nothing("add db swapped --remove hired", reads: ["dump db signons", "verify db"])
    expect output_of("dump db signons") == "{signons}S1,CEBU\nS2,LUZON-AB\n"
  })
}

// Each is accepted by itself, and at most one of the two can be.
table Rivals | first: Str                       | second: Str {
  one_berth  | "seafarer,berth\nS4,LUZON-GUEST" | "seafarer,berth\nS5,LUZON-GUEST"
  one_person | "seafarer,berth\nS5,LUZON-GUEST" | "seafarer,berth\nS5,SPARE"
  new_dates  | "seafarer,berth\nS2,LUZON-GUEST" | "berth,first_day,last_day\nCEBU,2027-03-07,2027-12-31"
}

test "two changes at once can't make a double booking between them" with scenarios {
  set_time_limit(120s)
  with_signons(() => {
    _ = output_of("add db -", "berth,first_day,last_day\nSPARE,2027-03-07,2027-03-09")
    rivals = each(Rivals.all)
    write_file("first", rivals.first)
    write_file("second", rivals.second)
    (paused, running) = each(("add db first", "add db second"), ("add db second", "add db first"))
    check_concurrent(paused, running, reads: ["dump db signons", "dump db berths", "verify db"])
    expect [paused, running].map(command => run_command(command).exit_code).sorted() == [0, 1]
  })
}

test "someone who is short is signed on only if that's allowed, and then stays" with scenarios {
  with_examples(() => {
    before = dumps()
    write_file("hired", "{signons}S3,VISAYAS-MATE")
    refusal = failure(1, "S3 isn't qualified for VISAYAS-MATE: DECK-OFFICER is lacking")
    expect run_command("add db hired") == refusal
    expect dumps() == before
    expect run_command("add db - --allow-short", input: "{signons}S0,LUZON-AB")
      == failure(1, "there's no seafarer S0")

    _ = output_of("add db hired --allow-short")
    _ = output_of("add db hired seafarers.csv berths.csv")  // It's saved, so it isn't new.
    expect run_command("add db hired --remove hired") == refusal
    expect run_command("add db hired berths.csv requirements.csv --remove berths.csv")
      == added_again("berth LUZON-AB")
    expect run_command("add db hired seafarers.csv certificates.csv --remove seafarers.csv")
      == added_again("seafarer S1")
    expect output_of("dump db signons") == "{signons}S3,VISAYAS-MATE\n"
    expect output_of("verify db") == "ok\n"
  })
}

test "a new sign-on is judged by the papers and the voyage that its change leaves" with scenarios {
  with_examples(() => {
    write_act_files()
    write_file("ana", "{signons}S1,LUZON-AB")
    write_file("benigno", "{signons}S2,LUZON-AB")
    write_file("carmela", "{signons}S3,LUZON-AB")
    expect run_command("add db ana voyage")
      == failure(1, "S1 isn't qualified for LUZON-AB: MEDICAL is lacking")
    expect run_command("add db benigno --remove substitutes.csv")
      == failure(1, "S2 isn't qualified for LUZON-AB: ABLE-DECK is lacking")
    _ = output_of("add db carmela right")
    expect output_of("crew db LUZON-AB").ends_with("  qualified  S3 Carmela Dizon\n")
  })
}

test "crew shows how each person's papers stand now, however many they lack" with scenarios {
  with_signons(() => {
    expect output_of("crew db LUZON-AB LUZON-AB")
      == "LUZON-AB, 2027-03-01 to 2027-08-31: signed on\n  qualified  S1 Ana Reyes\n"

    // A revoked certificate, a longer voyage and a new requirement all leave the sign-on.
    _ = output_of("remove db -", "{certificates}S1,ABLE-DECK,2024-05-02,\n")
    _ = output_of("add db -", "berth,first_day,last_day\nLUZON-AB,2025-05-30,2027-08-31")
    _ = output_of("add db -", "berth,certificate\nLUZON-AB,POLAR")
    problems = """
      LUZON-AB, 2025-05-30 to 2027-08-31: signed on
        missing 3  S1 Ana Reyes
                     ABLE-DECK: not held
                     MEDICAL: not valid 2025-05-30 to 2025-05-31
                     POLAR: not held
      LUZON-GUEST, 2027-03-01 to 2027-03-07: open
      VISAYAS-MATE, 2027-04-15 to 2028-01-14: open

      """
    expect output_of("crew db --problems") == problems
    expect output_of("crew db")
      == "{problems}CEBU, 2027-09-01 to 2027-12-31: signed on\n  qualified  S2 Benigno Santos\n"
    expect output_of("crew db --csv") == """
      berth,seafarer,name,missing,certificate,first_day,last_day
      LUZON-AB,S1,Ana Reyes,3,ABLE-DECK,2025-05-30,2027-08-31
      LUZON-AB,S1,Ana Reyes,3,MEDICAL,2025-05-30,2025-05-31
      LUZON-AB,S1,Ana Reyes,3,POLAR,2025-05-30,2027-08-31
      LUZON-GUEST,,,,,,
      VISAYAS-MATE,,,,,,
      CEBU,S2,Benigno Santos,0,,,

      """
    expect output_of("crew db CEBU --problems") == ""
    expect output_of("crew db CEBU --problems --csv") == report.csv_header
  })
}

test "find leaves out those who are away, and counts the ones that it would have listed"
    with scenarios {
  with_examples(() => {
    method = each([""] + Method.all.map(method => "--method {method.name}"))
    queries = ["find db {method}", "find db --csv {method}"]
    before = queries.map(query => output_of(query))
    write_file("hired", "{signons}S1,LUZON-AB\nS3,LUZON-GUEST\nS5,VISAYAS-MATE")
    _ = output_of("add db hired --allow-short")
    expect queries.map(query => output_of("{query} --with-away")) == before

    expect output_of("find db LUZON-AB {method}") == """
      LUZON-AB, 2027-03-01 to 2027-08-31: 2 qualified, 1 short, 1 away
        qualified  S1 Ana Reyes
        qualified  S2 Benigno Santos
        missing 1  S4 Danilo Peña
                     ABLE-DECK: not held

      """
    expect output_of("find db LUZON-GUEST --csv {method}") == """
      berth,seafarer,name,missing,certificate,first_day,last_day
      LUZON-GUEST,S2,Benigno Santos,0,,,
      LUZON-GUEST,S3,Carmela Dizon,0,,,
      LUZON-GUEST,S4,Danilo Peña,0,,,
      LUZON-GUEST,S5,Efren Bautista,0,,,

      """
    _ = output_of("add db - --remove hired", "{signons}S2,LUZON-AB")
    expect output_of("find db VISAYAS-MATE -m 0 {method}")
      == "VISAYAS-MATE, 2027-04-15 to 2028-01-14: 0 qualified, 1 away\n"
  })
}

test "people are signed on to voyages that touch, relieved, and shown as they stand"
    with scenarios {
  with_tool(() => {
    write_examples()
    write_file(
      "berths",
      """
        berth,first_day,last_day
        CEBU-AB,2027-09-01,2027-12-31
        BOHOL-MATE,2027-08-31,2027-10-15
        PANAY-AB,2027-05-01,2027-08-30
        """,
    )
    ranks = [("CEBU-AB", "ABLE-DECK"), ("PANAY-AB", "ABLE-DECK"), ("BOHOL-MATE", "DECK-OFFICER")]
    required = ranks.map(((id, rank)) => "{id},{rank}\n{id},BASIC-TRAINING\n{id},MEDICAL\n")
    write_file("required", "berth,certificate\n{required.join("")}")
    write_file("hired", "{signons}S1,LUZON-AB\nS1,CEBU-AB\nS2,BOHOL-MATE\nS1,LUZON-AB")
    write_file("late", "berth,first_day,last_day\nLUZON-AB,2027-03-01,2027-09-01")
    write_file("relief", "{signons}S3,LUZON-AB")
    write_file("leaving", "{signons}S1,LUZON-AB")
    write_file("revoked", "{certificates}S2,MEDICAL,2026-11-15,2028-11-14")

    _ = output_of("init db")
    _ = output_of("add db hired berths required {example_files}")
    expect run_command("add db late --allow-short")
      == failure(1, "S1 can't be in both LUZON-AB and CEBU-AB, which share a day")
    expect run_command("add db relief --remove leaving")
      == failure(1, "S3 isn't qualified for LUZON-AB: MEDICAL is lacking")
    expect output_of("find db BOHOL-MATE LUZON-AB PANAY-AB") == """
      LUZON-AB, 2027-03-01 to 2027-08-31: 1 qualified, 2 short, 1 away
        qualified  S1 Ana Reyes
        missing 1  S3 Carmela Dizon
                     MEDICAL: not valid 2027-06-01 to 2027-06-03
        missing 1  S4 Danilo Peña
                     ABLE-DECK: not held
      PANAY-AB, 2027-05-01 to 2027-08-30: 1 qualified, 2 short, 1 away
        qualified  S2 Benigno Santos
        missing 1  S3 Carmela Dizon
                     MEDICAL: not valid 2027-06-01 to 2027-06-03
        missing 1  S4 Danilo Peña
                     ABLE-DECK: not held
      BOHOL-MATE, 2027-08-31 to 2027-10-15: 1 qualified, 2 short, 1 away
        qualified  S2 Benigno Santos
        missing 1  S3 Carmela Dizon
                     DECK-OFFICER: not held
        missing 1  S4 Danilo Peña
                     DECK-OFFICER: not held

      """
    _ = output_of("add db relief --remove leaving --remove revoked --allow-short")
    expect output_of("crew db") == """
      LUZON-GUEST, 2027-03-01 to 2027-03-07: open
      LUZON-AB, 2027-03-01 to 2027-08-31: signed on
        missing 1  S3 Carmela Dizon
                     MEDICAL: not valid 2027-06-01 to 2027-06-03
      VISAYAS-MATE, 2027-04-15 to 2028-01-14: open
      PANAY-AB, 2027-05-01 to 2027-08-30: open
      BOHOL-MATE, 2027-08-31 to 2027-10-15: signed on
        missing 1  S2 Benigno Santos
                     MEDICAL: not held
      CEBU-AB, 2027-09-01 to 2027-12-31: signed on
        qualified  S1 Ana Reyes

      """
    expect output_of("crew db --problems --csv") == """
      berth,seafarer,name,missing,certificate,first_day,last_day
      LUZON-GUEST,,,,,,
      LUZON-AB,S3,Carmela Dizon,1,MEDICAL,2027-06-01,2027-06-03
      VISAYAS-MATE,,,,,,
      PANAY-AB,,,,,,
      BOHOL-MATE,S2,Benigno Santos,1,MEDICAL,2027-08-31,2027-10-15

      """
  })
}
