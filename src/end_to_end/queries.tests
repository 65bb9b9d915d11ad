// What `find` and `stats` print. Most tests of who is away are in signons.tests.
import server/scenarios { run_command, write_file }
import ../main { certificates, failure, output_of, with_examples, with_tool }
import ../plans { Method }
import ../report

test "every method finds who qualifies and who falls short, and names each gap" with scenarios {
  with_examples(
    () => for option in [""] + Method.all.map(method => "--method {method.name}") {
      expect output_of("find db LUZON-AB {option}") == """
        LUZON-AB, 2027-03-01 to 2027-08-31: 2 qualified, 2 short
          qualified  S1 Ana Reyes
          qualified  S2 Benigno Santos
          missing 1  S3 Carmela Dizon
                       MEDICAL: not valid 2027-06-01 to 2027-06-03
          missing 1  S4 Danilo Peña
                       ABLE-DECK: not held

        """
    }
  )
}

test "all berths are answered at once, and one with no requirements matches everyone"
    with scenarios {
  with_examples(() => {
    expect output_of("find db --missing 0") == """
      LUZON-GUEST, 2027-03-01 to 2027-03-07: 5 qualified
        qualified  S1 Ana Reyes
        qualified  S2 Benigno Santos
        qualified  S3 Carmela Dizon
        qualified  S4 Danilo Peña
        qualified  S5 Efren Bautista
      LUZON-AB, 2027-03-01 to 2027-08-31: 2 qualified
        qualified  S1 Ana Reyes
        qualified  S2 Benigno Santos
      VISAYAS-MATE, 2027-04-15 to 2028-01-14: 1 qualified
        qualified  S2 Benigno Santos

      """
  })
}

test "a berth that isn't there is refused before anything is printed" with scenarios {
  with_examples(() => {
    expect run_command("find db LUZON-AB NONE") == failure(1, "there's no berth NONE")
    expect run_command("find db NONE --csv") == failure(1, "there's no berth NONE")
    expect run_command("crew db LUZON-AB NONE --csv") == failure(1, "there's no berth NONE")
    expect run_command("find db --missing -1").exit_code == 2
  })
}

test "CSV has one header, however many groups of berths there are" with scenarios {
  with_tool(() => {
    berths = List.filled_by(each(0, 1, 300), n => "B{n},2027-01-01,2027-01-01\n")
    _ = output_of("init db")
    _ = output_of("add db -", "berth,first_day,last_day\n{berths.join("")}")
    expect output_of("find db --csv") == report.csv_header
    expect output_of("crew db --csv").count(report.csv_header) == 1
  })
}

test "CSV has a row for each stretch of days that's missing" with scenarios {
  with_examples(() => {
    _ = output_of("add db -", "{certificates}S4,ABLE-DECK,2027-03-02,2027-07-31")
    expect output_of("find db LUZON-AB --csv") == """
      berth,seafarer,name,missing,certificate,first_day,last_day
      LUZON-AB,S1,Ana Reyes,0,,,
      LUZON-AB,S2,Benigno Santos,0,,,
      LUZON-AB,S3,Carmela Dizon,1,MEDICAL,2027-06-01,2027-06-03
      LUZON-AB,S4,Danilo Peña,1,ABLE-DECK,2027-03-01,2027-03-01
      LUZON-AB,S4,Danilo Peña,1,ABLE-DECK,2027-08-01,2027-08-31

      """
  })
}

test "probing starts with the fewest holders, however many rows they have" with scenarios {
  with_examples(() => {
    for year in 2001..2010 {
      _ = output_of("add db -", "{certificates}S2,TANKER,{year}-01-01,{year}-01-01")
    }

    expect run_command("find db -m 0 --method probing --explain").stderr == """
      LUZON-GUEST: everyone is listed
      LUZON-AB: probing read 3 pages: ABLE-DECK (3), BASIC-TRAINING (4), MEDICAL (4)
      VISAYAS-MATE: probing read 2 pages: DECK-OFFICER (1), TANKER (1), BASIC-TRAINING (4), MEDICAL (4)

      """
  })
}

test "probing reads nothing else if nobody holds the rarest requirement" with scenarios {
  with_examples(() => {
    _ = output_of("add db -", "berth,certificate\nLUZON-AB,POLAR")
    outcome = run_command("find db LUZON-AB -m 0 --explain")
    expect outcome.stdout == "LUZON-AB, 2027-03-01 to 2027-08-31: 0 qualified\n"
    expect outcome.stderr.starts_with("LUZON-AB: probing read 0 pages: POLAR (0), ")
  })
}

test "a voyage that's far from the others gets the right answer" with scenarios {
  with_examples(() => {
    _ = output_of("add db -", "{certificates}S5,MEDICAL,2040-01-01,\n")
    _ = output_of("add db -", "berth,first_day,last_day\nLUZON-AB,2039-12-31,9999-12-31")
    expect output_of("find db LUZON-AB -m 3").contains("""
        missing 3  S5 Efren Bautista
                     ABLE-DECK: not held
                     BASIC-TRAINING: not held
                     MEDICAL: not valid 2039-12-31

      """)
    expect output_of("verify db") == "ok\n"
  })
}

test "a holder is counted once, with duplicates and substitutes" with scenarios {
  with_examples(() => {
    _ = output_of("add db -", "{certificates}S1,DECK-OFFICER,2020-01-01,2020-12-31")
    expect output_of("stats db") == """
      seafarers 5
      certificates 16
      berths 3
      requirements 7
      substitutes 1
      signons 0
      holders, counting substitutes, rarest first:
        TANKER 1
        DECK-OFFICER 2
        ABLE-DECK 3
        BASIC-TRAINING 4
        MEDICAL 4

      """
    _ = output_of("remove db substitutes.csv")
    expect output_of("stats db").contains("ABLE-DECK 2")
    expect output_of("verify db") == "ok\n"
  })
}

// These have a leap day, names that need quotes, ids that sort unlike their numbers, a repeated
// row, a substitute's own substitute, and two voyages that share just one day.
fn with_awkward_records(scene: fn()) {
  with_tool(() => {
    write_file("people", "seafarer,name\nS3,Carmela Dizon\nS1,Ana Reyes")
    write_file("quoted", "seafarer,name\nS2,\"Jose \"\"Boy\"\" Cruz\"\nS10,\"Peña, Danilo\"")
    write_file(
      "held",
      certificates + """
        S1,ABLE-DECK,2025-01-01,2028-02-28
        S1,DECK-OFFICER,2028-02-29,
        S1,MEDICAL,2027-01-01,2028-12-31
        S10,ABLE-DECK,2020-01-01,
        S10,MEDICAL,2028-02-02,2028-02-28
        S10,MEDICAL,2028-03-02,2029-03-01
        S2,MASTER,2020-01-01,
        S2,MEDICAL,2027-06-01,2029-05-31
        S2,MEDICAL,2027-06-01,2029-05-31
        """,
    )
    voyages = "CEBU-GUEST,2028-03-31,2028-04-02\nLUZON-AB,2028-02-01,2028-03-31"
    write_file("berths", "berth,first_day,last_day\n{voyages}")
    write_file("required", "berth,certificate\nLUZON-AB,MEDICAL\nLUZON-AB,ABLE-DECK")
    write_file("others", "certificate,substitute\nABLE-DECK,DECK-OFFICER\nDECK-OFFICER,MASTER")
    write_file("hired", "seafarer,berth\nS1,CEBU-GUEST")
    for command in [
      "init db",
      "add db people quoted held berths required others hired",
      "compact db",
    ] {
      expect output_of(command) == ""
    }

    scene()
  })
}

test "awkward records are verified and counted" with scenarios {
  with_awkward_records(() => {
    expect output_of("verify db") == "ok\n"
    expect output_of("stats db") == """
      seafarers 4
      certificates 8
      berths 2
      requirements 2
      substitutes 2
      signons 1
      holders, counting substitutes, rarest first:
        MASTER 1
        ABLE-DECK 2
        DECK-OFFICER 2
        MEDICAL 3

      """
  })
}

test "awkward records are answered, as CSV and as text" with scenarios {
  with_awkward_records(() => {
    expect output_of("find db LUZON-AB --csv") == """
      berth,seafarer,name,missing,certificate,first_day,last_day
      LUZON-AB,S10,"Peña, Danilo",1,MEDICAL,2028-02-01,2028-02-01
      LUZON-AB,S10,"Peña, Danilo",1,MEDICAL,2028-02-29,2028-03-01
      LUZON-AB,S2,"Jose ""Boy"" Cruz",1,ABLE-DECK,2028-02-01,2028-03-31
      LUZON-AB,S3,Carmela Dizon,2,ABLE-DECK,2028-02-01,2028-03-31
      LUZON-AB,S3,Carmela Dizon,2,MEDICAL,2028-02-01,2028-03-31

      """
    probed = run_command("find db LUZON-AB --missing 0 --with-away --method probing --explain")
    expect probed.exit_code == 0 and probed.stderr.starts_with("LUZON-AB: probing ")
    expect probed.stdout == """
      LUZON-AB, 2028-02-01 to 2028-03-31: 1 qualified
        qualified  S1 Ana Reyes

      """
    expect output_of("find db -m 1 --method counting") == """
      LUZON-AB, 2028-02-01 to 2028-03-31: 0 qualified, 2 short, 1 away
        missing 1  S10 Peña, Danilo
                     MEDICAL: not valid 2028-02-01, 2028-02-29 to 2028-03-01
        missing 1  S2 Jose "Boy" Cruz
                     ABLE-DECK: not held
      CEBU-GUEST, 2028-03-31 to 2028-04-02: 4 qualified
        qualified  S1 Ana Reyes
        qualified  S10 Peña, Danilo
        qualified  S2 Jose "Boy" Cruz
        qualified  S3 Carmela Dizon

      """
  })
}
