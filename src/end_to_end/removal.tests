// Removing rows, by `remove` or by `add --remove`.
import server/scenarios { CommandResult, run_command, write_file }
import ../main {
  added_again, certificates, dumps, example_files, failure, output_of, signons, with_examples,
  with_first_release, with_signons,
}
import ../records { Sheet }

test "a seafarer or a berth takes its rows with it" with scenarios {
  with_examples(() => {
    _ = output_of("remove db berths.csv seafarers.csv")
    _ = output_of("add db berths.csv seafarers.csv")
    expect output_of("dump db certificates") == certificates
    expect output_of("dump db requirements") == "berth,certificate\n"
  })
}

test "removing all that was added leaves the tables empty" with scenarios {
  with_examples(() => {
    _ = output_of("add db signons.csv")
    _ = output_of("remove db {example_files} signons.csv")
    expect dumps() == Sheet.all.map(sheet => "{sheet.header}\n")
  })
}

table BadRemoval | input: Str                                       | message: Str {
  seafarer       | "seafarer,name\nS0,Nena"                         | "there's no seafarer S0"
  berth          | "berth,first_day,last_day\nB0,2027-01-01,2027-01-01" | "there's no berth B0"
  certificate    | "seafarer,certificate,valid_from,valid_until\nS4,MEDICAL,2026-12-01,2028-11-29" | "S4 has no MEDICAL certificate for 2026-12-01 to 2028-11-29"
  requirement    | "berth,certificate\nLUZON-AB,TANKER"             | "LUZON-AB doesn't require TANKER"
  substitute     | "certificate,substitute\nDECK-OFFICER,ABLE-DECK" | "ABLE-DECK isn't a substitute for DECK-OFFICER"
  signon         | "seafarer,berth\nS1,LUZON-AB"                    | "S1 isn't signed on to LUZON-AB"
}

test "removing a row that isn't there refuses the whole change" with scenarios {
  with_examples(() => {
    before = dumps()
    for bad in BadRemoval.all {
      expect run_command("remove db certificates.csv -", input: bad.input)
        == failure(1, bad.message)
    }

    expect dumps() == before
  })
}

// Writes files for right and wrong ways to change Ana, her berth, and her and Benigno's medicals.
fn write_corrections() {
  write_file("new.csv", "seafarer,name\nS9,Jose Cruz\n")
  write_file("revoked1.csv", "{certificates}S1,MEDICAL,2025-06-01,2027-05-31\n")
  write_file("revoked2.csv", "{certificates}S2,MEDICAL,2026-11-15,2028-11-14\n")
  write_file("luzon.csv", "berth,first_day,last_day\nLUZON-AB,2027-03-01,2027-08-31\n")
  write_file("moved.csv", "berth,first_day,last_day\nLUZON-AB,2027-03-02,2027-08-31\n")
  write_file("ana.csv", "seafarer,name\nS1,Ana Reyes\n")
  write_file("married.csv", "seafarer,name\nS1,Ana Reyes-Cruz\n")
}

test "a row that isn't the saved one removes no seafarer and no berth" with scenarios {
  with_signons(() => {
    write_corrections()
    before = dumps()
    write_file("mistyped.csv", "seafarer,name\nS1,Efren Bautista\n")
    for command in ["remove db", "add db new.csv --remove"] {
      expect run_command("{command} mistyped.csv")
        == failure(1, "seafarer S1 is saved as Ana Reyes, not Efren Bautista")
      expect run_command("{command} moved.csv") == failure(
        1,
        "berth LUZON-AB is saved as 2027-03-01 to 2027-08-31, not 2027-03-02 to 2027-08-31",
      )
    }

    expect run_command("remove db -", input: "seafarer,name\nS1,")
      == failure(1, "-:2: name is blank")
    expect run_command("remove db -", input: "berth,first_day,last_day\nLUZON-AB,,")
      == failure(1, "-:2: first_day isn't a date like 2027-03-31")
    expect dumps() == before
  })
}

test "a seafarer or a berth can't be corrected by removing it in the same change" with scenarios {
  with_signons(() => {
    write_corrections()
    before = dumps()
    expect run_command("add db moved.csv --remove luzon.csv") == added_again("berth LUZON-AB")
    expect run_command("add db married.csv --remove ana.csv") == added_again("seafarer S1")
    expect run_command("add db luzon.csv requirements.csv signons.csv --remove luzon.csv")
      == added_again("berth LUZON-AB")
    expect dumps() == before
  })
}

test "one change corrects a berth and a name, revokes papers and removes someone" with scenarios {
  with_signons(() => {
    write_corrections()
    write_file("efren.csv", "seafarer,name\nS5,Efren Bautista\n")
    removals = "--remove revoked1.csv --remove revoked2.csv --remove efren.csv"
    _ = output_of("add db moved.csv married.csv {removals}")
    expect output_of("find db LUZON-AB") == """
      LUZON-AB, 2027-03-02 to 2027-08-31: 0 qualified, 4 short
        missing 1  S1 Ana Reyes-Cruz
                     MEDICAL: not valid 2027-03-02 to 2027-05-31
        missing 1  S2 Benigno Santos
                     MEDICAL: not held
        missing 1  S3 Carmela Dizon
                     MEDICAL: not valid 2027-06-01 to 2027-06-03
        missing 1  S4 Danilo Peña
                     ABLE-DECK: not held

      """
    expect output_of("dump db signons") == "{signons}S1,LUZON-AB\nS2,CEBU\n"
    expect not output_of("dump db seafarers").contains("S5")
  })
}

const odd_names: List<Text> = [
  "Ana",
  "Ana  Reyes",
  `"Reyes, Ana"`,
  `"Ana ""Anita"" Reyes"`,
  " Peña ",
  "\u{feff}Ana\u{a0}",
  "=1+1",
]

test "any seafarer's or berth's row that dump prints can be removed" with scenarios {
  with_first_release(() => {
    people = List.filled_by(odd_names.size, n => "T{n},{odd_names[n]}\n").join("")
    _ = output_of("add old -", "seafarer,name\n{people}")
    _ = output_of("add old -", "berth,first_day,last_day\n\"A,B\",0000-01-01,9999-12-31")
    for sheet in [Sheet.seafarers, :berths] {
      _ = output_of("remove old -", output_of("dump old {sheet.name}"))
      expect output_of("dump old {sheet.name}") == "{sheet.header}\n"
    }
  })
}

fn follows_removal(file: Str) -> CommandResult {
  failure(
    2,
    "{file} comes straight after a file to remove; repeat --remove for each file, "
      + "or put the files to add first",
  )
}

test "a second file after --remove isn't taken for one to add" with scenarios {
  with_signons(() => {
    write_corrections()
    before = dumps()
    expect run_command("add db new.csv --remove revoked1.csv revoked2.csv")
      == follows_removal("revoked2.csv")
    expect run_command("add db --remove=revoked1.csv -") == follows_removal("-")
    expect dumps() == before
  })
}

type Argument = to_add | to_remove | joined_removal | allow_short | dashes

// There's a seafarer to remove for each.
type Arguments = List<Argument> where it.size <= 5

test "in any order, each file is added or removed as it seems to be, or nothing is done" (
  arguments: Arguments,
  database_at: u8,
) with scenarios {
  with_examples(() => {
    before = output_of("dump db seafarers").lines().map(line => Text(line))
    var words = List<Text>(), expected = copy before, has_dashes = false
    for n, argument in arguments {
      (leaver, joiner) = (before[n + 1], "T{n},Nena")
      write_file("out{n}", "seafarer,name\n{leaver}")
      write_file("in{n}", "seafarer,name\n{joiner}")
      if has_dashes or argument is :to_add {
        words.push("in{n}")
        expected.push(joiner)
      } else if argument is :to_remove | :joined_removal {
        words.push("--remove{if argument is :to_remove { " " } else { "=" }}out{n}")
        expected.retain(line => line != leaver)
      } else {
        has_dashes = argument is :dashes
        words.push(if has_dashes { "--" } else { "--allow-short" })
      }
    }

    first_file = words.find_where(word => word.starts_with("in")) else return
    words.insert(Int(database_at) % (first_file + 1), "db")
    outcome = run_command("add {words.join(" ")}")
    unclear = List
      .filled_by(words.size - 1, n => (words[n], words[n + 1]))
      .first_where(((first, next)) => first.starts_with("--remove") and next.starts_with("in"))

    expect outcome
      == if unclear is some((_, file)) { follows_removal(file) } else { CommandResult {} }
    expect output_of("dump db seafarers").lines().map(line => Text(line))
      == if unclear is none { expected } else { before }
  })
}
