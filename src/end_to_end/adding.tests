// What `add` saves, and which mistake it reports if it refuses.
import io
import server/scenarios { read_file, run_command, write_file }
import ../main { dumps, example_files, failure, output_of, with_examples, with_tool }
import ../records { Sheet }

test "what's added is dumped, and adding it again changes nothing" with scenarios {
  with_examples(() => {
    _ = output_of("add db signons.csv")
    before = dumps()
    for sheet in Sheet.all {
      added = read_file("{sheet.name}.csv") else panic("there's an example of each table")
      expect before[Int(sheet)].lines().sorted() == added.lines().sorted()
    }

    _ = output_of("add db {example_files} signons.csv")
    _ = output_of("compact db")
    _ = output_of("init db")
    expect dumps() == before
  })
}

test "adding a seafarer or a berth that's there updates it" with scenarios {
  with_examples(() => {
    held = output_of("dump db certificates")
    _ = output_of("add db -", "seafarer,name\nS1,Ana Cruz")
    _ = output_of("add db -", "berth,first_day,last_day\nLUZON-AB,2028-01-01,2028-01-01")
    expect output_of("dump db seafarers").starts_with("seafarer,name\nS1,Ana Cruz\nS2,")
    expect output_of("dump db berths").contains("LUZON-AB,2028-01-01,2028-01-01\n")
    expect output_of("dump db certificates") == held
  })
}

test "invented records load, and never replace a folder" with scenarios {
  with_tool(() => {
    _ = output_of("invent crew --seafarers 50 --berths 7")
    _ = output_of("init db")
    expect io.list_names("crew").size == 5
    _ = output_of("add db {io.list_names("crew").map(name => "crew/{name}").join(" ")}")
    stats = output_of("stats db")
    expect stats.starts_with("seafarers 50\n") and stats.contains("berths 7\n")
    expect run_command("invent crew") == failure(2, `"crew": it already exists`)
  })
}

table BadAddition | input: Str                       | message: Str {
  no_seafarer     | "seafarer,certificate,valid_from,valid_until\nS0,BT,2027-01-01,\n" | "there's no seafarer S0"
  no_berth        | "berth,certificate\nB0,BT"       | "there's no berth B0"
  two_names       | "seafarer,name\nS9,Other"        | "seafarer S9 is given twice, with different details"
  bad_row         | "berth,certificate\n\nLUZON-AB," | "-:3: certificate is blank"
  no_hand         | "seafarer,berth\nS0,LUZON-GUEST" | "there's no seafarer S0"
  no_post         | "seafarer,berth\nS9,B0"          | "there's no berth B0"
}

test "one bad row refuses the whole change" with scenarios {
  with_examples(() => {
    before = dumps()
    write_file("good", "seafarer,name\nS9,Nena")
    for bad in BadAddition.all {
      expect run_command("add db good -", input: bad.input) == failure(1, bad.message)
    }

    expect run_command("add db good x") == failure(2, `"x": no such file or folder`)
    expect dumps() == before
  })
}

// Each is also given with all of those after it, in one change.
table Mistake   | option: Str | input: Str                        | message: Str {
  added_again   | "--remove"  | "seafarer,name\nT4,Nena"          | "seafarer T4 is both removed and added; to correct it, add the new row by itself"
  former_holder | "--remove"  | "seafarer,certificate,valid_from,valid_until\nT2,A,2027-01-01,\nT1,A,2027-01-01,\n" | "there's no seafarer T1"
  certificate   | "--remove"  | "seafarer,certificate,valid_from,valid_until\nS2,Z,2027-01-01,2027-01-01\nS1,A,2027-01-01,\n" | "S2 has no Z certificate for 2027-01-01"
  requirement   | "--remove"  | "berth,certificate\nB1,A"         | "B1 doesn't require A"
  leaver        | "--remove"  | "seafarer,name\nT3,Nena"          | "there's no seafarer T3"
  former_berth  | "--remove"  | "berth,first_day,last_day\nB2,2027-01-01,2027-01-01" | "there's no berth B2"
  two_names     | ""          | "seafarer,name\nT4,Nena\nT4,Lito" | "seafarer T4 is given twice, with different details"
  holder        | ""          | "seafarer,certificate,valid_from,valid_until\nT5,A,2027-01-01,\n" | "there's no seafarer T5"
  berth         | ""          | "berth,certificate\nB3,A"         | "there's no berth B3"
  signon        | ""          | "seafarer,berth\nT6,LUZON-GUEST"  | "there's no seafarer T6"
}

test "of several mistakes, the same one is always reported" with scenarios {
  with_examples(() => {
    var arguments = "add db berths.csv"
    for mistake in reverse Mistake.all {
      write_file(mistake.name, mistake.input)
      arguments.add(" {mistake.option} {mistake.name}")
      expect run_command(arguments) == failure(1, mistake.message)
    }
  })
}
