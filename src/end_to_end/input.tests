// Files that were joined or cut off, or that have invisible spaces.
import server/scenarios { run_command, write_file }
import ../main {
  add_as_earlier_release, certificates, dumps, failure, output_of, signons, with_examples,
  with_tool,
}
import ../records { Sheet }

test "files that were joined into one are refused" with scenarios {
  with_examples(() => {
    before = dumps()
    joined = "certificate,substitute\nA,B\nberth,certificate\nLUZON-GUEST,MEDICAL\n"
    expect run_command("add db -", input: joined)
      == failure(1, "-:3: this is another header, so it has to start a file of its own")
    expect dumps() == before
  })
}

const cut_off = "the file may be cut off after this line's last comma; "
  + "if the certificate really never expires, end the line"

test "a file that's cut off after a certificate's last comma is refused" with scenarios {
  with_examples(() => {
    before = dumps()
    blank = each("", " ", "\t", `""`, `" "`)
    cut = "{certificates}S4,TANKER,2026-01-01,2030-12-31\nS4,ABLE-DECK,2020-01-01,{blank}"
    write_file("cut", cut)
    for command in ["add db", "remove db", "add db berths.csv --remove"] {
      for name in ["cut", "-"] {
        expect run_command("{command} {name}", input: cut) == failure(1, "{name}:3: {cut_off}")
      }
    }

    expect dumps() == before
    _ = output_of("add db -", cut + each("\n", "\r\n"))
    expect output_of("find db LUZON-AB").contains("qualified  S4")
  })
}

test "a certificate's name that ends with an invisible space is refused" with scenarios {
  with_examples(() => {
    before = dumps()
    write_file("pasted", "{certificates}S4,TANKER,2020-01-01,\nS4,ABLE-DECK\u{a0} ,2020-01-01,\n")
    expect run_command("add db pasted")
      == failure(1, "pasted:3: certificate begins or ends with an invisible space")
    expect dumps() == before
  })
}

test "invisible spaces and unended lines load wherever they do no harm" with scenarios {
  with_tool(() => {
    write_file("seafarers", "\u{feff}seafarer,name\nS1,Ana Reyes\u{a0}\nS2,Danilo Peña")
    write_file("berths", "berth,first_day,last_day\nLUZON-AB,2027-03-01,2027-08-31")
    write_file("required", "berth,certificate\nLUZON-AB,ABLE\u{a0}DECK\nLUZON-AB,MEDICAL")
    write_file(
      "held",
      "{certificates}S1,ABLE\u{a0}DECK,2024-05-02,\nS1,MEDICAL,2026-06-01,2028-05-31\n"
        + "S2,ABLE\u{a0}DECK,2020-01-01,\r\nS2,MEDICAL,2025-07-01,2027-06-30",
    )

    _ = output_of("init db")
    _ = output_of("add db seafarers berths required held")
    expect run_command("add db -", input: "{certificates}S2,MEDICAL,2027-07-01, ")
      == failure(1, "-:2: {cut_off}")
    expect run_command("remove db -", input: "{certificates}S1,ABLE\u{a0}DECK,2024-05-02,")
      == failure(1, "-:2: {cut_off}")
    substitutes = "certificate,substitute\nMEDICAL,ABLE\u{a0}DECK\nMEDICAL,\u{200b}SEA-MEDICAL\n"
    expect run_command("add db -", input: substitutes)
      == failure(1, "-:3: substitute begins or ends with an invisible space")
    expect output_of("find db LUZON-AB") == """
      LUZON-AB, 2027-03-01 to 2027-08-31: 1 qualified, 1 short
        qualified  S1 Ana Reyes\u{a0}
        missing 1  S2 Danilo Peña
                     MEDICAL: not valid 2027-07-01 to 2027-08-31

      """
  })
}

test "rows that were saved with invisible spaces are answered, dumped and removed" with scenarios {
  with_examples(() => {
    before = dumps()
    files = [
      "seafarer,name\nS6\u{200b},Nena\n",
      "{certificates}S6\u{200b},POLAR\u{a0},2020-01-01,\n",
      "berth,first_day,last_day\n\u{202f}ICE,2027-03-01,2027-03-07\n",
      "berth,certificate\n\u{202f}ICE,POLAR\u{a0}\n",
      "certificate,substitute\nPOLAR\u{a0},\"\u{feff}ARCTIC\"\n",
      "{signons}S6\u{200b},\u{202f}ICE\n",
    ]

    for sheet in Sheet.all {
      write_file(sheet.name, files[Int(sheet)])
      add_as_earlier_release(files[Int(sheet)])
    }

    expect output_of("find db \u{202f}ICE -m 0").ends_with("qualified  S6\u{200b} Nena\n")
    for at, dumped in dumps() { expect dumped.lines().has(files[at].lines()[1]) }
    _ = output_of("remove db certificates requirements substitutes signons")
    _ = output_of("add db berths.csv --remove seafarers --remove berths")
    expect dumps() == before
  })
}
