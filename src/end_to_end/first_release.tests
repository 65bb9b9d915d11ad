// A database that the first release wrote still opens, and is converted when it's changed.
import server/scenarios { check_all_or_nothing, read_file_bytes }
import ../main {
  dumps, example_files, first_release, output_of, signons, with_first_release, write_examples,
}
import ../records { Sheet }

test "a database of the first release has the same answers, before and after it's changed"
    with scenarios {
  with_first_release(() => {
    write_examples()
    for command in ["init db", "add db {example_files}", "add db person held"] {
      _ = output_of(command)
    }

    for change in ["verify old", each("compact old", "add old held")] {
      _ = output_of(change)
      for command in ["find", "stats", "verify"] {
        expect output_of("{command} old") == output_of("{command} db")
      }

      expect Sheet.all.map(sheet => output_of("dump old {sheet.name}")) == dumps()
      expect output_of("dump old seafarers").ends_with("S5,Efren Bautista\nS0,Nena\n")
    }
  })
}

test "only a change or a compaction converts the first release's database" with scenarios {
  with_first_release(() => {
    _ = output_of(each("init old", "find old", "stats old", "verify old", "dump old berths"))
    for (name, contents) in first_release { expect read_file_bytes("old/{name}") == contents }
  })
}

test "whatever fails, converting the first release's database loses nothing" with scenarios {
  with_first_release(() => check_all_or_nothing("remove old held", reads: [
    "dump old certificates",
  ]))
}

test "a database of the first release has no sign-ons, and takes some" with scenarios {
  with_first_release(() => {
    expect output_of("dump old signons") == signons
    _ = output_of("add old -", "{signons}S1,LUZON-AB")
    expect output_of("dump old signons") == "{signons}S1,LUZON-AB\n"
    expect output_of("verify old") == "ok\n"
  })
}

test "a database of the first release can be merged in" with scenarios {
  with_first_release(() => {
    held = output_of("dump old certificates")
    _ = output_of("merge old S5 S0")
    expect output_of("dump old certificates").lines().sorted()
      == held.replace("S0,", "S5,").lines().sorted()
    expect output_of("verify old") == "ok\n"
  })
}
