// Making a database, and what happens without one.
import server/scenarios { CommandResult, check_all_or_nothing, read_file, run_command, write_file }
import ../main { failure, with_tool }

test "only init makes a database" with scenarios {
  with_tool(() => {
    expect run_command("compact db")
      == failure(2, "there's no database there; `muster init` makes one")
    expect run_command("init db") == CommandResult {}
    expect run_command("compact db") == CommandResult {}
    expect read_file("db/pages-1") is none and read_file("db/pages-2") == ""
  })
}

test "init doesn't overwrite what it can't read" with scenarios {
  with_tool(() => {
    write_file("a/catalog", "someone else's")
    expect run_command("init a")
      == failure(3, "the database is damaged: the catalog has the wrong checksum")
    write_file("b/pages-1", "rows")
    expect run_command("init b") == failure(3, "the database is damaged: the catalog is missing")
  })
}

test "whatever fails during init, it can be run again" with scenarios {
  with_tool(() => check_all_or_nothing("init db", reads: ["compact db"]))
}

test "a mistake in the input is reported before a database that can't be opened" with scenarios {
  with_tool(() => {
    write_file("good", "seafarer,name\nS1,Ana")
    write_file("bad", "seafarer,name\nS1,")
    command = each("add", "remove")
    expect run_command("{command} db good")
      == failure(2, "there's no database there; `muster init` makes one")
    expect run_command("{command} good good") == failure(2, `"good/": it isn't a folder`)
    for folder in ["db", "good"] {
      expect run_command("{command} {folder} bad") == failure(1, "bad:2: name is blank")
    }
  })
}
