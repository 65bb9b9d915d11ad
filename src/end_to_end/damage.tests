// A damaged file is reported, and never gives a wrong answer.
import server/scenarios { CommandResult, read_file, read_file_bytes, run_command, write_file }
import ../main { certificates, failure, output_of, with_examples }

type StoredFile = catalog | pages

test "a changed byte or a file that's cut short is reported" (
  which: StoredFile,
  position: u16,
  flip: u8,
) with scenarios {
  with_examples(() => {
    _ = output_of("add db -", "{certificates}S3,MEDICAL,2027-06-01,2027-06-02")
    _ = output_of("add db signons.csv")
    _ = output_of("compact db")  // Now every byte is in use.
    path = if which is :catalog { "db/catalog" } else { "db/pages-2" }
    answers = ["find db", "crew db"].map(query => (Text(query), output_of(query)))
    var contents = read_file_bytes(path) else panic("the database has both files")
    at = Int(position) % contents.size
    if flip == 0 { contents.truncate(at) } else { contents[at] ^= flip }
    write_file(path, contents)
    for command in ["verify db", "compact db"] {
      outcome = run_command(command)
      expect outcome.exit_code == 3 and outcome.stdout == ""
    }

    // A query reads only some pages, so it may not meet the damage.
    for (query, answer) in answers {
      found = run_command(query)
      expect found == CommandResult { stdout: answer }
        or (found.exit_code == 3 and answer.starts_with(found.stdout))
    }
  })
}

test "damage that's met after a change is saved is reported in words" with scenarios {
  with_examples(() => {
    var pages = read_file_bytes("db/pages-1") else panic("the database has a page file")
    pages[pages.size - 1] ^= 1
    write_file("db/pages-1", pages)
    write_file("db/pages-2", "")  // A compaction was killed, so the next change runs another.
    outcome = run_command("add db -", input: "berth,certificate\n")
    expect outcome.exit_code == 0
    expect outcome.stderr.contains("wasn't given back: the database is damaged: ")
  })
}

test "nothing is added to a page file that's cut short" with scenarios {
  with_examples(() => {
    write_file("db/pages-1", "")
    expect run_command("add db seafarers.csv")
      == failure(3, "the database is damaged: the page file is cut short")
    expect read_file("db/pages-1") == ""
  })
}
