// A change is saved whole or not at all, through a kill, a power cut or a disk failure at each file
// operation. Sign-ons, merges and linked copies have such tests in their own files.
import server/scenarios { CommandResult, check_all_or_nothing, main_host, run_command, write_file }
import ../main { certificates, failure, output_of, with_examples, write_act_files }

test "whatever fails, an addition is saved whole or not at all" with scenarios {
  with_examples(() => {
    write_file("person", "seafarer,name\nS9,Nena")
    write_file("held", "{certificates}S9,MEDICAL,2027-01-01,\n")
    check_all_or_nothing("add db person held", reads: ["dump db seafarers", "dump db certificates"])
  })
}

test "whatever fails, a correction is saved whole or not at all" with scenarios {
  with_examples(() => {
    write_act_files()
    check_all_or_nothing("add db right --remove wrong", reads: ["dump db certificates"])
  })
}

test "whatever fails, a renewal is saved whole or not at all" with scenarios {
  with_examples(() => {
    write_act_files()
    check_all_or_nothing("add db right", reads: ["dump db certificates", "find db"])
  })
}

test "whatever fails, a new voyage is saved with its index or not at all" with scenarios {
  with_examples(() => {
    write_act_files()
    check_all_or_nothing("add db voyage", reads: ["find db", "verify db"])
  })
}

test "whatever fails, a compaction loses nothing" with scenarios {
  with_examples(() => check_all_or_nothing("compact db", reads: ["dump db certificates"]))
}

test "a change that doesn't fit leaves the disk no fuller" with scenarios {
  with_examples(() => {
    _ = output_of("invent crew --seafarers 1000")
    main_host().edit_disk(disk => { disk.free_bytes = 20_000 })
    expect run_command("add db crew/seafarers.csv crew/certificates.csv")
      == failure(2, `"db/pages-1": the disk is full`)
    expect run_command("compact db") == CommandResult {}
  })
}
