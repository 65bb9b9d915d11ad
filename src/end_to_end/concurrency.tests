// Two commands at once. Sign-ons, merges and linked copies have such tests in their own files.
import server/scenarios { check_concurrent }
import ../main { Act, with_examples, write_act_files }

test "two commands at once act as if one ran after the other" (first: Act, second: Act)
    with scenarios {
  with_examples(() => {
    write_act_files()
    check_concurrent(first.on("db"), second.on("db"), reads: [
      "dump db seafarers",
      "dump db certificates",
      "dump db signons",
    ])
  })
}

test "a query beside any other command has the answer from before it or from after it"
    with scenarios {
  set_time_limit(120s)
  with_examples(() => {
    write_act_files()
    (query, other) = ("find db", each(Act.all).on("db"))
    (paused, running) = each((query, other), (other, query))
    check_concurrent(paused, running, reads: [query])
  })
}
