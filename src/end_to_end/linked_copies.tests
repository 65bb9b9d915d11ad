// Copies that are made of hard links behave as ordinary copies do.
import io
import sim
import server/scenarios {
  CommandResult, check_all_or_nothing, check_concurrent, run_command, write_file,
}
import ../main {
  Act, answers_of, failure, first_release, link, output_of, reads_of, with_examples,
  write_act_files,
}

test "a change to a linked copy, even a refused one, leaves the database whole" with scenarios {
  with_examples(() => {
    before = output_of("dump db seafarers")
    link("db", "copy")
    _ = output_of("add db -", "seafarer,name\nS6,Nena")
    is_refused = each(false, true)
    outcome = run_command(
      if is_refused { "remove copy -" } else { "add copy -" },
      input: "seafarer,name\nS7,Lito",
    )

    expect outcome
      == if is_refused { failure(1, "there's no seafarer S7") } else { CommandResult {} }
    for folder in ["db", "copy"] { expect output_of("verify {folder}") == "ok\n" }
    expect output_of("dump db seafarers") == "{before}S6,Nena\n"
    expect output_of("dump copy seafarers") == if is_refused { before } else { "{before}S7,Lito\n" }
  })
}

// Runs the scene with `db` and its linked `copy`, and the same two as ordinary files in plain/. A
// copy is behind if an earlier release changed `db` after they were linked.
fn with_copies(is_first_release: Bool, is_behind: Bool, scene: fn()) {
  with_examples(() => {
    write_act_files()
    if is_first_release {
      io.remove_tree("db")
      for (name, contents) in first_release { write_file("db/{name}", contents) }
    }

    catalog = io.read("db/catalog")
    if is_behind { _ = output_of("add db -", "seafarer,name\nS6,Lito") }
    link("db", "copy")
    if is_behind { io.save("copy/catalog", catalog) }
    for folder in ["db", "copy"] {
      for name in io.list_names("./{folder}") {
        write_file("plain/{folder}/{name}", io.read("./{folder}/{name}"))
      }
    }

    io.sync_tree(".")
    scene()
  })
}

type Acts = List<(Bool, Act)> where 1 <= it.size <= 5

test "whatever is done to linked copies, they behave as ordinary copies do" (
  is_first_release: Bool,
  is_behind: Bool,
  acts: Acts,
) with scenarios {
  with_copies(is_first_release, is_behind, () => {
    for (is_on_copy, act) in acts {
      changed = if is_on_copy { "copy" } else { "db" }
      expect run_command(act.on(changed)) == run_command(act.on("plain/{changed}"))
      for folder in ["db", "copy"] {
        expect answers_of(folder) == answers_of("plain/{folder}")
        expect io.list_names("./{folder}").size == 2
      }
    }
  })
}

test "whatever fails in a linked copy, it's changed whole or not at all, and the other isn't"
    with scenarios {
  set_time_limit(120s)
  with_copies(is_first_release: each(false, true), is_behind: true, () => {
    act = each(Act.enlist, :compact)
    check_all_or_nothing(act.on("copy"), reads: ["dump copy seafarers", "verify db"])
  })
}

test "linked copies may be changed at the same time" with scenarios {
  set_time_limit(120s)
  with_copies(is_first_release: false, is_behind: true, () => {
    (first, second) = (Act.enlist.on("db"), each(Act.correct, :refused, :compact).on("copy"))
    (paused, running) = each((first, second), (second, first))
    check_concurrent(paused, running, reads: reads_of("db") + reads_of("copy"))
  })
}

test "a query keeps its answer as its database leaves a page file to a copy that's behind"
    with scenarios {
  with_copies(is_first_release: false, is_behind: true, () => {
    answer = output_of("dump db seafarers")
    operation = each(1..=24)
    (found, meanwhile) = sim.pause_at_file_operation(
      operation,
      5s,  // While the query has the folder locked, the others wait for this long.
      () => run_command("dump db seafarers"),
      _ => ["compact db", Act.refused.on("copy"), Act.enlist.on("copy")].map(command => {
        run_command(command).exit_code
      }),
    )

    expect found == CommandResult { stdout: answer }
    if meanwhile is some(exit_codes) { expect exit_codes == [0, 1, 0] and operation < 24 }
  })
}
