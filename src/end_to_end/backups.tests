// Putting a backup in a database's place while a command is running.
import file_details
import io
import sim
import server/scenarios { run_command, write_file }
import ../main { Act, answers_of, link, output_of, with_examples, write_act_files }

// A way for the name `db` to pass from a database to its backup.
type Swap = moved | linked_and_moved | switched

// Leaves the database as `old`.
fn Swap.put_back(self) {
  if self is :switched {
    io.remove("db")
    file_details.make_symlink("backup", "db")
  } else {
    io.rename("db", "old")
    io.rename("backup", "db")
  }
}

fn files_in(folder: Path) -> List<(Text, List<u8>)> {
  io.list_names(folder).map(name => (name, io.read("{folder}/{name}")))
}

// Runs the scene with `db`, a copy of it in `plain`, and a `backup`. Unless that's made of hard
// links, it's from before the last change.
fn with_backup(swap: Swap, scene: fn()) {
  with_examples(() => {
    write_act_files()
    earlier = files_in("db")
    _ = output_of("add db -", "seafarer,name\nS6,Lito")
    write_file("db/pages-7", "")  // This leftover makes a compaction follow a change.
    for (name, contents) in files_in("db") { write_file("plain/{name}", contents) }
    if swap is :linked_and_moved {
      link("db", "backup")
    } else {
      for (name, contents) in earlier { write_file("backup/{name}", contents) }
    }

    if swap is :switched {
      io.rename("db", "old")
      file_details.make_symlink("old", "db")
    }

    scene()
  })
}

const commands_on_db: List<Text> =
  Act.all.filter(act => act is not :init).map(act => act.on("db")) + ["verify db", "find db -m 9"]

const max_file_operations = 100

test "whenever a backup is put back, a command finishes on its own database and spares the backup"
    with scenarios {
  set_time_limit(120s)
  (swap, command) = (each(Swap.all), each(commands_on_db))
  with_backup(swap, () => {
    backup = files_in("backup")
    operation = each(2..=max_file_operations)  // The command starts with the first.
    (outcome, swapped) =
      sim.pause_at_file_operation(operation, 1m, () => run_command(command), _ => swap.put_back())

    if swapped is none { return }
    expect operation < max_file_operations
    expect files_in("db") == backup
    expect outcome == run_command(command.replace(" db", " plain"))
    expect answers_of("old") == answers_of("plain")
  })
}

fn overwrite_db() {
  io.remove_tree("db")
  io.rename("backup", "db")
}

test "whenever a database is deleted for a backup, a command on it spares the backup"
    with scenarios {
  set_time_limit(120s)
  command = each(commands_on_db)
  with_backup(:moved, () => {
    backup = files_in("backup")
    operation = each(2..=max_file_operations)
    (outcome, swapped) =
      sim.pause_at_file_operation(operation, 1m, () => run_command(command), _ => overwrite_db())

    if swapped is none { return }
    expect files_in("db") == backup

    // It may have got far enough to finish.
    undisturbed = run_command(command.replace(" db", " plain"))
    expect (outcome.exit_code, outcome.stdout) == (undisturbed.exit_code, undisturbed.stdout)
      or (outcome.exit_code, outcome.stdout) == (2, "")
  })
}
