// The `muster` command: reads the arguments, runs one command, and turns a failure into a message.
import cli
import io
import system
import ./page_file { Damaged }
import ./store

// Finds the seafarers who hold every certificate that a berth requires.
type Command =
  | init(database: cli.File)     // make an empty database in a folder
  | compact(database: cli.File)  // give back the space that changes have left unused

Command is cli.Cli

fn run(command: Command) {
  match command {
    :init(database) => store.create(database.path())
    :compact(database) => store.compact(database.path(), is_forced: true)
  }
}

fn report_error(exit_code: u8, message: Str) -> u8 {
  io.report(exit_code, "muster: {system.unquoted_line(message)}")
}

fn main() -> u8 {
  command = cli.read<Command>("muster") catch e { return cli.report(e) }
  run(command) catch failure {
    return match failure {
      io.Error(e) => report_error(2, "{e}")
      store.NoDatabase(_) => report_error(2, "there's no database there; `muster init` makes one")
      store.Unconfirmed(e) => report_error(2, "the change may not have been saved: {e.cause}")
      Damaged(e) => report_error(3, "the database is damaged: {e.reason}")
    }
  }

  0
}
