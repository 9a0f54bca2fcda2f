// closeup plan KITCHEN
import cli
import io
import system
import ./kitchen { InvalidFile, Kitchen }
import ./plan

// Schedules a restaurant's nightly cleaning around its last customers.
data Closeup { command: Command }

type Command =
  | plan(kitchen: cli.File)  // check a kitchen file, and show the night's plan

Closeup is cli.Cli { command as "COMMAND" }

// The ways that a command can fail. Each one holds the message for the user.
type Failure = bad_input(Text) | lost_output(Text)

fn load<T: Owned>(file: cli.File, parse: fn([u8]) -> T fails InvalidFile) -> T {
  source = io.read(file.path()) catch e { fail Failure.bad_input("{e}") }
  parse(source) catch e { fail Failure.bad_input("{file.text()}: {e.message}") }
}

fn print(text: Str) {
  io.write_stdout(text) catch e { fail Failure.lost_output("the output is incomplete: {e}") }
}

fn load_kitchen(file: cli.File) -> Kitchen { load(file, source => kitchen.parse(source)) }

fn report(failure: Failure) -> u8 {
  match failure {
    :bad_input(message) => io.report(2, "closeup: {system.unquoted_line(message)}")
    :lost_output(message) => io.report(3, "closeup: {system.unquoted_line(message)}")
  }
}

fn main() -> u8 {
  options = cli.read<Closeup>("closeup") catch e { return cli.report(e) }
  match options.command {
    :plan(file) => print(plan.describe(load_kitchen(file))) catch e { return report(e) }
  }

  0
}
