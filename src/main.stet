// closeup plan KITCHEN
// closeup run KITCHEN [--night FILE] [--speed N] [--manual]
import cli
import io
import system
import tasks
import ./closing { Closing }
import ./floor { Floor }
import ./kitchen { InvalidFile, Kitchen }
import ./mail { Mail, Mailboxes }
import ./night { Night }
import ./pace { Pace, Speed }
import ./plan
import ./record
import ./simulation { Simulation }

// Schedules a restaurant's nightly cleaning around its last customers.
data Closeup { command: Command }

type Command =
  | plan(kitchen: cli.File)      // check a kitchen file, and show the night's plan
  | run(kitchen: cli.File, Run)  // close the restaurant, with simulated machines

data Run {
  night: cli.File?,   // the night's orders and troubles
  speed: Speed = 60,  // how many times faster than real time to run
  manual: Bool,       // type the crew's answers: done JOB, busy JOB, or order ITEM, ITEM
}

Closeup is cli.Cli { command as "COMMAND" }
Run is cli.Cli { night as "--night FILE" }

// The ways that a command can fail. Each one holds the message for the user.
type Failure = bad_input(Text) | lost_output(Text)

fn load<T: Owned>(file: cli.File, parse: fn([u8]) -> T fails InvalidFile) -> T {
  source = io.read(file.path()) catch e { fail Failure.bad_input("{e}") }
  parse(source) catch e { fail Failure.bad_input("{file.text()}: {e.message}") }
}

fn print(text: Str) {
  io.write_stdout(text) catch e { fail Failure.lost_output("the output is incomplete: {e}") }
}

fn load_kitchen(file: cli.File) -> Kitchen { load(file, source => kitchen.parse(source)) }

fn load_night(file: cli.File?, restaurant: Kitchen) -> Night {
  load(file else return Night {}, source => night.parse(source, restaurant))
}

fn run(kitchen_file: cli.File, options: Run) {
  restaurant = load_kitchen(kitchen_file)
  script = load_night(options.night, restaurant)
  var closing = Closing.new(restaurant)
  pace = Pace.start(options.speed)
  simulation = Simulation { kitchen: restaurant, night: script, pace, is_crew_real: options.manual }
  with Floor, Mail = Mailboxes.new() {
    tasks.cancel_when(() => closing.run(pace, print), () => simulation.run())
  }

  print("\n{record.write(closing)}")
}

fn report(failure: Failure) -> u8 {
  match failure {
    :bad_input(message) => io.report(2, "closeup: {system.unquoted_line(message)}")
    :lost_output(message) => io.report(3, "closeup: {system.unquoted_line(message)}")
  }
}

fn main() -> u8 {
  options = cli.read<Closeup>("closeup") catch e { return cli.report(e) }
  match options.command {
    :plan(file) => print(plan.describe(load_kitchen(file))) catch e { return report(e) }
    :run(file, run_options) => run(file, run_options) catch e { return report(e) }
  }

  0
}
