// closeup plan KITCHEN
// closeup run KITCHEN [--night FILE] [--speed N] [--manual] [--record FILE]
import cli
import io
import sockets
import system
import tasks
import ./cleaning { Cleaning }
import ./closing { Closing }
import ./dispatch { Dispatch }
import ./floor { Floor }
import ./front { Front }
import ./input_files { InvalidFile }
import ./kitchen { Kitchen }
import ./mail { Mail, Mailboxes }
import ./night { Night }
import ./pace { Pace, Speed }
import ./plan
import ./record
import ./service { Service }
import ./simulation { Simulation }
import ./station { Station }

// The floor is only told to do what the rules have just allowed.
claim before Floor.switch_off(machine) { last Service.shut_down(_, machine) returned true }

claim before Floor.prompt(job) {
  job.step.kind is :hand and last Cleaning.start returned allowed and allowed == job
}

claim before Floor.run_cycle(job) {
  job.step.kind is :cycle and last Cleaning.start returned allowed and allowed == job
}

// Only one scheduler gives commands, and only in its rounds, so their claims cover the whole night.
claim never uses Floor except [Closing.round]
claim never uses Mail.post except [Closing.round]
claim never uses Cleaning.start except [Dispatch.try_next_step]
claim never uses Floor.prompt except [Dispatch.try_next_step]
claim never uses Floor.run_cycle except [Dispatch.try_next_step]
claim never uses Closing.round except [Closing.catch_up]
claim never uses Mail.take_reports except [Closing.catch_up]
claim never uses Closing.catch_up except [Closing.run]
claim before Closing.run(_, _, _) { Closing.run never called }

// Orders, requests and readings only get in as reports.
claim never uses Front.take_order except [Closing.handle]
claim never uses Service.accept except [Front.take_order]
claim never uses Front.keep except [Closing.handle]
claim never uses Service.keep except [Front.keep]
claim never uses Front.stop except [Closing.handle]
claim never uses Service.stop except [Front.stop]
claim never uses Service.mark_cooked except [Closing.handle]
claim never uses Station.note except [Closing.handle]

// An order or a request never jumps the queue of those that are waiting for their times.
claim before Mail.send(report) { report is not :order(_, _) | :keep(_, _, _) | :stop(_, _) }

// Schedules a restaurant's nightly cleaning around its last customers.
// During `run --manual`, type `keep ITEM until HH:MM` to keep an item on the menu,
// or `stop MACHINE` to take a machine out early.
data Closeup { command: Command }

type Command =
  | plan(kitchen: cli.File)      // check a kitchen file, and show the night's plan
  | run(kitchen: cli.File, Run)  // close the restaurant, with simulated machines

data Run {
  night: cli.File?,   // the night's orders, keeps, stops and troubles
  speed: Speed = 60,  // how many times faster than real time to run
  // type done JOB, busy JOB, pass JOB, order ITEM, ITEM, keep ITEM until HH:MM, or stop MACHINE
  manual: Bool,
  record: cli.File?,  // also save the closing record and the morning's tasks here
}

Closeup is cli.Cli { command as "COMMAND" }
Run is cli.Cli { night as "--night FILE", record as "--record FILE" }

// The ways that a command can fail. Each one holds the message for the user.
type Failure = bad_input(Text) | lost_output(Text)

fn load<T: Owned>(file: cli.File, parse: fn([u8]) -> T fails InvalidFile) -> T {
  source = io.read(file.path()) catch e { fail Failure.bad_input("{e}") }
  parse(source) catch e { fail Failure.bad_input("{file.text()}: {e.message}") }
}

fn print(text: Str) {
  io.write_stdout(text) catch e { fail Failure.lost_output("the output is incomplete: {e}") }
}

fn load_kitchen(file: cli.File) -> Kitchen {
  load(file, source => input_files.parse_kitchen(source))
}

fn load_night(file: cli.File?, restaurant: Kitchen) -> Night {
  load(file else return Night {}, source => input_files.parse_night(source, restaurant))
}

fn check_not_overwritten(input: cli.File, output: cli.File) {
  is_same = io.is_same_file(input.path(), output.path()) catch e { fail Failure.bad_input("{e}") }
  if is_same {
    fail Failure.bad_input("the record would overwrite {input.text()}")
  }
}

fn run(kitchen_file: cli.File, options: Run) {
  restaurant = load_kitchen(kitchen_file)
  script = load_night(options.night, restaurant)
  if options.record is some(output) {
    check_not_overwritten(kitchen_file, output)
    if options.night is some(night_file) { check_not_overwritten(night_file, output) }
  }

  var closing = Closing.new(restaurant), losses = List<Text>()
  pace = Pace.start(options.speed)
  simulation = Simulation { kitchen: restaurant, night: script, pace, is_crew_real: options.manual }
  with Mail = Mailboxes.new(), Floor = simulation {
    // Nobody can be prompted without the output, so losing it ends the night, as a signal does.
    tasks.cancel_when(
      () => closing.run(pace, print),
      () => simulation.run(),
    ) catch :lost_output(loss) {
      if not tasks.is_canceled() { losses.push(loss) }
    }
  }

  as_cleanup(() => hand_over(record.write(closing), options.record, edit losses))
  if not losses.is_empty() { fail Failure.lost_output(losses.join("; ")) }
}

// Tries both the file and the screen, so that the record survives the loss of either.
fn hand_over(text: Str, file: cli.File?, edit losses: List<Text>) {
  if file is some(output) {
    io.save(output.path(), text) catch e { losses.push("the record wasn't saved: {e}") }
  }

  print("\n{text}") catch :lost_output(loss) { losses.push_unique(loss) }
}

fn report(failure: Failure) -> u8 {
  match failure {
    :bad_input(message) => io.report(2, "closeup: {system.unquoted_line(message)}")
    :lost_output(message) => io.report(3, "closeup: {system.unquoted_line(message)}")
  }
}

fn execute(command: Command) -> u8 {
  match command {
    :plan(file) => print(plan.describe(load_kitchen(file))) catch e { return report(e) }
    :run(file, options) => run(file, options) catch e { return report(e) }
  }

  0
}

fn main() -> u8 {
  options = cli.read<Closeup>("closeup") catch e { return cli.report(e) }
  (exit_code, received) =
    sockets.until_signal([:int, :term, :hup], 5s, () => execute(options.command))
  if received is some(signal) { Signals.exit_with_signal(signal) }
  exit_code
}
