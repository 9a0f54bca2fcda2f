// Runs the real main on a simulated computer. The sample nights are here, with the set-up that the
// tests in end_to_end/ share. Those have a file for each subject.
import json
import server/scenarios { CommandResult, HostProcess, becomes_true, run_command, write_file }
import ./samples { kitchen_file, night_file, requests_night_file }

// Runs the scene on a computer that has the samples, as kitchen.json and night.json.
pub fn with_samples(scene: fn()) {
  files: [(Str, [u8])] = [("kitchen.json", kitchen_file), ("night.json", night_file)]
  scenarios.run(main, autostart: false, files: files, scene)
}

// Does the same, with this kitchen and this night in those files.
pub fn with_files(restaurant: Kitchen, script: Night, scene: fn()) {
  with_samples(() => {
    write_file("kitchen.json", json.encode(restaurant))
    write_file("night.json", json.encode(script))
    scene()
  })
}

// Runs a command that has to end well, and returns what it printed.
fn printed(restaurant: Kitchen, script: Night, command: Str, input: Str = "") -> Text {
  var result = CommandResult {}
  with_files(restaurant, script, () => { result = run_command(command, input: input) })
  expect result.exit_code == 0 and result.stderr == ""
  result.stdout
}

pub fn plan_printed(restaurant: Kitchen) -> Text {
  printed(restaurant, Night {}, "plan kitchen.json")
}

// If anything is typed, the night is run with --manual.
pub fn night_printed(
  restaurant: Kitchen,
  script: Night = Night {},
  speed: Speed = 60,
  typed: Str = "",
) -> Text {
  manual = if typed.is_empty() { "" } else { "--manual" }
  printed(restaurant, script, "run kitchen.json --night night.json --speed {speed} {manual}", typed)
}

// Checks that the text has each of these pieces, in this order.
pub fn expect_in_order(text: Str, pieces: [Str]) {
  var rest = text
  for piece in pieces {
    expect rest.contains(piece)
    rest = rest.cut_text(piece).1 else ""
  }
}

pub fn prints(process: HostProcess, text: Str, limit: Duration = 1s) -> Bool {
  becomes_true(limit, () => process.stdout().contains(text))
}

pub const sample_record = """

  CLOSING RECORD
  Finished at 22:34, 34 min after closing.
  Orders: 5 accepted, 5 served, 2 refused.
  Hot water used: 113 L.

  Machine         Off    Steps   State
  big fryer       21:09  4 of 4  clean at 22:01
  small fryer     22:01  3 of 4  drying
  big grill       21:32  2 of 2  clean at 22:06
  small grill     22:01  2 of 2  clean at 22:24
  toaster         22:01  1 of 1  clean at 22:09
  shake machine   20:45  2 of 4  drying
  soda dispenser  22:01  1 of 2  drying

  OFF THE MENU EARLY
  fried chicken at 21:09, orders refused: 0
  shake at 20:45, orders refused: 1

  FOR THE MORNING CREW
  Check a machine's temperature before you touch it.
  big fryer
    - fill with oil
  small fryer
    - air-dry (left drying: check that it's done, due at 22:44)
    - fill with oil
  shake machine
    - air-dry (left drying: check that it's done, due at 22:43)
    - put the parts back (5 min)
  soda dispenser
    - air-dry (left drying: check that it's done, due at 23:11)

  """

test "the sample night is served and cleaned" with scenarios {
  with_samples(() => {
    result = run_command("run kitchen.json --night night.json --speed 1")
    expect result.exit_code == 0 and result.stderr == ""
    expect_in_order(result.stdout, [
      "order 2 served\n",
      "21:09  big fryer takes no more orders (off the menu: fried chicken)\n",
      "big fryer is off\n",
      "21:25  big grill takes no more orders\n",
      "big fryer, drain the oil (4 min, reads ",
      "21:32  order 3 served\n",
      "21:32  big grill is off\n",
      "21:58  order 5 accepted: burger, fries, cola\n",
      "22:00  the restaurant is closed\n",
      "22:01  order 5 served\n",
      "22:01  small fryer is off\n",
      "22:03  order refused (fries): we're closed\n",
      "small grill is clean\n",
    ])
    expect result.stdout.ends_with(sample_record)
  })
}

test "the sample night with requests goes as README.md shows" with scenarios {
  log = """
    20:45  shake is promised until 21:30
    21:00  big fryer takes no more orders (off the menu: fried chicken)
    21:00  big fryer is off
    21:01  big fryer is waiting for a cooler reading
    21:02  can't stop small fryer: fries needs it until 22:00
    21:10  order 1 accepted: shake
    21:12  order 1 served

    """
  losses = """
    OFF THE MENU EARLY
    fried chicken at 21:00, orders refused: 1
    shake at 21:30, orders refused: 0

    """
  with_samples(() => {
    write_file("night.json", requests_night_file)
    stdout = run_command("run kitchen.json --night night.json --speed 600").stdout
    expect stdout.starts_with(log) and stdout.contains(losses)
  })
}
