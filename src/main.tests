// Runs the real main on a simulated computer. The sample nights are here, with the set-up that the
// tests in end_to_end/ share. Those have a file for each subject.
import json
import server/scenarios {
  CommandResult, HostProcess, becomes_true, read_file, run_command, start_command, write_file,
}
import ./kitchen { Machine, Step, Worker }
import ./night { Trouble }
import ./samples {
  clock, cool_machine, cycle, hand, kitchen_file, night_file, rough_night_file, sample_kitchen,
  small_kitchen,
}

// Runs the scene on a computer that has the samples, as kitchen.json and night.json.
pub fn with_samples(scene: fn()) {
  files: [(Str, [u8])] = [("kitchen.json", kitchen_file), ("night.json", night_file)]
  scenarios.run(main, autostart: false, files: files, scene)
}

// Does the same, with this kitchen and this night in those files.
pub fn with_files(restaurant: Kitchen, script: Night, scene: fn()) {
  with_samples(() => {
    write_file("kitchen.json", json.encode(restaurant))
    write_file("night.json", json.encode(script))
    scene()
  })
}

// Runs a command that has to end well, and returns what it printed.
fn printed(restaurant: Kitchen, script: Night, command: Str, input: Str = "") -> Text {
  var result = CommandResult {}
  with_files(restaurant, script, () => { result = run_command(command, input: input) })
  expect result.exit_code == 0 and result.stderr == ""
  result.stdout
}

pub fn plan_printed(restaurant: Kitchen) -> Text {
  printed(restaurant, Night {}, "plan kitchen.json")
}

// If anything is typed, the night is run with --manual.
pub fn night_printed(
  restaurant: Kitchen,
  script: Night = Night {},
  speed: Speed = 60,
  typed: Str = "",
) -> Text {
  manual = if typed.is_empty() { "" } else { "--manual" }
  printed(restaurant, script, "run kitchen.json --night night.json --speed {speed} {manual}", typed)
}

// Checks that the text has each of these pieces, in this order.
pub fn expect_in_order(text: Str, pieces: [Str]) {
  var rest = text
  for piece in pieces {
    expect rest.contains(piece)
    rest = rest.cut_text(piece).1 else ""
  }
}

pub fn prints(process: HostProcess, text: Str, limit: Duration = 1s) -> Bool {
  becomes_true(limit, () => process.stdout().contains(text))
}

const sample_record = """

  CLOSING RECORD
  Finished at 22:34, 34 min after closing.
  Orders: 5 accepted, 5 served, 2 refused.
  Hot water used: 113 L.

  Machine         Off    Steps   State
  big fryer       21:09  4 of 4  clean at 22:01
  small fryer     22:01  3 of 4  drying
  big grill       21:32  2 of 2  clean at 22:06
  small grill     22:01  2 of 2  clean at 22:24
  toaster         22:01  1 of 1  clean at 22:09
  shake machine   20:45  2 of 4  drying
  soda dispenser  22:01  1 of 2  drying

  OFF THE MENU EARLY
  fried chicken at 21:09, orders refused: 0
  shake at 20:45, orders refused: 1

  FOR THE MORNING CREW
  Check a machine's temperature before you touch it.
  big fryer
    - fill with oil
  small fryer
    - air-dry (left drying: check that it's done, due at 22:44)
    - fill with oil
  shake machine
    - air-dry (left drying: check that it's done, due at 22:43)
    - put the parts back (5 min)
  soda dispenser
    - air-dry (left drying: check that it's done, due at 23:11)

  """

test "the sample night is served and cleaned" with scenarios {
  with_samples(() => {
    result = run_command("run kitchen.json --night night.json --speed 1")
    expect result.exit_code == 0 and result.stderr == ""
    expect_in_order(result.stdout, [
      "order 2 served\n",
      "21:09  big fryer takes no more orders (off the menu: fried chicken)\n",
      "big fryer is off\n",
      "21:25  big grill takes no more orders\n",
      "big fryer, drain the oil (4 min, reads ",
      "21:32  order 3 served\n",
      "21:32  big grill is off\n",
      "21:58  order 5 accepted: burger, fries, cola\n",
      "22:00  the restaurant is closed\n",
      "22:01  order 5 served\n",
      "22:01  small fryer is off\n",
      "22:03  order refused (fries): we're closed\n",
      "small grill is clean\n",
    ])
    expect result.stdout.ends_with(sample_record)
  })
}

test "a rough night delays the cleaning, and doesn't hurry anyone" with scenarios {
  var rough = night.parse(rough_night_file, sample_kitchen())

  // The fryer is cool at 21:25, so its probe has to be silent for longer to delay anyone.
  for edit trouble in rough.troubles {
    if trouble.what is :probe_silent { trouble.until = clock("21:35") }
  }

  expect_in_order(night_printed(sample_kitchen(), rough, speed: 1), [
    "20:57  job 1 failed: shake machine, hot rinse\n",
    "job 2 started: shake machine, hot rinse",
    "21:16  big fryer is waiting for a fresh reading\n",
    "21:35  >> Ben, job 5: big fryer, drain the oil",
    "Orders: 5 accepted, 5 served, 2 refused.\n",
    "INCIDENTS\n20:57  job 1 failed",
  ])
}

test "with --manual, a job waits for a typed answer" with scenarios {
  with_samples(() => {
    process = start_command("run kitchen.json --manual")
    process.type_text("order burger, cola\nwhat?\n\ndone 1\n")
    expect prints(process, "order 1 accepted: burger, cola\n")
    expect prints(process, "job 1 isn't waiting for that answer\n")
    expect prints(process, ">> Ben, is job 2 done? (shake machine, wash the parts)\n", 40s)
    expect prints(process, ">> Ana, job 3: big fryer, drain the oil", 10s)
    process.type_text("busy 2\n")
    expect prints(process, "job 2 is still under way\n")
    expect not process.stdout().contains("declined")
    process.type_text("pass 2\n")
    expect prints(process, "job 2 declined")
    process.type_text("done 3\n")
    expect prints(process, "job 3 done: big fryer, drain the oil\n")
    expect process.wait_for_exit(3m) == 0
    expect process.stderr()
      == "closeup: type done JOB, busy JOB, pass JOB, order ITEM, ITEM, keep ITEM until HH:MM"
        + " or stop MACHINE\n"
  })
}

test "with --manual, busy and pass both decline a job before its reminder" with scenarios {
  word = each("busy", "pass")
  with_samples(() => {
    process = start_command("run kitchen.json --manual")
    expect prints(process, ">> Ben, job 2: shake machine, wash the parts", 25s)
    process.type_text("{word} 2\n")
    expect prints(process, "job 2 declined: shake machine, wash the parts\n")
    expect prints(process, ">> Ana, job 3: shake machine, wash the parts")
    expect process.wait_for_exit(3m) == 0
  })
}

test "with --manual, an order that's typed after closing is refused" with scenarios {
  with_samples(() => {
    process = start_command("run kitchen.json --manual")
    expect prints(process, "the restaurant is closed", 80s)
    process.type_text("order cola\n")
    expect prints(process, "order refused (cola): we're closed\n")
    expect process.wait_for_exit(3m) == 0
  })
}

test "with --manual, typing can't cut a cycle or drying short" with scenarios {
  with_samples(() => {
    process = start_command("run kitchen.json --manual")
    expect prints(process, "job 1 started: shake machine, hot rinse")
    process.type_text("busy 1\npass 1\ndone 1\n")
    expect prints(process, "20:57  job 1 done: shake machine, hot rinse\n", 13s)
    expect prints(process, ">> Ben, job 2: shake machine, wash the parts", 10s)
    process.type_text("done 2\n")
    expect prints(process, "job 3 started: shake machine, air-dry")
    process.type_text("busy 3\npass 3\ndone 3\n")
    expect process.wait_for_exit(3m) == 0
    expect process.stdout().count("isn't waiting for that answer") == 6
    expect process.stdout().contains("22:33  job 3 done: shake machine, air-dry\n")
  })
}

test "with --manual and nobody typing, no worker's step is taken as done" with scenarios {
  with_samples(() => {
    result = run_command("run kitchen.json --manual")
    expect result.exit_code == 0 and not result.stdout.contains("is clean")
    expect_in_order(result.stdout, ["Finished at 22:50", "never confirmed", "- wash the parts"])
  })
}

test "--record saves what's printed at the end, and never over an input" with scenarios {
  with_samples(() => {
    command = "run kitchen.json --night night.json --speed 1 --record"
    expect run_command("{command} record.txt").exit_code == 0
    expect read_file("record.txt") == sample_record.trim_start()
    for input in ["kitchen.json", "./night.json"] {
      stderr = "closeup: the record would overwrite {input.trim_prefix("./")}\n"
      expect run_command("{command} {input}") == CommandResult { exit_code: 2, stderr }
    }
  })
}

test "a record that can't be saved is still printed" with scenarios {
  with_samples(() => {
    result = run_command("run kitchen.json --record nowhere/record.txt")
    expect result.exit_code == 3 and result.stdout.contains("FOR THE MORNING CREW")
    expect result.stderr.starts_with("closeup: the record wasn't saved: ")
  })
}

test "Ctrl-C ends the night with a record of where it stood" with scenarios {
  with_samples(() => {
    process = start_command("run kitchen.json --manual --record record.txt")
    expect prints(process, "job 1 started")
    process.signal(:int)
    expect process.wait_for_exit(1s) == 130 and process.stderr() == ""
    expect_in_order(process.stdout(), ["Interrupted at 20:45.", "STILL ON", "FOR THE MORNING CREW"])
    expect read_file("record.txt") is some(saved) and process.stdout().ends_with(saved)
  })
}

test "the record is saved even if nobody is reading the output" with scenarios {
  with_samples(() => {
    process = start_command("run kitchen.json --record record.txt")
    process.close_output()
    expect process.wait_for_exit(1m) == 3
    expect read_file("record.txt") is some(saved) and saved.contains("Interrupted at ")
  })
}

test "losing the output doesn't hide that the record wasn't saved" with scenarios {
  with_samples(() => {
    process = start_command("run kitchen.json --record nowhere/record.txt")
    process.close_output()
    expect process.wait_for_exit(1m) == 3
    expect process.stderr().contains("the record wasn't saved: ")
  })
}

test "all that was lost is reported, once, and nothing else" with scenarios {
  folder = each(".", "nowhere")
  is_read = each(true, false)
  last_line_read = each("shake machine is off", "small fryer, wash the baskets")
  with_samples(() => {
    process = start_command("run kitchen.json --record {folder}/record.txt")
    expect prints(process, last_line_read, 3m)
    if not is_read { process.close_output() }
    exit_code = process.wait_for_exit(3m)
    is_saved = read_file("record.txt") is not none
    expect is_saved == (folder == ".") and exit_code == if is_read and is_saved { 0 } else { 3 }
    expect process.stderr().count("the output is incomplete: ") == if is_read { 0 } else { 1 }
    expect process.stderr().count("the record wasn't saved: ") == if is_saved { 0 } else { 1 }
  })
}

test "a cycle that just fits before the night ends is run" with scenarios {
  kitchen = small_kitchen([cool_machine("dishwasher", [cycle("wash", 3)])], ends: "22:03")
  stdout = """
    22:00  the restaurant is closed
    22:00  dishwasher takes no more orders
    22:00  dishwasher is off
    22:00  job 1 started: dishwasher, wash (3 min)
    22:03  job 1 done: dishwasher, wash
    22:03  dishwasher is clean

    CLOSING RECORD
    Finished at 22:03, 3 min after closing.
    Orders: 0 accepted, 0 served, 0 refused.
    Hot water used: 0 L.

    Machine     Off    Steps   State
    dishwasher  22:00  1 of 1  clean at 22:03

    FOR THE MORNING CREW
    Nothing is left to do.

    """
  expect night_printed(kitchen) == stdout
}

test "a job that just fits a worker's shift is done" with scenarios {
  kitchen = small_kitchen(
    [cool_machine("soda", [hand("soak", 2)])],
    crew: [Worker { name: "Cam", from: clock("22:02"), until: clock("22:04") }],
    ends: "22:10",
  )
  stdout = """
    22:00  the restaurant is closed
    22:00  soda takes no more orders
    22:00  soda is off
    22:01  soda is waiting for a worker
    22:02  >> Cam, job 1: soda, soak (2 min, reads 20°C)
    22:04  job 1 done: soda, soak
    22:04  soda is clean

    CLOSING RECORD
    Finished at 22:04, 4 min after closing.
    Orders: 0 accepted, 0 served, 0 refused.
    Hot water used: 0 L.

    Machine  Off    Steps   State
    soda     22:00  1 of 1  clean at 22:04

    FOR THE MORNING CREW
    Nothing is left to do.

    """
  expect night_printed(kitchen) == stdout
}

test "a job that takes the whole shift leaves no time for the next" with scenarios {
  kitchen = small_kitchen(
    [cool_machine("soda", [hand("soak", 2), hand("wipe", 1)])],
    crew: [Worker { name: "Cam", until: clock("22:02") }],
    ends: "22:10",
  )
  stdout = """
    22:00  the restaurant is closed
    22:00  soda takes no more orders
    22:00  soda is off
    22:00  >> Cam, job 1: soda, soak (2 min, reads 20°C)
    22:02  job 1 done: soda, soak

    CLOSING RECORD
    Finished at 22:02, 2 min after closing.
    Orders: 0 accepted, 0 served, 0 refused.
    Hot water used: 0 L.

    Machine  Off    Steps   State
    soda     22:00  1 of 2  out of time

    FOR THE MORNING CREW
    Check a machine's temperature before you touch it.
    soda
      - wipe (1 min)

    """
  expect night_printed(kitchen) == stdout
}

// Returns what's printed on a night when an oven stays hot between these times. Ana is the crew.
fn staying_hot(oven: Machine, from: Str, until: Str) -> Text {
  trouble = Trouble { who: oven.name, what: :stays_hot, from: clock(from), until: clock(until) }
  kitchen = small_kitchen([oven], crew: [Worker { name: "Ana" }], ends: "23:30")
  night_printed(kitchen, Night { troubles: [trouble] })
}

test "an oven that stays hot for the start of its cycle only cools after that" with scenarios {
  steps: List<Step> = [cycle("fan", 2), hand("wipe", 1)]
  oven = Machine { name: "oven", working_c: 172, safe_c: 22, cools_per_minute: 60, steps }
  stdout = """
    22:00  the restaurant is closed
    22:00  oven takes no more orders
    22:00  oven is off
    22:00  job 1 started: oven, fan (2 min)
    22:02  job 1 done: oven, fan
    22:03  oven is waiting for a cooler reading
    22:03  >> Ana, job 2: oven, wipe (1 min, reads 22°C)
    22:04  job 2 done: oven, wipe
    22:04  oven is clean

    CLOSING RECORD
    Finished at 22:04, 4 min after closing.
    Orders: 0 accepted, 0 served, 0 refused.
    Hot water used: 0 L.

    Machine  Off    Steps   State
    oven     22:00  2 of 2  clean at 22:04

    FOR THE MORNING CREW
    Nothing is left to do.

    """
  expect staying_hot(oven, from: "22:00", until: "22:01") == stdout
}

test "an oven that stays hot from the middle of its cycle has cooled until then" with scenarios {
  steps: List<Step> = [cycle("fan", 2), hand("wipe", 1)]
  oven = Machine { name: "oven", working_c: 70, safe_c: 22, cools_per_minute: 60, steps }
  stdout = """
    22:00  the restaurant is closed
    22:00  oven takes no more orders
    22:00  oven is off
    22:00  job 1 started: oven, fan (2 min)
    22:02  job 1 done: oven, fan
    22:02  >> Ana, job 2: oven, wipe (1 min, reads 22°C)
    22:03  job 2 done: oven, wipe
    22:03  oven is clean

    CLOSING RECORD
    Finished at 22:03, 3 min after closing.
    Orders: 0 accepted, 0 served, 0 refused.
    Hot water used: 0 L.

    Machine  Off    Steps   State
    oven     22:00  2 of 2  clean at 22:03

    FOR THE MORNING CREW
    Nothing is left to do.

    """
  expect staying_hot(oven, from: "22:01", until: "22:04") == stdout
}

test "staying hot during a long cycle costs just as long as it lasts" with scenarios {
  (from, until, sent) = each(("22:00", "22:29", "22:58"), ("22:29", "22:31", "22:30"))
  steps: List<Step> = [cycle("fan", 30), hand("wipe", 1)]
  oven = Machine { name: "oven", working_c: 190, safe_c: 45, cools_per_minute: 5, steps }
  expect staying_hot(oven, from, until)
    .contains("{sent}  >> Ana, job 2: oven, wipe (1 min, reads 45°C)\n")
}
