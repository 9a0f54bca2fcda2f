// Options and files that are refused, and --help.
import server/scenarios { CommandResult, run_command, write_file }
import ../main { with_files, with_samples }
import ../night { Night }
import ../samples { cool_machine, kitchen_file, promising, small_kitchen, stop_at }

test "a file that's missing or wrong is refused" with scenarios {
  with_samples(() => {
    expect run_command("plan missing.json") == CommandResult {
      exit_code: 2,
      stderr: "closeup: \"missing.json\": no such file or folder\n",
    }

    write_file("kitchen.json", kitchen_file.replace("Ben", "Ana"))
    expect run_command("plan kitchen.json") == CommandResult {
      exit_code: 2,
      stderr: "closeup: kitchen.json: two workers are called Ana\n",
    }
  })
}

test "both commands refuse a safe_c above 60" with scenarios {
  command = each("plan kitchen.json", "run kitchen.json --speed 3600")
  celsius = each(61, 450)
  stderr = "closeup: kitchen.json: big fryer: \"machines[0].safe_c\": must be -273 to 60\n"
  with_samples(() => {
    write_file("kitchen.json", kitchen_file.replace(`"safe_c": 45`, "\"safe_c\": {celsius}"))
    expect run_command(command) == CommandResult { exit_code: 2, stderr }
  })
}

test "both commands refuse a promise that's past closing, or on a core item" with scenarios {
  command = each("plan kitchen.json", "run kitchen.json --speed 3600")
  (item, until, message) = each(
    ("fried chicken", "22:01", "fried chicken's until isn't from 20:45 to 22:00"),
    ("fries", "21:30", "fries is core, so it can't have an until"),
  )
  stderr = "closeup: kitchen.json: {message}\n"
  with_files(promising(item, until), Night {}, () => {
    expect run_command(command) == CommandResult { exit_code: 2, stderr }
  })
}

test "a night file is refused for a stop with an unknown machine or a bad time" with scenarios {
  (at, machine, fault) = each(
    ("21:56", "wok", "is for a machine that isn't in the kitchen"),
    ("21:54", "big grill", "is outside the night, 21:55 to 22:00"),
  )
  kitchen = small_kitchen([cool_machine("big grill", [])], starts: "21:55")
  stderr = "closeup: night.json: the request to stop {machine} at {at} {fault}\n"
  with_files(kitchen, Night { stops: [stop_at(at, machine)] }, () => {
    expect run_command("run kitchen.json --night night.json")
      == CommandResult { exit_code: 2, stderr }
  })
}

test "a speed outside the range is refused" with scenarios {
  with_samples(() => {
    for speed in [0, 3601] {
      expect run_command("run kitchen.json --speed {speed}").exit_code == 2
    }
  })
}

test "--help mentions keep and stop" with scenarios {
  command = each("--help", "run --help")
  request = each("keep ITEM until HH:MM", "stop MACHINE")
  with_samples(() => { expect run_command(command).stdout.contains(request) })
}
