// Saving and printing the record, however the night ends.
import server/scenarios { CommandResult, read_file, run_command, start_command }
import ../main { expect_in_order, prints, sample_record, with_files, with_samples }
import ../night { Night }
import ../samples { cool_machine, cycle, hand, small_kitchen }

test "--record saves what's printed at the end, and never over an input" with scenarios {
  with_samples(() => {
    command = "run kitchen.json --night night.json --speed 1 --record"
    expect run_command("{command} record.txt").exit_code == 0
    expect read_file("record.txt") == sample_record.trim_start()
    for input in ["kitchen.json", "./night.json"] {
      stderr = "closeup: the record would overwrite {input.trim_prefix("./")}\n"
      expect run_command("{command} {input}") == CommandResult { exit_code: 2, stderr }
    }
  })
}

test "a record that can't be saved is still printed" with scenarios {
  with_samples(() => {
    result = run_command("run kitchen.json --record nowhere/record.txt")
    expect result.exit_code == 3 and result.stdout.contains("FOR THE MORNING CREW")
    expect result.stderr.starts_with("closeup: the record wasn't saved: ")
  })
}

test "Ctrl-C ends the night with a record of where it stood" with scenarios {
  with_samples(() => {
    process = start_command("run kitchen.json --manual --record record.txt")
    expect prints(process, "job 1 started")
    process.signal(:int)
    expect process.wait_for_exit(1s) == 130 and process.stderr() == ""
    expect_in_order(process.stdout(), ["Interrupted at 20:45.", "STILL ON", "FOR THE MORNING CREW"])
    expect read_file("record.txt") is some(saved) and process.stdout().ends_with(saved)
  })
}

test "the record is saved even if nobody is reading the output" with scenarios {
  with_samples(() => {
    process = start_command("run kitchen.json --record record.txt")
    process.close_output()
    expect process.wait_for_exit(1m) == 3
    expect read_file("record.txt") is some(saved) and saved.contains("Interrupted at ")
  })
}

test "losing the output doesn't hide that the record wasn't saved" with scenarios {
  with_samples(() => {
    process = start_command("run kitchen.json --record nowhere/record.txt")
    process.close_output()
    expect process.wait_for_exit(1m) == 3
    expect process.stderr().contains("the record wasn't saved: ")
  })
}

test "all that was lost is reported, once, and nothing else" with scenarios {
  folder = each(".", "nowhere")
  is_read = each(true, false)
  last_line_read = each("shake machine is off", "small fryer, wash the baskets")
  with_samples(() => {
    process = start_command("run kitchen.json --record {folder}/record.txt")
    expect prints(process, last_line_read, 3m)
    if not is_read { process.close_output() }
    exit_code = process.wait_for_exit(3m)
    is_saved = read_file("record.txt") is not none
    expect is_saved == (folder == ".") and exit_code == if is_read and is_saved { 0 } else { 3 }
    expect process.stderr().count("the output is incomplete: ") == if is_read { 0 } else { 1 }
    expect process.stderr().count("the record wasn't saved: ") == if is_saved { 0 } else { 1 }
  })
}

test "--record can't name the kitchen file, even with no night file" with scenarios {
  dishwasher = cool_machine("dishwasher", [cycle("wash", 1, liters: 10), hand("wipe", 1)])
  with_files(small_kitchen([dishwasher], ends: "22:10"), Night {}, () => {
    expect run_command("run kitchen.json --record kitchen.json") == CommandResult {
      exit_code: 2,
      stderr: "closeup: the record would overwrite kitchen.json\n",
    }
  })
}
