// These tests run the real main on a simulated computer.
import server/scenarios { CommandResult, run_command, write_file }
import ./samples { kitchen_file }

fn with_samples(scene: fn()) {
  scenarios.run(main, autostart: false, files: [("kitchen.json", kitchen_file)], scene)
}

test "plan shows when each machine stops" with scenarios {
  stdout = """
    Stops  Machine         Takes about
    20:45  shake machine       123 min
    20:59  big fryer            54 min
    21:25  big grill            35 min
    22:00  soda dispenser       65 min
    22:00  small fryer          43 min
    22:00  small grill          24 min
    22:00  toaster               8 min

    """
  with_samples(() => {
    expect run_command("plan kitchen.json") == CommandResult { stdout }
  })
}

test "a file that's missing or wrong is refused" with scenarios {
  with_samples(() => {
    expect run_command("plan x")
      == CommandResult { exit_code: 2, stderr: "closeup: \"x\": no such file or folder\n" }
    write_file("x", kitchen_file.replace("Ben", "Ana"))
    expect run_command("plan x")
      == CommandResult { exit_code: 2, stderr: "closeup: x: two workers are called Ana\n" }
  })
}
