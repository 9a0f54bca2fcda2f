// These tests run the real main on a simulated computer.
import server/scenarios { CommandResult, run_command, write_file }
import ./samples { kitchen_file }

fn with_samples(scene: fn()) {
  scenarios.run(main, autostart: false, files: [("kitchen.json", kitchen_file)], scene)
}

test "plan reads the kitchen" with scenarios {
  with_samples(() => {
    expect run_command("plan kitchen.json")
      == CommandResult { stdout: "7 machines to clean, 20:45 to 22:45\n" }
  })
}

test "a file that's missing or wrong is refused" with scenarios {
  with_samples(() => {
    expect run_command("plan x")
      == CommandResult { exit_code: 2, stderr: "closeup: \"x\": no such file or folder\n" }
    write_file("x", kitchen_file.replace("Ben", "Ana"))
    expect run_command("plan x")
      == CommandResult { exit_code: 2, stderr: "closeup: x: two workers are called Ana\n" }
  })
}
