// These tests run the real main on a simulated computer.
import server/scenarios { CommandResult, run_command, write_file }
import ./samples { kitchen_file, night_file }

fn with_samples(scene: fn()) {
  files: [(Str, [u8])] = [("kitchen.json", kitchen_file), ("night.json", night_file)]
  scenarios.run(main, autostart: false, files: files, scene)
}

test "plan shows when each machine stops" with scenarios {
  stdout = """
    Stops  Machine         Takes about
    20:45  shake machine       123 min
    20:59  big fryer            54 min
    21:25  big grill            35 min
    22:00  soda dispenser       65 min
    22:00  small fryer          43 min
    22:00  small grill          24 min
    22:00  toaster               8 min

    """
  with_samples(() => {
    expect run_command("plan kitchen.json") == CommandResult { stdout }
  })
}

test "a file that's missing or wrong is refused" with scenarios {
  with_samples(() => {
    expect run_command("plan x")
      == CommandResult { exit_code: 2, stderr: "closeup: \"x\": no such file or folder\n" }
    write_file("x", kitchen_file.replace("Ben", "Ana"))
    expect run_command("plan x")
      == CommandResult { exit_code: 2, stderr: "closeup: x: two workers are called Ana\n" }
  })
}

// Checks that the text has each of these pieces, in this order.
fn expect_in_order(text: Str, pieces: [Str]) {
  var rest = text
  for piece in pieces {
    expect rest.contains(piece)
    rest = rest.cut_text(piece).1 else ""
  }
}

test "the sample night is served and cleaned" with scenarios {
  with_samples(() => {
    result = run_command("run kitchen.json --night night.json --speed 1")
    expect result.exit_code == 0 and result.stderr == ""
    expect_in_order(result.stdout, [
      "20:59  big fryer takes no more orders (off the menu: fried chicken)\n",
      "order 2 served\n",
      "big fryer is off\n",
      "big fryer, drain the oil (4 min, reads ",
      "21:58  order 5 accepted: burger, fries, cola\n",
      "22:00  the restaurant is closed\n",
      "22:01  order 5 served\n",
      "22:01  small fryer is off\n",
      "22:03  order refused (fries): we're closed\n",
      "small grill is clean\n",
    ])
  })
}
