// A real crew's answers and orders, which are typed under --manual.
import server/scenarios { run_command, start_command }
import ../main { expect_in_order, prints, with_samples }

test "with --manual, a job waits for a typed answer" with scenarios {
  with_samples(() => {
    process = start_command("run kitchen.json --manual")
    process.type_text("order burger, cola\nwhat?\n\ndone 1\n")
    expect prints(process, "order 1 accepted: burger, cola\n")
    expect prints(process, "job 1 isn't waiting for that answer\n")
    expect prints(process, ">> Ben, is job 2 done? (shake machine, wash the parts)\n", 40s)
    expect prints(process, ">> Ana, job 3: big fryer, drain the oil", 10s)
    process.type_text("busy 2\n")
    expect prints(process, "job 2 is still under way\n")
    expect not process.stdout().contains("declined")
    process.type_text("pass 2\n")
    expect prints(process, "job 2 declined")
    process.type_text("done 3\n")
    expect prints(process, "job 3 done: big fryer, drain the oil\n")
    expect process.wait_for_exit(3m) == 0
    expect process.stderr()
      == "closeup: type done JOB, busy JOB, pass JOB, order ITEM, ITEM, keep ITEM until HH:MM"
        + " or stop MACHINE\n"
  })
}

test "with --manual, busy and pass both decline a job before its reminder" with scenarios {
  word = each("busy", "pass")
  with_samples(() => {
    process = start_command("run kitchen.json --manual")
    expect prints(process, ">> Ben, job 2: shake machine, wash the parts", 25s)
    process.type_text("{word} 2\n")
    expect prints(process, "job 2 declined: shake machine, wash the parts\n")
    expect prints(process, ">> Ana, job 3: shake machine, wash the parts")
    expect process.wait_for_exit(3m) == 0
  })
}

test "with --manual, typing can't cut a cycle or drying short" with scenarios {
  with_samples(() => {
    process = start_command("run kitchen.json --manual")
    expect prints(process, "job 1 started: shake machine, hot rinse")
    process.type_text("busy 1\npass 1\ndone 1\n")
    expect prints(process, "20:57  job 1 done: shake machine, hot rinse\n", 13s)
    expect prints(process, ">> Ben, job 2: shake machine, wash the parts", 10s)
    process.type_text("done 2\n")
    expect prints(process, "job 3 started: shake machine, air-dry")
    process.type_text("busy 3\npass 3\ndone 3\n")
    expect process.wait_for_exit(3m) == 0
    expect process.stdout().count("isn't waiting for that answer") == 6
    expect process.stdout().contains("22:33  job 3 done: shake machine, air-dry\n")
  })
}

test "with --manual and nobody typing, no worker's step is taken as done" with scenarios {
  with_samples(() => {
    result = run_command("run kitchen.json --manual")
    expect result.exit_code == 0 and not result.stdout.contains("is clean")
    expect_in_order(result.stdout, ["Finished at 22:50", "never confirmed", "- wash the parts"])
  })
}

test "with --manual, an order that's typed after closing is refused" with scenarios {
  with_samples(() => {
    process = start_command("run kitchen.json --manual")
    expect prints(process, "the restaurant is closed", 80s)
    process.type_text("order cola\n")
    expect prints(process, "order refused (cola): we're closed\n")
    expect process.wait_for_exit(3m) == 0
  })
}
