// What `plan` shows.
import server/scenarios { CommandResult, run_command }
import ../kitchen { Worker }
import ../main { expect_in_order, plan_printed, with_files, with_samples }
import ../night { Night }
import ../samples { cool_machine, cycle, extra_item, promising, small_kitchen }

test "plan shows when each machine stops" with scenarios {
  stdout = """
    Stops  Machine         Takes about
    20:45  shake machine       123 min
    21:09  big fryer            44 min
    21:25  big grill            35 min
    22:00  small fryer          33 min
    22:00  small grill          24 min
    22:00  toaster               8 min
    22:00  soda dispenser        5 min

    Item           Promised  On sale until
    fried chicken  -         21:09
    shake          -         20:45

    """
  with_samples(() => {
    expect run_command("plan kitchen.json") == CommandResult { stdout }
  })
}

test "plan shows the stops after holding, and how long each item is on sale" with scenarios {
  stdout = """
    Stops  Machine         Takes about
    21:25  big grill            35 min
    21:30  shake machine       123 min
    21:45  big fryer            44 min
    22:00  small fryer          33 min
    22:00  small grill          24 min
    22:00  toaster               8 min
    22:00  soda dispenser        5 min

    Item           Promised  On sale until
    fried chicken  21:45     21:45
    shake          21:30     21:30

    """
  expect plan_printed(promising("shake", "21:30", promising("fried chicken", "21:45"))) == stdout
}

test "an item that the file promises until closing is planned for as core" with scenarios {
  stdout = """
    Stops  Machine         Takes about
    20:45  shake machine       123 min
    21:13  big grill            35 min
    21:27  small fryer          33 min
    22:00  big fryer            44 min
    22:00  small grill          24 min
    22:00  toaster               8 min
    22:00  soda dispenser        5 min

    Item           Promised  On sale until
    fried chicken  22:00     22:00
    shake          -         20:45

    """
  expect plan_printed(promising("fried chicken", "22:00")) == stdout
}

test "a machine that waits for its own hot water stops early enough to be cleaned" with scenarios {
  steps = ["rinse", "wash", "sanitize"].map(name => cycle(name, 5, liters: 40))
  var kitchen = small_kitchen(
    [cool_machine("shake machine", steps)],
    menu: [extra_item("special", [["shake machine"]])],
    crew: [Worker { name: "Ana" }],
    starts: "20:00",
    ends: "22:15",
  )
  kitchen.hot_water.refill_per_minute = 1
  with_files(kitchen, Night {}, () => {
    expect run_command("plan kitchen.json").stdout
      == "Stops  Machine        Takes about\n20:25  shake machine       95 min\n"
        + "\nItem     Promised  On sale until\nspecial  -         20:25\n"
    expect_in_order(run_command("run kitchen.json --speed 1").stdout, [
      "20:25  shake machine is off\n",
      "22:00  shake machine is clean\n",
      "Nothing is left to do.\n",
    ])
  })
}
