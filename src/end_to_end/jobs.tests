// When a cleaning job starts, and what it waits for.
import server/scenarios
import ../kitchen { Worker }
import ../main { night_printed }
import ../samples { clock, cool_machine, cycle, hand, small_kitchen }

test "a cycle that just fits before the night ends is run" with scenarios {
  kitchen = small_kitchen([cool_machine("dishwasher", [cycle("wash", 3)])], ends: "22:03")
  stdout = """
    22:00  the restaurant is closed
    22:00  dishwasher takes no more orders
    22:00  dishwasher is off
    22:00  job 1 started: dishwasher, wash (3 min)
    22:03  job 1 done: dishwasher, wash
    22:03  dishwasher is clean

    CLOSING RECORD
    Finished at 22:03, 3 min after closing.
    Orders: 0 accepted, 0 served, 0 refused.
    Hot water used: 0 L.

    Machine     Off    Steps   State
    dishwasher  22:00  1 of 1  clean at 22:03

    FOR THE MORNING CREW
    Nothing is left to do.

    """
  expect night_printed(kitchen) == stdout
}

test "a job that just fits a worker's shift is done" with scenarios {
  kitchen = small_kitchen(
    [cool_machine("soda", [hand("soak", 2)])],
    crew: [Worker { name: "Cam", from: clock("22:02"), until: clock("22:04") }],
    ends: "22:10",
  )
  stdout = """
    22:00  the restaurant is closed
    22:00  soda takes no more orders
    22:00  soda is off
    22:01  soda is waiting for a worker
    22:02  >> Cam, job 1: soda, soak (2 min, reads 20°C)
    22:04  job 1 done: soda, soak
    22:04  soda is clean

    CLOSING RECORD
    Finished at 22:04, 4 min after closing.
    Orders: 0 accepted, 0 served, 0 refused.
    Hot water used: 0 L.

    Machine  Off    Steps   State
    soda     22:00  1 of 1  clean at 22:04

    FOR THE MORNING CREW
    Nothing is left to do.

    """
  expect night_printed(kitchen) == stdout
}

test "a job that takes the whole shift leaves no time for the next" with scenarios {
  kitchen = small_kitchen(
    [cool_machine("soda", [hand("soak", 2), hand("wipe", 1)])],
    crew: [Worker { name: "Cam", until: clock("22:02") }],
    ends: "22:10",
  )
  stdout = """
    22:00  the restaurant is closed
    22:00  soda takes no more orders
    22:00  soda is off
    22:00  >> Cam, job 1: soda, soak (2 min, reads 20°C)
    22:02  job 1 done: soda, soak

    CLOSING RECORD
    Finished at 22:02, 2 min after closing.
    Orders: 0 accepted, 0 served, 0 refused.
    Hot water used: 0 L.

    Machine  Off    Steps   State
    soda     22:00  1 of 2  out of time

    FOR THE MORNING CREW
    Check a machine's temperature before you touch it.
    soda
      - wipe (1 min)

    """
  expect night_printed(kitchen) == stdout
}
