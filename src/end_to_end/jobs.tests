// When a cleaning job starts, and what it waits for.
import server/scenarios
import ../kitchen { HotWater, Item, Machine, Worker }
import ../main { night_printed }
import ../night { Night }
import ../samples { clock, cool_machine, core_item, cycle, hand, order_at, small_kitchen }

test "a cycle that just fits before the night ends is run" with scenarios {
  kitchen = small_kitchen([cool_machine("dishwasher", [cycle("wash", 3)])], ends: "22:03")
  stdout = """
    22:00  the restaurant is closed
    22:00  dishwasher takes no more orders
    22:00  dishwasher is off
    22:00  job 1 started: dishwasher, wash (3 min)
    22:03  job 1 done: dishwasher, wash
    22:03  dishwasher is clean

    CLOSING RECORD
    Finished at 22:03, 3 min after closing.
    Orders: 0 accepted, 0 served, 0 refused.
    Hot water used: 0 L.

    Machine     Off    Steps   State
    dishwasher  22:00  1 of 1  clean at 22:03

    FOR THE MORNING CREW
    Nothing is left to do.

    """
  expect night_printed(kitchen) == stdout
}

test "a job that just fits a worker's shift is done" with scenarios {
  kitchen = small_kitchen(
    [cool_machine("soda", [hand("soak", 2)])],
    crew: [Worker { name: "Cam", from: clock("22:02"), until: clock("22:04") }],
    ends: "22:10",
  )
  stdout = """
    22:00  the restaurant is closed
    22:00  soda takes no more orders
    22:00  soda is off
    22:01  soda is waiting for a worker
    22:02  >> Cam, job 1: soda, soak (2 min, reads 20°C)
    22:04  job 1 done: soda, soak
    22:04  soda is clean

    CLOSING RECORD
    Finished at 22:04, 4 min after closing.
    Orders: 0 accepted, 0 served, 0 refused.
    Hot water used: 0 L.

    Machine  Off    Steps   State
    soda     22:00  1 of 1  clean at 22:04

    FOR THE MORNING CREW
    Nothing is left to do.

    """
  expect night_printed(kitchen) == stdout
}

test "a job that takes the whole shift leaves no time for the next" with scenarios {
  kitchen = small_kitchen(
    [cool_machine("soda", [hand("soak", 2), hand("wipe", 1)])],
    crew: [Worker { name: "Cam", until: clock("22:02") }],
    ends: "22:10",
  )
  stdout = """
    22:00  the restaurant is closed
    22:00  soda takes no more orders
    22:00  soda is off
    22:00  >> Cam, job 1: soda, soak (2 min, reads 20°C)
    22:02  job 1 done: soda, soak

    CLOSING RECORD
    Finished at 22:02, 2 min after closing.
    Orders: 0 accepted, 0 served, 0 refused.
    Hot water used: 0 L.

    Machine  Off    Steps   State
    soda     22:00  1 of 2  out of time

    FOR THE MORNING CREW
    Check a machine's temperature before you touch it.
    soda
      - wipe (1 min)

    """
  expect night_printed(kitchen) == stdout
}

test "orders are served past the end of the night, which leaves no time for a job" with scenarios {
  fryer = Machine {
    ..cool_machine("fryer", [hand("drain the oil", 3)]),
    morning: ["fill with oil"],
  }

  fries = Item { ..core_item("fries", [["fryer"]]), minutes: 2 }
  kitchen = small_kitchen([fryer], menu: [fries], starts: "21:58")
  night = Night { orders: ["21:59", "21:59", "22:00"].map(time => order_at(time, ["fries"])) }
  stdout = """
    21:59  order 1 accepted: fries
    21:59  order 2 accepted: fries
    22:00  order refused (fries): we're closed
    22:00  the restaurant is closed
    22:00  fryer takes no more orders
    22:01  order 1 served
    22:03  order 2 served
    22:03  fryer is off

    CLOSING RECORD
    Finished at 22:03, 3 min after closing.
    Orders: 2 accepted, 2 served, 1 refused.
    Hot water used: 0 L.

    Machine  Off    Steps   State
    fryer    22:03  0 of 1  out of time

    FOR THE MORNING CREW
    Check a machine's temperature before you touch it.
    fryer
      - drain the oil (3 min)
      - fill with oil

    """
  expect night_printed(kitchen, night) == stdout
}

test "a job waits for the sink, and goes to the worker who leaves first" with scenarios {
  kitchen = small_kitchen(
    [
      cool_machine("grill", [hand("wash the trays", 4, uses_sink: true)]),
      cool_machine("soda", [hand("soak", 1, uses_sink: true)]),
    ],
    crew: [Worker { name: "Ana" }, Worker { name: "Ben", until: clock("22:05") }],
    starts: "21:57",
    ends: "22:10",
  )
  stdout = """
    21:57  grill takes no more orders
    21:57  grill is off
    21:57  >> Ben, job 1: grill, wash the trays (4 min, sink, reads 20°C)
    21:59  soda takes no more orders
    21:59  soda is off
    22:00  the restaurant is closed
    22:00  soda is waiting for a sink
    22:01  job 1 done: grill, wash the trays
    22:01  grill is clean
    22:01  >> Ben, job 2: soda, soak (1 min, sink, reads 20°C)
    22:02  job 2 done: soda, soak
    22:02  soda is clean

    CLOSING RECORD
    Finished at 22:02, 2 min after closing.
    Orders: 0 accepted, 0 served, 0 refused.
    Hot water used: 0 L.

    Machine  Off    Steps   State
    grill    21:57  1 of 1  clean at 22:01
    soda     21:59  1 of 1  clean at 22:02

    FOR THE MORNING CREW
    Nothing is left to do.

    """
  expect night_printed(kitchen) == stdout
}

test "a cycle waits for the tank to refill" with scenarios {
  urn = cool_machine("urn", [cycle("rinse", 1, liters: 10), cycle("sanitize", 1, liters: 10)])
  var kitchen = small_kitchen([urn], ends: "22:10")
  kitchen.hot_water = HotWater { liters: 10, refill_per_minute: 4 }
  stdout = """
    22:00  the restaurant is closed
    22:00  urn takes no more orders
    22:00  urn is off
    22:00  job 1 started: urn, rinse (1 min, 10 L hot water)
    22:01  job 1 done: urn, rinse
    22:02  urn is waiting for hot water
    22:04  job 2 started: urn, sanitize (1 min, 10 L hot water)
    22:05  job 2 done: urn, sanitize
    22:05  urn is clean

    CLOSING RECORD
    Finished at 22:05, 5 min after closing.
    Orders: 0 accepted, 0 served, 0 refused.
    Hot water used: 20 L.

    Machine  Off    Steps   State
    urn      22:00  2 of 2  clean at 22:05

    FOR THE MORNING CREW
    Nothing is left to do.

    """
  expect night_printed(kitchen) == stdout
}
