// What comes of a night file's troubles.
import server/scenarios
import ../input_files
import ../kitchen { Machine, Step, Worker }
import ../main { expect_in_order, night_printed }
import ../night { Night, Trouble }
import ../samples {
  clock, cool_machine, cycle, dry, hand, rough_night_file, sample_kitchen, small_kitchen,
}

test "a rough night delays the cleaning, and doesn't hurry anyone" with scenarios {
  var rough = input_files.parse_night(rough_night_file, sample_kitchen())

  // The fryer is cool at 21:25, so its probe has to be silent for longer to delay anyone.
  for edit trouble in rough.troubles {
    if trouble.what is :probe_silent { trouble.until = clock("21:35") }
  }

  expect_in_order(night_printed(sample_kitchen(), rough, speed: 1), [
    "20:57  job 1 failed: shake machine, hot rinse\n",
    "job 2 started: shake machine, hot rinse",
    "21:16  big fryer is waiting for a fresh reading\n",
    "21:35  >> Ben, job 5: big fryer, drain the oil",
    "Orders: 5 accepted, 5 served, 2 refused.\n",
    "INCIDENTS\n20:57  job 1 failed",
  ])
}

// Returns what's printed on a night when an oven stays hot between these times. Ana is the crew.
fn staying_hot(oven: Machine, from: Str, until: Str) -> Text {
  trouble = Trouble { who: oven.name, what: :stays_hot, from: clock(from), until: clock(until) }
  kitchen = small_kitchen([oven], crew: [Worker { name: "Ana" }], ends: "23:30")
  night_printed(kitchen, Night { troubles: [trouble] })
}

test "an oven that stays hot for the start of its cycle only cools after that" with scenarios {
  steps: List<Step> = [cycle("fan", 2), hand("wipe", 1)]
  oven = Machine { name: "oven", working_c: 172, safe_c: 22, cools_per_minute: 60, steps }
  stdout = """
    22:00  the restaurant is closed
    22:00  oven takes no more orders
    22:00  oven is off
    22:00  job 1 started: oven, fan (2 min)
    22:02  job 1 done: oven, fan
    22:03  oven is waiting for a cooler reading
    22:03  >> Ana, job 2: oven, wipe (1 min, reads 22°C)
    22:04  job 2 done: oven, wipe
    22:04  oven is clean

    CLOSING RECORD
    Finished at 22:04, 4 min after closing.
    Orders: 0 accepted, 0 served, 0 refused.
    Hot water used: 0 L.

    Machine  Off    Steps   State
    oven     22:00  2 of 2  clean at 22:04

    FOR THE MORNING CREW
    Nothing is left to do.

    """
  expect staying_hot(oven, from: "22:00", until: "22:01") == stdout
}

test "an oven that stays hot from the middle of its cycle has cooled until then" with scenarios {
  steps: List<Step> = [cycle("fan", 2), hand("wipe", 1)]
  oven = Machine { name: "oven", working_c: 70, safe_c: 22, cools_per_minute: 60, steps }
  stdout = """
    22:00  the restaurant is closed
    22:00  oven takes no more orders
    22:00  oven is off
    22:00  job 1 started: oven, fan (2 min)
    22:02  job 1 done: oven, fan
    22:02  >> Ana, job 2: oven, wipe (1 min, reads 22°C)
    22:03  job 2 done: oven, wipe
    22:03  oven is clean

    CLOSING RECORD
    Finished at 22:03, 3 min after closing.
    Orders: 0 accepted, 0 served, 0 refused.
    Hot water used: 0 L.

    Machine  Off    Steps   State
    oven     22:00  2 of 2  clean at 22:03

    FOR THE MORNING CREW
    Nothing is left to do.

    """
  expect staying_hot(oven, from: "22:01", until: "22:04") == stdout
}

test "staying hot during a long cycle costs just as long as it lasts" with scenarios {
  (from, until, sent) = each(("22:00", "22:29", "22:58"), ("22:29", "22:31", "22:30"))
  steps: List<Step> = [cycle("fan", 30), hand("wipe", 1)]
  oven = Machine { name: "oven", working_c: 190, safe_c: 45, cools_per_minute: 5, steps }
  expect staying_hot(oven, from, until)
    .contains("{sent}  >> Ana, job 2: oven, wipe (1 min, reads 45°C)\n")
}

test "a busy worker's job goes to somebody else, and its water is only used once" with scenarios {
  kitchen = small_kitchen(
    [cool_machine("soda", [hand("soak", 1, liters: 5, uses_sink: true), dry("air-dry", 30)])],
    crew: [Worker { name: "Ana" }, Worker { name: "Ben", until: clock("22:05") }],
    ends: "22:10",
  )
  night = Night { troubles: [Trouble { who: "Ben", what: :busy }] }
  stdout = """
    22:00  the restaurant is closed
    22:00  soda takes no more orders
    22:00  soda is off
    22:00  >> Ben, job 1: soda, soak (1 min, sink, 5 L hot water, reads 20°C)
    22:00  job 1 declined: soda, soak
    22:00  >> Ana, job 2: soda, soak (1 min, sink, 5 L hot water, reads 20°C)
    22:01  job 2 done: soda, soak
    22:01  job 3 started: soda, air-dry (30 min)

    CLOSING RECORD
    Finished at 22:01, 1 min after closing.
    Orders: 0 accepted, 0 served, 0 refused.
    Hot water used: 5 L.

    Machine  Off    Steps   State
    soda     22:00  1 of 2  drying

    FOR THE MORNING CREW
    Check a machine's temperature before you touch it.
    soda
      - air-dry (left drying: check that it's done, due at 22:31)

    """
  expect night_printed(kitchen, night) == stdout
}

test "nobody is sent to a machine whose probe is silent" with scenarios {
  kitchen = small_kitchen(
    [cool_machine("toaster", [hand("brush", 1)])],
    crew: [Worker { name: "Ana", until: clock("22:03") }],
    ends: "22:10",
  )
  night = Night { troubles: [Trouble { who: "toaster", what: :probe_silent }] }
  stdout = """
    22:00  the restaurant is closed
    22:00  toaster takes no more orders
    22:00  toaster is off
    22:01  toaster is waiting for a fresh reading

    CLOSING RECORD
    Finished at 22:03, 3 min after closing.
    Orders: 0 accepted, 0 served, 0 refused.
    Hot water used: 0 L.

    Machine  Off    Steps   State
    toaster  22:00  0 of 1  left waiting for a fresh reading

    FOR THE MORNING CREW
    Check a machine's temperature before you touch it.
    toaster
      - brush (1 min)

    """
  expect night_printed(kitchen, night) == stdout
}

test "a cycle that fails twice is left for the morning, with all that follows it" with scenarios {
  steps: List<Step> = [cycle("wash", 1, liters: 10), hand("wipe", 1)]
  dishwasher = Machine { ..cool_machine("dishwasher", steps), morning: ["refill the soap"] }
  kitchen = small_kitchen([dishwasher], crew: [Worker { name: "Ana" }], ends: "22:10")
  night = Night { troubles: [Trouble { who: "dishwasher", what: :cycle_fails }] }
  stdout = """
    22:00  the restaurant is closed
    22:00  dishwasher takes no more orders
    22:00  dishwasher is off
    22:00  job 1 started: dishwasher, wash (1 min, 10 L hot water)
    22:01  job 1 failed: dishwasher, wash
    22:01  job 2 started: dishwasher, wash (1 min, 10 L hot water)
    22:02  job 2 failed: dishwasher, wash (left for the morning)

    CLOSING RECORD
    Finished at 22:02, 2 min after closing.
    Orders: 0 accepted, 0 served, 0 refused.
    Hot water used: 20 L.

    Machine     Off    Steps   State
    dishwasher  22:00  0 of 2  a step kept failing

    INCIDENTS
    22:01  job 1 failed: dishwasher, wash
    22:02  job 2 failed: dishwasher, wash (left for the morning)

    FOR THE MORNING CREW
    Check a machine's temperature before you touch it.
    dishwasher
      - wash (1 min)
      - wipe (1 min)
      - refill the soap

    """
  expect night_printed(kitchen, night) == stdout
}

test "a cycle that hangs is given up on five minutes after the night ends" with scenarios {
  dishwasher = cool_machine("dishwasher", [cycle("wash", 1, liters: 10), hand("wipe", 1)])
  kitchen = small_kitchen([dishwasher], crew: [Worker { name: "Ana" }], ends: "22:01")
  night = Night { troubles: [Trouble { who: "dishwasher", what: :cycle_hangs }] }
  stdout = """
    22:00  the restaurant is closed
    22:00  dishwasher takes no more orders
    22:00  dishwasher is off
    22:00  job 1 started: dishwasher, wash (1 min, 10 L hot water)
    22:06  job 1 was never confirmed: dishwasher, wash

    CLOSING RECORD
    Finished at 22:06, 6 min after closing.
    Orders: 0 accepted, 0 served, 0 refused.
    Hot water used: 10 L.

    Machine     Off    Steps   State
    dishwasher  22:00  0 of 2  MAY STILL BE HEATING

    INCIDENTS
    22:06  job 1 was never confirmed: dishwasher, wash

    FOR THE MORNING CREW
    Check a machine's temperature before you touch it.
    dishwasher
      - make sure that its cycle has stopped
      - wash (1 min)
      - wipe (1 min)

    """
  expect night_printed(kitchen, night) == stdout
}
