// What comes of a night file's troubles.
import server/scenarios
import ../kitchen { Machine, Step, Worker }
import ../main { expect_in_order, night_printed }
import ../night { Night, Trouble }
import ../samples { clock, cycle, hand, rough_night_file, sample_kitchen, small_kitchen }

test "a rough night delays the cleaning, and doesn't hurry anyone" with scenarios {
  var rough = night.parse(rough_night_file, sample_kitchen())

  // The fryer is cool at 21:25, so its probe has to be silent for longer to delay anyone.
  for edit trouble in rough.troubles {
    if trouble.what is :probe_silent { trouble.until = clock("21:35") }
  }

  expect_in_order(night_printed(sample_kitchen(), rough, speed: 1), [
    "20:57  job 1 failed: shake machine, hot rinse\n",
    "job 2 started: shake machine, hot rinse",
    "21:16  big fryer is waiting for a fresh reading\n",
    "21:35  >> Ben, job 5: big fryer, drain the oil",
    "Orders: 5 accepted, 5 served, 2 refused.\n",
    "INCIDENTS\n20:57  job 1 failed",
  ])
}

// Returns what's printed on a night when an oven stays hot between these times. Ana is the crew.
fn staying_hot(oven: Machine, from: Str, until: Str) -> Text {
  trouble = Trouble { who: oven.name, what: :stays_hot, from: clock(from), until: clock(until) }
  kitchen = small_kitchen([oven], crew: [Worker { name: "Ana" }], ends: "23:30")
  night_printed(kitchen, Night { troubles: [trouble] })
}

test "an oven that stays hot for the start of its cycle only cools after that" with scenarios {
  steps: List<Step> = [cycle("fan", 2), hand("wipe", 1)]
  oven = Machine { name: "oven", working_c: 172, safe_c: 22, cools_per_minute: 60, steps }
  stdout = """
    22:00  the restaurant is closed
    22:00  oven takes no more orders
    22:00  oven is off
    22:00  job 1 started: oven, fan (2 min)
    22:02  job 1 done: oven, fan
    22:03  oven is waiting for a cooler reading
    22:03  >> Ana, job 2: oven, wipe (1 min, reads 22°C)
    22:04  job 2 done: oven, wipe
    22:04  oven is clean

    CLOSING RECORD
    Finished at 22:04, 4 min after closing.
    Orders: 0 accepted, 0 served, 0 refused.
    Hot water used: 0 L.

    Machine  Off    Steps   State
    oven     22:00  2 of 2  clean at 22:04

    FOR THE MORNING CREW
    Nothing is left to do.

    """
  expect staying_hot(oven, from: "22:00", until: "22:01") == stdout
}

test "an oven that stays hot from the middle of its cycle has cooled until then" with scenarios {
  steps: List<Step> = [cycle("fan", 2), hand("wipe", 1)]
  oven = Machine { name: "oven", working_c: 70, safe_c: 22, cools_per_minute: 60, steps }
  stdout = """
    22:00  the restaurant is closed
    22:00  oven takes no more orders
    22:00  oven is off
    22:00  job 1 started: oven, fan (2 min)
    22:02  job 1 done: oven, fan
    22:02  >> Ana, job 2: oven, wipe (1 min, reads 22°C)
    22:03  job 2 done: oven, wipe
    22:03  oven is clean

    CLOSING RECORD
    Finished at 22:03, 3 min after closing.
    Orders: 0 accepted, 0 served, 0 refused.
    Hot water used: 0 L.

    Machine  Off    Steps   State
    oven     22:00  2 of 2  clean at 22:03

    FOR THE MORNING CREW
    Nothing is left to do.

    """
  expect staying_hot(oven, from: "22:01", until: "22:04") == stdout
}

test "staying hot during a long cycle costs just as long as it lasts" with scenarios {
  (from, until, sent) = each(("22:00", "22:29", "22:58"), ("22:29", "22:31", "22:30"))
  steps: List<Step> = [cycle("fan", 30), hand("wipe", 1)]
  oven = Machine { name: "oven", working_c: 190, safe_c: 45, cools_per_minute: 5, steps }
  expect staying_hot(oven, from, until)
    .contains("{sent}  >> Ana, job 2: oven, wipe (1 min, reads 45°C)\n")
}
