// Nights when the program is paused, as by Ctrl-Z, while the night's clock runs on.
import random
import sim
import tasks
import server/scenarios { main_host, start_command }
import ../generated { any_kitchen, any_night }
import ../kitchen { Kitchen, Worker }
import ../main { expect_in_order, prints, with_files, with_samples }
import ../night { Night, Trouble, TroubleKind }
import ../pace { Speed }
import ../samples {
  clock, cool_machine, cycle, hand, keep_at, order_at, sample_kitchen, small_kitchen, stop_at,
}

// A pause between two times of the night, and any line that's typed during it.
data Pause { from: Duration, until: Duration, typed: Str? = none }

// Runs the night in the scene's files, and returns what it printed. The night goes on to its end,
// unless it's given a time to be interrupted at.
fn printed_with_pauses(
  pauses: [Pause],
  speed: Speed = 60,
  interrupted_at: Duration? = none,
) -> Text {
  manual = if pauses.any(pause => pause.typed is not none) { "--manual" } else { "" }
  process = start_command("run kitchen.json --night night.json --speed {speed} {manual}")
  var reached = 0s
  for pause in pauses {
    _ = tasks.sleep((pause.from - reached) / speed)
    length = (pause.until - pause.from) / speed
    main_host().pause(length)
    if pause.typed is some(line) { process.type_text("{line}\n") }
    _ = tasks.sleep(length)
    reached = pause.until
  }

  if interrupted_at is some(time) {
    _ = tasks.sleep((time - reached) / speed)
    process.signal(:int)
    expect process.wait_for_exit(1s) == 130
  } else {
    expect process.wait_for_exit(1m) == 0
  }

  expect process.stderr() == ""
  process.stdout()
}

// At the default speed, the sample night takes two minutes.
type PauseMs = Int where 0 <= it <= 90_000

test "the same orders are served, whenever the program is paused" (from: PauseMs, length: PauseMs)
    with scenarios {
  with_samples(() => {
    process = start_command("run kitchen.json --night night.json")
    expect prints(process, "shake machine is off")
    _ = tasks.sleep(from * 1ms)
    main_host().pause(length * 1ms)
    expect process.wait_for_exit(5m) == 0
    expect process.stdout().contains("Orders: 5 accepted, 5 served, 2 refused.")
  })
}

test "a cycle that ended during a pause is done" with scenarios {
  kitchen = small_kitchen([cool_machine("dishwasher", [cycle("wash", 10)])], ends: "22:15")
  with_files(kitchen, Night {}, () => {
    stdout = printed_with_pauses([Pause { from: 4m, until: 23m + 30s }])
    expect stdout.contains("22:23  job 1 done: dishwasher, wash\n")
    expect stdout.ends_with("clean at 22:23\n\nFOR THE MORNING CREW\nNothing is left to do.\n")
  })
}

test "a worker's job that ended during a pause is done once" with scenarios {
  kitchen = small_kitchen(
    [cool_machine("soda", [hand("soak", 3, liters: 5)])],
    crew: [Worker { name: "Ana" }, Worker { name: "Ben", until: clock("22:05") }],
    ends: "22:30",
  )
  with_files(kitchen, Night {}, () => {
    stdout = printed_with_pauses([Pause { from: 2m, until: 11m + 30s }])
    expect_in_order(stdout, [">> Ben, job 1", "22:11  job 1 done", "Hot water used: 5 L."])
    expect not stdout.contains("Ana") and not stdout.contains("INCIDENTS")
  })
}

// Checks how a job ended, from the minute that it began and the night's troubles. It's written from
// NOTES.md's words.
fn expect_right_ending(restaurant: Kitchen, troubles: [Trouble], line: Str, log: Str) {
  hours = restaurant.hours
  began = hours.elapsed_at(clock(line[..5]))
  number = (line.cut_text("job ").1 else "").split_in(ascii_set(": ")).first() else ""
  minutes = (line.cut('(').1 else "").cut(' ').0.to_int() else panic("a job has minutes")
  worker = restaurant.crew.first_where(each => line.contains(">> {each.name},"))
  machine = restaurant.machines.first_where(each => line.contains(": {each.name},"))
  who = worker?.name else machine?.name else panic("a job is at a machine")
  script = Night { troubles }
  holdup: TroubleKind = if worker is none { :cycle_hangs } else { :distracted }
  var ended = began + minutes * 1m
  while ended < 3h and script.has_trouble(who, holdup, hours, ended) { ended += 1m }

  ending = if script.has_trouble(who, :busy, hours, began) {
    "declined"
  } else if ended >= 3h {
    "was never confirmed"
  } else if ended > (worker?.leaves_at(hours) else hours.home_time()) + 5m {
    return  // It's too late, unless the scheduler was later still.
  } else if script.has_trouble(who, :cycle_fails, hours, ended) {
    "failed"
  } else {
    "done"
  }

  expect log.count("  job {number} {ending}: ") == 1
}

test "a pause never changes how a simulated job ends" (seed: u32) with scenarios {
  var rng = random.new(seed)
  restaurant = any_kitchen(edit rng)
  script = any_night(edit rng, restaurant)
  var pauses = List<Pause>()
  for _ in 0..3 {
    from = (pauses.last()?.until else 0s) + rng.below(500) * 3s
    length = rng.below(if rng.chance(0.5) { 200 } else { 1500 }) * 3s
    pauses.push(Pause { from, until: from + length })
  }

  with_files(restaurant, script, () => {
    // A minute of the night takes 20 ms, so a pause often comes just as a job begins or ends.
    stdout = simulate(only: [], () => printed_with_pauses(pauses, speed: 3000))
    log = stdout.cut_text("CLOSING RECORD").0
    for line in log.lines() {
      is_drying = restaurant.machines.any(machine => {
        machine.steps.any(step => step.kind is :dry and line.contains(step.name))
      })

      if (line.contains(" started: ") or line.contains(", job ")) and not is_drying {
        expect_right_ending(restaurant, script.troubles, line, log)
      }
    }
  })
}

test "an order that's typed during a pause comes after the file's stop" with scenarios {
  pause = Pause { from: 2m, until: 14m + 30s, typed: "order fried chicken" }
  with_files(sample_kitchen(), Night { stops: [stop_at("20:50", "big fryer")] }, () => {
    stdout = simulate(only: [], () => {
      sim.set_max_delay(0ms)
      printed_with_pauses([pause], interrupted_at: pause.until + 2m)
    })

    expect_in_order(stdout, [
      "20:59  order refused (fried chicken): no more fried chicken tonight\n",
      "fried chicken at 20:50, orders refused: 1\n",
    ])
  })
}

test "whatever is typed during a pause comes after all that fell due, and before the rest"
    with scenarios {
  (typed, answer) = each(
    ("order burger", "accepted: burger"),
    ("keep cola until 21:30", "cola is promised"),
    ("stop soda dispenser", "can't stop soda dispenser"),
    ("done 99", "job 99 isn't waiting"),
  )
  night = Night {
    orders: [order_at("20:47", ["cola"]), order_at("20:51", ["fries"])],
    keeps: [keep_at("20:48", "fries", until: "21:30")],
    stops: [stop_at("20:49", "toaster")],
  }

  pause = Pause { from: 1m, until: 5m + 30s, typed }
  with_files(sample_kitchen(), night, () => {
    stdout = simulate(only: [], () => {
      sim.set_max_delay(0ms)
      printed_with_pauses([pause], interrupted_at: pause.until + 2m)
    })

    expect_in_order(stdout, [
      "accepted: cola",
      "fries is promised",
      "can't stop toaster",
      answer,
      "accepted: fries",
    ])
  })
}
