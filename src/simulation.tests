import random
import sim
import ./mail { Mailboxes }
import ./samples { clock, sample_kitchen, sample_machine, step_named }
import ./night { Arrival, KeepRequest, StopRequest, Trouble }
import ./service { Part }

with Mail = Mailboxes.new()

// Runs the sample kitchen's floor, in real time, beside a scene that stands in for the scheduler.
fn on_the_floor(night: Night, scene: fn(Simulation)) {
  sim.set_max_delay(0ms)
  simulation = Simulation { kitchen: sample_kitchen(), night, pace: Pace.start(1) }
  tasks.cancel_when(() => scene(simulation), () => simulation.run())
}

// Returns what's reported in this time and one second more.
fn reports_in(time: Duration) -> List<Report> {
  _ = tasks.sleep(time + 1s)
  Mail.take_reports(0s)  // An order has to be delivered without being asked for.
}

fn readings_in(time: Duration) -> List<Int> {
  reports_in(time).filter_map(report => if report is :reading(_, it) { it.celsius } else { none })
}

fn job_for(machine: Name, step: Str, worker: Name?, started_at: Duration = 0s) -> Job {
  Job { number: 1, machine, step: step_named(sample_machine(machine), step), worker, started_at }
}

test "customers arrive in order of time, however they're listed" {
  late = Arrival { at: clock("20:47"), items: ["cola"] }
  early = Arrival { at: clock("20:46"), items: ["fries"] }
  on_the_floor(Night { orders: [late, early] }, _ => {
    expect reports_in(1m) == [:order(["fries"], 1m)] and reports_in(1m) == [:order(["cola"], 2m)]
  })
}

test "requests arrive in order of time, and then of the file" {
  until = clock("21:30")
  keeps = [("20:47", "shake"), ("20:46", "fries"), ("20:46", "cola")].map(
    ((at, item)) => KeepRequest { at: clock(at), item, until }
  )

  on_the_floor(Night { keeps }, _ => {
    expect reports_in(1m) == [:keep("fries", until, 1m), :keep("cola", until, 1m)]
    expect reports_in(1m) == [:keep("shake", until, 2m)]
  })
}

test "requests to stop come after the orders and keeps of their time, in the file's order" {
  (at, until) = (clock("20:46"), clock("21:30"))
  night = Night {
    orders: [Arrival { at, items: ["cola"] }],
    keeps: [KeepRequest { at, item: "shake", until }],
    stops: [
      StopRequest { at: clock("20:47"), machine: "small grill" },
      StopRequest { at, machine: "toaster" },
      StopRequest { at, machine: "big grill" },
    ],
  }

  on_the_floor(night, _ => {
    expect reports_in(1m) == [
      :order(["cola"], 1m),
      :keep("shake", until, 1m),
      :stop("toaster", 1m),
      :stop("big grill", 1m),
    ]
    expect reports_in(1m) == [:stop("small grill", 2m)]
  })
}

test "a typed request comes after the file's earlier ones, even if they weren't delivered yet" {
  typed = each(Report.keep("shake", clock("21:30"), 2m), Report.stop("toaster", 2m))
  requests: List<Report> = [
    :keep("shake", clock("21:30"), 1m),
    typed,
    :keep("shake", clock("21:30"), 3m),
  ]
  Mail.send_at(1m, requests[0])
  Mail.send_at(3m, requests[2])
  Mail.send_at(2m, requests[1])
  expect Mail.take_reports(3m) == requests
}

test "a machine cooks one ticket at a time, while a worker does something else" {
  ticket = Ticket {
    order: 1,
    position: 0,
    part: Part { item: "burger", machine: "toaster", takes: 3m },
  }

  on_the_floor(Night {}, floor => {
    for _ in 0..2 { floor.cook(ticket) }
    floor.prompt(job_for("big fryer", "drain the oil", "Ana"))
    expect reports_in(5m) == [:cooked(ticket), :worker_answered(1, :done)]
    expect reports_in(1m) == [:cooked(ticket)]
  })
}

test "a machine cools to the room's temperature, and a cycle heats it again" {
  on_the_floor(Night {}, floor => {
    floor.switch_off("small fryer")
    expect readings_in(1m) == [172, 169, 165] and readings_in(20m).last() == 22
    floor.run_cycle(job_for("small fryer", "boil-out", none, floor.pace.now()))
    expect reports_in(8m) == [:cycle_ended(1, :done)] and readings_in(1m) == [92, 89, 85]
  })
}

fn until_2100(who: Name, what: TroubleKind) -> Night {
  Night { troubles: [Trouble { who, what, until: clock("21:00") }] }
}

test "a machine may stay hot, and its probe may be silent or late" {
  (what, first_readings) = each<(TroubleKind, List<Int>)>(
    (:stays_hot, [175, 175, 175, 175, 175, 175, 175]),
    (:probe_silent, []),
    (:probe_lags, [172]),
  )
  on_the_floor(until_2100("small fryer", what), floor => {
    floor.switch_off("small fryer")
    expect readings_in(140s) == first_readings and readings_in(40m).last() == 22
  })
}

// Plays the small fryer's first hour a second at a time, with a boil-out that begins at this time,
// and returns its temperature at each second. It's written from NOTES.md's words.
fn heat_played(night: Night, boil_out_at: Duration) -> List<Int> {
  hours = sample_kitchen().hours
  var temperatures = List<Int>(), sixths = 175 * 6, has_ended = false
  for second in 0..=3601 {
    now = second * 1s
    troubles = night.troubles
      .filter(each => hours.elapsed_at(each.from else hours.starts) <= now)
      .filter(each => now < hours.elapsed_at(each.until else hours.ends))
      .map(each => each.what)
    if not has_ended and now >= boil_out_at + 8m and not troubles.has(:cycle_hangs) {
      has_ended = true
      if sixths.ceil_div(6) < 95 { sixths = 95 * 6 }
    }

    // It loses 10°C a minute, which is a sixth of a degree each second.
    temperatures.push(sixths.ceil_div(6))
    if not troubles.has(:stays_hot) and sixths > 22 * 6 { sixths -= 1 }
  }

  temperatures
}

test "a machine cools just while it doesn't stay hot, whatever it's doing" (seed: u32) {
  var rng = random.new(seed), night = Night {}
  starts = sample_kitchen().hours.starts
  for _ in 0..rng.below(6) {
    (what, unit) = if rng.chance(0.8) {
      (TroubleKind.stays_hot, 1s)
    } else {
      (TroubleKind.cycle_hangs, 10s)
    }

    from = starts.plus(rng.below(20m / unit) * unit)
    until = from.plus(rng.below(8m / unit) * unit)
    night.troubles.push(Trouble { who: "small fryer", what, from, until })
  }

  boil_out_at = rng.below(60) * 10s
  temperatures = heat_played(night, boil_out_at)
  on_the_floor(night, floor => {
    floor.switch_off("small fryer")
    _ = tasks.sleep(boil_out_at)
    floor.run_cycle(job_for("small fryer", "boil-out", none, boil_out_at))
    reports = reports_in(1h - boil_out_at)
    expect reports.last() is some(:reading(_, _))
    for report in reports {
      if report is :reading(_, it) { expect it.celsius == temperatures[it.taken_at / 1s] }
    }
  })
}

test "a machine that only hears of its cycle after a pause still has that cycle's heat" {
  simulate(only: [], () => {
    with Mail = Mailboxes.new() {
      on_the_floor(Night {}, floor => {
        floor.switch_off("shake machine")

        // Its wait for the next reading runs out just now, and its rinse ended two minutes ago.
        _ = (tasks.sleep(14m), Mail.take_reports(0s))
        floor.run_cycle(job_for("shake machine", "hot rinse", none))
        expect readings_in(20s) == [59]
      })
    }
  })
}

test "a cycle may fail or hang" {
  (what, at_8m, at_15m) = each<(TroubleKind, Report?, Report?)>(
    (:cycle_fails, :cycle_ended(1, :failed), none),
    (:cycle_hangs, none, :cycle_ended(1, :done)),
  )
  on_the_floor(until_2100("small fryer", what), floor => {
    floor.switch_off("small fryer")
    floor.run_cycle(job_for("small fryer", "boil-out", none))
    expect reports_in(8m).first_where(report => report is :cycle_ended(_, _)) == at_8m
    expect reports_in(7m).first_where(report => report is :cycle_ended(_, _)) == at_15m
  })
}

test "a busy worker declines" {
  on_the_floor(until_2100("Ana", :busy), floor => {
    floor.prompt(job_for("toaster", "brush out the crumbs", "Ana"))
    expect reports_in(0s) == [:worker_answered(1, :declined)]
  })
}

test "a distracted worker confirms late" {
  on_the_floor(until_2100("Ana", :distracted), floor => {
    floor.prompt(job_for("toaster", "brush out the crumbs", "Ana"))
    expect reports_in(14m) == [] and reports_in(1m) == [:worker_answered(1, :done)]
  })
}
