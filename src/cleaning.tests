import ./kitchen { Celsius, Liters }
import ./samples { sample_kitchen }

// Returns the sample kitchen with every machine off, and with a reading of 30°C at 1m.
fn all_cool() -> Cleaning {
  kitchen = sample_kitchen()
  var cleaning = Cleaning.new(kitchen)
  for machine in kitchen.machines {
    cleaning.add_machine(machine, 0s)
    cleaning.note_reading(machine.name, Reading { celsius: 30, taken_at: 1m }, 1m)
  }

  cleaning
}

fn Cleaning.blocker(self, machine: Str, now: Duration) -> Obstacle? {
  station = @stations[machine]
  @obstacle(station, station.steps_left()[0], now)
}

fn Cleaning.do_step(edit self, machine: Str, worker: Name?, outcome: Outcome, now: Duration) {
  job = @start(machine, worker, now)
  expect @end(job.number, outcome, now) == job
}

test "a worker waits for a reading that's fresh and at most the safe temperature" {
  var cleaning = all_cool()
  expect cleaning.blocker("toaster", 3m) == :no_reading
  expect cleaning.start("toaster", "Ana", 3m) fails :no_reading
  cleaning.note_reading("toaster", Reading { celsius: 46, taken_at: 4m }, 4m)
  expect cleaning.blocker("toaster", 4m) == :too_hot
  expect cleaning.start("toaster", "Ana", 4m) fails :too_hot
  cleaning.note_reading("toaster", Reading { celsius: 45, taken_at: 5m }, 5m)
  expect cleaning.start("toaster", "Ana", 6m).step.name == "brush out the crumbs"
}

// Returns the sample kitchen with just a kettle off, whose first step is a rinse.
fn kettle(working_c: Celsius, liters: Liters, later_c: Celsius?) -> Cleaning {
  steps: List<Step> = [
    Step { kind: :cycle, name: "rinse", minutes: 1, liters },
    Step { kind: :cycle, name: "steam", minutes: 1, heats_to_c: later_c },
  ]

  var cleaning = Cleaning.new(sample_kitchen())
  cleaning.add_machine(Machine { name: "kettle", working_c, safe_c: 45, steps }, 0s)
  cleaning
}

test "water only goes into a hot machine on a fresh reading of at most 100°C" {
  var cleaning = each(kettle(101, 1, none), kettle(4, 1, 101))
  expect cleaning.blocker("kettle", 1m) == :no_reading
  cleaning.note_reading("kettle", Reading { celsius: 101, taken_at: 1m }, 1m)
  expect cleaning.blocker("kettle", 1m) == :too_hot
  expect cleaning.start("kettle", none, 1m) fails :too_hot
  cleaning.note_reading("kettle", Reading { celsius: 100, taken_at: 2m }, 2m)
  expect cleaning.blocker("kettle", 3m + 1us) == :no_reading
  cleaning.do_step("kettle", none, :failed, 3m)

  // The second try needs a reading of its own.
  expect cleaning.blocker("kettle", 3m) == :no_reading
}

test "a cycle needs no reading if it has no water, or its machine isn't hot" {
  var cleaning = each(kettle(175, 0, 200), kettle(100, 1, 100))
  expect cleaning.start("kettle", none, 0s).step.name == "rinse"
}

test "a machine that's still on can't be cleaned" {
  var cleaning = Cleaning.new(sample_kitchen())
  cleaning.note_reading("toaster", Reading { celsius: 30, taken_at: 1m }, 1m)
  expect cleaning.start("toaster", "Ana", 1m) fails :not_off
}

test "a cycle spoils the readings before it, and one that never ends keeps everyone away" {
  var cleaning = all_cool()
  cleaning.do_step("shake machine", none, :done, 1m)
  expect cleaning.blocker("shake machine", 1m) == :no_reading
  cleaning.do_step("small fryer", "Ana", :done, 1m)
  cleaning.do_step("small fryer", none, :unconfirmed, 1m)
  expect cleaning.blocker("small fryer", 1h) == :not_off
}

test "jobs take turns with a worker, a machine and the sink" {
  var cleaning = all_cool()
  cleaning.do_step("big grill", "Ana", :done, 1m)
  expect cleaning.start("soda dispenser", "Ana", 1m).number == 2
  expect cleaning.start("toaster", each<Name?>("Ana", none), 1m) fails :no_worker
  expect cleaning.start("soda dispenser", "Ben", 1m) fails :busy
  expect cleaning.blocker("big grill", 1m) == :no_sink
  expect cleaning.end(2, :done, 1m) is not none and cleaning.end(2, :done, 1m) is none
  expect cleaning.start("big grill", "Ana", 1m) succeeds
}

test "hot water is set aside for a job, and used up unless the job is declined" {
  var cleaning = all_cool()
  cleaning.do_step("soda dispenser", "Ana", :declined, 1m)
  cleaning.do_step("big fryer", "Ana", :done, 1m)
  expect cleaning.start("shake machine", none, 1m).number == 3 and cleaning.tank.liters == 40
  expect cleaning.blocker("big fryer", 1m) == :no_hot_water
  expect cleaning.end(3, :failed, 1m) is not none and cleaning.tank.liters == 20
  cleaning.heat_water_until(2m)
  expect cleaning.blocker("big fryer", 2m) == :no_hot_water
  cleaning.heat_water_until(3m)
  cleaning.note_reading("big fryer", Reading { celsius: 30, taken_at: 3m }, 3m)
  expect cleaning.start("big fryer", none, 3m).step.name == "boil-out"
}
