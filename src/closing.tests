// Whole nights, with every task running and the inspector listening in.
import random
import ./floor { Floor }
import ./generated {
  Stall, TypedAnswer, any_kitchen, any_night, any_promising_kitchen, any_stalls, any_typing,
}
import ./input_files
import ./inspector { Inspector }
import ./kitchen { HotWater, Step, Worker }
import ./mail { Mailboxes }
import ./night { Night, Trouble }
import ./record
import ./samples { clock, night_file, rough_night_file, sample_kitchen }
import ./simulation { Simulation }
import ./station { Reading }

fn type_answers(answers: [TypedAnswer], pace: Pace) {
  for answer in answers {
    if not pace.sleep(answer.pause) { return }
    Mail.send(answer.report)
  }
}

fn wait_out(stalls: [Stall], pace: Pace) {
  for stall in stalls {
    if stall.from <= pace.now() < stall.until { _ = pace.sleep_until(stall.until) }
  }
}

// Plays a night to its end, or until it's interrupted after `cut_at`.
fn inspected_night(
  kitchen: Kitchen,
  night: Night,
  typed: [TypedAnswer] = [],
  cut_at: Duration = forever,
  stalls: [Stall] = [],
) -> Closing {
  var closing = Closing.new(kitchen)
  pace = Pace.start(1)
  simulation = Simulation { kitchen, night, pace }
  with Mail = Mailboxes.new(), Floor = simulation {
    with Floor, Mail = Inspector.new(kitchen, pace) {
      tasks.cancel_when(
        () => closing.run(pace, lines => {
          Floor.read(lines)
          wait_out(stalls, pace)
        }),
        () => {
          _ = tasks.race(
            () => tasks.sleep(cut_at),
            () => tasks.all(() => simulation.run(), () => type_answers(typed, pace)),
          )
        },
      )

      text = record.write(closing)
      Floor.check_record(text)
      if pace.now() < cut_at {
        expect text.starts_with("CLOSING RECORD\nFinished at ")
        expect Floor.uncooked.is_empty() and Floor.off.size == kitchen.machines.size
        Floor.check_nothing_fits()
        cooked = Floor.tickets.map(ticket => "{ticket.part.item}")
        expect_core_orders_made(kitchen, night, cooked, Floor.turned_away)
      }
    }
  }

  closing
}

// An order is refused whole if it also has an item that's gone, which the inspector has checked.
fn expect_core_orders_made(kitchen: Kitchen, night: Night, cooked: [Text], turned_away: [Text]) {
  hours = kitchen.hours
  in_time = night.orders.filter(order => hours.elapsed_at(order.at) < hours.closing_time())
  for item in kitchen.menu.filter(item => item.core) {
    wanted = in_time.sum(order => order.items.count(name => name == item.name))
      - turned_away.count(name => name == item.name)
    expect cooked.count(name => name == item.name) == wanted * item.needs.size
  }
}

test "every rule holds in any kitchen, whatever goes wrong" (seed: u32) {
  var rng = random.new(seed)
  kitchen = any_kitchen(edit rng)
  closing = inspected_night(kitchen, any_night(edit rng, kitchen), any_typing(edit rng))

  // The crew only stays more than five minutes late to finish the orders.
  last_off = closing.dispatch.progress.map((_, progress) => progress.off_at).max() else 0s
  expect closing.dispatch.now <= max(kitchen.hours.home_time() + 5m, last_off) + 10s
}

test "every rule holds when nobody confirms a job, and `busy` is typed again and again" (
  seed: u32,
) {
  var rng = random.new(seed)
  kitchen = any_kitchen(edit rng)
  troubles = kitchen.crew.map(worker => Trouble { who: worker.name, what: :distracted })
  var typed = List<TypedAnswer>()
  for _ in 0..30 {
    typed.push(TypedAnswer { pause: rng.below(240) * 1s, report: :worker_busy(1 + rng.below(5)) })
  }

  _ = inspected_night(kitchen, Night { troubles }, typed)
}

test "the record is true, and leaves nothing out, whenever the night is interrupted" (seed: u32) {
  var rng = random.new(seed)
  kitchen = any_kitchen(edit rng)
  night = any_night(edit rng, kitchen)
  _ = inspected_night(kitchen, night, any_typing(edit rng), cut_at: rng.below(3600) * 1s)
}

test "every rule holds, and no customer is lost, however the output is held up" (seed: u32) {
  var rng = random.new(seed)
  kitchen = any_kitchen(edit rng)
  night = any_night(edit rng, kitchen)
  _ = inspected_night(kitchen, night, any_typing(edit rng), stalls: any_stalls(edit rng))
}

test "every promise is kept when there are many, however the output is held up" (seed: u32) {
  var rng = random.new(seed)
  kitchen = any_promising_kitchen(edit rng)
  stalls = if rng.chance(0.5) { any_stalls(edit rng) } else { [] }
  _ = inspected_night(kitchen, any_night(edit rng, kitchen), stalls: stalls)
}

test "given time and no trouble, only the last drying is left" (seed: u32) {
  var rng = random.new(seed)
  var kitchen = any_kitchen(edit rng)
  drawn = any_night(edit rng, kitchen)
  night = Night { orders: drawn.orders, stops: drawn.stops }
  kitchen.hours.ends = clock("12:00")
  kitchen.crew.push(Worker { name: "all night" })
  for _, station in inspected_night(kitchen, night).dispatch.cleaning.stations {
    expect station.steps_left().all(step => step.kind is :dry)
  }
}

test "a spare machine that never waits its turn is clean at about closing time" (seed: u32) {
  var rng = random.new(seed)
  drawn = any_kitchen(edit rng)
  var machine = copy drawn.machines[0]
  machine.steps.push(Step { kind: :hand, name: "look it over", minutes: 1 })
  kitchen = Kitchen {
    ..sample_kitchen(),
    hot_water: each(HotWater { liters: 1000, refill_per_minute: 1 }, drawn.hot_water),
    machines: [machine],
    menu: [],
  }

  // The plan rounds each wait for cooling up to a minute, and readings are 20 seconds apart.
  steps = machine.steps.size
  clean_at = inspected_night(kitchen, Night {}).dispatch.progress[machine.name].cleaned_at
    else panic("it was never cleaned")
  expect steps * -1m <= clean_at - kitchen.hours.closing_time() <= steps * 30s
}

test "every rule holds in whatever order the tasks run" {
  kitchen = sample_kitchen()
  script = input_files.parse_night(rough_night_file, kitchen)
  _ = simulate(only: [], () => inspected_night(kitchen, script))
}

test "a machine that says it's off while it's still serving isn't cleaned" {
  var closing = Closing.new(sample_kitchen())
  expect closing.round([:order(["burger"], 0m), :switched_off("toaster")], 0m)
    .contains("20:45  toaster says that it's off, but wasn't told to be\n")
  _ = closing.round([:reading("toaster", Reading { celsius: 22, taken_at: 1m })], 1m)
  expect Floor.prompt never called
}

test "a round that's late takes the last orders, and then closes" {
  var closing = Closing.new(sample_kitchen())
  _ = closing.round([], 74m)
  last_moment = 75m - 1us
  orders: List<Report> = [
    :order(["cola"], last_moment),
    :order(["cola", "shake"], last_moment),
    :order(["cola"], 75m),
  ]
  expect closing.round(orders, 80m).lines()[..4] == [
    "22:05  order 1 accepted: cola",
    "22:05  order refused (cola, shake): no more shake tonight",
    "22:05  order refused (cola): we're closed",
    "22:05  the restaurant is closed",
  ]
  expect Floor.switch_off("soda dispenser") never called
}

test "a round that's late judges a request by its own time, and takes the orders that it covers" {
  var closing = Closing.new(sample_kitchen())
  _ = closing.round([], 20m)
  reports: List<Report> = [
    :keep("fried chicken", clock("21:15"), 21m),
    :order(["fried chicken"], 29m),
  ]
  expect closing.round(reports, 35m).lines() == [
    "21:20  fried chicken is promised until 21:15",
    "21:20  order 1 accepted: fried chicken",
    "21:20  big fryer takes no more orders (off the menu: fried chicken)",
  ]
}

test "a round that's late judges a request to stop by its own time" {
  var closing = Closing.new(sample_kitchen())
  _ = closing.round(
    [:keep("shake", clock("21:50"), 0m), :keep("fried chicken", clock("22:00"), 0m)],
    0m,
  )
  _ = closing.round([], 50m)
  reports: List<Report> = [
    :stop("toaster", 60m),
    :stop("shake machine", 61m),
    :order(["burger", "shake"], 62m),
    :stop("shake machine", 65m),
    :order(["shake"], 66m),
  ]
  expect closing.round(reports, 80m).lines()[..6] == [
    "22:05  can't stop toaster: burger needs it until 22:00",
    "22:05  can't stop shake machine: shake needs it until 21:50",
    "22:05  order 1 accepted: burger, shake",
    "22:05  shake machine takes no more orders (off the menu: shake)",
    "22:05  order refused (shake): no more shake tonight",
    "22:05  the restaurant is closed",
  ]
  expect record.write(closing).contains("OFF THE MENU EARLY\nshake at 21:50, orders refused: 1\n\n")
}

test "a request to stop that's reported out of turn costs no core order" {
  var closing = Closing.new(sample_kitchen())
  _ = closing.round([], 74m)
  expect closing.round([:stop("soda dispenser", 75m), :order(["cola"], 74m)], 80m).lines()[..2] == [
    "22:05  can't stop soda dispenser: cola needs it until 22:00",
    "22:05  order 1 accepted: cola",
  ]
}

test "orders that came before closing are taken, even if the output is held up until after it" {
  kitchen = sample_kitchen()
  pace = Pace.start(1)
  simulation = Simulation { kitchen, night: input_files.parse_night(night_file, kitchen), pace }
  var closing = Closing.new(kitchen)
  with Mail = Mailboxes.new(), Floor = simulation {
    // Nobody reads the screen from 21:35 to 22:05.
    tasks.cancel_when(
      () => closing.run(pace, _ => {
        if 50m <= pace.now() < 80m { _ = pace.sleep_until(80m) }
      }),
      () => simulation.run(),
    )
  }

  expect record.write(closing).contains("Orders: 5 accepted, 5 served, 2 refused.")
}
