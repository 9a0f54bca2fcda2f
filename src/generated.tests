// Small, crowded kitchens and nights, made from a seed.
import random { Rng }
import time { TimeOfDay }
import ./floor { Report }
import ./hours { Hours }
import ./kitchen { HotWater, Item, Kitchen, Label, Machine, Name, Step, StepKind, Worker }
import ./night { Arrival, KeepRequest, Night, StopRequest, Trouble, TroubleKind }
import ./samples { clock, machine_taking }

// Every night crosses midnight.
fn after(minutes: Int) -> TimeOfDay { clock("23:40").plus(minutes * 1m) }

fn pick<T: Copy>(edit rng: Rng, items: [T]) -> T { rng.choice(items) else panic("nothing to pick") }

fn any_step(edit rng: Rng, name: Str) -> Step {
  kind = pick(edit rng, [StepKind.hand, :hand, :cycle, :dry])
  Step {
    kind,
    name,
    minutes: 1 + rng.below(5),
    liters: if kind is :dry { 0 } else { rng.below(11) },
    uses_sink: kind is not :dry and rng.chance(0.5),
    heats_to_c: if kind is :cycle and rng.chance(0.7) {
      pick(edit rng, [90, 100, 150])
    } else {
      none
    },
  }
}

fn any_machine(edit rng: Rng, name: Name) -> Machine {
  var steps = List<Step>()
  for at in 0..rng.below(5) { steps.push(any_step(edit rng, "{name} step {at}")) }
  working_c = pick(edit rng, [4, 46, 100, 180, 180])
  var morning = List<Label>()
  for at in 0..rng.below(5) { morning.push("{name} morning task {at}") }
  safe_c = pick(edit rng, [30, 45, 60])
  Machine { name, working_c, safe_c, cools_per_minute: 10 + rng.below(30), steps, morning }
}

pub fn any_kitchen(edit rng: Rng) -> Kitchen {
  var machines = List<Machine>(), menu = List<Item>(), crew = List<Worker>()
  for at in 0..1 + rng.below(5) { machines.push(any_machine(edit rng, "machine {at}")) }
  names = machines.map(machine => copy machine.name)
  for at in 0..1 + rng.below(3) {
    var needs = List<List<Name>>()
    for _ in 0..rng.below(3) { needs.push(rng.sample(names, 1 + rng.below(names.size))) }
    menu.push(Item { name: "item {at}", core: rng.chance(0.6), minutes: 1 + rng.below(4), needs })
  }

  for at in 0..rng.below(4) {
    from = after(rng.below(30))
    crew.push(Worker { name: "worker {at}", from, until: after(30 + rng.below(31)) })
  }

  open_for = rng.below(45)
  for edit item in menu {
    if not item.core and rng.chance(0.5) { item.until = after(min(rng.below(50), open_for)) }
  }

  Kitchen {
    hours: Hours { starts: after(0), closes: after(open_for), ends: after(60) },
    sinks: 1 + rng.below(2),
    hot_water: HotWater { liters: 10 + rng.below(10), refill_per_minute: 1 + rng.below(3) },
    crew,
    machines,
    menu,
  }
}

// Its machines are nearly all spare, and its promises overlap, so that several are held at once.
pub fn any_promising_kitchen(edit rng: Rng) -> Kitchen {
  var kitchen = any_kitchen(edit rng)
  names = kitchen.machines.map(machine => copy machine.name)
  open_for = kitchen.hours.closing_time() / 1m
  for edit item in kitchen.menu { item.core = item.core and rng.chance(0.2) }
  for at in 0..1 + rng.below(5) {
    var needs = List<List<Name>>()
    for _ in 0..1 + rng.below(2) {
      needs.push(rng.sample(names, min(1 + rng.below(3), names.size)))
    }

    until = after(rng.below(open_for + 1))
    kitchen.menu.push(Item { name: "special {at}", core: false, minutes: 1, needs, until })
  }

  kitchen
}

// Its machines are due early and stand in for each other, so that holding one often frees another.
pub fn any_tangled_kitchen(edit rng: Rng) -> Kitchen {
  var kitchen = Kitchen { ..any_kitchen(edit rng), machines: [], menu: [] }
  kitchen.hours.closes = after(15)
  for at in 0..3 + rng.below(6) {
    kitchen.machines.push(machine_taking("machine {at}", 1 + rng.below(12)))
  }

  names = kitchen.machines.map(machine => copy machine.name)
  for at in 0..3 + rng.below(6) {
    var needs = List<List<Name>>()
    for _ in 0..1 + rng.below(2) { needs.push(rng.sample(names, pick(edit rng, [1, 2, 2, 3]))) }
    core = rng.chance(0.1)
    until: TimeOfDay? = if not core and rng.chance(0.5) { after(rng.below(16)) } else { none }
    kitchen.menu.push(Item { name: "item {at}", core, minutes: 1, needs, until })
  }

  kitchen
}

// Most orders are small, so that the machines usually finish in time to be cleaned.
fn any_arrival(edit rng: Rng, menu: [Item]) -> Arrival {
  size = if rng.chance(0.85) { 1 + rng.below(2) } else { 3 + rng.below(6) }
  var items = List<Name>()
  for _ in 0..size { items.push(pick(edit rng, menu).name) }
  Arrival { at: after(rng.below(50)), items }
}

pub fn any_night(edit rng: Rng, kitchen: Kitchen) -> Night {
  var night = Night {}
  for _ in 0..rng.below(15) { night.orders.push(any_arrival(edit rng, kitchen.menu)) }

  for _ in 0..rng.below(8) {
    what = pick(edit rng, TroubleKind.all)
    if what.is_of_worker and kitchen.crew.is_empty() { continue }
    who = if what.is_of_worker {
      pick(edit rng, kitchen.crew).name
    } else {
      pick(edit rng, kitchen.machines).name
    }

    from = rng.below(40)
    until: TimeOfDay? = if rng.chance(0.7) { after(from + rng.below(20)) } else { none }
    night.troubles.push(Trouble { who, what, from: after(from), until })
  }

  for _ in 0..rng.below(8) {
    at = if rng.chance(0.3) { 0 } else { rng.below(50) }
    item = pick(edit rng, kitchen.menu).name
    night.keeps.push(KeepRequest { at: after(at), item, until: after(at - 2 + rng.below(30)) })
  }

  for _ in 0..pick(edit rng, [0, 0, 2, 8]) {
    at = if rng.chance(0.2) { 0 } else { rng.below(50) }
    night.stops.push(StopRequest { at: after(at), machine: pick(edit rng, kitchen.machines).name })
  }

  night
}

// A time when nobody reads the output, so that the scheduler waits as soon as it prints.
pub data Stall { from: Duration, until: Duration }

pub fn any_stalls(edit rng: Rng) -> List<Stall> {
  var stalls = List<Stall>()
  for _ in 0..1 + rng.below(3) {
    from = rng.below(3600) * 1s
    stalls.push(Stall { from, until: from + rng.below(1800) * 1s })
  }

  stalls
}

pub data TypedAnswer { pause: Duration, report: Report }

// Someone types `done`, `pass` and `busy` at random, whatever kind of job has that number, if any.
pub fn any_typing(edit rng: Rng) -> List<TypedAnswer> {
  var answers = List<TypedAnswer>()
  for _ in 0..pick(edit rng, [0, 30, 120]) {
    job = rng.below(10)
    reports: List<Report> = [
      :worker_answered(job, :done),
      :worker_answered(job, :declined),
      :worker_busy(job),
    ]
    answers.push(TypedAnswer { pause: rng.below(60) * 1s, report: pick(edit rng, reports) })
  }

  answers
}
