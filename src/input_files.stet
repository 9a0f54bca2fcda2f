// Reads the kitchen file and the night file, and says what's wrong with one that's refused.
import json
import time { TimeOfDay }
import ./hours { Hours }
import ./kitchen { Item, Kitchen, Name, Step }
import ./night { Arrival, KeepRequest, Night, StopRequest, Trouble }

pub data InvalidFile { message: Text }

// Reads a kitchen file, and refuses one that contradicts itself.
pub fn parse_kitchen(source: [u8]) -> Kitchen {
  kitchen = json.decode_strict<Kitchen>(source) catch e {
    entry =
      name_at_fault(source, e, "machines", "safe_c") else name_at_fault(source, e, "menu", "until")
    message = if entry is some(name) { "{name}: {e}" } else { "{e}" }
    fail InvalidFile { message }
  }

  hours = kitchen.hours
  check(hours.includes(hours.closes), "closing time is outside the night, {hours.span()}")
  check_unique("workers", kitchen.crew.map(worker => copy worker.name))
  check_unique("machines", kitchen.machines.map(machine => copy machine.name))
  check_unique("menu items", kitchen.menu.map(item => copy item.name))
  for worker in kitchen.crew {
    check_period(hours, worker.from, worker.until, "{worker.name}'s shift")
  }

  for machine in kitchen.machines {
    for step in machine.steps { check_step(kitchen, step, "{machine.name}: {step.name}") }
  }

  for item in kitchen.menu { check_item(kitchen, item) }
  kitchen
}

fn check_unique(what: Str, names: [Name]) {
  var seen = Set<Text>()
  for name in names { check(seen.add(name), "two {what} are called {name}") }
}

fn check_step(kitchen: Kitchen, step: Step, place: Str) {
  check(step.liters <= kitchen.hot_water.liters, "{place} needs more hot water than the tank holds")
  check(kitchen.sinks > 0 or not step.uses_sink, "{place} needs a sink, and there's none")
  check(step.kind is :cycle or step.heats_to_c is none, "{place}: only a cycle can heat")
  is_wet = step.uses_sink or step.liters > 0
  check(step.kind is not :dry or not is_wet, "{place}: drying can't use the sink or hot water")
}

fn check_item(kitchen: Kitchen, item: Item) {
  if item.until is some(until) {
    hours = kitchen.hours
    check(not item.core, "{item.name} is core, so it can't have an until")
    check(
      hours.elapsed_at(until) <= hours.closing_time(),
      "{item.name}'s until isn't from {hours.clock(0s)} to {hours.clock(hours.closing_time())}",
    )
  }

  for choices in item.needs {
    check(not choices.is_empty(), "{item.name} has a need that no machine meets")
    for name in choices {
      check(kitchen.machine(name) is not none, "{item.name} needs {name}, which isn't a machine")
    }
  }
}

// Reads a night file, and refuses one that doesn't fit the kitchen.
pub fn parse_night(source: [u8], kitchen: Kitchen) -> Night {
  night = json.decode_strict<Night>(source) catch e {
    machine = name_at_fault(source, e, "stops", "at", named_by: "machine")
    fail InvalidFile { message: if machine is some(name) { "{name}: {e}" } else { "{e}" } }
  }

  for arrival in night.orders { check_arrival(arrival, kitchen) }
  for keep in night.keeps { check_keep(keep, kitchen) }
  for stop in night.stops { check_stop(stop, kitchen) }
  for trouble in night.troubles { check_trouble(trouble, kitchen) }
  night
}

fn check_arrival(arrival: Arrival, kitchen: Kitchen) {
  hours = kitchen.hours
  order = "the order at {hours.clock(hours.elapsed_at(arrival.at))}"
  check(hours.includes(arrival.at), "{order} is outside the night, {hours.span()}")
  check(not arrival.items.is_empty(), "{order} is empty")
  for name in arrival.items {
    check(kitchen.item(name) is not none, "{order} has {name}, which isn't on the menu")
  }
}

fn check_keep(keep: KeepRequest, kitchen: Kitchen) {
  hours = kitchen.hours
  request = "the request to keep {keep.item} at {hours.clock(hours.elapsed_at(keep.at))}"
  check(hours.includes(keep.at), "{request} is outside the night, {hours.span()}")
  check(kitchen.item(keep.item) is not none, "{request} is for an item that isn't on the menu")
}

fn check_stop(stop: StopRequest, kitchen: Kitchen) {
  hours = kitchen.hours
  request = "the request to stop {stop.machine} at {hours.clock(hours.elapsed_at(stop.at))}"
  check(hours.includes(stop.at), "{request} is outside the night, {hours.span()}")
  check(
    kitchen.machine(stop.machine) is not none,
    "{request} is for a machine that isn't in the kitchen",
  )
}

fn check_trouble(trouble: Trouble, kitchen: Kitchen) {
  Trouble { who, what, from, until } = trouble
  if what.is_of_worker {
    check(kitchen.crew.any(worker => worker.name == who), "{what.name}: {who} isn't in the crew")
  } else {
    check(kitchen.machine(who) is not none, "{what.name}: {who} isn't a machine")
  }

  check_period(kitchen.hours, from, until, "{who}'s {what.name}")
}

// Returns the name of the entry in `list` whose `field` was refused, which the error only gives by
// its position.
fn name_at_fault(
  source: [u8],
  error: json.Error,
  list: Str,
  field: Str,
  named_by: Str = "name",
) -> Name? {
  digits = try (try error.path.strip_prefix("{list}[")).strip_suffix("].{field}")
  file = json.parse(source) catch _ { return none }
  Name.of(try file.at(list).item(try digits.to_int()).at(named_by).as_text())
}

fn check(is_fine: Bool, take message: Text) {
  if not is_fine { fail InvalidFile { message } }
}

// Checks a period whose ends default to the night's own.
fn check_period(hours: Hours, from: TimeOfDay?, until: TimeOfDay?, what: Str) {
  first = from else hours.starts
  last = until else hours.ends
  is_inside = hours.includes(first) and hours.includes(last)
  check(is_inside, "{what} is outside the night, {hours.span()}")
  check(hours.elapsed_at(first) <= hours.elapsed_at(last), "{what} ends before it begins")
}
