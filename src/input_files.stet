// Reads the kitchen file and the night file, and says what's wrong with one that's refused.
import json { Json }
import time { TimeOfDay }
import ./hours { Hours }
import ./kitchen { Item, Kitchen, Name, Step }
import ./night { Arrival, KeepRequest, Night, StopRequest, Trouble }

pub data InvalidFile { message: Text }

// A JSON error only gives an entry's position in its list. If it's about this `field` of an entry
// in `list`, the message begins with that entry's name, which is in `named_by`.
data NamedField { list: Str, field: Str, named_by: Str }

// Reads a kitchen file, and refuses one that contradicts itself.
pub fn parse_kitchen(source: [u8]) -> Kitchen {
  kitchen = decode<Kitchen>(source, [
    NamedField { list: "machines", field: "safe_c", named_by: "name" },
    NamedField { list: "menu", field: "until", named_by: "name" },
  ])

  hours = kitchen.hours
  check_in_night(hours, hours.closes, "closing time")
  check_unique("workers", kitchen.crew.map(worker => copy worker.name))
  check_unique("machines", kitchen.machines.map(machine => copy machine.name))
  check_unique("menu items", kitchen.menu.map(item => copy item.name))
  for worker in kitchen.crew {
    check_period(hours, worker.from, worker.until, "{worker.name}'s shift")
  }

  for machine in kitchen.machines {
    for step in machine.steps { check_step(kitchen, step, "{machine.name}: {step.name}") }
  }

  for item in kitchen.menu { check_item(kitchen, item) }
  kitchen
}

fn check_unique(what: Str, names: [Name]) {
  var seen = Set<Text>()
  for name in names { check(seen.add(name), "two {what} are called {name}") }
}

fn check_step(kitchen: Kitchen, step: Step, place: Str) {
  check(step.liters <= kitchen.hot_water.liters, "{place} needs more hot water than the tank holds")
  check(kitchen.sinks > 0 or not step.uses_sink, "{place} needs a sink, and there's none")
  check(step.kind is :cycle or step.heats_to_c is none, "{place}: only a cycle can heat")
  is_wet = step.uses_sink or step.liters > 0
  check(step.kind is not :dry or not is_wet, "{place}: drying can't use the sink or hot water")
}

fn check_item(kitchen: Kitchen, item: Item) {
  if item.until is some(until) {
    hours = kitchen.hours
    check(not item.core, "{item.name} is core, so it can't have an until")
    check(
      hours.elapsed_at(until) <= hours.closing_time(),
      "{item.name}'s until isn't from {hours.clock(0s)} to {hours.clock(hours.closing_time())}",
    )
  }

  for choices in item.needs {
    check(not choices.is_empty(), "{item.name} has a need that no machine meets")
    for name in choices {
      check(kitchen.machine(name) is not none, "{item.name} needs {name}, which isn't a machine")
    }
  }
}

// Reads a night file, and refuses one that doesn't fit the kitchen.
pub fn parse_night(source: [u8], kitchen: Kitchen) -> Night {
  night = decode<Night>(source, [NamedField { list: "stops", field: "at", named_by: "machine" }])
  for arrival in night.orders { check_arrival(arrival, kitchen) }
  for keep in night.keeps { check_keep(keep, kitchen) }
  for stop in night.stops { check_stop(stop, kitchen) }
  for trouble in night.troubles { check_trouble(trouble, kitchen) }
  night
}

fn check_arrival(arrival: Arrival, kitchen: Kitchen) {
  order = check_event(kitchen.hours, arrival.at, "the order")
  check(not arrival.items.is_empty(), "{order} is empty")
  for name in arrival.items {
    check(kitchen.item(name) is not none, "{order} has {name}, which isn't on the menu")
  }
}

fn check_keep(keep: KeepRequest, kitchen: Kitchen) {
  request = check_event(kitchen.hours, keep.at, "the request to keep {keep.item}")
  check(kitchen.item(keep.item) is not none, "{request} is for an item that isn't on the menu")
}

fn check_stop(stop: StopRequest, kitchen: Kitchen) {
  request = check_event(kitchen.hours, stop.at, "the request to stop {stop.machine}")
  check(
    kitchen.machine(stop.machine) is not none,
    "{request} is for a machine that isn't in the kitchen",
  )
}

fn check_trouble(trouble: Trouble, kitchen: Kitchen) {
  Trouble { who, what, from, until } = trouble
  if what.is_of_worker {
    check(kitchen.crew.any(worker => worker.name == who), "{what.name}: {who} isn't in the crew")
  } else {
    check(kitchen.machine(who) is not none, "{what.name}: {who} isn't a machine")
  }

  check_period(kitchen.hours, from, until, "{who}'s {what.name}")
}

fn decode<T: Json + Owned>(source: [u8], named_fields: [NamedField]) -> T {
  json.decode_strict<T>(source) catch e {
    names = named_fields.filter_map(field => field.name_at_fault(source, e))
    fail InvalidFile { message: if names.first() is some(name) { "{name}: {e}" } else { "{e}" } }
  }
}

// Returns none if the error is about another field, or the entry's name is bad too.
fn NamedField.name_at_fault(self, source: [u8], error: json.Error) -> Name? {
  digits = try (try error.path.strip_prefix("{@list}[")).strip_suffix("].{@field}")
  file = json.parse(source) catch _ { return none }
  Name.of(try file.at(@list).item(try digits.to_int()).at(@named_by).as_text())
}

fn check(is_fine: Bool, take message: Text) {
  if not is_fine { fail InvalidFile { message } }
}

fn check_in_night(hours: Hours, time: TimeOfDay, what: Str) {
  if not hours.includes(time) {
    fail InvalidFile { message: "{what} is outside the night, {hours.span()}" }
  }
}

// Checks the time of an order or a request, and returns what to call it in any other message.
fn check_event(hours: Hours, time: TimeOfDay, what: Str) -> Text {
  event = "{what} at {hours.clock(hours.elapsed_at(time))}"
  check_in_night(hours, time, event)
  event
}

// Checks a period whose ends default to the night's own.
fn check_period(hours: Hours, from: TimeOfDay?, until: TimeOfDay?, what: Str) {
  first = from else hours.starts
  last = until else hours.ends
  check_in_night(hours, first, what)
  check_in_night(hours, last, what)
  check(hours.elapsed_at(first) <= hours.elapsed_at(last), "{what} ends before it begins")
}
