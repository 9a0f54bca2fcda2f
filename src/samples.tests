// Values that several modules' tests share.
import time { TimeOfDay }
import ./hours { Hours }
import ./input_files
import ./kitchen { HotWater, Item, Kitchen, Liters, Machine, Minutes, Name, Step, Worker }
import ./night { Arrival, KeepRequest, StopRequest }

pub const kitchen_file: Str = embed "../examples/kitchen.json"
pub const rough_night_file: Str = embed "../examples/rough-night.json"
pub const night_file: Str = embed "../examples/night.json"
pub const requests_night_file: Str = embed "../examples/night-with-requests.json"

pub fn sample_kitchen() -> Kitchen {
  input_files.parse_kitchen(kitchen_file) catch e { panic("{e.message}") }
}

pub fn machine_named(kitchen: Kitchen, name: Str) -> edit Machine {
  kitchen.machines.first_where(machine => machine.name == name) else panic("no such machine")
}

pub fn item_named(kitchen: Kitchen, name: Str) -> edit Item {
  kitchen.menu.first_where(item => item.name == name) else panic("not on the menu")
}

pub fn step_named(machine: Machine, name: Str) -> edit Step {
  machine.steps.first_where(step => step.name == name) else panic("no such step")
}

pub fn sample_machine(name: Str) -> Machine { machine_named(sample_kitchen(), name) }

// Returns the kitchen with an `until` on this item.
pub fn promising(item: Str, until: Str, take kitchen: Kitchen = sample_kitchen()) -> Kitchen {
  item_named(edit kitchen, item).until = clock(until)
  kitchen
}

pub fn clock(text: Str) -> TimeOfDay { TimeOfDay.parse(text) else panic("not a time of day") }

// Returns a kitchen that closes at 22:00, with one sink and a 40 L tank.
pub fn small_kitchen(
  machines: [Machine],
  menu: [Item] = [],
  crew: [Worker] = [],
  starts: Str = "22:00",
  ends: Str = "22:00",
) -> Kitchen {
  Kitchen {
    hours: Hours { starts: clock(starts), closes: clock("22:00"), ends: clock(ends) },
    sinks: 1,
    hot_water: HotWater { liters: 40, refill_per_minute: 2 },
    crew,
    machines,
    menu,
  }
}

// Returns a machine that's safe to touch as soon as it's off.
pub fn cool_machine(name: Name, steps: [Step]) -> Machine {
  Machine { name, working_c: 20, safe_c: 40, steps }
}

// Returns a machine that takes just this long to clean.
pub fn machine_taking(name: Name, minutes: Minutes) -> Machine {
  cool_machine(name, [hand("wash", minutes)])
}

pub fn hand(name: Str, minutes: Minutes, liters: Liters = 0, uses_sink: Bool = false) -> Step {
  Step { kind: :hand, name, minutes, liters, uses_sink }
}

pub fn cycle(name: Str, minutes: Minutes, liters: Liters = 0) -> Step {
  Step { kind: :cycle, name, minutes, liters }
}

pub fn dry(name: Str, minutes: Minutes) -> Step { Step { kind: :dry, name, minutes } }

pub fn core_item(name: Name, needs: List<List<Name>>) -> Item {
  Item { name, core: true, minutes: 1, needs }
}

// Returns an item that isn't core, which may be promised until a time.
pub fn extra_item(name: Name, needs: List<List<Name>>, until: Str? = none) -> Item {
  Item { name, core: false, minutes: 1, needs, until: until.map(text => clock(text)) }
}

pub fn order_at(time: Str, items: List<Name>) -> Arrival { Arrival { at: clock(time), items } }

pub fn keep_at(time: Str, item: Name, until: Str) -> KeepRequest {
  KeepRequest { at: clock(time), item, until: clock(until) }
}

pub fn stop_at(time: Str, machine: Str) -> StopRequest { StopRequest { at: clock(time), machine } }

// Returns a kitchen with the sample's hours, whose coffee is promised until 21:30, and can be made
// in either urn. Both are due to stop at the start.
pub fn two_urns(first_minutes: Minutes, second_minutes: Minutes) -> Kitchen {
  Kitchen {
    ..sample_kitchen(),
    machines: [
      machine_taking("first urn", first_minutes),
      machine_taking("second urn", second_minutes),
    ],
    menu: [extra_item("coffee", [["first urn", "second urn"]], until: "21:30")],
  }
}
