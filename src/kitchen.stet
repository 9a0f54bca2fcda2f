// What the command knows about a restaurant. These types are also the kitchen file's layout.
import json { Json }
import time { TimeOfDay }
import ./hours { Hours }

pub type Label = Text where is_label(it), "must be one line, with no spaces at its ends"

// A typed order is a list with commas, so no name may have one.
pub type Name = Text
  where is_label(it) and not it.contains(","), "must be one line, with no comma or outer spaces"

// No night is longer than a day, and the other ranges are far beyond any kitchen's.
pub type Minutes = Int where 1 <= it <= 1440
pub type Celsius = Int where -273 <= it <= 10_000
pub type Liters = Int where 0 <= it <= 1_000_000
pub type Rate = Int where 1 <= it <= 1_000_000

// Rule 3: no file can call a machine safe to touch above 60°C.
pub type SafeCelsius = Int where -273 <= it <= 60

const boiling_c = 100

pub data Kitchen {
  hours: Hours,
  sinks: Size,
  hot_water: HotWater,
  crew: List<Worker>,
  machines: List<Machine>,
  menu: List<Item>,
}

pub data HotWater { liters: Liters, refill_per_minute: Rate }

// A worker is free to clean between these times, which default to the whole night.
pub data Worker { name: Name, from: TimeOfDay? = none, until: TimeOfDay? = none }

pub data Machine {
  name: Name,
  working_c: Celsius,
  safe_c: SafeCelsius,
  cools_per_minute: Rate = 5,
  steps: List<Step>,
  morning: List<Label> = [],  // These are always left for the morning crew.
}

// A worker does a `hand` step, and the machine runs a `cycle` by itself. Cooling isn't a step, so
// that a file can't leave it out: it comes before every step that has a `celsius_limit`.
pub type StepKind = hand | cycle | dry

pub data Step {
  kind: StepKind,
  name: Label,
  minutes: Minutes,
  liters: Liters = 0,
  uses_sink: Bool = false,
  heats_to_c: Celsius? = none,
}

// An item takes one machine from each list in `needs`.
pub data Item {
  name: Name,
  core: Bool,
  minutes: Minutes,
  needs: List<List<Name>>,
  until: TimeOfDay? = none,  // It's promised until then, and may stay on sale longer.
}

Kitchen is Json

fn is_label(text: Str) -> Bool {
  not text.is_empty()
    and text == text.trim()
    and not text.chars.any(c => c.is_unsafe_to_print() or c is '\n' | '\t')
}

pub fn Step.duration(self) -> Duration { @minutes * 1m }

// Nobody stays for the drying after a machine's last other step, so its minutes never count.
pub fn without_last_drying(steps: [Step]) -> [Step] {
  last = steps.find_last_where(step => step.kind is not :dry) else return steps[..0]
  steps[..last + 1]
}

pub fn Machine.is_hot(self) -> Bool {
  @working_c > boiling_c
    or @steps.any(step => step.heats_to_c is some(heated) and heated > boiling_c)
}

// The most that the machine may be when this step starts, or none if any heat will do.
pub fn Machine.celsius_limit(self, step: Step) -> Celsius? {
  match step.kind {
    :hand => @safe_c
    :cycle => if step.liters > 0 { boiling_c } else { none }
    :dry => none
  }
}

pub fn Worker.free_from(self, hours: Hours) -> Duration {
  hours.elapsed_at(@from else hours.starts)
}

pub fn Worker.leaves_at(self, hours: Hours) -> Duration { hours.elapsed_at(@until else hours.ends) }

pub fn Kitchen.machine(self, name: Str) -> read Machine? {
  @machines.first_where(machine => machine.name == name)
}

pub fn Kitchen.item(self, name: Str) -> read Item? { @menu.first_where(item => item.name == name) }
