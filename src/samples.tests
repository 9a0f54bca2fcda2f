// Values that several modules' tests share.
import time { TimeOfDay }
import ./kitchen { Item, Kitchen, Machine, Minutes, Name, Step }

pub const kitchen_file: Str = embed "../examples/kitchen.json"
pub const rough_night_file: Str = embed "../examples/rough-night.json"
pub const night_file: Str = embed "../examples/night.json"

pub fn sample_kitchen() -> Kitchen {
  kitchen.parse(kitchen_file) catch e { panic("{e.message}") }
}

pub fn clock(text: Str) -> TimeOfDay { TimeOfDay.parse(text) else panic("not a time of day") }

// Returns a cold machine that takes just this long to clean.
pub fn cold_machine(name: Name, minutes: Minutes) -> Machine {
  Machine { name, working_c: 4, safe_c: 40, steps: [Step { kind: :hand, name: "wash", minutes }] }
}

// Returns a kitchen with the sample's hours, whose coffee is promised until 21:30, and can be made
// in either urn. Both are due to stop at the start.
pub fn two_urns(first_minutes: Minutes, second_minutes: Minutes) -> Kitchen {
  needs: List<List<Name>> = [["first urn", "second urn"]]
  Kitchen {
    ..sample_kitchen(),
    machines: [
      cold_machine("first urn", first_minutes),
      cold_machine("second urn", second_minutes),
    ],
    menu: [Item { name: "coffee", core: false, minutes: 1, needs, until: clock("21:30") }],
  }
}
