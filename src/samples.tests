// Values that several modules' tests share.
import time { TimeOfDay }
import ./kitchen { Kitchen }

pub const kitchen_file: Str = embed "../examples/kitchen.json"
pub const rough_night_file: Str = embed "../examples/rough-night.json"
pub const night_file: Str = embed "../examples/night.json"

pub fn sample_kitchen() -> Kitchen {
  kitchen.parse(kitchen_file) catch e { panic("{e.message}") }
}

pub fn clock(text: Str) -> TimeOfDay { TimeOfDay.parse(text) else panic("not a time of day") }
