// The script for one simulated night. The scheduler never sees it, only what comes of it.
import json { Json }
import time { TimeOfDay }
import ./kitchen { InvalidFile, Kitchen, Name, check }

pub data Night { orders: List<Arrival> = [] }
pub data Arrival { at: TimeOfDay, items: List<Name> }

Night is Json

// Reads a night file, and refuses one that doesn't fit the kitchen.
pub fn parse(source: [u8], kitchen: Kitchen) -> Night {
  night = json.decode_strict<Night>(source) catch e { fail InvalidFile { message: "{e}" } }
  for arrival in night.orders { check_arrival(arrival, kitchen) }
  night
}

fn check_arrival(arrival: Arrival, kitchen: Kitchen) {
  hours = kitchen.hours
  order = "the order at {hours.clock(hours.elapsed_at(arrival.at))}"
  check(hours.includes(arrival.at), "{order} is outside the night, {hours.span()}")
  check(not arrival.items.is_empty(), "{order} is empty")
  for name in arrival.items {
    check(kitchen.item(name) is not none, "{order} has {name}, which isn't on the menu")
  }
}
