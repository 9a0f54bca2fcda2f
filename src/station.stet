// One machine that has been shut down: how far its cleaning has got, and whether it's safe to
// touch.
import ./kitchen { Machine, Step }

pub const max_reading_age = 1m

pub data Reading { celsius: Int, taken_at: Duration }

pub type Station {
  pub readonly machine: Machine,
  pub readonly steps_done: Size = 0,
  // When the machine was last known to stop heating, or none from the start of a cycle until then.
  pub readonly cooling_since: Duration?,
  pub readonly reading: Reading? = none,
}
  claim @steps_done <= @machine.steps.size
  // A reading from before the heat went off is never kept.
  claim if @reading is some(reading) { @cooling_since is some(since) and reading.taken_at > since }
  claim every method except [note] { @reading is none or @reading == old @reading }

pub fn Station.new(machine: Machine, now: Duration) -> Station {
  Station { machine, cooling_since: now }
}

pub fn Station.steps_left(self) -> [Step] { @machine.steps[@steps_done..] }

pub fn Station.finish_step(edit self) {
  require @steps_done < @machine.steps.size

  @steps_done += 1
}

pub fn Station.heat_on(edit self) {
  @reading = none
  @cooling_since = none
}

pub fn Station.heat_off(edit self, now: Duration) {
  @reading = none
  @cooling_since = now
}

// Keeps the latest reading, or the hotter of two that were taken together.
pub fn Station.note(edit self, reading: Reading, now: Duration) {
  claim @reading == old @reading or @reading == reading or @reading is none

  // Once a probe has said that the machine is hot, only a later reading can say that it's cooler.
  claim if @reading is some(kept) and kept.celsius < reading.celsius {
    kept.taken_at > reading.taken_at
  }

  claim if (old @reading) is some(before)
      and @reading is some(kept)
      and kept.celsius < before.celsius {
    kept.taken_at > before.taken_at
  }

  // No reading can make a machine seem to have stopped heating any earlier.
  claim if @cooling_since is some(after) {
    (old @cooling_since) is some(before) and before <= after
  }

  since = @cooling_since else return

  // A probe whose clock is ahead casts doubt on all that it has said so far.
  if reading.taken_at > now { return @heat_off(max(since, now)) }
  if reading.taken_at <= since { return }
  if @reading is some(kept)
      and (kept.taken_at, kept.celsius) >= (reading.taken_at, reading.celsius) {
    return
  }

  @reading = reading
}

pub fn Station.fresh_reading(self, now: Duration) -> Reading? {
  reading = try @reading
  if 0s <= now - reading.taken_at <= max_reading_age { reading } else { none }
}
