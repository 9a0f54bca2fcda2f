// The night's clock. Inside the program, a time is a Duration since the night started, so nothing
// else has to think about midnight.
import json { Json }
import time { TimeOfDay }

pub data Hours {
  starts: TimeOfDay,  // No machine is taken out of service before this.
  closes: TimeOfDay,
  ends: TimeOfDay,  // The crew goes home by this time.
}

pub Hours is Json

// Returns how long after the start the clock next shows this time.
pub fn Hours.elapsed_at(self, clock: TimeOfDay) -> Duration {
  gap = Duration.from_ms(clock.ms_since_midnight() - @starts.ms_since_midnight())
  if gap < 0s { gap + 24h } else { gap }
}

pub fn Hours.closing_time(self) -> Duration { @elapsed_at(@closes) }

pub fn Hours.home_time(self) -> Duration { @elapsed_at(@ends) }

pub fn Hours.includes(self, clock: TimeOfDay) -> Bool { @elapsed_at(clock) <= @home_time() }

// Returns what the clock shows at this time, as in "21:05".
pub fn Hours.clock(self, elapsed: Duration) -> Text {
  shown = @starts.plus(elapsed)
  "{shown.hour.zero_pad(2)}:{shown.minute.zero_pad(2)}"
}

// Returns when the minute began that the clock shows at this time.
pub fn Hours.start_of_minute(self, elapsed: Duration) -> Duration {
  shown = @starts.ms_since_midnight() * 1ms + elapsed
  elapsed - (shown - shown.round_down(1m))
}

// Returns the whole night, as in "20:45 to 22:45".
pub fn Hours.span(self) -> Text { "{@clock(0s)} to {@clock(@home_time())}" }
