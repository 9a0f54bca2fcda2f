// The night's own time, which may run faster than the computer's clock.
import tasks

// How many of the night's minutes pass in a real one.
pub type Speed = Int where 1 <= it <= 3600

pub type Pace { began: MonotonicTime, speed: Speed }

pub fn Pace.start(speed: Speed) -> Pace { Pace { began: Clock.monotonic(), speed } }

pub fn Pace.now(self) -> Duration { (Clock.monotonic() - @began) * @speed }

// Returns the real time that it takes for at least this much of the night to pass.
pub fn Pace.real(self, span: Duration) -> Duration { span.round_up(1us * @speed) / @speed }

// Returns false if the night was called off first.
pub fn Pace.sleep(self, span: Duration) -> Bool { tasks.sleep(@real(span)) is :woke }

pub fn Pace.sleep_until(self, time: Duration) -> Bool { @sleep(max(time - @now(), 0s)) }

test "the night's time is the clock's, multiplied by the speed" {
  speed: Speed = each(1, 7, 3600)
  pace = Pace.start(speed)
  began = Clock.monotonic()
  _ = tasks.sleep(2s)
  expect pace.now() == (Clock.monotonic() - began) * speed and pace.now() >= 2s * speed
}
