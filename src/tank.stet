// The hot water tank. It starts full, and the heater adds to it at each whole minute.
import ./kitchen { HotWater, Liters }

pub type Tank {
  pub readonly heater: HotWater,
  pub readonly liters: Liters,
  pub readonly minutes: Size = 0,
  pub readonly used: Size = 0,
}
  claim @liters <= @heater.liters
  // No more is ever used than the tank started with and the heater has made since.
  claim @used + @liters <= @heater.liters + @heater.refill_per_minute * @minutes

pub fn Tank.new(heater: HotWater) -> Tank { Tank { heater, liters: heater.liters } }

pub fn Tank.refill_until(edit self, now: Duration) {
  claim @liters >= old @liters
  claim @minutes == max(old @minutes, now / 1m)

  // The minutes when the tank was full can't be saved up for later.
  claim @liters - old @liters <= (@minutes - old @minutes) * @heater.refill_per_minute

  minutes = now / 1m
  if minutes <= @minutes { return }
  @liters = min(@liters + (minutes - @minutes) * @heater.refill_per_minute, @heater.liters)
  @minutes = minutes
}

pub fn Tank.draw(edit self, liters: Liters) {
  proved require liters <= @liters
  claim @liters == old @liters - liters and @used == old @used + liters

  @liters -= liters
  @used += liters
}

test "the tank refills by the minute, up to its size" {
  var tank = Tank.new(HotWater { liters: 10, refill_per_minute: 3 })
  tank.refill_until(5m)
  tank.draw(8)
  tank.refill_until(5m + 59s)
  expect tank.liters == 2
  tank.refill_until(7m)
  expect tank.liters == 8
  tank.refill_until(1h)
  expect tank.liters == 10 and tank.used == 8
}
