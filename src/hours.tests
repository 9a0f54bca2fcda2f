import ./samples { clock }

test "a night can run past midnight" {
  hours = Hours { starts: clock("23:00"), closes: clock("00:00"), ends: clock("00:45") }
  expect hours.closing_time() == 1h and hours.home_time() == 105m
  expect hours.clock(59m + 59s) == "23:59" and hours.clock(65m) == "00:05"
  expect hours.includes(clock("23:00")) and hours.includes(clock("00:45"))
  expect not hours.includes(clock("22:59")) and not hours.includes(clock("00:46"))
}
