import ./samples { sample_machine }

// Returns the big fryer, shut down at 10m, after these readings have arrived at 20m.
fn fryer_after(readings: [(Int, Duration)]) -> Station {
  var station = Station.new(sample_machine("big fryer"), 10m)
  for (celsius, taken_at) in readings { station.note(Reading { celsius, taken_at }, 20m) }
  station
}

test "a reading is fresh for one minute" {
  station = fryer_after([(40, 20m)])
  expect station.fresh_reading(21m)?.celsius == 40 and station.fresh_reading(21m + 1us) is none
}

test "the latest reading counts, in whatever order they arrive, and the hotter of a tie" {
  expect fryer_after([(90, 20m), (40, 19m)]).reading?.celsius == 90
  expect fryer_after([(90, 19m), (40, 20m)]).reading?.celsius == 40
  expect fryer_after([(90, 20m), (40, 20m)]).reading?.celsius == 90
  expect fryer_after([(40, 20m), (90, 20m)]).reading?.celsius == 90
}

test "a reading from the future is dropped, along with those before it" {
  expect fryer_after([(40, 20m), (each(30, 90), 100h), (40, 20m)]).reading is none
}

test "no reading counts from before the end of a cycle" {
  var station = fryer_after([(40, 20m)])
  station.heat_on()
  station.note(Reading { celsius: 40, taken_at: 20m + 5s }, 20m + 5s)
  expect station.reading is none
  station.heat_off(20m + 10s)
  station.note(Reading { celsius: 40, taken_at: 20m + 10s }, 20m + 10s)
  expect station.reading is none
}
