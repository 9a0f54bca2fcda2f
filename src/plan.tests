import ./kitchen { Step, Worker }
import ./samples { clock, sample_kitchen }

test "cooling is counted before a worker's step, and again after a hot cycle" {
  // 175°C to 45°C takes 17 minutes and 95°C to 45°C takes 7, at 8°C a minute.
  expect minutes_to_clean(sample_kitchen().machines[0]) == 17 + 4 + 10 + 7 + 6 + 10
}

test "a warm rinse doesn't cool a machine that's hotter" {
  var grill = copy sample_kitchen().machines[2]
  grill.steps.insert(0, Step { kind: :cycle, name: "rinse", minutes: 2, heats_to_c: 60 })

  // 220°C to 50°C takes 22 minutes at 8°C a minute, and the rinse is the first two of them.
  expect minutes_to_clean(grill) == 22 + 8 + 5
}

test "cooling is counted before a cycle that puts water into a hot machine" {
  var fryer = Machine { ..sample_kitchen().machines[0], cools_per_minute: 5 }
  fryer.steps = copy fryer.steps[1..3]

  // 175°C to 100°C takes 15 minutes, and after the boil-out, 95°C to 45°C takes 10.
  expect minutes_to_clean(fryer) == 15 + 10 + 10 + 6
}

test "of two machines that can stand in for each other, the slower to clean goes early" {
  early = stops(sample_kitchen()).filter(stop => stop.at < 75m).map(stop => "{stop.machine}")
  expect early == ["shake machine", "big fryer", "big grill"]
}

test "with no core menu every machine goes early, and none before the night starts" {
  var kitchen = sample_kitchen()
  for edit item in kitchen.menu { item.core = false }
  planned = stops(kitchen)
  expect planned.size == 7 and planned.all(stop => 0s <= stop.at < 75m)
}

test "a night that starts at closing time stops everything at once" {
  var kitchen = sample_kitchen()
  kitchen.hours.starts = clock("22:00")
  expect stops(kitchen).map(stop => stop.at) == List.filled(7, 0s)
}

test "with plenty of hands, machines don't stop long before they must" {
  var kitchen = Kitchen { ..sample_kitchen(), menu: [] }
  kitchen.crew = List.filled_by(30, n => Worker { name: "worker {n}" })
  kitchen.machines = List.filled_by(11, n => Machine { ..kitchen.machines[4], name: "toaster {n}" })

  // A toaster takes 8 minutes, and the other ten keep 30 workers busy for one more.
  expect stops(kitchen)[0].at == 75m - 9m
}
