// Which machines are held, in the plan and as requests come during the night.
import random { Rng }
import ./closing { Closing }
import ./floor { Report }
import ./generated { any_promising_kitchen, any_tangled_kitchen }
import ./kitchen { Kitchen }
import ./plan { describe, minutes_played, stops_before_holding }

fn can_be_made(item: Item, stopped: [Text]) -> Bool {
  item.needs.all(choices => choices.any(name => not stopped.has(name)))
}

// Plays the stops a minute at a time, and returns the minute of each stop and of each item's going
// off the menu. It's written from NOTES.md's words.
fn holding_played(kitchen: Kitchen) -> Map<Text, Duration> {
  hours = kitchen.hours
  var unpromised = copy kitchen
  for edit item in unpromised.menu {
    item = Item { ..item, core: item.core or item.until == hours.closes, until: none }
  }

  due = Map.of(stops_before_holding(unpromised), stop => ("{stop.machine}", stop.at))
  slowest_first = kitchen.machines.sorted_by(each => -minutes_played(each, kitchen.hot_water))
  var stopped = List<Text>(), times = Map<Text, Duration>()
  for minute in 0..=hours.closing_time() / 1m {
    now = minute * 1m
    promised = kitchen.menu.filter(item => now < hours.elapsed_at(item.until else hours.starts))
    for machine in slowest_first {
      if stopped.has(machine.name) or now < due[machine.name] { continue }
      stopped.push(machine.name)
      if promised.all(item => can_be_made(item, stopped)) {
        times[machine.name] = now
      } else {
        _ = stopped.pop()
      }
    }

    for item in kitchen.menu {
      if now == hours.closing_time() or not can_be_made(item, stopped) {
        _ = times.get_or_insert(item.name, now)
      }
    }
  }

  times
}

test "any kitchen's plan is the same as playing its stops and promises" (seed: u32) {
  var rng = random.new(seed)
  kitchen = each(any_promising_kitchen(edit rng), any_tangled_kitchen(edit rng))
  times = holding_played(kitchen)
  lines = describe(kitchen).lines().map(line => line.words().list().join(" "))
  for machine in kitchen.machines {
    row = "{kitchen.hours.clock(times[machine.name])} {machine.name} "
    expect lines.count(line => line.starts_with(row)) == 1
  }

  for item in kitchen.menu.filter(item => not item.core) {
    row = lines.first_where(line => line.starts_with("{item.name} ")) else panic("no row")
    expect row.ends_with(" {kitchen.hours.clock(times[item.name])}")
  }
}

test "with no requests, the night's machines stop just when playing the plan says" (seed: u32) {
  var rng = random.new(seed)
  kitchen = each(any_promising_kitchen(edit rng), any_tangled_kitchen(edit rng))
  times = holding_played(kitchen)
  var night = Closing.new(kitchen)
  for minute in 0..=kitchen.hours.closing_time() / 1m {
    _ = night.round([], minute * 1m)
    for machine in kitchen.machines {
      expect night.front.service.in_service.has(machine.name) == (minute * 1m < times[machine.name])
    }
  }
}

// Says whether these machines could all be stopped at this time, with no promise broken.
fn can_spare(kitchen: Kitchen, stopped: [Text], now: Duration) -> Bool {
  hours = kitchen.hours
  kitchen.menu.all(item => {
    until = if item.core { hours.closes } else { item.until else hours.starts }
    now >= hours.elapsed_at(until) or can_be_made(item, stopped)
  })
}

// Draws one minute's requests. Most come early, while there are stops left to move.
fn any_requests(edit rng: Rng, kitchen: Kitchen, now: Duration) -> List<Report> {
  odds = if now < 2m { 0.2 } else { 0.02 }
  minutes_left = (kitchen.hours.closing_time() - now) / 1m
  var requests = List<Report>()
  for item in kitchen.menu {
    if minutes_left == 0 or not rng.chance(odds) { continue }
    until = kitchen.hours.starts.plus(now + (1 + rng.below(minutes_left)) * 1m)
    requests.push(:keep(item.name, until, now))
  }

  for machine in kitchen.machines {
    if rng.chance(odds) { requests.push(:stop(machine.name, now)) }
  }

  rng.shuffle(edit requests)
  requests
}

// Lets the night go on from these requests with no more, and returns when each machine stops.
fn stops_after(take night: Closing, requests: [Report], now: Duration) -> Map<Text, Duration> {
  var times = Map<Text, Duration>()
  for minute in now / 1m..=night.front.service.closes / 1m {
    _ = night.round(if minute * 1m == now { requests } else { [] }, minute * 1m)
    for machine in night.dispatch.kitchen.machines {
      if night.front.service.in_service.has(machine.name) { continue }
      _ = times.get_or_insert(machine.name, minute * 1m)
    }
  }

  times
}

test "no request brings another machine's stop forward" (seed: u32) {
  var rng = random.new(seed)
  kitchen = each(any_promising_kitchen(edit rng), any_tangled_kitchen(edit rng))
  var night = Closing.new(kitchen)
  for minute in 0..=kitchen.hours.closing_time() / 1m {
    now = minute * 1m
    requests = any_requests(edit rng, kitchen, now)
    for at, request in requests {
      without = stops_after(night, requests[..at], now)
      for machine, time in stops_after(night, requests[..at + 1], now) {
        expect time >= without[machine] or request == :stop(machine, now)
      }
    }

    _ = night.round(requests, now)
  }
}

// The stops of a night with requests, played a minute at a time. It's written from NOTES.md's
// words.
type Played { kitchen: Kitchen, times: Map<Text, Duration>, stopped: List<Text> = [] }

fn Played.stop(edit self, machine: Text, now: Duration) {
  if @stopped.has(machine) or not can_spare(@kitchen, @stopped + [machine], now) { return }
  @stopped.push(machine)
  @times[machine] = now
}

fn Played.stop_those_due(edit self, now: Duration) {
  for machine in @kitchen.machines.sorted_by(each => -minutes_played(each, @kitchen.hot_water)) {
    if @times[machine.name] <= now { @stop(machine.name, now) }
  }
}

fn Played.hear(edit self, request: Report, now: Duration) {
  hours = @kitchen.hours
  if request is :stop(machine, _) { @stop(machine, now) }
  for edit item in @kitchen.menu {
    if request is :keep(name, until, _)
        and name == item.name
        and can_be_made(item, @stopped)
        and hours.elapsed_at(until) > hours.elapsed_at(item.until else hours.starts) {
      item.until = until
    }
  }

  var rest_of_night = copy self
  for minute in now / 1m..=hours.closing_time() / 1m { rest_of_night.stop_those_due(minute * 1m) }
  @times = rest_of_night.times
}

test "a machine stops when it's asked for or its time has come, if it can be spared" (seed: u32) {
  var rng = random.new(seed)
  kitchen = each(any_promising_kitchen(edit rng), any_tangled_kitchen(edit rng))
  var night = Closing.new(kitchen), played = Played { kitchen, times: holding_played(kitchen) }
  for minute in 0..=kitchen.hours.closing_time() / 1m {
    now = minute * 1m
    requests = any_requests(edit rng, kitchen, now)
    for request in requests { played.hear(request, now) }
    played.stop_those_due(now)
    _ = night.round(requests, now)
    for machine in kitchen.machines {
      expect night.front.service.in_service.has(machine.name)
        == not played.stopped.has(machine.name)
    }
  }
}
