// When each machine will stop taking orders if no more requests come, once those that promises need
// have been held. The plan shows these times, and the night goes by them.
import ./kitchen { Item, Name }
import ./service { Service }

// When several stops are due, they're tried by `turn`, which puts the slowest machine first.
pub data Stop { machine: Name, at: Duration, turn: Int }

// One of these machines has to go on taking orders until this time.
data Need { machines: List<Name>, until: Duration }

pub type Timetable { pub readonly stops: Map<Text, Stop> }  // They're in order of `turn`.
  claim every name, stop in @stops { stop.machine == name }
  claim every method { is_no_earlier(self, old self) }

pub spec fn is_no_earlier(timetable: Timetable, before: Timetable) -> Bool {
  every name, stop in before.stops { timetable.runs_until(name, stop.at) }
}

spec fn Timetable.runs_until(self, machine: Str, time: Duration) -> Bool {
  @stops.get(machine) is some(stop) and stop.at >= time
}

spec fn Timetable.meets(self, need: Need) -> Bool {
  any machine in need.machines { @runs_until(machine, need.until) }
}

// For each of the item's needs, some machine is to take orders until its promise ends.
pub spec fn Timetable.keeps_promise(self, item: Item, service: Service) -> Bool {
  every choices in item.needs {
    any machine in choices {
      service.in_service.has(machine) and @runs_until(machine, service.promised_until(item))
    }
  }
}

pub fn Timetable.new(due: [Stop], service: Service) -> Timetable {
  claim every item in service.menu {
    if service.has_machines_for(item) { result.keeps_promise(item, service) }
  }

  var timetable = Timetable {
    stops: Map.of(due.sorted_by(stop => stop.turn), stop => ("{stop.machine}", stop)),
  }

  timetable.hold_for(service.menu, service, 0s)
  timetable
}

// Holds the machines whose stops would break these items' promises. Call it with each item whose
// promise has just grown, or that has just lost a machine. A hold can't break any other promise.
pub fn Timetable.hold_for(edit self, items: [Item], service: Service, now: Duration) {
  claim every item in items {
    if service.has_machines_for(item) { @keeps_promise(item, service) }
  }

  var needs = List<Need>()
  for at, item in items {
    invariant every done in items[..at] {
      if service.has_machines_for(done) {
        every choices in done.needs { needs.has(need_of(done, choices, service)) }
      }
    }

    if not service.has_machines_for(item) { continue }
    for choices in item.needs { needs.push(need_of(item, choices, service)) }
  }

  @meet(needs, now)
}

fn need_of(item: Item, choices: [Name], service: Service) -> Need {
  claim result.until == service.promised_until(item)
  claim every machine in result.machines {
    choices.has(machine) and service.in_service.has(machine)
  }

  Need {
    machines: choices.filter(machine => service.in_service.has(machine)),
    until: service.promised_until(item),
  }
}

// A need holds the last of its machines to be tried. The earliest hold is made first, since that
// machine may then meet other needs too.
fn Timetable.meet(edit self, take needs: List<Need>, now: Duration) {
  claim every need in old needs { @meets(need) }

  loop {
    invariant is_no_earlier(self, old self)
    invariant every need in old needs { needs.has(need) or @meets(need) }

    needs.retain(need => {
      not need.machines.any(machine => @stops.get(machine) is some(stop) and stop.at >= need.until)
    })

    need = needs.min_by(each => @rank(@last_tried(each, now), now)) else return
    @stops[@last_tried(need, now)].at = need.until
  }
}

fn Timetable.last_tried(self, need: Need, now: Duration) -> Name {
  need.machines.max_by(machine => @rank(machine, now)) else panic("the item can still be made")
}

// Orders the stops as they'll be tried. Those that a late round has yet to make are all due now.
fn Timetable.rank(self, machine: Str, now: Duration) -> (Duration, Int) {
  stop = @stops[machine]
  (max(stop.at, now), stop.turn)
}
