// When each machine will stop taking orders if no more requests come, once those that promises need
// have been held. The plan shows these times, and the night goes by them.
import ./kitchen { Item, Name }
import ./service { Service }

// When several stops are due, they're tried by `turn`, which puts the slowest machine first.
pub data Stop { machine: Name, at: Duration, turn: Int }

// One of these machines has to go on taking orders until this time.
data Need { machines: List<Name>, until: Duration }

pub type Timetable { pub readonly stops: Map<Text, Stop> }  // They're in order of `turn`.

pub fn Timetable.new(due: [Stop], service: Service) -> Timetable {
  var timetable = Timetable {
    stops: Map.of(due.sorted_by(stop => stop.turn), stop => ("{stop.machine}", stop)),
  }

  timetable.hold_for(service.menu, service, 0s)
  timetable
}

// Holds the machines whose stops would break these items' promises. Call it with each item whose
// promise has just grown, or that has just lost a machine. A hold can't break any other promise.
pub fn Timetable.hold_for(edit self, items: [Item], service: Service, now: Duration) {
  var needs = List<Need>()
  for item in items {
    if not service.has_machines_for(item) { continue }
    for choices in item.needs {
      machines = choices.filter(machine => service.in_service.has(machine))
      needs.push(Need { machines, until: service.promised_until(item) })
    }
  }

  @meet(needs, now)
}

// A need holds the last of its machines to be tried. The earliest hold is made first, since that
// machine may then meet other needs too.
fn Timetable.meet(edit self, take needs: List<Need>, now: Duration) {
  loop {
    needs.retain(need => need.machines.all(machine => @stops[machine].at < need.until))
    need = needs.min_by(each => @rank(@last_tried(each, now), now)) else return
    @stops[@last_tried(need, now)].at = need.until
  }
}

fn Timetable.last_tried(self, need: Need, now: Duration) -> Name {
  need.machines.max_by(machine => @rank(machine, now)) else panic("the item can still be made")
}

// Orders the stops as they'll be tried. Those that a late round has yet to make are all due now.
fn Timetable.rank(self, machine: Str, now: Duration) -> (Duration, Int) {
  stop = @stops[machine]
  (max(stop.at, now), stop.turn)
}
