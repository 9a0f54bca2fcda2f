// Chooses when each machine should stop taking orders. This is only a proposal: Service decides
// whether a machine can really be spared, so a poor plan costs time and can't break a rule.
import unicode
import ./kitchen { HotWater, Item, Kitchen, Machine, Name, without_last_drying }
import ./service { Service }
import ./timetable { Stop, Timetable }

// Estimates how long a machine takes to cool and clean, if it has the crew, the sinks and a full
// tank to itself.
fn minutes_to_clean(machine: Machine, heater: HotWater) -> Int {
  var total = 0, celsius: Int = machine.working_c, liters: Int = heater.liters
  for step in without_last_drying(machine.steps) {
    excess_c = machine.celsius_limit(step).map(limit => max(celsius - limit, 0)) else 0
    cooling = excess_c.ceil_div(machine.cools_per_minute)
    refilling = max(step.liters - liters, 0).ceil_div(heater.refill_per_minute)
    minutes = max(cooling, refilling) + step.minutes
    total += minutes
    celsius -= minutes * machine.cools_per_minute
    if step.heats_to_c is some(heated) { celsius = max(celsius, heated) }

    // A step's water only leaves the tank when the step ends.
    liters = min(liters + minutes * heater.refill_per_minute, heater.liters) - step.liters
  }

  total
}

// Estimates how long a machine holds the others up, by whichever is scarcest for it: workers
// before closing, sinks or hot water.
fn shared_work(kitchen: Kitchen, machine: Machine) -> Duration {
  hours = kitchen.hours
  workers = kitchen.crew.count(worker => worker.free_from(hours) < hours.closing_time())
  by_hand = machine.steps.filter(step => step.kind is :hand).sum(step => Int(step.minutes))
  at_sink = machine.steps.filter(step => step.uses_sink).sum(step => Int(step.minutes))
  liters = machine.steps.sum(step => Int(step.liters))
  max(
    max(by_hand * 1m / max(workers, 1), at_sink * 1m / max(kitchen.sinks, 1)),
    liters * 1m / kitchen.hot_water.refill_per_minute,
  )
}

// Returns when every machine's stop is due, earliest first. The slowest machines that the core menu
// can spare go early, but only as early as they must to be clean at about closing time. The
// Timetable then holds any that a promise needs.
pub fn stops_before_holding(kitchen: Kitchen) -> List<Stop> {
  closes = kitchen.hours.closing_time()
  var trial = Service.new(kitchen), result = List<Stop>(), spared = List<(Int, Machine)>()

  // By the last moment before closing, only the promises until closing still count, as core.
  trial.advance_to(closes - 1us)
  for turn, machine in kitchen.machines.sorted_by(
    machine => -minutes_to_clean(machine, kitchen.hot_water)
  ) {
    if trial.retire(machine.name) {
      spared.push((turn, machine))
    } else {
      result.push(Stop { machine: machine.name, at: closes, turn })
    }
  }

  // Working back from closing time, each machine leaves room for those that come after it.
  var clean_by = closes
  for (turn, machine) in reverse spared {
    at = max(clean_by - minutes_to_clean(machine, kitchen.hot_water) * 1m, 0s).round_down(1m)
    result.push(Stop { machine: machine.name, at, turn })
    clean_by -= shared_work(kitchen, machine)
  }

  result.sorted_by(stop => stop.at)
}

// An item goes off the menu with the last machine for any one of its needs.
fn on_sale_until(item: Item, held: Timetable, closes: Duration) -> Duration {
  item.needs.filter_map(choices => choices.map(machine => held.stops[machine].at).max()).min()
    else closes
}

pub fn describe(kitchen: Kitchen) -> Text {
  due = stops_before_holding(kitchen)
  held = Timetable.new(due, Service.new(kitchen))
  machines = machine_table(kitchen, due, held)
  if kitchen.menu.all(item => item.core) { return machines }
  "{machines}\n{item_table(kitchen, held)}"
}

fn machine_table(kitchen: Kitchen, due: [Stop], held: Timetable) -> Text {
  var rows: List<List<Text>> = [["Stops", "Machine", "Takes about"]]
  for stop in due.sorted_by(stop => held.stops[stop.machine].at) {
    machine = kitchen.machine(stop.machine) else panic("a stop is for one of the machines")
    minutes = minutes_to_clean(machine, kitchen.hot_water)
    rows.push([kitchen.hours.clock(held.stops[stop.machine].at), machine.name, "{minutes} min"])
  }

  unicode.format_table(rows, [:left, :left, :right])
}

fn item_table(kitchen: Kitchen, held: Timetable) -> Text {
  hours = kitchen.hours
  var rows: List<List<Text>> = [["Item", "Promised", "On sale until"]]
  for item in kitchen.menu {
    if item.core { continue }
    promised = item.until.map(until => hours.clock(hours.elapsed_at(until))) else "-"
    rows.push([item.name, promised, hours.clock(on_sale_until(item, held, hours.closing_time()))])
  }

  unicode.format_table(rows, [])
}
