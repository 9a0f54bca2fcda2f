// The closing record, and the tasks that are left for the morning crew.
import unicode
import ./closing { Closing }
import ./dispatch { Dispatch }
import ./front { Front }
import ./kitchen { Machine, Step }

pub fn write(closing: Closing) -> Text {
  claim result.ends_with(morning_list(closing.dispatch))

  losses = loss_list(closing.front)
  incidents = closing.journal.incidents
  "CLOSING RECORD\n{summary(closing)}\n{machine_table(closing.dispatch)}\n"
    + (if losses.is_empty() { "" } else { "OFF THE MENU EARLY\n{losses}\n" })
    + (if incidents.is_empty() { "" } else { "INCIDENTS\n{incidents}\n" })
    + "FOR THE MORNING CREW\n{morning_list(closing.dispatch)}"
}

fn summary(closing: Closing) -> Text {
  dispatch = closing.dispatch
  service = closing.front.service
  ended = dispatch.kitchen.hours.clock(dispatch.now)
  served = service.accepted - service.open_orders.size
  ending = if closing.is_over() {
    "Finished at {ended}, {(dispatch.now - service.closes) / 1m} min after closing."
  } else {
    "Interrupted at {ended}."
  }

  """
    {ending}
    Orders: {service.accepted} accepted, {served} served, {closing.front.refused} refused.
    Hot water used: {dispatch.cleaning.tank.used} L.

    """
}

fn machine_table(dispatch: Dispatch) -> Text {
  hours = dispatch.kitchen.hours
  var rows: List<List<Text>> = [["Machine", "Off", "Steps", "State"]]
  for machine in dispatch.kitchen.machines {
    off = dispatch.progress.get(machine.name).map(progress => hours.clock(progress.off_at)) else "-"
    steps = "{steps_done(dispatch, machine)} of {machine.steps.size}"
    rows.push([machine.name, off, steps, state(dispatch, machine.name)])
  }

  unicode.format_table(rows, [])
}

fn loss_list(front: Front) -> Text {
  var list = ""
  for item in front.service.menu {
    loss = front.losses.get(item.name) else continue
    went = front.service.hours.clock(loss.at)
    list.add("{item.name} at {went}, orders refused: {loss.orders_refused}\n")
  }

  list
}

fn steps_done(dispatch: Dispatch, machine: Machine) -> Size {
  dispatch.cleaning.stations.get(machine.name)?.steps_done else 0
}

fn state(dispatch: Dispatch, machine: Str) -> Text {
  station = dispatch.cleaning.stations.get(machine) else return "STILL ON"
  if station.cooling_since is none { return "MAY STILL BE HEATING" }
  progress = dispatch.progress[machine]
  if progress.cleaned_at is some(time) { return "clean at {dispatch.kitchen.hours.clock(time)}" }
  if dispatch.cleaning.job_at(machine) is some(job) {
    return if job.step.kind is :dry { "drying" } else { "job {job.number} under way" }
  }

  if dispatch.has_given_up_on(machine) { return "a step kept failing" }
  wait = progress.wait else return "out of time"
  "left waiting for {wait.obstacle.awaited}"
}

// One machine's part of the morning list, as it's printed.
spec fn listed(machine: Str, tasks: [Text]) -> [u8] {
  if tasks.is_empty() { return [] }
  machine.bytes + "\n".bytes + tasks.flat_map(task => "  - ".bytes + task.bytes + "\n".bytes)
}

fn section(machine: Str, tasks: [Text]) -> Text {
  claim result.bytes == listed(machine, tasks)

  if tasks.is_empty() { return "" }
  var text = "{machine}\n"
  for task in tasks { text.add("  - {task}\n") }
  text
}

fn morning_list(dispatch: Dispatch) -> Text {
  spec machines = dispatch.kitchen.machines

  // No machine is left out, and none of its tasks.
  claim result.bytes.ends_with(
    machines.flat_map(each => listed(each.name, morning_tasks(dispatch, each)))
  )

  var list = ""
  for at, machine in dispatch.kitchen.machines {
    invariant list.bytes
      == machines[..at].flat_map(each => listed(each.name, morning_tasks(dispatch, each)))

    list.add(section(machine.name, morning_tasks(dispatch, machine)))
  }

  if list.is_empty() { return "Nothing is left to do.\n" }
  "Check a machine's temperature before you touch it.\n{list}"
}

fn morning_tasks(dispatch: Dispatch, machine: Machine) -> List<Text> {
  spec known = dispatch.cleaning.stations.get(machine.name)
  spec left = machine.steps[(known?.steps_done else 0)..]
  spec warnings = if known?.cooling_since is none { 1 } else { 0 }

  // Rule 6: after a warning if it may be on, the list has each step that wasn't done, in order,
  // and then all of the machine's morning tasks.
  claim result.size == warnings + left.size + machine.morning.size
  claim every at, step in left { result[warnings + at].starts_with(step.name) }
  claim every at, task in machine.morning { result[warnings + left.size + at] == task }

  var tasks = List<Text>()
  if dispatch.cleaning.stations.get(machine.name) is some(station) {
    if station.cooling_since is none { tasks.push("make sure that its cycle has stopped") }
  } else {
    tasks.push("switch it off, once its orders are served")
  }

  for at, step in machine.steps[steps_done(dispatch, machine)..] {
    if at == 0 and step.kind is :dry and dispatch.cleaning.job_at(machine.name) is some(job) {
      due = dispatch.kitchen.hours.clock(job.due())
      tasks.push("{step.name} (left drying: check that it's done, due at {due})")
    } else {
      tasks.push("{step.name} ({step.minutes} min)")
    }
  }

  for task in machine.morning { tasks.push(task) }
  tasks
}
