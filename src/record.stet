// The closing record, and the tasks that are left for the morning crew.
import unicode
import ./closing { Closing }
import ./dispatch { Dispatch }
import ./kitchen { Machine, Step }

pub fn write(closing: Closing) -> Text {
  incidents = closing.journal.incidents
  "CLOSING RECORD\n{summary(closing)}\n{machine_table(closing.dispatch)}\n"
    + (if incidents.is_empty() { "" } else { "INCIDENTS\n{incidents}\n" })
    + "FOR THE MORNING CREW\n{morning_list(closing.dispatch)}"
}

fn summary(closing: Closing) -> Text {
  dispatch = closing.dispatch
  service = closing.front.service
  ended = dispatch.kitchen.hours.clock(dispatch.now)
  served = service.accepted - service.open_orders.size
  ending = if closing.is_over() {
    "Finished at {ended}, {(dispatch.now - service.closes) / 1m} min after closing."
  } else {
    "Interrupted at {ended}."
  }

  """
    {ending}
    Orders: {service.accepted} accepted, {served} served, {closing.front.refused} refused.
    Hot water used: {dispatch.cleaning.tank.used} L.

    """
}

fn machine_table(dispatch: Dispatch) -> Text {
  hours = dispatch.kitchen.hours
  var rows: List<List<Text>> = [["Machine", "Off", "Steps", "State"]]
  for machine in dispatch.kitchen.machines {
    off = dispatch.off_at.get(machine.name).map(time => hours.clock(time)) else "-"
    steps = "{steps_done(dispatch, machine)} of {machine.steps.size}"
    rows.push([machine.name, off, steps, state(dispatch, machine.name)])
  }

  unicode.format_table(rows, [])
}

fn steps_done(dispatch: Dispatch, machine: Machine) -> Size {
  dispatch.cleaning.stations.get(machine.name)?.steps_done else 0
}

fn state(dispatch: Dispatch, machine: Str) -> Text {
  station = dispatch.cleaning.stations.get(machine) else return "STILL ON"
  if station.cooling_since is none { return "MAY STILL BE HEATING" }
  if dispatch.cleaned_at.get(machine) is some(time) {
    return "clean at {dispatch.kitchen.hours.clock(time)}"
  }

  if dispatch.cleaning.job_at(machine) is some(job) {
    return if job.step.kind is :dry { "drying" } else { "job {job.number} under way" }
  }

  if dispatch.has_given_up_on(machine) { return "a step kept failing" }
  wait = dispatch.waits.get(machine) else return "out of time"
  "left waiting for {wait.what}"
}

fn morning_list(dispatch: Dispatch) -> Text {
  var list = ""
  for machine in dispatch.kitchen.machines {
    tasks = morning_tasks(dispatch, machine)
    if not tasks.is_empty() { list.add("{machine.name}\n") }
    for task in tasks { list.add("  - {task}\n") }
  }

  if list.is_empty() { return "Nothing is left to do.\n" }
  "Check a machine's temperature before you touch it.\n{list}"
}

fn morning_tasks(dispatch: Dispatch, machine: Machine) -> List<Text> {
  var tasks = List<Text>()
  if dispatch.cleaning.stations.get(machine.name) is some(station) {
    if station.cooling_since is none { tasks.push("make sure that its cycle has stopped") }
  } else {
    tasks.push("switch it off, once its orders are served")
  }

  for at, step in machine.steps[steps_done(dispatch, machine)..] {
    if at == 0 and step.kind is :dry and dispatch.cleaning.job_at(machine.name) is some(job) {
      due = dispatch.kitchen.hours.clock(job.due())
      tasks.push("{step.name} (left drying: check that it's done, due at {due})")
    } else {
      tasks.push("{step.name} ({step.minutes} min)")
    }
  }

  for task in machine.morning { tasks.push(task) }
  tasks
}
