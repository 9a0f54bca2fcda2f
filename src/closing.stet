// The scheduler. One task owns all of its state, and works in rounds: it takes in what the floor
// has reported, and then acts. No round waits, so nothing can change between a check and the
// command that it allows.
import tasks
import ./cleaning { Cleaning, Job, Outcome }
import ./dispatch { Dispatch, is_time_up }
import ./floor { Floor, Report }
import ./front { Front, is_on_sale }
import ./journal { Journal }
import ./kitchen { Kitchen }
import ./mail { Mail }
import ./pace { Pace }
import ./service { Service, has_core_machines, has_promised_machines }
import ./station { Station }
import ./tank { Tank }

// The longest gap between two rounds.
const tick = 5s

pub type Closing {
  pub readonly front: Front,
  pub readonly dispatch: Dispatch,
  pub readonly journal: Journal,
}
  // No machine is both on for customers and in the cleaners' hands.
  claim every name, _ in @dispatch.cleaning.stations { not @front.service.switched_on.has(name) }

pub fn Closing.new(kitchen: Kitchen) -> Closing {
  claim result.dispatch.kitchen == kitchen and result.dispatch.cleaning.stations.is_empty()
  claim result.front.service.menu == kitchen.menu
    and result.front.service.closes == kitchen.hours.closing_time()
  claim result.front.service.hours == kitchen.hours

  Closing {
    front: Front.new(kitchen),
    dispatch: Dispatch.new(kitchen),
    journal: Journal.new(kitchen.hours),
  }
}

// Only a worker answers for a `hand` step, and only the machine for its cycle. `busy` is only an
// answer if the job had had no reminder before this round.
spec fn is_answered(job: Job, outcome: Outcome, reports: [Report], before: Dispatch) -> Bool {
  match job.step.kind {
    :hand => reports.has(:worker_answered(job.number, outcome))
      or (outcome is :declined
        and reports.has(:worker_busy(job.number))
        and not before.has_had_reminder(job.number))
    :cycle => reports.has(:cycle_ended(job.number, outcome))
    :dry => false
  }
}

// Runs one round, and returns the lines to print.
pub fn Closing.round(edit self, reports: [Report], now: Duration) -> Text {
  // Every report is handled, in order, before any job starts.
  claim before Closing.handle(_, report, _) { reports.get(Closing.handle.calls.size) == report }
  claim before Cleaning.start(_, _, _, _) { Closing.handle.calls.size == reports.size }
  claim Closing.handle.calls.size == reports.size

  // Every rule is judged by the round's own time.
  claim before Cleaning.start(_, _, _, time) { time == now }
  claim before Cleaning.add_machine(_, _, time) { time == now }
  claim before Station.note(_, _, time) { time == now }
  claim before Tank.refill_until(_, time) { time == now }
  claim before Service.accept(service, _, _) { service.now == max((old @front).service.now, now) }
  claim @front.service.now == max((old @front).service.now, now) and @dispatch.now == now

  // Rule 9: an order that was placed since the last round still finds the machines for all that
  // was promised then, however late this round is.
  claim before Closing.handle(closing, report, _) {
    if report is :order(_, placed_at)
        and (old @front).service.now <= placed_at < (old @front).service.closes {
      has_promised_machines(closing.front.service, placed_at)
    }
  }

  // For core items, that holds even of an order that was placed before the last round, and is only
  // reported now. The machine for another item may have gone by then, if its promise has ended.
  claim before Closing.handle(closing, report, _) {
    if report is :order(_, placed_at)
        and placed_at < (old @front).service.closes
        and (old @front).service.now < (old @front).service.closes {
      has_core_machines(closing.front.service)
    }
  }

  // Rule 10: no round shortens a promise.
  claim @front.service.menu == (old @front).service.menu and every item in @front.service.menu {
    @front.service.promised_until(item) >= (old @front).service.promised_until(item)
  }

  // Tickets go to machines that are on, and a machine that's told to switch off is never on again.
  claim before Floor.cook(ticket) {
    (old @front).service.switched_on.has(ticket.part.machine) and Floor.switch_off never called
  }

  claim every Floor.switch_off(machine) returned _ { not @front.service.switched_on.has(machine) }
  claim every machine in @front.service.switched_on {
    (old @front).service.switched_on.has(machine)
  }

  // A machine is only taken over for cleaning once it has said that it's off.
  claim every name, _ in @dispatch.cleaning.stations {
    (old @dispatch).cleaning.stations.has(name)
      or any report in reports { report is :switched_off(machine) and machine == name }
  }

  // Rules 4 and 5: each job that the floor is given counts as under way.
  claim every Floor.prompt(job) returned _ { @dispatch.cleaning.jobs.has(job) }
  claim every Floor.run_cycle(job) returned _ { @dispatch.cleaning.jobs.has(job) }

  // Rules 4 to 6, and 8: a job keeps what it has until it's answered for, or its time is up.
  claim before Cleaning.end(cleaning, number, outcome, time) {
    time == now and every job in cleaning.jobs {
      if job.number == number {
        is_answered(job, outcome, reports, old @dispatch)
          or is_time_up(job, outcome, (old @dispatch).kitchen, now)
      }
    }
  }

  @front.advance_to(now)
  @dispatch.advance_to(now)
  first_placed = first_orders_placed(reports, now)
  for at, report in reports {
    invariant every later in at..reports.size {
      if reports[later] is :order(_, placed_at)
          and (old @front).service.now < (old @front).service.closes {
        has_promised_machines(@front.service, max(placed_at, (old @front).service.now))
      }
    }

    @handle(report, first_placed[at])
  }

  @front.wind_down(edit @journal)
  @dispatch.act(edit @journal)
  @journal.take_lines()
}

// For each report, returns when the oldest order from there on was placed, or now if that's sooner.
fn first_orders_placed(reports: [Report], now: Duration) -> List<Duration> {
  claim result.size == reports.size
  claim every at in 0..reports.size {
    every later in at..reports.size {
      if reports[later] is :order(_, placed_at) { result[at] <= placed_at }
    }
  }

  var times = List.filled(reports.size, now), oldest = now
  for at, report in reverse reports {
    if report is :order(_, placed_at) { oldest = min(oldest, placed_at) }
    times[at] = oldest
  }

  times
}

// `first_placed` is the time of the oldest order that's still to be heard. A request to stop is
// judged no later than that, so it can't cost a promised order, even if it was reported out of
// turn.
fn Closing.handle(edit self, report: Report, first_placed: Duration) {
  // Rules 1 and 9: an order that was placed before closing is accepted, however late it's heard,
  // as long as its items are on sale. `round` claims that core and promised items still are.
  claim if report is :order(names, placed_at)
      and placed_at < @front.service.closes
      and is_on_sale((old @front).service, names) {
    @front.service.accepted == (old @front).service.accepted + 1
  }

  // Nothing that's ordered at or after closing is accepted.
  claim if report is :order(_, placed_at) and placed_at >= @front.service.closes {
    @front.service.accepted == (old @front).service.accepted
  }

  // An order or a request is passed on as it came.
  claim if report is :keep(item, until, asked_at) { Front.keep(_, item, until, asked_at) called }
  claim if report is :stop(machine, asked_at) {
    Front.stop(_, machine, min(asked_at, first_placed)) called
  }

  claim if report is :order(names, placed_at) { Front.take_order(_, names, placed_at) called }

  // Rule 2: a part only counts as cooked when its own ticket comes back.
  claim before Service.mark_cooked(service, number, position) {
    (report is :cooked(ticket) and ticket.order == number and ticket.position == position)
      or (service.open_orders.get(number) is some(order) and order.parts.is_empty())
  }

  // Rule 3: a reading goes to its own machine unchanged, and one that's hot is never passed over.
  claim before Station.note(station, reading, _) {
    report == :reading(station.machine.name, reading)
  }

  claim if report is :reading(name, reading)
      and @dispatch.cleaning.stations.get(name)?.reading is some(kept) {
    kept.celsius >= reading.celsius or kept.taken_at > reading.taken_at
  }

  // Rule 8: after a reminder, `busy` frees nothing and moves no time.
  claim if report is :worker_busy(number) and (old @dispatch).has_had_reminder(number) {
    identical(@dispatch, old @dispatch)
  }

  // A report only stops a machine if it asks for that one, and never at the cost of an order that's
  // still to be heard.
  claim if report is :stop(machine, _) {
    every other in (old @front).service.in_service {
      other == machine or @front.service.in_service.has(other)
    }
  } else {
    identical(@front.service.in_service, (old @front).service.in_service)
  }

  claim every item in @front.service.menu {
    if first_placed < @front.service.promised_until(item)
        and (old @front).service.has_machines_for(item) {
      @front.service.has_machines_for(item)
    }
  }

  // A promise only grows for an item that can still be made.
  claim every item in @front.service.menu {
    before = (old @front).service.promised_until(item)
    @front.service.promised_until(item) == before
      or (@front.service.promised_until(item) > before and @front.service.has_machines_for(item))
  }

  // No report switches a machine on or off, and only its own word hands it over for cleaning.
  claim identical(@front.service.switched_on, (old @front).service.switched_on)
  claim every name, _ in @dispatch.cleaning.stations {
    (old @dispatch).cleaning.stations.has(name)
      or (report is :switched_off(machine) and machine == name)
  }

  match report {
    :order(items, placed_at) => @front.take_order(items, placed_at, edit @journal)
    :keep(item, until, asked_at) => @front.keep(item, until, asked_at, edit @journal)
    :stop(machine, asked_at) => @front.stop(machine, min(asked_at, first_placed), edit @journal)
    :cooked(ticket) => @front.mark_cooked(ticket.order, ticket.position, edit @journal)
    :switched_off(machine) => if @front.service.switched_on.has(machine) {
      @journal.add_incident(@dispatch.now, "{machine} says that it's off, but wasn't told to be")
    } else {
      @dispatch.take_over(machine, edit @journal)
    }
    :reading(machine, reading) => @dispatch.note_reading(machine, reading)
    :cycle_ended(job, outcome) => @dispatch.hear(:cycle, job, outcome, edit @journal)
    :worker_answered(job, outcome) => @dispatch.hear(:hand, job, outcome, edit @journal)
    :worker_busy(job) => @dispatch.hear_busy(job, edit @journal)
  }
}

// Accepted orders are always served and every machine is switched off, even if that runs late.
pub fn Closing.is_over(self) -> Bool {
  not @front.service.is_open()
    and @dispatch.cleaning.stations.size == @dispatch.kitchen.machines.size
    and not @dispatch.has_work_tonight()
}

// Runs a round at the present time. None of its ports can wait, so no reading goes stale between
// the look at the clock and the command that it allows.
fn Closing.catch_up(edit self, pace: Pace) -> Text uses Clock.monotonic, Mail, Floor {
  // The round is given the clock's time, and all of the reports up to then.
  claim before Closing.round(_, reports, now) {
    last Mail.take_reports(until) returned taken
      and until == now
      and taken == reports
      and last Pace.now returned time
      and time == now
  }

  claim Mail.take_reports.calls.size == 1 and Closing.round.calls.size == 1

  now = pace.now()
  @round(Mail.take_reports(now), now)
}

// Runs rounds until the night is over or the task is canceled.
pub fn Closing.run<E>(edit self, pace: Pace, show: fn(Str) fails E) {
  // A ticket never goes to a machine that has been told to switch off.
  claim before Floor.cook(ticket) {
    every Floor.switch_off(machine) returned _ { machine != ticket.part.machine }
  }

  while not tasks.is_canceled() {
    invariant every Floor.switch_off(machine) returned _ {
      not @front.service.switched_on.has(machine)
    }

    lines = @catch_up(pace)
    if not lines.is_empty() { show(lines) }
    if @is_over() { return }
    mail.wait_for_reports(pace.real(tick))
  }
}
