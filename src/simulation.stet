// The simulated kitchen floor. Each machine is a task, and one more delivers the orders, requests
// and answers when they fall due. They all run until they're canceled.
import tasks
import ./cleaning { Job }
import ./floor { Floor, Report, Ticket }
import ./keyboard
import ./kitchen { Kitchen, Machine, Name }
import ./mail { Mail }
import ./night { Night, TroubleKind }
import ./pace { Pace }
import ./station { Reading }

const room_c = 22
const reading_interval = 20s
const probe_lag = 2m

pub type Simulation {
  pub kitchen: Kitchen,
  pub night: Night,
  pub pace: Pace,
  pub is_crew_real: Bool = false,
}

// A job's answer is posted in advance, as the job is given. So a round gets all that came before
// it, even if the program was paused and the scheduler wakes first.
pub Simulation is Floor {
  fn cook(self, ticket: Ticket) { Mail.post(ticket.part.machine, :cook(ticket)) }

  fn switch_off(self, machine: Name) { Mail.post(machine, :switch_off) }

  fn run_cycle(self, job: Job) {
    Mail.post(job.machine, :run_cycle(job))
    ends = @end_of_cycle(job) else return
    has_failed = @has_trouble(job.machine, :cycle_fails, ends)
    Mail.send_at(ends, :cycle_ended(job.number, if has_failed { :failed } else { :done }))
  }

  fn prompt(self, job: Job) {
    if @is_crew_real { return }
    worker = job.worker else panic("a prompt is for a worker")
    if @has_trouble(worker, :busy, job.started_at) {
      return Mail.send(:worker_answered(job.number, :declined))
    }

    confirms = @night.first_time_without(worker, :distracted, @kitchen.hours, job.due()) else return
    Mail.send_at(confirms, :worker_answered(job.number, :done))
  }
}

pub fn Simulation.run(self) {
  // The orders and requests are posted in advance too, so even the first round gets its own.
  for (time, report) in @timed_reports() { Mail.send_at(time, report) }

  _ = tasks.all(
    () => @deliver_on_time(),
    () => @run_machines(),
    () => if @is_crew_real { keyboard.listen(@pace) },
  )
}

// Returns the night's orders and requests in order of kind, and then of the file.
fn Simulation.timed_reports(self) -> List<(Duration, Report)> {
  hours = @kitchen.hours
  var reports = List<(Duration, Report)>()
  for arrival in @night.orders {
    placed_at = hours.elapsed_at(arrival.at)
    reports.push((placed_at, :order(arrival.items.map(name => "{name}"), placed_at)))
  }

  for keep in @night.keeps {
    asked_at = hours.elapsed_at(keep.at)
    reports.push((asked_at, :keep(keep.item, keep.until, asked_at)))
  }

  for stop in @night.stops {
    asked_at = hours.elapsed_at(stop.at)
    reports.push((asked_at, :stop(stop.machine, asked_at)))
  }

  reports
}

fn Simulation.has_trouble(self, who: Str, what: TroubleKind, time: Duration) -> Bool {
  @night.has_trouble(who, what, @kitchen.hours, time)
}

// Returns none if it hangs all night.
fn Simulation.end_of_cycle(self, job: Job) -> Duration? {
  @night.first_time_without(job.machine, :cycle_hangs, @kitchen.hours, job.due())
}

fn Simulation.deliver_on_time(self) {
  while not tasks.is_canceled() {
    now = @pace.now()
    Mail.deliver_due(now)
    due = Mail.next_due()
    mail.wait_for_one_due_before(due, @pace.real(due - now))
  }
}

// How hot a machine was when it last stopped heating, and when that was.
type Heat { peak_c: Int, since: Duration }

// A machine's true temperature falls at a steady rate until it reaches the room's, except while it
// stays hot.
fn Simulation.celsius(self, machine: Machine, heat: Heat, time: Duration) -> Int {
  cooled_for = @night.time_without(machine.name, :stays_hot, @kitchen.hours, heat.since, time)
  max(heat.peak_c - (cooled_for * machine.cools_per_minute) / 1m, min(heat.peak_c, room_c))
}

fn Simulation.run_machines(self) { _ = tasks.map(@kitchen.machines, each => @run_machine(each)) }

fn Simulation.run_machine(self, machine: Machine) {
  loop {
    match mail.wait_for_command(machine.name, forever) else return {
      :cook(ticket) => if @pace.sleep(ticket.part.takes) { Mail.send(:cooked(ticket)) }
      :switch_off => break
      :run_cycle(_) => panic("a machine in service was told to run a cleaning cycle")
    }
  }

  Mail.send(:switched_off(machine.name))
  @cool_and_clean(machine)
}

fn Simulation.cool_and_clean(self, machine: Machine) {
  var heat = Heat { peak_c: machine.working_c, since: @pace.now() }
  var delayed = Deque<Reading>()
  while not tasks.is_canceled() {
    command = mail.wait_for_command(machine.name, @pace.real(reading_interval))
    now = @pace.now()
    match command {
      none => @send_reading(
        machine.name,
        Reading { celsius: @celsius(machine, heat, now), taken_at: now },
        edit delayed,
      )
      some(:run_cycle(job)) => heat = @wait_out_cycle(machine, job, heat) else return
      some(:cook(_) | :switch_off) => panic("a machine that's off was treated as if it were on")
    }
  }
}

fn Simulation.send_reading(self, machine: Name, reading: Reading, edit delayed: Deque<Reading>) {
  if @has_trouble(machine, :probe_silent, reading.taken_at) { return }
  if @has_trouble(machine, :probe_lags, reading.taken_at) {
    delayed.push_back(reading)
  } else {
    Mail.send(:reading(machine, reading))
  }

  while delayed.first() is some(oldest) and oldest.taken_at + probe_lag <= reading.taken_at {
    Mail.send(:reading(machine, oldest))
    _ = delayed.pop_front()
  }
}

// Returns the machine's heat after the cycle, or none if that doesn't end tonight.
fn Simulation.wait_out_cycle(self, machine: Machine, job: Job, heat: Heat) -> Heat? {
  ends = try @end_of_cycle(job)
  if not @pace.sleep_until(ends) { return none }
  if job.step.heats_to_c is some(celsius) and celsius > @celsius(machine, heat, ends) {
    return Heat { peak_c: celsius, since: ends }
  }

  heat
}
