// The simulated kitchen floor. Each machine and each worker is a task, and so is the line of
// customers. They all run until they're canceled.
import tasks
import ./cleaning { Job }
import ./floor { Report }
import ./keyboard
import ./kitchen { Kitchen, Machine, Name }
import ./mail { Mail }
import ./night { Night, TroubleKind }
import ./pace { Pace }
import ./station { Reading }

const room_c = 22
const reading_interval = 20s
const probe_lag = 2m

pub type Simulation {
  pub kitchen: Kitchen,
  pub night: Night,
  pub pace: Pace,
  pub is_crew_real: Bool = false,
}

pub fn Simulation.run(self) {
  // The orders and requests are posted in advance, so that a round gets all that came before it,
  // even if it's the first, or the program was paused and the scheduler wakes first.
  script = @timed_reports()
  for (time, report) in script { Mail.send_at(time, report) }

  _ = tasks.all(
    () => @deliver_on_time(script),
    () => @run_machines(),
    () => @run_crew(),
    () => tasks.sleep(forever),  // An empty kitchen still has to wait for closing time.
  )
}

// Returns the night's orders and requests in order of time, then of kind, and then of the file.
fn Simulation.timed_reports(self) -> List<(Duration, Report)> {
  hours = @kitchen.hours
  var reports = List<(Duration, Report)>()
  for arrival in @night.orders {
    placed_at = hours.elapsed_at(arrival.at)
    reports.push((placed_at, :order(arrival.items.map(name => "{name}"), placed_at)))
  }

  for keep in @night.keeps {
    asked_at = hours.elapsed_at(keep.at)
    reports.push((asked_at, :keep(keep.item, keep.until, asked_at)))
  }

  for stop in @night.stops {
    asked_at = hours.elapsed_at(stop.at)
    reports.push((asked_at, :stop(stop.machine, asked_at)))
  }

  reports.sort_by(((time, _)) => time)
  reports
}

fn Simulation.has_trouble(self, who: Str, what: TroubleKind) -> Bool {
  @night.has_trouble(who, what, @kitchen.hours, @pace.now())
}

// Returns false if the night was called off first.
fn Simulation.outlast(self, who: Str, what: TroubleKind) -> Bool {
  while @has_trouble(who, what) {
    if not @pace.sleep(10s) { return false }
  }

  true
}

fn Simulation.deliver_on_time(self, script: [(Duration, Report)]) {
  for (time, _) in script {
    if not @pace.sleep_until(time) { return }
    Mail.deliver_due(@pace.now())
  }
}

fn Simulation.run_crew(self) {
  if @is_crew_real { return keyboard.listen(@pace) }
  _ = tasks.map(@kitchen.crew, worker => @run_worker(worker.name))
}

fn Simulation.run_worker(self, name: Name) {
  while mail.wait_for_prompt(name) is some(job) {
    if @has_trouble(name, :busy) {
      Mail.send(:worker_answered(job.number, :declined))
    } else if @pace.sleep(job.step.duration()) and @outlast(name, :distracted) {
      Mail.send(:worker_answered(job.number, :done))
    }
  }
}

// How hot a machine was when it last stopped heating, and when that was.
type Heat { peak_c: Int, since: Duration }

// A machine's true temperature falls at a steady rate until it reaches the room's, except while it
// stays hot.
fn Simulation.celsius(self, machine: Machine, heat: Heat, time: Duration) -> Int {
  cooled_for = @night.time_without(machine.name, :stays_hot, @kitchen.hours, heat.since, time)
  max(heat.peak_c - (cooled_for * machine.cools_per_minute) / 1m, min(heat.peak_c, room_c))
}

fn Simulation.run_machines(self) { _ = tasks.map(@kitchen.machines, each => @run_machine(each)) }

fn Simulation.run_machine(self, machine: Machine) {
  loop {
    match mail.wait_for_command(machine.name, forever) else return {
      :cook(ticket) => if @pace.sleep(ticket.part.takes) { Mail.send(:cooked(ticket)) }
      :switch_off => break
      :run_cycle(_) => panic("a machine in service was told to run a cleaning cycle")
    }
  }

  Mail.send(:switched_off(machine.name))
  @cool_and_clean(machine)
}

fn Simulation.cool_and_clean(self, machine: Machine) {
  var heat = Heat { peak_c: machine.working_c, since: @pace.now() }
  var delayed = Deque<Reading>()
  while not tasks.is_canceled() {
    command = mail.wait_for_command(machine.name, @pace.real(reading_interval))
    now = @pace.now()
    match command {
      none => @send_reading(
        machine.name,
        Reading { celsius: @celsius(machine, heat, now), taken_at: now },
        edit delayed,
      )
      some(:run_cycle(job)) => @run_cycle(machine, job, edit heat)
      some(:cook(_) | :switch_off) => panic("a machine that's off was treated as if it were on")
    }
  }
}

fn Simulation.send_reading(self, machine: Name, reading: Reading, edit delayed: Deque<Reading>) {
  if @has_trouble(machine, :probe_silent) { return }
  if @has_trouble(machine, :probe_lags) {
    delayed.push_back(reading)
  } else {
    Mail.send(:reading(machine, reading))
  }

  while delayed.first() is some(oldest) and oldest.taken_at + probe_lag <= reading.taken_at {
    Mail.send(:reading(machine, oldest))
    _ = delayed.pop_front()
  }
}

fn Simulation.run_cycle(self, machine: Machine, job: Job, edit heat: Heat) {
  if not @pace.sleep(job.step.duration()) or not @outlast(job.machine, :cycle_hangs) { return }
  ended = @pace.now()
  if job.step.heats_to_c is some(celsius) and celsius > @celsius(machine, heat, ended) {
    heat = Heat { peak_c: celsius, since: ended }
  }

  has_failed = @has_trouble(job.machine, :cycle_fails)
  Mail.send(:cycle_ended(job.number, if has_failed { :failed } else { :done }))
}
