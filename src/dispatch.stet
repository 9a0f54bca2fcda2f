// Hands out the cleaning: picks the next jobs and their workers, and follows each job to its end.
// Cleaning has the last word on whether one may start.
import ./cleaning { Cleaning, Job, Obstacle, Outcome }
import ./floor { Floor }
import ./journal { Journal }
import ./kitchen { Kitchen, Name, Step, StepKind, Worker, without_last_drying }
import ./station { Reading, Station }

// What a machine is waiting for. Most waits are over in moments, and aren't worth a line.
pub data Wait { obstacle: Obstacle, since: Duration, is_logged: Bool = false }

// How the night has gone for a machine since it was switched off.
pub data Progress {
  off_at: Duration,
  wait: Wait? = none,
  failures: Int = 0,  // Of its current step.
  cleaned_at: Duration? = none,
}

const quiet_wait = 1m
const reminder_interval = 5m
const grace = 5m  // How long past going-home time a confirmation is still waited for.
const pause_after_declining = 2m
const tries_per_step = 2

pub type Dispatch {
  pub readonly kitchen: Kitchen,
  pub readonly cleaning: Cleaning,
  pub readonly now: Duration = 0s,
  pub readonly progress: Map<Text, Progress> = Map(),  // For each machine that has a station.
  reminded_at: Map<Int, Duration> = Map(),
  declined_at: Map<Text, Duration> = Map(),
}
  // The sinks, the tank, the steps and the safe temperatures are the kitchen file's.
  claim @cleaning.sinks == @kitchen.sinks and @cleaning.tank.heater == @kitchen.hot_water
  claim every _, station in @cleaning.stations { @kitchen.machines.has(station.machine) }
  claim every method { @kitchen == old @kitchen }
  // A reminder is never forgotten.
  claim every method {
    every number, _ in old @reminded_at { @reminded_at.has(number) }
  }
  claim every method except [take_over] {
    every name, _ in @cleaning.stations { (old @cleaning).stations.has(name) }
  }

pub fn Dispatch.new(kitchen: Kitchen) -> Dispatch {
  claim result.kitchen == kitchen and result.cleaning.stations.is_empty()

  Dispatch { kitchen, cleaning: Cleaning.new(kitchen) }
}

pub fn Dispatch.advance_to(edit self, now: Duration) {
  @now = now
  @cleaning.heat_water_until(now)
}

pub fn Dispatch.take_over(edit self, name: Str, edit journal: Journal) {
  claim every other, _ in @cleaning.stations {
    other == name or (old @cleaning).stations.has(other)
  }

  machine = @kitchen.machine(name) else panic("only the kitchen's machines report")
  @cleaning.add_machine(machine, @now)

  // A machine that says twice that it's off doesn't start afresh.
  @progress.get_or_insert(name, Progress { off_at: @now }).off_at = @now
  journal.add(@now, "{name} is off")
  @note_if_clean(name, edit journal)
}

pub fn Dispatch.note_reading(edit self, machine: Str, reading: Reading) {
  @cleaning.note_reading(machine, reading, @now)
}

// Takes an answer about a job. It has to come from the right source, since a worker who confirmed a
// cycle by mistake would make a running machine look as if it were off.
pub fn Dispatch.hear(
  edit self,
  kind: StepKind,
  number: Int,
  outcome: Outcome,
  edit journal: Journal,
) {
  if not @cleaning.jobs.any(job => job.number == number and job.step.kind == kind) {
    return journal.add(@now, "job {number} isn't waiting for that answer")
  }

  @end(number, outcome, edit journal)
}

pub fn Dispatch.has_had_reminder(self, number: Int) -> Bool { @reminded_at.has(number) }

// `busy` declines a job, until its worker has been asked whether it's done. From then on it means
// "still at it".
pub fn Dispatch.hear_busy(edit self, number: Int, edit journal: Journal) {
  if @has_had_reminder(number) and @cleaning.jobs.any(job => job.number == number) {
    return journal.add(@now, "job {number} is still under way")
  }

  @hear(:hand, number, :declined, edit journal)
}

// Drying is done once it has had its full time. Any other job is only ever given up on, five
// minutes after its worker's shift or the night has ended.
pub spec fn is_time_up(job: Job, outcome: Outcome, kitchen: Kitchen, now: Duration) -> Bool {
  if job.step.kind is :dry {
    return outcome is :done and now >= job.started_at + job.step.minutes * 1m
  }

  outcome is :unconfirmed
    and (now >= kitchen.hours.home_time() + 5m or any worker in kitchen.crew {
      job.worker == worker.name and now >= worker.leaves_at(kitchen.hours) + 5m
    })
}

// Ends the jobs whose time is up, and starts all that can start.
pub fn Dispatch.act(edit self, edit journal: Journal) {
  claim every Floor.prompt(job) returned _ { @cleaning.jobs.has(job) }
  claim every Floor.run_cycle(job) returned _ { @cleaning.jobs.has(job) }
  claim before Cleaning.end(cleaning, number, outcome, time) {
    time == old @now and every job in cleaning.jobs {
      if job.number == number { is_time_up(job, outcome, old @kitchen, time) }
    }
  }

  for job in copy @cleaning.jobs {
    invariant every other in @cleaning.jobs { (old @cleaning).jobs.has(other) }

    @follow_up(job, edit journal)
  }

  // The machine with the most left to do gets the first pick of workers, sinks and water.
  idle = @cleaning.stations.filter_map((name, station) => {
    is_idle = not station.steps_left().is_empty()
      and @cleaning.job_at(name) is none
      and not @has_given_up_on(name)
    if is_idle {
      (without_last_drying(station.steps_left()).sum(step => Int(step.minutes)), "{name}")
    } else {
      none
    }
  })

  for (_, name) in idle.sorted_by(((minutes, _)) => -minutes) { @try_next_step(name, edit journal) }
}

// Only drying ends by the clock. Any other job keeps its worker, sink and water until it's
// answered for, or until whoever could answer has gone home.
fn Dispatch.follow_up(edit self, job: Job, edit journal: Journal) {
  // Any line about a job that goes on is a reminder, and counts as one.
  claim if Journal.add called and Cleaning.end never called { @has_had_reminder(job.number) }

  if job.step.kind is :dry {
    if @now >= job.due() { @end(job.number, :done, edit journal) }
  } else if @now >= @last_chance(job) {
    @end(job.number, :unconfirmed, edit journal)
  } else if job.worker is some(worker) and @is_reminder_due(job) {
    @reminded_at[job.number] = @now
    journal.add(@now, ">> {worker}, is job {job.number} done? ({job.title()})")
  }
}

fn Dispatch.last_chance(self, job: Job) -> Duration {
  hours = @kitchen.hours
  worker =
    @kitchen.crew.first_where(each => job.worker == each.name) else return hours.home_time() + grace
  worker.leaves_at(hours) + grace
}

fn Dispatch.is_reminder_due(self, job: Job) -> Bool {
  @now >= (@reminded_at.get(job.number) else job.due()) + reminder_interval
}

spec fn Dispatch.failures_of(self, machine: Str) -> Int { @progress.get(machine)?.failures else 0 }

pub fn Dispatch.has_given_up_on(self, machine: Str) -> Bool {
  claim result == (@failures_of(machine) >= 2)

  @progress.get(machine) is some(progress) and progress.failures >= tries_per_step
}

fn Dispatch.try_next_step(edit self, machine: Str, edit journal: Journal) {
  claim every Floor.prompt(job) returned _ { @cleaning.jobs.has(job) }
  claim every Floor.run_cycle(job) returned _ { @cleaning.jobs.has(job) }
  claim every job in (old @cleaning).jobs { @cleaning.jobs.has(job) }

  // A job that starts is sent to its worker or its machine, just once.
  claim Floor.prompt.calls.size <= 1 and Floor.run_cycle.calls.size <= 1
  claim after Cleaning.start returned job {
    match job.step.kind {
      :hand => Floor.prompt(job) called
      :cycle => Floor.run_cycle(job) called
      :dry => true
    }
  }

  station = @cleaning.stations[machine]
  step = copy station.steps_left()[0]
  if not @has_time_for(step, @now) { return }

  // `start` checks this too, but a search for a worker is slow in a large crew.
  if @cleaning.obstacle(station, step, @now) is some(obstacle) {
    return @note_wait(machine, obstacle, edit journal)
  }

  worker = if step.kind is :hand { @free_worker(step) } else { none }
  job = @cleaning.start(machine, worker, @now) catch obstacle {
    return @note_wait(machine, obstacle, edit journal)
  }

  match job.step.kind {
    :hand => Floor.prompt(job)
    :cycle => Floor.run_cycle(job)
    :dry => {}
  }

  @progress[machine].wait = none
  journal.add(@now, @announcement(job))
}

// Of the workers who could finish the step, picks the one who leaves first.
fn Dispatch.free_worker(self, step: Step) -> Name? {
  hours = @kitchen.hours
  free = @kitchen.crew.filter(worker => {
    worker.free_from(hours) <= @now
      and @fits(step, @now, worker.leaves_at(hours))
      and not @cleaning.is_busy(worker.name)
      and not (@declined_at.get(worker.name) is some(time) and @now < time + pause_after_declining)
  })

  copy (try free.min_by(worker => worker.leaves_at(hours))).name
}

// Says whether a step that's ready at this time could end before those it needs have gone home.
fn Dispatch.has_time_for(self, step: Step, ready: Duration) -> Bool {
  hours = @kitchen.hours
  match step.kind {
    :hand => @kitchen.crew.any(worker => {
      @fits(step, max(ready, worker.free_from(hours)), worker.leaves_at(hours))
    })
    :cycle => @fits(step, ready, hours.home_time())
    :dry => true
  }
}

// A job always begins a little way into a minute, so it's counted from the one that the log shows.
fn Dispatch.fits(self, step: Step, begins: Duration, limit: Duration) -> Bool {
  @kitchen.hours.start_of_minute(begins) + step.duration() <= limit
}

// Says whether there's any reason left to stay. Nobody stays just to watch a machine dry.
pub fn Dispatch.has_work_tonight(self) -> Bool {
  @cleaning.jobs.any(job => job.step.kind is not :dry)
    or @cleaning.stations.any((name, station) => @has_work_at(name, station))
}

fn Dispatch.has_work_at(self, name: Str, station: Station) -> Bool {
  if @has_given_up_on(name) { return false }
  var ready = @cleaning.job_at(name)?.started_at else @now
  for step in station.steps_left() {
    if step.kind is not :dry { return @has_time_for(step, ready) }
    ready += step.duration()
  }

  false
}

fn Dispatch.end(edit self, number: Int, outcome: Outcome, edit journal: Journal) {
  // Failures are counted for each step, so the count starts again when one is done.
  claim every job in (old @cleaning).jobs {
    before = (old self).failures_of(job.machine)
    @failures_of(job.machine)
      == if job.number != number {
        before
      } else {
        match outcome {
          :done => 0
          :failed => before + 1
          :declined | :unconfirmed => before
        }
      }
  }

  job = @cleaning.end(number, outcome, @now) else panic("the job was just seen under way")
  match outcome {
    :done => {
      @progress[job.machine].failures = 0
      journal.add(@now, "job {number} done: {job.title()}")
      @note_if_clean(job.machine, edit journal)
    }
    :declined => {
      if job.worker is some(worker) { @declined_at[worker] = @now }
      journal.add(@now, "job {number} declined: {job.title()}")
    }
    :failed => {
      @progress[job.machine].failures += 1
      sequel = if @has_given_up_on(job.machine) { " (left for the morning)" } else { "" }
      journal.add_incident(@now, "job {number} failed: {job.title()}{sequel}")
    }
    :unconfirmed => journal.add_incident(@now, "job {number} was never confirmed: {job.title()}")
  }
}

fn Dispatch.note_if_clean(edit self, machine: Str, edit journal: Journal) {
  if not @cleaning.stations[machine].steps_left().is_empty() { return }
  @progress[machine].cleaned_at = @now
  journal.add(@now, "{machine} is clean")
}

fn Dispatch.note_wait(edit self, machine: Str, obstacle: Obstacle, edit journal: Journal) {
  edit progress = @progress[machine]
  if progress.wait?.obstacle != obstacle { progress.wait = Wait { obstacle, since: @now } }
  if edit progress.wait is some(wait) and not wait.is_logged and @now - wait.since >= quiet_wait {
    wait.is_logged = true
    journal.add(@now, "{machine} is waiting for {obstacle.awaited}")
  }
}

fn Dispatch.announcement(self, job: Job) -> Text {
  step = job.step
  var details = "{step.minutes} min"
  if step.uses_sink { details.add(", sink") }
  if step.liters > 0 { details.add(", {step.liters} L hot water") }
  worker = job.worker else return "job {job.number} started: {job.title()} ({details})"
  reading = @cleaning.stations[job.machine].reading else panic("nobody is sent without a reading")
  ">> {worker}, job {job.number}: {job.title()} ({details}, reads {reading.celsius}°C)"
}
