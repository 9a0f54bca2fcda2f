// The rules about cleaning: which job may start, given the readings, the sinks and the hot water.
import ./kitchen { Kitchen, Machine, Name, Step }
import ./station { Reading, Station }
import ./tank { Tank }

// A step that's under way. Only a `hand` step has a worker.
pub data Job { number: Int, machine: Name, step: Step, worker: Name?, started_at: Duration }

// When the job should end, if all goes well.
pub fn Job.due(self) -> Duration { @started_at + @step.duration() }

pub fn Job.title(self) -> Text { "{@machine}, {@step.name}" }

pub type Outcome =
  | done
  | declined     // It was never begun.
  | failed       // It stopped short, and any heat is off.
  | unconfirmed  // Nobody knows how far it got.

// What keeps a machine's next step from starting.
pub table Obstacle | awaited: Str {
  not_off          | "its heat to go off"
  busy             | "its last job to end"
  no_reading       | "a fresh reading"
  too_hot          | "a cooler reading"
  no_sink          | "a sink"
  no_hot_water     | "hot water"
  no_worker        | "a worker"
}

pub type Cleaning {
  pub readonly sinks: Size,
  // A job's water stays in the tank, set aside, until the job ends. Taking it at the start would
  // count on the heater refilling a tank that may really still be full.
  pub readonly tank: Tank,
  pub readonly stations: Map<Text, Station> = Map(),
  pub readonly jobs: List<Job> = [],
  started: Int = 0,
}
  claim every name, station in @stations { station.machine.name == name }
  // Rule 4: there's a sink and enough hot water for all of the jobs that are under way.
  claim @jobs.count(job => job.step.uses_sink) <= @sinks
  claim @jobs.sum(job => job.step.liters) <= @tank.liters
  // Rule 5: no two jobs share a machine or a worker.
  claim every i in 0..@jobs.size {
    every j in 0..i { are_apart(@jobs[i], @jobs[j]) }
  }
  // A number names one job, so an answer can't be taken for another's.
  claim every job in @jobs { job.number <= @started }
  // A job only stops being under way by ending, and only that can show that the heat is off.
  claim every method except [end] {
    every job in old @jobs { @jobs.has(job) } and every name, before in old @stations {
      before.cooling_since is not none or @stations.get(name)?.cooling_since is none
    }
  }
  // A machine counts as heating for as long as it runs a cycle.
  claim every job in @jobs {
    @stations.get(job.machine) is some(station)
      and (job.step.kind is not :cycle or station.cooling_since is none)
  }
  // Rule 6: only the end of a job can move a machine on to its next step.
  claim every method except [end] {
    every name, before in old @stations { @stations.get(name)?.steps_done == before.steps_done }
  }

spec fn are_apart(a: Job, b: Job) -> Bool {
  a.number != b.number and a.machine != b.machine and (a.worker is none or a.worker != b.worker)
}

// A fresh reading shows that the machine is at this temperature or below it.
spec fn has_cooled_to(station: Station, celsius: Int, now: Duration) -> Bool {
  station.reading is some(reading)
    and reading.celsius <= celsius
    and reading.taken_at <= now
    and now - reading.taken_at <= 60s
    and station.cooling_since is some(heat_off)
    and heat_off < reading.taken_at
}

spec fn is_hot(machine: Machine) -> Bool {
  machine.working_c > 100
    or any step in machine.steps { step.heats_to_c is some(celsius) and celsius > 100 }
}

pub fn Cleaning.new(kitchen: Kitchen) -> Cleaning {
  claim result.sinks == kitchen.sinks and result.tank.heater == kitchen.hot_water

  Cleaning { sinks: kitchen.sinks, tank: Tank.new(kitchen.hot_water) }
}

pub fn Cleaning.heat_water_until(edit self, now: Duration) { @tank.refill_until(now) }

// Takes over a machine that has said that it's off.
pub fn Cleaning.add_machine(edit self, machine: Machine, now: Duration) {
  // Nothing counts from before: no step, no reading and no time to cool.
  claim if not (old @stations).has(machine.name) {
    @stations.get(machine.name) is some(station)
      and station.machine == machine
      and station.steps_done == 0
      and station.reading is none
      and station.cooling_since == now
  }

  if not @stations.has(machine.name) { @stations[machine.name] = Station.new(machine, now) }
}

pub fn Cleaning.note_reading(edit self, machine: Str, reading: Reading, now: Duration) {
  if edit @stations.get(machine) is some(station) { station.note(reading, now) }
}

pub fn Cleaning.job_at(self, machine: Str) -> read Job? {
  @jobs.first_where(job => job.machine == machine)
}

pub fn Cleaning.is_busy(self, worker: Str) -> Bool { @jobs.any(job => job.worker == worker) }

// Returns what's in the way of this step, whoever is to do it.
pub fn Cleaning.obstacle(self, station: Station, step: Step, now: Duration) -> Obstacle? {
  if @jobs.any(job => job.machine == station.machine.name) { return :busy }
  if station.cooling_since is none { return :not_off }

  // A machine that isn't hot never gets above a cycle's limit, so its cycles need no reading.
  machine = station.machine
  if machine.celsius_limit(step) is some(limit) and (step.kind is :hand or machine.is_hot()) {
    reading = station.fresh_reading(now) else return :no_reading
    if reading.celsius > limit { return :too_hot }
  }

  if step.uses_sink and @jobs.count(job => job.step.uses_sink) >= @sinks { return :no_sink }
  if step.liters > @tank.liters - @jobs.sum(job => job.step.liters) { return :no_hot_water }
  none
}

// Starts a machine's next step, or fails with the Obstacle that's in its way. The machine has to
// have a step left, and only a `hand` step takes a worker.
pub fn Cleaning.start(edit self, machine: Str, worker: Name?, now: Duration) -> Job {
  // Rule 3: nobody is sent to a machine until a fresh reading shows that it has cooled enough.
  claim if succeeds and result.worker is not none {
    @stations.get(result.machine) is some(station)
      and has_cooled_to(station, station.machine.safe_c, now)
  }

  // Rule 3: nobody is sent to a machine that reads above 60°C, whatever its kitchen file says.
  claim if succeeds and result.worker is not none {
    @stations.get(result.machine)?.reading is some(reading) and reading.celsius <= 60
  }

  // Rule 7: no cycle puts water into a hot machine without a fresh reading of 100°C or less.
  claim if succeeds and result.step.kind is :cycle and result.step.liters > 0 {
    (old @stations).get(result.machine) is some(station)
      and (not is_hot(station.machine) or has_cooled_to(station, 100, now))
  }

  // Nobody is sent into a running cycle, and no cycle starts while somebody is there.
  claim if succeeds {
    every other in old @jobs { other.machine != result.machine }
  }

  claim if succeeds {
    @jobs == old @jobs + [result]
      and result.worker == worker
      and result.started_at == now
      and (result.step.kind is :hand) == (worker is not none)
      and @stations.get(machine) is some(station)
      and result.machine == machine
      and station.machine.steps.get(station.steps_done) == result.step
  } else {
    @jobs == old @jobs
  }

  station = @stations.get(machine) else fail Obstacle.not_off
  step = copy station.steps_left()[0]
  if @obstacle(station, step, now) is some(obstacle) { fail obstacle }
  if step.kind is :hand {
    name = worker else fail Obstacle.no_worker
    if @is_busy(name) { fail Obstacle.no_worker }
  } else if worker is not none {
    panic("only a hand step takes a worker")
  }

  @started += 1
  job = Job { number: @started, machine: station.machine.name, step, worker, started_at: now }
  if step.kind is :cycle { @stations[machine].heat_on() }
  @jobs.push(job)
  job
}

// Ends a job and returns it, or returns none if no job of that number is under way.
pub fn Cleaning.end(edit self, number: Int, outcome: Outcome, now: Duration) -> Job? {
  // It's the job with that number that ends, and no other.
  claim if result is some(job) { job.number == number and (old @jobs).has(job) }
  claim every job in old @jobs {
    if job.number == number { result == job } else { @jobs.has(job) }
  }

  claim every job in @jobs { job.number != number and (old @jobs).has(job) }

  // Rule 6: a step only counts once it's confirmed.
  claim every name, before in old @stations {
    is_confirmed = outcome is :done and result is some(job) and job.machine == name
    @stations.get(name) is some(station)
      and station.steps_done == before.steps_done + if is_confirmed { 1 } else { 0 }
  }

  // No reading outlives a cycle, and one that's unconfirmed may still be heating.
  claim if result is some(job) and job.step.kind is :cycle {
    @stations.get(job.machine) is some(station)
      and station.reading is none
      and station.cooling_since == if outcome is :unconfirmed { none } else { now }
  }

  // A job's hot water is gone unless the job was never begun.
  claim if result is some(job) and outcome is not :declined {
    @tank.liters == old @tank.liters - job.step.liters
  }

  job = @jobs.remove(try @jobs.find_where(each => each.number == number))
  if outcome is not :declined { @tank.draw(job.step.liters) }
  edit station = @stations.get(job.machine) else panic("a job is only started at a station")
  if job.step.kind is :cycle and outcome is not :unconfirmed { station.heat_off(now) }
  if outcome is :done { station.finish_step() }
  job
}
