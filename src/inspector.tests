// Listens to all that passes between the scheduler and the floor, and checks it against NOTES.md's
// rules. It's written from their words, and calls none of the code that keeps them.
import ./cleaning { Job, Outcome }
import ./floor { Floor, Report, Ticket }
import ./kitchen { Item, Kitchen, Machine, Name, Step, StepKind }
import ./mail { Mail }
import ./pace { Pace }
import ./station { Reading }

// How far the cleaning of a machine that's off has got. The failures are those of its next step.
data Progress { steps_done: Int = 0, failures: Int = 0, dry_at: Duration? = none }

fn Progress.move_on(edit self) { self = Progress { steps_done: @steps_done + 1 } }

// The floor hears nothing of drying, which starts as soon as it's next and takes its full time.
fn Progress.dry(edit self, steps: [Step], now: Duration) {
  if @dry_at is some(time) and now >= time { @move_on() }
  if @dry_at is none and steps.get(@steps_done) is some(step) and step.kind is :dry {
    @dry_at = now + step.minutes * 1m
  }
}

data Placed { names: List<Text>, at: Duration }

data Asked { name: Text, until: Duration, at: Duration }

pub shared type Inspector {
  kitchen: Kitchen,
  pace: Pace,
  pub tickets: List<Ticket> = [],
  pub uncooked: List<Ticket> = [],
  pub turned_away: List<Text> = [],  // The items of orders that were refused before closing.
  pub off: Set<Text> = Set(),
  progress: Map<Text, Progress> = Map(),
  heat_off_at: Map<Text, Duration> = Map(),
  readings: Map<Text, List<Reading>> = Map(),
  running: List<Job> = [],
  begun: List<Job> = [],
  unanswered: Deque<Placed> = Deque(),         // Orders that nothing has been printed about yet.
  unprinted: Deque<(Job, Reading)> = Deque(),  // Prompts, each with the reading that allowed it.
  reminded: Set<Int> = Set(),
  retired: Set<Text> = Set(),
  keep_requests: Deque<Asked> = Deque(),  // Those that nothing has been printed about yet.
  stop_requests: Deque<(Text, Duration)> = Deque(),  // Likewise.
  granted: List<Asked> = [],
  gone_at: Map<Text, Duration> = Map(),
  missed: Map<Text, Int> = Map(),
  accepted: Int = 0,
  refused: Int = 0,
  served: Set<Int> = Set(),
}

pub fn Inspector.new(kitchen: Kitchen, pace: Pace) -> Inspector { Inspector { kitchen, pace } }

fn Inspector.promised_until(self, item: Item) -> Duration {
  hours = @kitchen.hours
  var until = hours.elapsed_at(if item.core { hours.closes } else { item.until else hours.starts })
  for request in @granted {
    if request.name == item.name and request.until > until { until = request.until }
  }

  until
}

fn Inspector.is_gone(self, item: Item) -> Bool {
  item.needs.any(choices => choices.all(name => @retired.has(name)))
}

// A job's time is counted from the minute that the log shows. These nights start on a whole one.
fn fits(step: Step, begins: Duration, limit: Duration) -> Bool {
  (begins / 1m + step.minutes) * 1m <= limit
}

pub Inspector is Floor {
  fn cook(edit self, ticket: Ticket) {
    expect not @off.has(ticket.part.machine) and not @retired.has(ticket.part.machine)
    @tickets.push(ticket)
    @uncooked.push(ticket)
    Floor.cook(ticket)
  }

  fn switch_off(edit self, machine: Name) {
    expect @off.add(machine)
    for ticket in @tickets.filter(ticket => ticket.part.machine == machine) {
      expect not @uncooked.any(other => other.order == ticket.order)
    }

    for item in @kitchen.menu {
      if @pace.now() >= @promised_until(item) { continue }
      expect item.needs.all(choices => choices.any(name => not @off.has(name)))
    }

    Floor.switch_off(machine)
  }

  fn run_cycle(edit self, job: Job) {
    @check_start(job)
    expect fits(job.step, @pace.now(), @kitchen.hours.home_time())
    machine = @kitchen.machine(job.machine) else panic("no such machine")
    heats = [machine.working_c] + machine.steps.filter_map(step => step.heats_to_c)
    if job.step.liters > 0 and heats.any(celsius => celsius > 100) {
      expect @fresh_reading(job.machine).celsius <= 100
    }

    @heat_off_at.swap_remove(job.machine)
    Floor.run_cycle(job)
  }

  fn prompt(edit self, job: Job) {
    @check_start(job)
    now = @pace.now()
    latest = @fresh_reading(job.machine)
    expect @kitchen.machine(job.machine) is some(machine) and latest.celsius <= machine.safe_c
    expect latest.celsius <= 60
    expect @kitchen.crew.first_where(worker => job.worker == worker.name) is some(worker)
      and worker.free_from(@kitchen.hours) <= now
      and fits(job.step, now, worker.leaves_at(@kitchen.hours))
    @unprinted.push_back((job, latest))
    Floor.prompt(job)
  }
}

// Each round begins by taking the reports, so that's when the inspector hears them too.
pub Inspector is Mail {
  forward post, next_command, send, send_at, next_due, deliver_due, has_reports

  fn take_reports(edit self, now: Duration) -> List<Report> {
    reports = Mail.take_reports(now)
    for report in reports { @hear(report) }
    @let_time_pass()
    reports
  }
}

fn Inspector.hear(edit self, report: Report) {
  match report {
    :order(names, at) => @unanswered.push_back(Placed { names, at })
    :keep(name, until, at) =>
      @keep_requests.push_back(Asked { name, until: @kitchen.hours.elapsed_at(until), at })
    :stop(machine, at) => @stop_requests.push_back((machine, at))
    :cooked(ticket) => @uncooked.retain(other => other != ticket)
    :switched_off(machine) => {
      @heat_off_at[machine] = @pace.now()
      @progress[machine] = Progress {}
    }
    :reading(machine, reading) => @readings.get_or_insert(machine, []).push(reading)
    :cycle_ended(number, outcome) => @hear_answer(:cycle, number, outcome)
    :worker_answered(number, outcome) => @hear_answer(:hand, number, outcome)
    :worker_busy(number) => if not @reminded.has(number) { @hear_answer(:hand, number, :declined) }
  }
}

// An answer only counts if it's about a job that's under way, and comes from whoever is doing it.
fn Inspector.hear_answer(edit self, kind: StepKind, number: Int, outcome: Outcome) {
  at = @running.find_where(job => job.number == number and job.step.kind == kind) else return
  job = @running.remove(at)
  if kind is :cycle { @heat_off_at[job.machine] = @pace.now() }
  match outcome {
    :done => @progress[job.machine].move_on()
    :declined => @begun.retain(other => other.number != number)
    :failed => @progress[job.machine].failures += 1
    :unconfirmed => panic("nobody reports that")
  }
}

fn Inspector.let_time_pass(edit self) {
  now = @pace.now()

  // A worker who never answers has gone home five minutes after their shift.
  for worker in @kitchen.crew {
    if now >= worker.leaves_at(@kitchen.hours) + 5m {
      @running.retain(other => other.worker != worker.name)
    }
  }

  if now >= @kitchen.hours.home_time() + 5m { @running.clear() }
  for machine in @kitchen.machines {
    if edit @progress.get(machine.name) is some(progress) { progress.dry(machine.steps, now) }
  }
}

// Returns the machine's latest reading, which has to be fresh.
fn Inspector.fresh_reading(self, machine: Str) -> Reading {
  latest = @readings[machine].max_by(reading => reading.taken_at) else panic("no reading")
  expect latest.taken_at > @heat_off_at[machine] and @pace.now() - latest.taken_at <= 60s
  latest
}

fn Inspector.check_start(edit self, job: Job) {
  expect @heat_off_at.has(job.machine)
  expect not @running.any(other => other.machine == job.machine)
  expect job.worker is none or not @running.any(other => other.worker == job.worker)
  machine = @kitchen.machine(job.machine) else panic("no such machine")
  progress = @progress[job.machine]
  expect machine.steps.get(progress.steps_done) == job.step and progress.failures < 2

  @running.push(job)
  @begun.push(job)
  expect @running.count(other => other.step.uses_sink) <= @kitchen.sinks
  expect @water_lasts()
}

// Replays the night so far with a tank that each job draws from the moment that it starts.
fn Inspector.water_lasts(self) -> Bool {
  heater = @kitchen.hot_water
  var liters: Int = heater.liters, minute = 0
  for job in @begun {
    refill = (job.started_at / 1m - minute) * heater.refill_per_minute
    liters = min(liters + refill, heater.liters) - job.step.liters
    minute = job.started_at / 1m
    if liters < 0 { return false }
  }

  true
}

// Checks what a round printed, which is all that people see of it.
pub fn Inspector.read(edit self, lines: Str) {
  for line in lines.lines() {
    news = line["20:45  ".size..]
    if news.cut_text(" takes no more orders") is (machine, some(_)) { @check_stop(machine) }
    match news.words().list() {
      [">>", ..] => @check_prompt(news)
      ["order", "refused", ..] => @check_refused(news)
      ["order", _, "accepted:", ..] => @check_accepted(news)
      ["order", number, "served"] => @check_served(number.to_int() else panic("not a number"))
      ["can't", "keep", ..] => @check_keep(news)
      ["can't", "stop", ..] => @check_refused_stop(news)
      else => if news.contains(" is promised until ") { @check_keep(news) }
    }
  }
}

// A round answers its requests to stop before it makes any planned stop.
fn Inspector.check_stop(edit self, machine: Str) {
  (asked_for, now) = @stop_requests.pop_front() else ("{machine}", @pace.now())
  expect asked_for == machine and @retired.add(machine)
  for item in @kitchen.menu {
    if not @is_gone(item) { continue }
    expect now >= @promised_until(item)
    if now < @kitchen.hours.closing_time() { _ = @gone_at.get_or_insert(item.name, now) }
  }
}

fn Inspector.check_refused_stop(edit self, news: Str) {
  (machine, at) = @stop_requests.pop_front() else panic("nobody asked for that")
  if @retired.has(machine) {
    expect news == "can't stop {machine}: it has already stopped"
    return
  }

  needing = @kitchen.menu.filter(item => {
    item.needs.any(choices => choices.all(name => name == machine or @retired.has(name)))
  })

  item = needing.sorted_by(each => 0s - @promised_until(each))[0]
  until = @promised_until(item)
  expect at < until
  expect news == "can't stop {machine}: {item.name} needs it until {@kitchen.hours.clock(until)}"
}

fn Inspector.check_keep(edit self, news: Str) {
  request = @keep_requests.pop_front() else panic("nobody asked for that")
  hours = @kitchen.hours
  item = @kitchen.item(request.name) else panic("not on the menu")
  if not (request.at < request.until <= hours.closing_time()) {
    expect news
      == "can't keep {item.name}: {hours.clock(request.until)} isn't between now and closing"
  } else if @is_gone(item) {
    expect news == "can't keep {item.name}: it's already off the menu"
  } else {
    @granted.push(request)
    expect news == "{item.name} is promised until {hours.clock(@promised_until(item))}"
  }
}

// A real crew goes by these lines alone, so each has to match a job that was allowed.
fn Inspector.check_prompt(edit self, news: Str) {
  overdue = @running.first_where(job => {
    job.worker is some(worker)
      and news == ">> {worker}, is job {job.number} done? ({job.machine}, {job.step.name})"
  })

  if overdue is some(job) {
    @reminded.add(job.number)
    return
  }

  (job, reading) = @unprinted.pop_front() else panic("nobody was to be sent")
  worker = job.worker else panic("a prompt is for a worker")
  expect news.starts_with(">> {worker}, job {job.number}: {job.machine}, {job.step.name} (")
  expect news.ends_with(", reads {reading.celsius}°C)")
}

fn Inspector.menu_items(self, names: [Text]) -> List<Item> {
  names.map(name => copy (@kitchen.item(name) else panic("not on the menu")))
}

fn Inspector.check_refused(edit self, news: Str) {
  Placed { names, at } = @unanswered.pop_front() else panic("nobody ordered that")
  @refused += 1
  expect news.starts_with("order refused ({names.join(", ")}): ")
  if at >= @kitchen.hours.closing_time() { return }
  @turned_away.extend(names)
  for item in @kitchen.menu {
    if names.has(item.name) and @is_gone(item) { @missed.increment(item.name) }
  }

  expect @menu_items(names).any(item => @is_gone(item) and at >= @promised_until(item))
}

// Each need of each item has its own ticket.
fn Inspector.check_accepted(edit self, news: Str) {
  Placed { names, at } = @unanswered.pop_front() else panic("nobody ordered that")
  @accepted += 1
  expect news == "order {@accepted} accepted: {names.join(", ")}"
  expect at < @kitchen.hours.closing_time()
  var parts = @tickets.filter(ticket => ticket.order == @accepted).map(ticket => copy ticket.part)
  for item in @menu_items(names) {
    for choices in item.needs {
      expect not parts.is_empty()
      part = parts.remove(0)
      expect part.item == item.name and choices.has(part.machine)
      expect part.takes == item.minutes * 1m
    }
  }

  expect parts.is_empty()
}

fn Inspector.check_served(edit self, number: Int) {
  expect number <= @accepted and @served.add(number)
  expect not @uncooked.any(ticket => ticket.order == number)
}

// Checks the closing record against what was seen of the night, which may have been cut short.
pub fn Inspector.check_record(self, text: Str) {
  open = Set.of(@uncooked.map(ticket => ticket.order))
  expect @unprinted.is_empty() and @keep_requests.is_empty() and @stop_requests.is_empty()
  expect @unanswered.is_empty() and @served.size == @accepted - open.size
  expect text.contains(
    "\nOrders: {@accepted} accepted, {@served.size} served, {@refused} refused.\n"
  )
  water = @begun.filter(job => not @running.has(job)).sum(job => Int(job.step.liters))
  expect text.contains("\nHot water used: {water} L.\n")
  for machine in @kitchen.machines {
    @check_row(
      machine,
      text.lines().first_where(line => line.starts_with("{machine.name}  ")) else panic("no row"),
    )
  }

  @check_losses(text)
  list = @kitchen.machines.map(machine => @left_for_morning(machine)).join("")
  opening = if list.is_empty() {
    "Nothing is left to do."
  } else {
    "Check a machine's temperature before you touch it."
  }

  expect text.cut_text("FOR THE MORNING CREW\n").1 == "{opening}\n{list}"
}

// Checks, once the night has finished, that nothing was left that there was still time for.
pub fn Inspector.check_nothing_fits(self) {
  hours = @kitchen.hours
  for machine in @kitchen.machines {
    progress = @progress[machine.name]
    step = machine.steps.get(progress.steps_done) else continue
    if progress.failures == 2 { continue }
    match step.kind {
      :hand => for worker in @kitchen.crew {
        expect not fits(step, max(@pace.now(), worker.free_from(hours)), worker.leaves_at(hours))
      }
      :cycle => { expect not fits(step, @pace.now(), hours.home_time()) }
      :dry => {}
    }
  }
}

fn Inspector.check_losses(self, text: Str) {
  lines = @kitchen.menu.filter_map(item => {
    went = @kitchen.hours.clock(try @gone_at.get(item.name))
    "{item.name} at {went}, orders refused: {@missed.get(item.name) else 0}\n"
  })

  if lines.is_empty() {
    expect not text.contains("OFF THE MENU EARLY")
  } else {
    expect text.contains("\n\nOFF THE MENU EARLY\n{lines.join("")}\n")
  }
}

fn Inspector.check_row(self, machine: Machine, row: Str) {
  progress = @progress.get(machine.name) else {
    expect row.contains("  0 of {machine.steps.size}  ") and row.ends_with("STILL ON")
    return
  }

  expect row.contains("  {progress.steps_done} of {machine.steps.size}  ")
  expect row.contains("clean at") == (progress.steps_done == machine.steps.size)
  expect row.ends_with("MAY STILL BE HEATING") == not @heat_off_at.has(machine.name)
  expect row.ends_with("a step kept failing") == (progress.failures == 2)
  expect row.ends_with("drying") == (progress.dry_at is not none)
}

fn Inspector.left_for_morning(self, machine: Machine) -> Text {
  var tasks = List<Text>()
  if not @progress.has(machine.name) {
    tasks.push("switch it off, once its orders are served")
  } else if not @heat_off_at.has(machine.name) {
    tasks.push("make sure that its cycle has stopped")
  }

  progress = @progress.get(machine.name) else Progress {}
  for at, step in machine.steps {
    if at == progress.steps_done and progress.dry_at is some(time) {
      tasks.push(
        "{step.name} (left drying: check that it's done, due at {@kitchen.hours.clock(time)})"
      )
    } else if at >= progress.steps_done {
      tasks.push("{step.name} ({step.minutes} min)")
    }
  }

  for task in machine.morning { tasks.push(task) }
  if tasks.is_empty() { "" } else { "{machine.name}\n  - {tasks.join("\n  - ")}\n" }
}
