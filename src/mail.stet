// Carries commands from the scheduler's task to those of the machines and workers, and their
// reports back. Everything arrives in the order that it was sent, unless it's for a later time.
import tasks
import ./cleaning { Job }
import ./floor { Floor, Report, Ticket }
import ./kitchen { Name }

pub type Command = cook(Ticket) | switch_off | run_cycle(Job)

pub port Mail {
  next_command(machine: Str) -> Command?
  next_prompt(worker: Str) -> Job?
  send(report: Report)
  send_at(time: Duration, report: Report)  // Call this in order of time.
  deliver_due(now: Duration)
  has_reports() -> Bool
  take_reports(now: Duration) -> List<Report>  // These include all that are due by now.
}

const for_machine = tasks.Notify.new()
const for_worker = tasks.Notify.new()
const for_scheduler = tasks.Notify.new()

pub shared type Mailboxes {
  commands: Map<Text, Deque<Command>> = Map(),
  prompts: Map<Text, Deque<Job>> = Map(),
  reports: List<Report> = [],
  not_yet_due: Deque<(Duration, Report)> = Deque(),
}

pub fn Mailboxes.new() -> Mailboxes { Mailboxes {} }

fn Mailboxes.post(edit self, machine: Str, take command: Command) {
  @commands.get_or_insert(machine, Deque()).push_back(command)
  for_machine.derive_from_text(machine).wake_all()
}

fn Mailboxes.deliver(edit self, take report: Report) {
  @reports.push(report)
  for_scheduler.wake_all()
}

pub Mailboxes is Floor {
  fn cook(edit self, ticket: Ticket) { @post(ticket.part.machine, :cook(ticket)) }

  fn switch_off(edit self, machine: Name) { @post(machine, :switch_off) }

  fn run_cycle(edit self, job: Job) { @post(job.machine, :run_cycle(job)) }

  fn prompt(edit self, job: Job) {
    worker = job.worker else panic("a prompt is for a worker")
    @prompts.get_or_insert(worker, Deque()).push_back(job)
    for_worker.derive_from_text(worker).wake_all()
  }
}

pub Mailboxes is Mail {
  fn next_command(edit self, machine: Str) -> Command? { (try @commands.get(machine)).pop_front() }

  fn next_prompt(edit self, worker: Str) -> Job? { (try @prompts.get(worker)).pop_front() }

  fn send(edit self, report: Report) {
    // After a pause, a typed request mustn't overtake those that fell due meanwhile.
    if report is :keep(_, _, asked_at) | :stop(_, asked_at) { @deliver_due(asked_at) }
    @deliver(report)
  }

  fn send_at(edit self, time: Duration, report: Report) { @not_yet_due.push_back((time, report)) }

  fn deliver_due(edit self, now: Duration) {
    while @not_yet_due.first() is some((time, report)) and time <= now {
      @deliver(report)
      _ = @not_yet_due.pop_front()
    }
  }

  fn has_reports(self) -> Bool { not @reports.is_empty() }

  fn take_reports(edit self, now: Duration) -> List<Report> {
    @deliver_due(now)
    replace(edit @reports, [])
  }
}

// Each of these waits ends early, with nothing, if the task is canceled.

pub fn wait_for_command(machine: Str, timeout: Duration) -> Command? {
  key = for_machine.derive_from_text(machine)
  next = tasks.limit_waits(timeout, () => key.wait_for_item(() => Mail.next_command(machine)))
  if next is :ok(command) { command } else { none }
}

pub fn wait_for_prompt(worker: Str) -> Job? {
  next = for_worker.derive_from_text(worker).wait_for_item(() => Mail.next_prompt(worker))
  if next is :ok(job) { job } else { none }
}

pub fn wait_for_reports(timeout: Duration) {
  _ = for_scheduler.wait_until(timeout, () => Mail.has_reports())
}
