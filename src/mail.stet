// Carries commands from the scheduler's task to those of the machines, and the floor's reports
// back. Everything arrives in the order that it was sent, unless it's for a later time.
import tasks
import ./cleaning { Job }
import ./floor { Report, Ticket }

pub type Command = cook(Ticket) | switch_off | run_cycle(Job)

pub port Mail {
  post(machine: Str, command: Command)
  next_command(machine: Str) -> Command?
  send(report: Report)
  send_at(time: Duration, report: Report)
  next_due() -> Duration  // This is `forever` if no report is waiting for its time.
  deliver_due(now: Duration)
  has_reports() -> Bool
  take_reports(now: Duration) -> List<Report>  // These include all that are due by now.
}

const for_machine = tasks.Notify.new()
const for_courier = tasks.Notify.new()
const for_scheduler = tasks.Notify.new()

// `turn` keeps the reports of one time in the order that they were sent.
data Timed { time: Duration, turn: Int, report: Report }

fn is_due_before(one: Timed, other: Timed) -> Bool {
  (one.time, one.turn) < (other.time, other.turn)
}

pub shared type Mailboxes {
  commands: Map<Text, Deque<Command>> = Map(),
  reports: List<Report> = [],
  not_yet_due: Heap<Timed> = Heap(),
  timed_count: Int = 0,
}

pub fn Mailboxes.new() -> Mailboxes { Mailboxes {} }

fn Mailboxes.deliver(edit self, take report: Report) {
  @reports.push(report)
  for_scheduler.wake_all()
}

pub Mailboxes is Mail {
  fn post(edit self, machine: Str, command: Command) {
    @commands.get_or_insert(machine, Deque()).push_back(command)
    for_machine.derive_from_text(machine).wake_all()
  }

  fn next_command(edit self, machine: Str) -> Command? { (try @commands.get(machine)).pop_front() }

  fn send(edit self, report: Report) { @deliver(report) }

  fn send_at(edit self, time: Duration, report: Report) {
    @timed_count += 1
    @not_yet_due.push(Timed { time, turn: @timed_count, report }, is_due_before)
    for_courier.wake_all()
  }

  fn next_due(self) -> Duration { @not_yet_due.peek()?.time else forever }

  fn deliver_due(edit self, now: Duration) {
    while @not_yet_due.peek() is some(next) and next.time <= now {
      @deliver(next.report)
      @not_yet_due.pop(is_due_before)
    }
  }

  fn has_reports(self) -> Bool { not @reports.is_empty() }

  fn take_reports(edit self, now: Duration) -> List<Report> {
    @deliver_due(now)
    replace(edit @reports, [])
  }
}

// Each of these waits ends early, with nothing, if the task is canceled.

pub fn wait_for_command(machine: Str, timeout: Duration) -> Command? {
  key = for_machine.derive_from_text(machine)
  next = tasks.limit_waits(timeout, () => key.wait_for_item(() => Mail.next_command(machine)))
  if next is :ok(command) { return command }

  // After a pause, the time may have run out on a wait that a command had already ended.
  if tasks.is_canceled() { none } else { Mail.next_command(machine) }
}

pub fn wait_for_one_due_before(time: Duration, timeout: Duration) {
  _ = for_courier.wait_until(timeout, () => Mail.next_due() < time)
}

pub fn wait_for_reports(timeout: Duration) {
  _ = for_scheduler.wait_until(timeout, () => Mail.has_reports())
}
