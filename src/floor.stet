// All that passes between the scheduler and the kitchen floor. No command waits: whatever comes of
// it is sent back later, as a Report.
import time { TimeOfDay }
import ./cleaning { Job, Outcome }
import ./kitchen { Name }
import ./service { Part }
import ./station { Reading }

// A part of an order, as a machine gets it.
pub data Ticket { order: Int, position: Int, part: Part }

pub port Floor {
  cook(ticket: Ticket)
  switch_off(machine: Name)
  run_cycle(job: Job)
  prompt(job: Job)
}

pub type Report =
  | order(items: List<Text>, placed_at: Duration)
  | keep(item: Text, until: TimeOfDay, asked_at: Duration)
  | stop(machine: Text, asked_at: Duration)
  | cooked(Ticket)
  | switched_off(machine: Name)
  | reading(machine: Name, Reading)
  | cycle_ended(job: Int, Outcome)
  | worker_answered(job: Int, Outcome)
  | worker_busy(job: Int)  // This may mean "not now" or "still at it".
