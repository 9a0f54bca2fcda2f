// All that passes between the scheduler and the kitchen floor. No command waits: whatever comes of
// it is sent back later, as a Report.
import ./kitchen { Name }
import ./service { Part }

// A part of an order, as a machine gets it.
pub data Ticket { order: Int, position: Int, part: Part }

pub port Floor {
  cook(ticket: Ticket)
  switch_off(machine: Name)
}

pub type Report = order(items: List<Text>) | cooked(Ticket) | switched_off(machine: Name)
