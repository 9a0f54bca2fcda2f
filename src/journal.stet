// The running account of the night, which is also how people see their prompts.
import ./hours { Hours }

pub type Journal { hours: Hours, unprinted: Text = "", pub readonly incidents: Text = "" }

pub fn Journal.new(hours: Hours) -> Journal { Journal { hours } }

pub fn Journal.add(edit self, now: Duration, line: Str) {
  @unprinted.add("{@hours.clock(now)}  {line}\n")
}

// Adds a line that the closing record repeats.
pub fn Journal.add_incident(edit self, now: Duration, line: Str) {
  @add(now, line)
  @incidents.add("{@hours.clock(now)}  {line}\n")
}

// Returns the lines that were added since the last call.
pub fn Journal.take_lines(edit self) -> Text { replace(edit @unprinted, "") }
