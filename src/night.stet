// The script for one simulated night. The scheduler never sees it, only what comes of it.
import json { Json }
import time { TimeOfDay }
import ./hours { Hours }
import ./kitchen { Name }

pub data Night {
  orders: List<Arrival> = [],
  keeps: List<KeepRequest> = [],
  stops: List<StopRequest> = [],
  troubles: List<Trouble> = [],
}

pub data Arrival { at: TimeOfDay, items: List<Name> }

// A request to keep an item on the menu. A bad `until` is only refused when it's heard.
pub data KeepRequest { at: TimeOfDay, item: Name, until: TimeOfDay }

// `machine` is any text, so that one that's unknown can be refused by name.
pub data StopRequest { at: TimeOfDay, machine: Text }

// With no `from` it's there from the start, and with no `until` it never ends.
pub data Trouble { who: Name, what: TroubleKind, from: TimeOfDay? = none, until: TimeOfDay? = none }

pub table TroubleKind | is_of_worker: Bool {
  probe_silent        | false  // It sends no readings.
  probe_lags          | false  // Its readings arrive two minutes late.
  stays_hot           | false  // It doesn't cool.
  cycle_fails         | false  // A cycle that ends now has failed.
  cycle_hangs         | false  // A cycle can't end.
  busy                | true   // The worker declines every prompt.
  distracted          | true   // The worker doesn't confirm a job.
}

Night is Json

// A trouble's time in the night.
data Spell { from: Duration, until: Duration }

// Returns them in the order that they begin. They may overlap.
fn Night.spells(self, who: Str, what: TroubleKind, hours: Hours) -> List<Spell> {
  @troubles
    .filter(trouble => trouble.who == who and trouble.what == what)
    .map(trouble => Spell {
      from: hours.elapsed_at(trouble.from else hours.starts),
      until: trouble.until.map(end => hours.elapsed_at(end)) else forever,
    })
    .sorted_by(spell => spell.from)
}

pub fn Night.has_trouble(self, who: Str, what: TroubleKind, hours: Hours, now: Duration) -> Bool {
  @spells(who, what, hours).any(spell => spell.from <= now < spell.until)
}

// Returns the first time from `from` on that's free of this trouble, or none if it never ends.
pub fn Night.first_time_without(
  self,
  who: Str,
  what: TroubleKind,
  hours: Hours,
  from: Duration,
) -> Duration? {
  var reached = from
  for spell in @spells(who, what, hours) {
    if spell.from <= reached { reached = max(reached, spell.until) }
  }

  if reached < forever { reached } else { none }
}

// Returns how much of the time between `from` and `until` is free of this trouble.
pub fn Night.time_without(
  self,
  who: Str,
  what: TroubleKind,
  hours: Hours,
  from: Duration,
  until: Duration,
) -> Duration {
  var total = 0s, reached = from
  for spell in @spells(who, what, hours) {
    total += max(min(spell.from, until) - reached, 0s)
    reached = max(reached, spell.until)
  }

  total + max(until - reached, 0s)
}
