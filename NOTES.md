# Notes

## Open questions
None.

## Rules that must always hold
1. Until its promised time, an item can be ordered, and made on machines that are on and taking orders. A core item stands promised until closing.
2. No machine is shut down while an accepted order depends on it. An order depends on all of its machines until it's wholly served.
3. Nobody is sent to a machine until a fresh reading shows that it has cooled to its `safe_c`, and never above 60°C, whatever the kitchen file says. That's for cleaning jobs, on every machine, even a cold one. A cook isn't "sent to a machine".
4. No job starts without the sink and the hot water that it needs.
5. Nobody is given two jobs at once, and no machine has two going on at once.
6. A machine's steps are done in order, and whatever wasn't confirmed tonight is on the morning list.
7. No cycle puts water into a hot machine without a fresh reading of 100°C or less. A machine is hot if its `working_c`, or any of its steps' `heats_to_c`, is above 100.
8. Once a job has had a reminder, `busy` never frees its worker, machine, sink or water.
9. An order that's placed while all of its items stand promised is accepted, even if it's heard late.
10. Once a promise is made, nothing shortens it.
11. A machine that stops on request is cleaned and recorded like any other.
12. A request that's refused changes nothing.
13. No hold or request brings another machine's stop forward. Each machine has a time when it would stop if no more requests came, which begins as the one that `plan` shows. That time only gets later, for a promise or to stand in for a machine that stopped, and the machine only goes sooner if a `stop` names it.
14. A pause never turns a finished job into an unconfirmed one, when the crew is simulated.

A promise comes from an item's `until` in the kitchen file, or from a `keep` request that was granted.

A reading is fresh if it's the machine's latest, at most one minute old, and taken after the machine last stopped heating, whether for service or for a cleaning cycle.

## Other rules
**Files**
- Both commands refuse a `safe_c` above 60 with a message that names the machine and `safe_c`. They refuse a bad `until`, or one on a core item, with a message that names the item.
- A night file is refused if a request has an unknown item or machine, or an `at` outside the night. The message names the item or the machine.
- Numbers in a file are whole, and have generous ranges: a step or an item takes 1 to 1,440 minutes, and a night is under 24 hours.

**The plan**
- "Takes about" is the whole minutes from a machine's stop to the end of its last step that isn't drying, or 0 if it has none, when it has the crew, the sinks and a full tank to itself. Cooling and waiting for hot water go on together, and each wait is rounded up to a minute.
- Of the machines that the core menu can spare, those that take longest by that figure go first, timed to end at about closing.
- When several machines are due, the one that takes longest is tried first, with ties in the file's order. Their stops are logged in that order too.
- `plan` shows the stops after holding, and rows that tie keep the order that they had before it. Its second table is left out if every item is core, and gives closing time for an item that never goes off the menu.

**Orders and requests**
- The night file's orders and requests are heard in order of time. Those of one time go orders first, then `keep`, then `stop`, each in the file's order, and all come before that time's planned stops, even at `starts`.
- A typed order or request is made when the program reads it, and comes after all of the file's that fell due by then.
- An order is refused whole if any of its items is off the menu.
- A `keep` request is refused for the first of these that applies: its item isn't on the menu, its time isn't after the request's own and no later than closing, or its item is already off the menu.
- A granted `keep` only holds machines, even if it's until closing. Its item isn't then planned for as core.
- A granted `stop` is logged with the usual line for a machine's stop, and no other.
- A `stop` request is refused for the first of these that applies: there's no such machine, it no longer takes orders, or its stop would break a promise that was running when the request was made. That refusal names the item that needs it longest, or the first of those on the menu, and until when.
- The record's OFF THE MENU EARLY has each item that went before closing, with the orders that were placed before closing and asked for it once it had gone. An order counts once on a line, and may count on several. A typed order with a name that isn't on the menu is never taken or refused, so it counts on none. An item that goes with a `stop` request is listed at the time that the request was made.
- The night's clock keeps running while the output is held up or the program is paused. The orders and requests that were made meanwhile are heard before any planned stop, so an order may be accepted after closing. A `stop` request takes effect in its turn among them.
- Accepted orders are served and every machine is switched off, even if that runs past `ends`.

**Cleaning**
- A machine that says it's off before it has been told to switch off isn't cleaned yet, and the record lists that as an incident.
- There's time for a job if the minute that the log shows, plus its `minutes`, is no later than its worker's `until`, or `ends` for a cycle or a worker with none. So it may end up to a minute after that. A step is started, or waited for, just while there's time for it, even if it's waiting to cool. Nobody stays just for drying.
- The machine with the most minutes of steps left gets the first pick, not counting any drying after its last other step. Its job goes to the free worker who leaves soonest.
- The tank starts full, and gains a minute's hot water at each whole minute of the night. A job's water is set aside when it starts, and leaves the tank when it ends.
- After a reminder, `busy` logs that the job is still under way.
- A worker who declines a job is left alone for two minutes, and the job's water isn't used.
- A late worker is reminded every five minutes. Once their job has been given up on, a later answer is ignored.
- A step that fails twice is left for the morning, with the rest of that machine's steps.
- A cycle that's given up on is recorded as possibly still heating.
- A reading that's dated in the future is dropped, along with that machine's earlier ones.

**The simulation**
- A cycle or a simulated worker's job ends when its minutes are up, or else as soon as `cycle_hangs` or `distracted` is over, whether or not the program is paused. `cycle_fails` goes by that time too. A job that ended during a pause is logged when the program resumes, before any is given up on.
- A simulated worker with the `busy` trouble never begins a job, so that's always a `pass`.
- Once it's off, a simulated machine cools at a steady rate, down to 22°C, during a cycle too, even one that hangs. It loses no heat while it `stays_hot`. A cycle's `heats_to_c` is its temperature when that cycle ends, unless it's hotter already.
- A simulated machine sends a reading every 20 seconds while it's off and idle, rounded up to a whole degree.
