# Notes

## Open questions
The brief is short, so these are guesses.
- **How old is a "fresh" reading?** At most one minute. It also has to be the latest one, and taken after the machine last stopped heating, whether for service or for a cleaning cycle.
- **When does an order stop depending on a machine?** When the whole order has been served, and not when that machine's part of it is cooked.
- **What if a machine breaks during service?** No schedule could then promise the core menu, so it isn't simulated. Only cleaning goes wrong. A real one that went off would still be given orders, and the night wouldn't end until they were cooked. The alternative is to take it out of service, and refuse what needs it.
- **Is a cook "sent to a machine"?** No. The rule about readings is for cleaning jobs, on every machine, even a cold one.
- **Should `safe_c` have a ceiling?** It has none, so a slip such as 450 for 45 sends a worker to a fryer at 172°C. The alternative is to refuse a file above a limit that the owner names.
- **Should a cycle wait for cooling?** Only a worker's step does, so a boil-out that's listed first starts on a fryer at 175°C. The alternative is to let a cycle ask for a cool reading too.
- **What does `busy` mean after a reminder?** Always that the job was never begun, so its sink and water are free again. Someone who means "still at it" should type nothing. The alternative is to ignore `busy` once a job is overdue.
- **Should a machine's last drying count in the plan?** It does, though nobody stays for it, so a machine that dries overnight stops at `starts` and its items leave the menu. The alternative is to time only the steps that need the crew.

## Rules that must always hold
1. Every core menu item can still be ordered and made until closing time.
2. No machine is shut down while an accepted order depends on it.
3. Nobody is sent to a machine until a fresh reading shows that it has cooled enough.
4. No job starts without the sink and the hot water that it needs.
5. Nobody is given two jobs at once, and no machine has two going on at once.
6. A machine's steps are done in order, and whatever wasn't confirmed tonight is on the morning list.

## Other rules
- Of the machines that the core menu can spare, the slowest to clean go first, timed to be clean at about closing. Items that aren't core may go off the menu then.
- An order is refused whole if any of its items is off the menu, or if it's placed at or after closing time. A typed order is placed when the program reads it.
- The night's clock keeps running while the output is held up or the program is paused. The orders that were placed meanwhile are heard before any machine stops taking them, so one may be accepted after closing.
- Accepted orders are served and every machine is switched off, even if that runs past `ends`.
- A machine that says it's off before it has been told to switch off isn't cleaned yet, and the record lists that as an incident.
- A job only starts if it should end within its worker's shift, or for a cycle, by `ends`. Nobody stays just for drying.
- The machine with the most minutes of steps left gets the first pick. Its job goes to the free worker who leaves soonest.
- The tank starts full, and gains a minute's hot water at each whole minute of the night. A job's water is set aside when it starts, and leaves the tank when it ends.
- A worker who declines a job is left alone for two minutes, and the job's water isn't used.
- A late worker is reminded every five minutes. The job keeps its sink and water until five minutes after that worker's shift, and is then offered to someone else. A later answer is ignored.
- A step that fails twice is left for the morning, with the rest of that machine's steps.
- A cycle that hasn't ended five minutes after `ends` is recorded as possibly still heating. A typed answer can't end a cycle.
- A machine with no fresh, cool reading is waited for until there's no time left for its next step.
- A reading that's dated in the future is dropped, along with that machine's earlier ones.
- A simulated machine cools at a steady rate, down to 22°C, and sends a reading every 20 seconds while it's off and idle.
- Numbers in a file are whole, and have generous ranges: a step or an item takes 1 to 1,440 minutes, and a night is under 24 hours.
