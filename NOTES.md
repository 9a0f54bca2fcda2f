# Notes

## Open questions
The brief is short, so these are guesses. Each takes the safer side.
- **How old is a "fresh" reading?** At most one minute. It also has to be the latest one, and taken after the machine last stopped heating, whether for service or for a cleaning cycle.
- **When does an order stop depending on a machine?** When the whole order has been served, and not when that machine's part of it is cooked.
- **What if a machine breaks during service?** No schedule could then promise the core menu, so it isn't simulated. Only cleaning goes wrong.
- **Is a cook "sent to a machine"?** No. The rule about readings is for cleaning jobs, on every machine, even a cold one.

## Rules that must always hold
1. Every core menu item can still be ordered and made until closing time.
2. No machine is shut down while an accepted order depends on it.
3. Nobody is sent to a machine until a fresh reading shows that it has cooled enough.
4. No job starts without the sink and the hot water that it needs.
5. Nobody is given two jobs at once, and no machine has two going on at once.
6. A machine's steps are done in order, and whatever wasn't confirmed tonight is on the morning list.
