# Reviews

## 2027-01-09, at 5ad0dc7
This one looked at cleaning, troubles and the plan, since the last looked mostly at requests. Three
bugs, each seen in the built program. None breaks a promise or the core menu, and nobody was sent
without a cool reading. The program wasn't changed, so the last review's three bugs still stand.

### 1. A job that just fits its time is never started

    {"hours": {"starts": "22:00", "closes": "22:00", "ends": "22:30"}, "sinks": 1,
     "hot_water": {"liters": 40, "refill_per_minute": 2},
     "crew": [{"name": "Cam", "from": "22:05", "until": "22:20"}],
     "machines": [
      {"name": "dishwasher", "working_c": 20, "safe_c": 40, "steps": [{"kind": "cycle", "name": "wash", "minutes": 30}]},
      {"name": "soda", "working_c": 20, "safe_c": 40, "steps": [{"kind": "hand", "name": "soak", "minutes": 15}]}],
     "menu": []}

Run that kitchen with no night file.

**Right:** both are cleaned. The 30-minute wash has from 22:00 to 22:30, and the soda machine is cool
and waiting when Cam's 15 minutes begin. NOTES.md asks only that a job "should end within its worker's
shift, or for a cycle, by `ends`", and README.md says that "the cleaning gets done when there's time".
Files have round numbers, so an exact fit is likely.

**Seen,** at speeds 1, 60 and 3600: no job starts, and both are left for the morning. The night waits
for Cam, and ends as Cam arrives. With steps of 29 and 14 minutes, both are cleaned.

    Finished at 22:05, 5 min after closing.
    ...
    dishwasher  22:00  0 of 1  out of time
    soda        22:00  0 of 1  left waiting for a worker

### 2. After a pause, a job that ended in time is recorded as never confirmed

    {"hours": {"starts": "22:00", "closes": "22:00", "ends": "22:15"}, "sinks": 1,
     "hot_water": {"liters": 40, "refill_per_minute": 2}, "crew": [],
     "machines": [
      {"name": "dishwasher", "working_c": 20, "safe_c": 40, "steps": [{"kind": "cycle", "name": "wash", "minutes": 10}]}],
     "menu": []}

Run that kitchen with `--speed 600` and no night file. After 0.4 seconds, pause it with SIGSTOP, and
resume it 2 seconds later.

**Right:** the dishwasher is clean. NOTES.md says that the night's clock keeps running during a pause,
and with no trouble the wash was over at 22:10. A pause that ends at 22:16 does leave it clean.

**Seen,** 12 times out of 12: the record has an incident and a false alarm, and the morning crew is told
to run the wash again.

    22:23  job 1 was never confirmed: dishwasher, wash
    ...
    dishwasher  22:00  0 of 1  MAY STILL BE HEATING

A simulated worker's job is lost in the same way, if the pause runs five minutes past their shift.
Somebody else then does it again, and its hot water is counted twice.

### 3. A machine cools during a cycle although it `stays_hot`

    {"hours": {"starts": "22:00", "closes": "22:00", "ends": "23:30"}, "sinks": 1,
     "hot_water": {"liters": 40, "refill_per_minute": 2}, "crew": [{"name": "Ana"}],
     "machines": [
      {"name": "oven", "working_c": 190, "safe_c": 45, "steps": [
       {"kind": "cycle", "name": "fan", "minutes": 30}, {"kind": "hand", "name": "wipe", "minutes": 5}]}],
     "menu": []}

Run that kitchen with this night:

    {"troubles": [{"who": "oven", "what": "stays_hot", "until": "22:29"}]}

**Right:** the oven is still 190°C at 22:29. It then cools by 5°C a minute, so Ana is sent at 22:58.

**Seen:** she's sent 28 minutes sooner, when it should be about 185°C. It's the simulated reading that's
wrong, so a trial night gives a wrong finishing time with no warning.

    22:30  >> Ana, job 2: oven, wipe (5 min, reads 39°C)

It goes wrong the other way too. With `"from": "22:29", "until": "22:31"`, two minutes of trouble cost
the whole half hour of cooling, and she's sent at about 23:00.

### For the owner to decide
These follow NOTES.md or an earlier ticket, but could hurt. Each was seen.
- **Should anybody be told that a cycle is overdue?** Give the sample's shake machine `cycle_hangs`.
  Its 12-minute hot rinse starts at 20:45, and the next line about it is at 22:50. A late worker would
  have had a reminder every five minutes. Its 20 L stay set aside, so the big fryer waits for hot water
  from 21:29 and is never boiled out.
- **Should a job be taken from a worker who has just said "still at it"?** Ben's shift ended at 22:05,
  and he typed `busy 1` at 22:09, after a reminder. At 22:10 Ana was sent to the same fryer, and her
  `done` started its boil-out. No prompt told Ben to stop, and he never said that he had left it.
- **Should the room between stops allow for a full tank?** Take a 200 L tank that refills by 1 L a
  minute, and two spare machines whose only steps are cycles of 60 L, of 12 and 10 minutes. With closing
  at 22:00, the first stops at 20:48 and is clean at 21:00. The tank holds enough for both at once, so
  its item loses an hour of sales for nothing. NOTES.md says "timed to end at about closing", but a
  ticket said to leave the room between stops as it was.

### Also tried, with nothing found
- 400 random kitchens with shifts, hot cycles and drying, most of them across midnight. A separate
  script worked out each machine's heat and the tank's level. It checked those, the record's water, and
  that no step sat for minutes when it could have started with time to spare.
- Which machine gets the only worker when two are switched off together, over 200 runs.
- 300 machines with 100 workers, and 1,000 with 300, all cleaned. Ctrl-C with 20,000 orders still to cook.
- `nohup`, a kitchen from a pipe or with a byte order mark, and one that's overwritten during the night.
- Two runs with one `--record`, a record's folder replaced during the night, and a record with mode 600.
- Times such as `24:00` and `22:00:30`, and typed job numbers that are signed, huge or not numbers.

## 2027-01-09, at 4debf90
Three bugs, each seen in the built program. None breaks a promise, the core menu or a rule about
heat. The program wasn't changed.

### 1. A `keep` makes another machine stop earlier, and takes another item off the menu

    {"hours": {"starts": "21:00", "closes": "22:00", "ends": "22:30"}, "sinks": 1,
     "hot_water": {"liters": 40, "refill_per_minute": 2}, "crew": [],
     "machines": [
      {"name": "big fryer", "working_c": 20, "safe_c": 40, "steps": [{"kind": "cycle", "name": "rinse", "minutes": 50}]},
      {"name": "small fryer", "working_c": 20, "safe_c": 40, "steps": [{"kind": "cycle", "name": "rinse", "minutes": 40}]}],
     "menu": [
      {"name": "fries", "core": false, "minutes": 1, "needs": [["big fryer", "small fryer"]], "until": "21:50"},
      {"name": "chicken", "core": false, "minutes": 1, "needs": [["big fryer"]]},
      {"name": "donut", "core": false, "minutes": 1, "needs": [["small fryer"]]}]}

Run that kitchen with this night:

    {"keeps": [{"at": "21:05", "item": "chicken", "until": "21:25"}],
     "orders": [{"at": "21:30", "items": ["donut"]}]}

**Right:** the small fryer stops at 21:50, and the donut is accepted. That's what `plan` shows, and
what happens without the `keep`. README.md says that a `keep` "only holds machines", and NOTES.md
that "holding makes no other stop earlier". NOTES.md also says that a held machine stops as soon as
that breaks no promise, but for `stop` requests, "no earlier" wins over that.

**Seen:** the small fryer goes half an hour early, and the answer to the `keep` gives no warning.

    21:05  chicken is promised until 21:25
    21:20  small fryer takes no more orders (off the menu: donut)
    21:30  order refused (donut): no more donut tonight

### 2. A second `stop` makes another machine stop earlier

    {"hours": {"starts": "21:00", "closes": "22:00", "ends": "22:30"}, "sinks": 1,
     "hot_water": {"liters": 40, "refill_per_minute": 2}, "crew": [],
     "machines": [
      {"name": "oven", "working_c": 20, "safe_c": 40, "steps": [{"kind": "cycle", "name": "rinse", "minutes": 50}]},
      {"name": "big fryer", "working_c": 20, "safe_c": 40, "steps": [{"kind": "cycle", "name": "rinse", "minutes": 40}]},
      {"name": "small fryer", "working_c": 20, "safe_c": 40, "steps": []},
      {"name": "grill", "working_c": 20, "safe_c": 40, "steps": []}],
     "menu": [
      {"name": "fries", "core": true, "minutes": 1, "needs": [["oven", "big fryer", "small fryer"]]},
      {"name": "burger", "core": true, "minutes": 1, "needs": [["oven", "grill"]]},
      {"name": "donut", "core": false, "minutes": 1, "needs": [["big fryer"]]}]}

Run that kitchen with this night:

    {"stops": [{"at": "21:01", "machine": "small fryer"}, {"at": "21:02", "machine": "grill"}],
     "orders": [{"at": "21:30", "items": ["donut"]}]}

**Right:** the big fryer stops at 22:00, and the donut is accepted, as they are without the request
for the grill. The ticket says "A request makes no other machine stop earlier", and README.md "No
other machine stops any sooner". NOTES.md only compares with a night that has no request at all, and
the program meets that, but the ticket has no such limit.

**Seen:** stopping the grill makes the big fryer go 40 minutes sooner.

    21:02  grill takes no more orders
    21:20  big fryer takes no more orders (off the menu: donut)
    21:30  order refused (donut): no more donut tonight

### 3. After a pause, a typed order is cooked on a machine that was asked to stop before it
Run examples/kitchen.json with `--manual --speed 300` and this night:

    {"stops": [{"at": "20:50", "machine": "big fryer"}]}

At about 20:47, pause it with SIGSTOP. After 2.5 seconds, write `order fried chicken` to its input,
and then resume it.

**Right:** the stop of 20:50 comes first, and the order is refused and counted. NOTES.md says that a
typed order is placed when it's read, and that after a pause, a `stop` "takes effect in its turn".

**Seen,** five times out of five: the order is accepted, though the record says that the item had
been off the menu for nine minutes.

    20:59  order 1 accepted: fried chicken
    20:59  big fryer takes no more orders (off the menu: fried chicken)
    ...
    fried chicken at 20:50, orders refused: 0

### For the owner to decide
These follow README.md and NOTES.md, but could hurt. Each was seen with the sample kitchen.
- **Should `done` be believed at once?** `done 3`, typed in the minute that Ana was sent to drain
  the big fryer (4 min), started its boil-out in that same minute. So a slip of one digit can start a
  cycle, with 25 L of water, on a machine where somebody is still working. It can't be taken back.
- **Can burnt oil overrule the core menu?** This is NOTES.md's open question. Once the big fryer has
  gone at 21:09, `stop small fryer` is refused, and it goes on getting orders for fries.
- **Should a typo hold up the keyboard while the screen is held?** With `starts` at 21:50, press
  Ctrl-S, type `ordr cola` and then `order fries` at about 21:53, and press Ctrl-Q at 22:04. The fries
  are refused with "we're closed", since they weren't read until then. Without the typo, they're accepted.
- **Should a `safe_c` under 22 be refused?** With 20 for the shake machine, `plan` says 127 min, and
  shakes go at 20:45. But it never cools that far after its rinse, and is left unwashed.

### Also tried, with nothing found
- 600 random nights, some across midnight, with promises, both kinds of request and troubles.
  A separate script checked the answers to orders and to `stop`, the promises, the order of steps, the
  sharing of workers and the sink, the prompts' temperatures, the record's losses and the number of
  steps on the morning list.
- Requests to stop at `starts`, just before closing, at closing and at `ends`, twice over, and with an
  order still cooking. Names such as `stop`, `done 1` and `x until y`, accents, CRLF and a last line
  with no end.
- Night files that are empty or cut short, or have a repeated key, a bad time or control characters.
- `--record` to a link, an input file under another name, a pipe and a missing folder. Signals while
  the output is blocked, a closed input or output, and the program piped into itself.
- 2,000 machines and promised items, with 20,000 orders and 20,000 requests of each kind, in 2 seconds.
