# Reviews

## 2027-01-09, at 4debf90
Three bugs, each seen in the built program. None breaks a promise, the core menu or a rule about
heat. The program wasn't changed.

### 1. A `keep` makes another machine stop earlier, and takes another item off the menu

    {"hours": {"starts": "21:00", "closes": "22:00", "ends": "22:30"}, "sinks": 1,
     "hot_water": {"liters": 40, "refill_per_minute": 2}, "crew": [],
     "machines": [
      {"name": "big fryer", "working_c": 20, "safe_c": 40, "steps": [{"kind": "cycle", "name": "rinse", "minutes": 50}]},
      {"name": "small fryer", "working_c": 20, "safe_c": 40, "steps": [{"kind": "cycle", "name": "rinse", "minutes": 40}]}],
     "menu": [
      {"name": "fries", "core": false, "minutes": 1, "needs": [["big fryer", "small fryer"]], "until": "21:50"},
      {"name": "chicken", "core": false, "minutes": 1, "needs": [["big fryer"]]},
      {"name": "donut", "core": false, "minutes": 1, "needs": [["small fryer"]]}]}

Run that kitchen with this night:

    {"keeps": [{"at": "21:05", "item": "chicken", "until": "21:25"}],
     "orders": [{"at": "21:30", "items": ["donut"]}]}

**Right:** the small fryer stops at 21:50, and the donut is accepted. That's what `plan` shows, and
what happens without the `keep`. README.md says that a `keep` "only holds machines", and NOTES.md
that "holding makes no other stop earlier". NOTES.md also says that a held machine stops as soon as
that breaks no promise, but for `stop` requests, "no earlier" wins over that.

**Seen:** the small fryer goes half an hour early, and the answer to the `keep` gives no warning.

    21:05  chicken is promised until 21:25
    21:20  small fryer takes no more orders (off the menu: donut)
    21:30  order refused (donut): no more donut tonight

### 2. A second `stop` makes another machine stop earlier

    {"hours": {"starts": "21:00", "closes": "22:00", "ends": "22:30"}, "sinks": 1,
     "hot_water": {"liters": 40, "refill_per_minute": 2}, "crew": [],
     "machines": [
      {"name": "oven", "working_c": 20, "safe_c": 40, "steps": [{"kind": "cycle", "name": "rinse", "minutes": 50}]},
      {"name": "big fryer", "working_c": 20, "safe_c": 40, "steps": [{"kind": "cycle", "name": "rinse", "minutes": 40}]},
      {"name": "small fryer", "working_c": 20, "safe_c": 40, "steps": []},
      {"name": "grill", "working_c": 20, "safe_c": 40, "steps": []}],
     "menu": [
      {"name": "fries", "core": true, "minutes": 1, "needs": [["oven", "big fryer", "small fryer"]]},
      {"name": "burger", "core": true, "minutes": 1, "needs": [["oven", "grill"]]},
      {"name": "donut", "core": false, "minutes": 1, "needs": [["big fryer"]]}]}

Run that kitchen with this night:

    {"stops": [{"at": "21:01", "machine": "small fryer"}, {"at": "21:02", "machine": "grill"}],
     "orders": [{"at": "21:30", "items": ["donut"]}]}

**Right:** the big fryer stops at 22:00, and the donut is accepted, as they are without the request
for the grill. The ticket says "A request makes no other machine stop earlier", and README.md "No
other machine stops any sooner". NOTES.md only compares with a night that has no request at all, and
the program meets that, but the ticket has no such limit.

**Seen:** stopping the grill makes the big fryer go 40 minutes sooner.

    21:02  grill takes no more orders
    21:20  big fryer takes no more orders (off the menu: donut)
    21:30  order refused (donut): no more donut tonight

### 3. After a pause, a typed order is cooked on a machine that was asked to stop before it
Run examples/kitchen.json with `--manual --speed 300` and this night:

    {"stops": [{"at": "20:50", "machine": "big fryer"}]}

At about 20:47, pause it with SIGSTOP. After 2.5 seconds, write `order fried chicken` to its input,
and then resume it.

**Right:** the stop of 20:50 comes first, and the order is refused and counted. NOTES.md says that a
typed order is placed when it's read, and that after a pause, a `stop` "takes effect in its turn".

**Seen,** five times out of five: the order is accepted, though the record says that the item had
been off the menu for nine minutes.

    20:59  order 1 accepted: fried chicken
    20:59  big fryer takes no more orders (off the menu: fried chicken)
    ...
    fried chicken at 20:50, orders refused: 0

### For the owner to decide
These follow README.md and NOTES.md, but could hurt. Each was seen with the sample kitchen.
- **Should `done` be believed at once?** `done 3`, typed in the minute that Ana was sent to drain
  the big fryer (4 min), started its boil-out in that same minute. So a slip of one digit can start a
  cycle, with 25 L of water, on a machine where somebody is still working. It can't be taken back.
- **Can burnt oil overrule the core menu?** This is NOTES.md's open question. Once the big fryer has
  gone at 21:09, `stop small fryer` is refused, and it goes on getting orders for fries.
- **Should a typo hold up the keyboard while the screen is held?** With `starts` at 21:50, press
  Ctrl-S, type `ordr cola` and then `order fries` at about 21:53, and press Ctrl-Q at 22:04. The fries
  are refused with "we're closed", since they weren't read until then. Without the typo, they're accepted.
- **Should a `safe_c` under 22 be refused?** With 20 for the shake machine, `plan` says 127 min, and
  shakes go at 20:45. But it never cools that far after its rinse, and is left unwashed.

### Also tried, with nothing found
- 600 random nights, some across midnight, with promises, both kinds of request and troubles.
  A separate script checked the answers to orders and to `stop`, the promises, the order of steps, the
  sharing of workers and the sink, the prompts' temperatures, the record's losses and the number of
  steps on the morning list.
- Requests to stop at `starts`, just before closing, at closing and at `ends`, twice over, and with an
  order still cooking. Names such as `stop`, `done 1` and `x until y`, accents, CRLF and a last line
  with no end.
- Night files that are empty or cut short, or have a repeated key, a bad time or control characters.
- `--record` to a link, an input file under another name, a pipe and a missing folder. Signals while
  the output is blocked, a closed input or output, and the program piped into itself.
- 2,000 machines and promised items, with 20,000 orders and 20,000 requests of each kind, in 2 seconds.
