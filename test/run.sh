#!/bin/sh
# Tries the built program, $PROGRAM, with a real clock, pipes and signals, from an empty folder.
set -eu
cp "$(dirname "$0")"/../examples/*.json .

expect_text() {
  grep -qF -- "$2" "$1" || { echo "expected '$2' in $1, but got: $(cat "$1")"; exit 1; }
}

# Gives the program 20 seconds to print a piece of text.
wait_for() {
  for _ in $(seq 200); do
    if grep -qF -- "$1" out; then return; fi
    sleep 0.1
  done
  expect_text out "$1"
}

"$PROGRAM" --help > out
expect_text out usage
"$PROGRAM" plan kitchen.json > out
expect_text out '21:09  big fryer'

# The exact times depend on how busy this computer is, so they're left to the simulated tests.
"$PROGRAM" run kitchen.json --night rough-night.json --speed 600 --record record > out
expect_text out 'order 1 served'
expect_text out '>> Ben, job'
expect_text record 'Finished at 22:'
expect_text record '  - put the parts back (5 min)'

# A person answers a prompt, and then the program is stopped while it's still reading.
mkfifo keys
: > out
"$PROGRAM" run kitchen.json --manual --speed 200 --record record < keys > out &
running=$!
exec 3> keys
echo 'order fries, cola' >&3
wait_for 'order 1 served'
wait_for '>> Ben, job 2'
echo 'keep fries until 21:59' >&3
wait_for 'fries is promised until 22:00'
echo 'stop toaster' >&3
wait_for "can't stop toaster: burger needs it until 22:00"
echo 'stop small grill' >&3
wait_for 'small grill is off'
echo 'done 2' >&3
wait_for 'job 2 done'
kill -TERM $running
code=0
wait $running || code=$?
[ $code = 143 ]
expect_text record 'Interrupted at'
expect_text out 'STILL ON'

# The program is paused, as by Ctrl-Z, from before its last two orders until after closing time.
sed 's/20:45/21:59:30/' kitchen.json > late.json
echo '{"orders": [{"at": "21:59:50", "items": ["cola"]}, {"at": "21:59:55", "items": ["fries"]}]}' \
  > last.json
: > out
"$PROGRAM" run late.json --night last.json --speed 10 > out &
running=$!
wait_for 'shake machine is off'
kill -STOP $running
sleep 3.5
kill -CONT $running
wait_for 'the restaurant is closed'
kill -TERM $running
wait $running || [ $? = 143 ]
expect_text out 'order 2 accepted: fries'

# It's paused from the start of a 10-minute wash until well after it would be given up on.
cat > washer.json <<'END'
{"hours": {"starts": "22:00", "closes": "22:00", "ends": "22:15"}, "sinks": 1,
 "hot_water": {"liters": 40, "refill_per_minute": 2}, "crew": [], "menu": [],
 "machines": [{"name": "dishwasher", "working_c": 20, "safe_c": 40,
   "steps": [{"kind": "cycle", "name": "wash", "minutes": 10}]}]}
END
: > out
"$PROGRAM" run washer.json --speed 200 > out &
running=$!
wait_for 'job 1 started'
kill -STOP $running
sleep 6.5
kill -CONT $running
wait $running
expect_text out 'dishwasher is clean'
