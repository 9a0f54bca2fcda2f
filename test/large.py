#!/usr/bin/env python3
# Closes a kitchen far larger than a real one: 300 machines, 100 workers and 20,000 orders.
import json
import os
import subprocess

PAIRS, WORKERS, ORDERS = 150, 100, 20_000

steps = [
    {"kind": "hand", "name": "drain", "minutes": 3},
    {"kind": "cycle", "name": "boil-out", "minutes": 8, "liters": 15, "heats_to_c": 95},
    {"kind": "hand", "name": "wash", "minutes": 4, "liters": 8, "uses_sink": True},
]
kitchen = {
    "hours": {"starts": "21:00", "closes": "23:30", "ends": "20:00"},
    "sinks": 30,
    "hot_water": {"liters": 2000, "refill_per_minute": 200},
    "crew": [{"name": f"worker {n}"} for n in range(WORKERS)],
    "machines": [
        {"name": f"fryer {n}{side}", "working_c": 175, "safe_c": 45, "steps": steps}
        for n in range(PAIRS)
        for side in "ab"
    ],
    "menu": [
        {"name": f"dish {n}", "core": True, "minutes": 2, "needs": [[f"fryer {n}a", f"fryer {n}b"]]}
        for n in range(PAIRS)
    ],
}
night = {"orders": [{"at": f"21:{n % 30:02}", "items": [f"dish {n % PAIRS}"]} for n in range(ORDERS)]}
for name, value in [("kitchen.json", kitchen), ("night.json", night)]:
    with open(name, "w") as file:
        json.dump(value, file)

command = "run kitchen.json --night night.json --speed 1200 --record record.txt".split()
subprocess.run([os.environ["PROGRAM"], *command], check=True, stdout=subprocess.DEVNULL)
with open("record.txt") as file:
    record = file.read()

assert f"Orders: {ORDERS} accepted, {ORDERS} served, 0 refused." in record, record
assert f"Hot water used: {2 * PAIRS * 23} L." in record, record
assert record.endswith("Nothing is left to do.\n"), record

# Plans one machine with 200,000 steps, each of which empties the tank, in time that's linear.
rinse = {"kind": "cycle", "name": "rinse", "minutes": 1, "liters": 2000}
shaker = {"name": "shaker", "working_c": 4, "safe_c": 40, "steps": [rinse] * 200_000}
with open("long.json", "w") as file:
    json.dump({**kitchen, "machines": [shaker], "menu": []}, file)

plan = subprocess.check_output([os.environ["PROGRAM"], "plan", "long.json"], text=True, timeout=30)
assert plan.endswith(f" {200_000 + 199_999 * 10} min\n"), plan

# Promises every dish, each until its own time, and lengthens them all by 20,000 requests.
def clock(minute):
    return f"{21 + minute // 60}:{minute % 60:02}"


menu = [{**dish, "core": False, "until": clock(n)} for n, dish in enumerate(kitchen["menu"])]
keeps = [{"at": "21:00", "item": f"dish {n % PAIRS}", "until": clock(n % 149)} for n in range(ORDERS)]
for name, value in [("kitchen.json", {**kitchen, "menu": menu}), ("night.json", {**night, "keeps": keeps})]:
    with open(name, "w") as file:
        json.dump(value, file)

plan = subprocess.check_output([os.environ["PROGRAM"], "plan", "kitchen.json"], text=True, timeout=30)
rows = [line.split() for line in plan.splitlines() if line.startswith("dish ")]
assert len(rows) == PAIRS and all(promised <= on_sale for _, _, promised, on_sale in rows), plan

log = subprocess.check_output([os.environ["PROGRAM"], *command], text=True)
assert log.count(" is promised until ") == sum(keep["until"] != "21:00" for keep in keeps)
assert f"Orders: {ORDERS} accepted, {ORDERS} served, 0 refused." in log, log[-30_000:]

# Asks 20,000 times at once for a fryer to stop. The first of each pair does, and its twin is needed.
stops = [{"at": "21:00", "machine": f"fryer {n // 2 % PAIRS}{'ba'[n % 2]}"} for n in range(ORDERS)]
orders = night["orders"][:1500]
for name, value in [("kitchen.json", kitchen), ("night.json", {"orders": orders, "stops": stops})]:
    with open(name, "w") as file:
        json.dump(value, file)

log = subprocess.check_output([os.environ["PROGRAM"], *command], text=True)
assert log.count(" needs it until 23:30\n") == ORDERS // 2
assert log.count("b: it has already stopped\n") == ORDERS // 2 - PAIRS
assert "Orders: 1500 accepted, 1500 served, 0 refused." in log, log[-30_000:]
assert log.endswith("Nothing is left to do.\n"), log[-30_000:]
