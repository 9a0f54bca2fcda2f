import random
import ./hours { Hours }
import ./samples {
  clock, cool_machine, cycle, dry, hand, machine_named, sample_kitchen, step_named,
}

type Scene { dispatch: Dispatch, journal: Journal }

// Returns a kitchen with these machines off.
fn Scene.new(machines: [Str], kitchen: Kitchen = sample_kitchen()) -> Scene {
  var scene = Scene { dispatch: Dispatch.new(kitchen), journal: Journal.new(kitchen.hours) }
  for machine in machines { scene.dispatch.take_over(machine, edit scene.journal) }
  _ = scene.journal.take_lines()
  scene
}

// Moves to this time, when every machine reads this temperature, and returns the journal's news.
fn Scene.at(edit self, now: Duration, celsius: Int = 30) -> List<Text> {
  @dispatch.advance_to(now)
  for name in @dispatch.cleaning.stations.keys() {
    @dispatch.note_reading(name, Reading { celsius, taken_at: now })
  }

  @dispatch.act(edit @journal)
  @news()
}

fn Scene.hear(edit self, kind: StepKind, number: Int, outcome: Outcome) -> List<Text> {
  @dispatch.hear(kind, number, outcome, edit @journal)
  @news()
}

fn Scene.busy(edit self, number: Int) -> List<Text> {
  @dispatch.hear_busy(number, edit @journal)
  @news()
}

fn Scene.first_pick(take self) -> Text { copy @at(1m)[0] }

fn Scene.news(edit self) -> List<Text> { @journal.take_lines().lines().map(line => "{line}") }

test "a worker is prompted once the machine has cooled" {
  var scene = Scene.new(["toaster"])
  expect scene.at(1m, 90) == []
  expect scene.at(2m, 60) == ["20:47  toaster is waiting for a cooler reading"]
  expect scene.at(3m, 46) == [] and Floor.prompt never called
  expect scene.at(4m, 45)
    == ["20:49  >> Ben, job 1: toaster, brush out the crumbs (3 min, reads 45°C)"]
  expect Floor.prompt.calls.size == 1 and scene.dispatch.has_work_tonight()
  expect scene.hear(:hand, 1, :done)
    == ["20:49  job 1 done: toaster, brush out the crumbs", "20:49  toaster is clean"]
  expect not scene.dispatch.has_work_tonight()
}

// Returns a kitchen whose big fryer is off, and begins with its boil-out.
fn boil_out_first() -> Scene {
  var kitchen = sample_kitchen()
  machine_named(edit kitchen, "big fryer").steps.retain(step => step.name != "drain the oil")
  Scene.new(["big fryer"], kitchen)
}

test "a boil-out starts once the fryer has cooled" {
  var scene = boil_out_first()
  expect scene.at(0m) == [] and scene.at(1m, 175) == []
  expect scene.at(2m, 140) == ["20:47  big fryer is waiting for a cooler reading"]
  expect scene.at(3m, 101) == [] and Floor.run_cycle never called
  expect scene.at(4m, 100) == ["20:49  job 1 started: big fryer, boil-out (10 min, 25 L hot water)"]
}

test "a fryer that stays hot is waited for until there's no time left for its boil-out" {
  var scene = boil_out_first()
  expect scene.at(111m - 1us, 101) == [] and scene.dispatch.has_work_tonight()
  expect scene.at(111m, 100) == [] and not scene.dispatch.has_work_tonight()
}

test "the machines with most left to do go first, to the workers who are free" {
  var scene = Scene.new(["toaster", "big grill", "big fryer"])
  expect scene.at(1m) == [
    "20:46  >> Ben, job 1: big fryer, drain the oil (4 min, reads 30°C)",
    "20:46  >> Ana, job 2: big grill, scrape the plates (8 min, reads 30°C)",
  ]
  expect scene.at(2m) == ["20:47  toaster is waiting for a worker"]
  expect scene.at(75m) == [
    "22:00  >> Ben, is job 1 done? (big fryer, drain the oil)",
    "22:00  >> Ana, is job 2 done? (big grill, scrape the plates)",
    "22:00  >> Cam, job 3: toaster, brush out the crumbs (3 min, reads 30°C)",
  ]
}

test "drying only earns the first pick if another kind of step comes after it" {
  var kitchen = sample_kitchen()
  expect Scene.new(["soda dispenser", "big grill"], kitchen).first_pick().contains("big grill")
  machine_named(edit kitchen, "soda dispenser").steps.push(dry("air overnight", 480))
  expect Scene.new(["soda dispenser", "big grill"], kitchen).first_pick().contains("big grill")
  machine_named(edit kitchen, "soda dispenser").steps.push(hand("refit", 1))
  expect Scene.new(["big grill", "soda dispenser"], kitchen).first_pick().contains("soda")
}

test "a worker can't confirm a cycle, or confirm a job twice" {
  var scene = Scene.new(["shake machine"])
  expect scene.at(1m) == ["20:46  job 1 started: shake machine, hot rinse (12 min, 20 L hot water)"]
  expect scene.hear(:hand, 1, :done) == ["20:46  job 1 isn't waiting for that answer"]
  expect scene.hear(:cycle, 1, :done) == ["20:46  job 1 done: shake machine, hot rinse"]
  expect scene.at(13m).size == 1 and scene.hear(:hand, 2, :done).size == 1
  expect scene.hear(:hand, 2, :done) == ["20:58  job 2 isn't waiting for that answer"]
}

test "no typed answer ends a cycle or drying" {
  outcome = each(Outcome.done, :declined)
  var scene = Scene.new(["shake machine"])
  _ = scene.at(1m)
  expect scene.hear(:hand, 1, outcome) == ["20:46  job 1 isn't waiting for that answer"]
  expect scene.dispatch.cleaning.stations["shake machine"].cooling_since is none
  _ = (scene.hear(:cycle, 1, :done), scene.at(2m), scene.hear(:hand, 2, :done))
  expect scene.at(3m) == ["20:48  job 3 started: shake machine, air-dry (90 min)"]
  expect scene.hear(:hand, 3, outcome) == ["20:48  job 3 isn't waiting for that answer"]
  expect scene.at(93m - 1s) == [] and scene.at(93m)[0].contains("job 3 done")
}

test "drying ends by the clock, and is only waited for if a job can follow it" {
  var scene = Scene.new(["shake machine"])
  _ = (scene.at(1m), scene.hear(:cycle, 1, :done), scene.at(2m), scene.hear(:hand, 2, :done))
  var late = copy scene
  expect scene.at(25m).size == 1 and scene.dispatch.has_work_tonight()
  expect scene.at(115m - 1s) == []
  expect scene.at(115m)[0] == "22:40  job 3 done: shake machine, air-dry"
  expect late.at(26m).size == 1 and not late.dispatch.has_work_tonight()
}

test "nothing starts that would keep the crew late" {
  var scene = Scene.new(["shake machine", "big grill"])
  expect scene.at(113m) == [] and not scene.dispatch.has_work_tonight()
}

test "a step is waited for and started just when it fits, by the minute in the log" (seed: u32) {
  var rng = random.new(seed)

  // These times are all since 23:55. A file's times may have seconds, though most don't.
  seconds = List.filled_by(4, _ => if rng.chance(0.3) { rng.below(60) * 1s } else { 0s })
  (starts, ends) = (seconds[0], 12m + seconds[1])
  from = (1 + rng.below(5)) * 1m + seconds[2]
  until = if rng.chance(0.7) { (6 + rng.below(6)) * 1m + seconds[3] } else { ends }
  off = 1m + rng.below(300) * 1s
  drying = rng.below(3)
  step = Step { kind: each(:hand, :cycle), name: "wash", minutes: 1 + rng.below(10) }

  var machine = cool_machine("urn", [step])
  if drying > 0 { machine.steps.insert(0, dry("drip", drying)) }

  base = clock("23:55")
  var scene = Scene.new(["urn"], Kitchen {
    ..sample_kitchen(),
    hours: Hours { starts: base.plus(starts), closes: base.plus(starts), ends: base.plus(ends) },
    crew: [Worker { name: "Cam", from: base.plus(from), until: base.plus(until) }],
    machines: [machine],
    menu: [],
  })

  dry_at = off + drying * 1m
  (ready, limit) = if step.kind is :hand { (max(dry_at, from), until) } else { (dry_at, ends) }
  fits = (ready / 1m + step.minutes) * 1m <= limit
  _ = scene.at(off - starts)
  expect scene.dispatch.has_work_tonight() == fits
  _ = scene.at(ready - starts)
  expect Floor.prompt.calls.size + Floor.run_cycle.calls.size == if fits { 1 } else { 0 }
}

test "a declined job goes to someone else, and the first worker is left alone for a while" {
  var scene = Scene.new(["toaster"])
  expect scene.at(1m)[0].contains("Ben, job 1")
  expect scene.hear(:hand, 1, :declined) == ["20:46  job 1 declined: toaster, brush out the crumbs"]
  expect scene.at(1m)[0].contains("Ana, job 2") and scene.hear(:hand, 2, :declined).size == 1
  _ = scene.at(3m - 1s)
  expect Floor.prompt.calls.size == 2 and scene.at(3m)[0].contains("Ben, job 3")
}

test "a silent worker is reminded, and the job is only taken back after their shift" {
  var scene = Scene.new(["toaster"])
  expect scene.at(1m).size == 1 and scene.at(9m - 1s) == []
  expect scene.at(9m) == ["20:54  >> Ben, is job 1 done? (toaster, brush out the crumbs)"]
  expect scene.at(14m - 1s) == [] and scene.at(95m - 1s)[0].contains("is job 1 done?")
  expect scene.at(95m) == [
    "22:20  job 1 was never confirmed: toaster, brush out the crumbs",
    "22:20  >> Ana, job 2: toaster, brush out the crumbs (3 min, reads 30°C)",
  ]
  expect scene.hear(:hand, 1, :done) == ["22:20  job 1 isn't waiting for that answer"]
}

test "busy declines a job that's had no reminder, even if it's overdue" {
  var scene = Scene.new(["toaster"])
  expect scene.at(1m).size == 1 and scene.at(9m - 1s) == []
  expect scene.busy(1) == ["20:53  job 1 declined: toaster, brush out the crumbs"]
}

test "after a reminder, busy leaves the job with its worker, and moves no time" {
  var scene = Scene.new(["soda dispenser"])
  expect scene.at(1m)[0].contains("Ben, job 1") and scene.at(11m)[0].contains("is job 1 done?")
  expect scene.at(13m) == [] and scene.busy(1) == ["20:58  job 1 is still under way"]
  expect scene.at(16m - 1s) == [] and scene.at(16m)[0].contains("Ben, is job 1 done?")
  _ = scene.at(95m - 1s)
  expect scene.busy(1) == ["22:19  job 1 is still under way"] and Floor.prompt.calls.size == 1
  expect scene.at(95m)[0].contains("job 1 was never confirmed")
  expect scene.busy(1) == ["22:20  job 1 isn't waiting for that answer"]
}

test "a job can be handed back after a reminder, and its next worker may be busy" {
  var scene = Scene.new(["soda dispenser"])
  expect scene.at(1m).size == 1 and scene.at(11m).size == 1 and scene.busy(1).size == 1
  expect scene.hear(:hand, 1, :declined)
    == ["20:56  job 1 declined: soda dispenser, soak the nozzles"]
  expect scene.dispatch.cleaning.tank.used == 0 and scene.at(11m)[0].contains("Ana, job 2")
  expect scene.busy(2) == ["20:56  job 2 declined: soda dispenser, soak the nozzles"]
}

test "a cycle that fails is tried once more, and then left for the morning" {
  var scene = Scene.new(["shake machine"])
  expect scene.at(1m).size == 1
  expect scene.hear(:cycle, 1, :failed) == ["20:46  job 1 failed: shake machine, hot rinse"]
  expect scene.at(2m)[0].contains("job 2 started: shake machine, hot rinse")
  expect scene.hear(:cycle, 2, :failed)
    == ["20:47  job 2 failed: shake machine, hot rinse (left for the morning)"]
  expect scene.at(30m) == [] and not scene.dispatch.has_work_tonight()
}

test "each step has its own two tries" {
  var kitchen = sample_kitchen()
  edit shaker = machine_named(edit kitchen, "shake machine")
  shaker.steps = [
    step_named(shaker, "hot rinse"),
    cycle("sanitize", 1),
    step_named(shaker, "wash the parts"),
  ]
  var scene = Scene.new(["shake machine"], kitchen)
  _ = (scene.at(1m), scene.hear(:cycle, 1, :failed), scene.at(11m), scene.hear(:cycle, 2, :done))
  expect scene.at(12m) == ["20:57  job 3 started: shake machine, sanitize (1 min)"]
  expect scene.hear(:cycle, 3, :failed) == ["20:57  job 3 failed: shake machine, sanitize"]
  expect scene.at(13m) == ["20:58  job 4 started: shake machine, sanitize (1 min)"]
  expect scene.hear(:cycle, 4, :failed)
    == ["20:58  job 4 failed: shake machine, sanitize (left for the morning)"]
}

test "a cycle that never ends doesn't keep the crew all night" {
  var scene = Scene.new(["shake machine"])
  expect scene.at(1m).size == 1 and scene.at(125m - 1s) == [] and scene.dispatch.has_work_tonight()
  expect scene.at(125m) == ["22:50  job 1 was never confirmed: shake machine, hot rinse"]
  expect not scene.dispatch.has_work_tonight() and Floor.prompt never called
}
