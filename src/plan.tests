import random
import ./generated { any_kitchen }
import ./hours { Hours }
import ./kitchen { Step, Worker }
import ./samples {
  clock, cool_machine, core_item, dry, extra_item, item_named, machine_named, machine_taking,
  promising, sample_kitchen, sample_machine, small_kitchen, step_named, two_urns,
}
import ./tank { Tank }

test "cooling is counted before a worker's step, and again after a hot cycle" {
  // 175°C to 45°C takes 17 minutes and 95°C to 45°C takes 7, at 8°C a minute.
  expect minutes_to_clean(sample_machine("big fryer"), sample_kitchen().hot_water)
    == 17 + 4 + 10 + 7 + 6
}

test "a warm rinse doesn't cool a machine that's hotter" {
  var grill = sample_machine("big grill")
  grill.steps.insert(0, Step { kind: :cycle, name: "rinse", minutes: 2, heats_to_c: 60 })

  // 220°C to 50°C takes 22 minutes at 8°C a minute, and the rinse is the first two of them.
  expect minutes_to_clean(grill, sample_kitchen().hot_water) == 22 + 8 + 5
}

test "cooling is counted before a cycle that puts water into a hot machine" {
  var fryer = Machine { ..sample_machine("big fryer"), cools_per_minute: 5 }
  fryer.steps = [step_named(fryer, "boil-out"), step_named(fryer, "wash the baskets")]

  // 175°C to 100°C takes 15 minutes, and after the boil-out, 95°C to 45°C takes 10.
  expect minutes_to_clean(fryer, sample_kitchen().hot_water) == 15 + 10 + 10 + 6
}

test "cooling and refilling go on together" {
  steps: List<Step> = [
    Step { kind: :cycle, name: "hot rinse", minutes: 10, liters: 40, heats_to_c: 95 },
    Step { kind: :hand, name: "wash the parts", minutes: 5, liters: 30, uses_sink: true },
  ]

  // The 10 minutes of cooling are within the 15 that it takes to heat 30 L.
  shaker = Machine { name: "shake machine", working_c: 4, safe_c: 45, steps }
  expect describe(small_kitchen([shaker], starts: "20:00"))
    == "Stops  Machine        Takes about\n21:30  shake machine       30 min\n"
}

test "drying only counts if another kind of step comes after it" {
  var shaker = sample_machine("shake machine")
  expect minutes_to_clean(shaker, sample_kitchen().hot_water) == 12 + 6 + 10 + 90 + 5
  shaker.steps = [
    step_named(shaker, "hot rinse"),
    step_named(shaker, "wash the parts"),
    dry("drip", 20),
    dry("air-dry", 480),
  ]
  expect describe(small_kitchen([shaker], starts: "20:00"))
    == "Stops  Machine        Takes about\n21:32  shake machine       28 min\n"
}

test "a boil-out waits for cooling, a fan doesn't, and a rack that only dries takes no time" {
  var fryer = Machine { ..sample_machine("big fryer"), name: "fryer", cools_per_minute: 5 }
  fryer.steps = [step_named(fryer, "boil-out"), step_named(fryer, "wash the baskets")]
  oven = Machine {
    name: "oven",
    working_c: 200,
    safe_c: 60,
    steps: [
      Step { kind: :cycle, name: "fan out the crumbs", minutes: 10 },
      Step { kind: :hand, name: "wipe", minutes: 4 },
    ],
  }

  rack = cool_machine("rack", [dry("air", 30)])
  pie = core_item("pie", [["oven"], ["rack"]])
  kitchen = small_kitchen([fryer, oven, rack], menu: [pie], starts: "20:00")
  expect describe(kitchen) == """
    Stops  Machine  Takes about
    21:19  fryer         41 min
    22:00  oven          32 min
    22:00  rack           0 min

    """
}

test "long drying doesn't make a machine the one that goes early" {
  var kitchen = sample_kitchen()
  edit fryer = machine_named(edit kitchen, "small fryer")
  step_named(edit fryer, "air-dry").minutes = 480
  expect stops_before_holding(kitchen) == stops_before_holding(sample_kitchen())
}

// Plays one machine's cleaning a minute at a time, with the real tank, and returns when its last
// step that isn't drying ends. It's written from NOTES.md's words.
pub fn minutes_played(machine: Machine, heater: HotWater) -> Int {
  heats = [machine.working_c] + machine.steps.filter_map(step => step.heats_to_c)
  is_hot = heats.any(heat => heat > 100)
  var tank = Tank.new(heater), celsius: Int = machine.working_c, minute = 0, last_end = 0
  for step in machine.steps {
    var worked = 0
    while worked < step.minutes {
      must_wait = step.liters > tank.liters
        or (step.kind is :hand and celsius > machine.safe_c)
        or (is_hot and step.liters > 0 and celsius > 100)
      if not must_wait { worked += 1 }
      minute += 1
      celsius -= machine.cools_per_minute
      tank.refill_until(minute * 1m)
    }

    tank.draw(step.liters)
    if step.heats_to_c is some(heated) and heated > celsius { celsius = heated }
    if step.kind is not :dry { last_end = minute }
  }

  last_end
}

test "any spare machine takes as long as playing it does, and stops that early" (seed: u32) {
  var rng = random.new(seed)
  drawn = any_kitchen(edit rng)
  for machine in drawn.machines {
    kitchen = Kitchen { ..small_kitchen([machine], starts: "20:00"), hot_water: drawn.hot_water }
    minutes = minutes_played(machine, kitchen.hot_water)
    expect describe(kitchen).ends_with(" {minutes} min\n")
    expect stops_before_holding(kitchen)[0].at == max(2h - minutes * 1m, 0s)
  }
}

test "of two machines that can stand in for each other, the slower to clean goes early" {
  early = stops_before_holding(sample_kitchen())
    .filter(stop => stop.at < 75m)
    .map(stop => "{stop.machine}")
  expect early == ["shake machine", "big fryer", "big grill"]
}

test "waiting for hot water can make a machine the one that goes early" {
  var kitchen = sample_kitchen()
  for edit step in machine_named(edit kitchen, "small fryer").steps {
    if step.kind is not :dry { step.liters = 40 }
  }

  early = stops_before_holding(kitchen).filter(stop => stop.at < 75m).map(stop => "{stop.machine}")
  expect early.sorted() == ["big grill", "shake machine", "small fryer"]
}

test "with no core menu every machine goes early, and none before the night starts" {
  var kitchen = sample_kitchen()
  for edit item in kitchen.menu { item.core = false }
  planned = stops_before_holding(kitchen)
  expect planned.size == 7 and planned.all(stop => 0s <= stop.at < 75m)
}

test "a night that starts at closing time stops everything at once" {
  var kitchen = sample_kitchen()
  kitchen.hours.starts = clock("22:00")
  expect stops_before_holding(kitchen).map(stop => stop.at) == List.filled(7, 0s)
}

test "with plenty of hands, machines don't stop long before they must" {
  var kitchen = Kitchen { ..sample_kitchen(), menu: [] }
  kitchen.crew = List.filled_by(30, n => Worker { name: "worker {n}" })
  kitchen.machines =
    List.filled_by(11, n => Machine { ..sample_machine("toaster"), name: "toaster {n}" })

  // A toaster takes 8 minutes, and the other ten keep 30 workers busy for one more.
  expect stops_before_holding(kitchen)[0].at == 75m - 9m
}

test "only a promise until closing counts as core" {
  var core = sample_kitchen()
  item_named(edit core, "fried chicken").core = true
  unpromised = stops_before_holding(sample_kitchen())
  expect stops_before_holding(promising("fried chicken", "21:59:59.999")) == unpromised
  expect stops_before_holding(promising("fried chicken", "22:00")) == stops_before_holding(core)
  expect stops_before_holding(core) != unpromised
}

test "only one of two machines is held for a promise, on a night that crosses midnight" {
  var kitchen = small_kitchen(
    [
      machine_taking("small urn", 70),
      machine_taking("big urn", 80),
      machine_taking("waffle iron", 10),
    ],
    menu: [
      extra_item("coffee", [["small urn", "big urn"]], until: "00:15"),
      extra_item("waffle", [["waffle iron"]], until: "23:45"),
      extra_item("iced coffee", [["big urn"]]),
      extra_item("cookie", []),
    ],
    crew: [Worker { name: "Ana" }, Worker { name: "Ben" }],
  )
  kitchen.hours = Hours { starts: clock("23:30"), closes: clock("00:30"), ends: clock("02:00") }
  expect describe(kitchen) == """
    Stops  Machine      Takes about
    23:30  big urn           80 min
    00:15  small urn         70 min
    00:20  waffle iron       10 min

    Item         Promised  On sale until
    coffee       00:15     00:15
    waffle       23:45     00:20
    iced coffee  -         23:30
    cookie       -         00:30

    """
}

test "rows that tie keep the order that they had before holding" {
  var kitchen = two_urns(80, 90)
  item_named(edit kitchen, "coffee").needs = [["first urn"], ["second urn"]]
  expect stops_before_holding(kitchen).map(stop => "{stop.machine}") == ["first urn", "second urn"]
  expect describe(kitchen).lines()[1..3]
    == ["21:30  first urn        80 min", "21:30  second urn       90 min"]
}
