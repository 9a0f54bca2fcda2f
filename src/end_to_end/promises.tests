// Items that are promised, by the kitchen file or by a request to keep them.
import server/scenarios
import ../main { night_printed }
import ../night { Night }
import ../samples {
  cool_machine, core_item, extra_item, hand, keep_at, order_at, sample_kitchen, small_kitchen,
}

test "a promised item is sold until its time, and the record counts who missed it" with scenarios {
  kitchen = small_kitchen(
    [cool_machine("shake machine", [hand("wash the parts", 9)])],
    menu: [core_item("water", []), extra_item("shake", [["shake machine"]], until: "21:57")],
    starts: "21:55",
  )
  night = Night {
    orders: [
      order_at("21:55", ["shake"]),
      order_at("21:58", ["shake", "water", "shake"]),
      order_at("21:59", ["water"]),
      order_at("22:00", ["shake"]),
    ],
  }

  stdout = """
    21:55  order 1 accepted: shake
    21:56  order 1 served
    21:57  shake machine takes no more orders (off the menu: shake)
    21:57  shake machine is off
    21:58  order refused (shake, water, shake): no more shake tonight
    21:59  order 2 accepted: water
    21:59  order 2 served
    22:00  order refused (shake): we're closed
    22:00  the restaurant is closed

    CLOSING RECORD
    Finished at 22:00, 0 min after closing.
    Orders: 2 accepted, 2 served, 2 refused.
    Hot water used: 0 L.

    Machine        Off    Steps   State
    shake machine  21:57  0 of 1  out of time

    OFF THE MENU EARLY
    shake at 21:57, orders refused: 1

    FOR THE MORNING CREW
    Check a machine's temperature before you touch it.
    shake machine
      - wash the parts (9 min)

    """
  expect night_printed(kitchen, night) == stdout
}

test "a request at the very start is heard before the first stop" with scenarios {
  speed = each(1, 3600)
  night = Night { keeps: [keep_at("20:45", "shake", until: "21:00")] }
  stdout = night_printed(sample_kitchen(), night, speed)
  expect stdout.starts_with("20:45  shake is promised until 21:00\n")
  expect stdout.contains("21:00  shake machine takes no more orders (off the menu: shake)\n")
}

test "a night file's requests are answered in turn, before a stop at the same time" with scenarios {
  kitchen = small_kitchen(
    [cool_machine("shake machine", [hand("wash the parts", 5)])],
    menu: [core_item("water", []), extra_item("shake", [["shake machine"]])],
    starts: "21:54",
  )
  night = Night {
    keeps: [
      keep_at("21:55", "shake", until: "21:58"),
      keep_at("21:56", "shake", until: "21:57"),
      keep_at("21:57", "shake", until: "21:57"),
      keep_at("21:59", "shake", until: "22:00"),
    ],
  }

  stdout = """
    21:55  shake is promised until 21:58
    21:56  shake is promised until 21:58
    21:57  can't keep shake: 21:57 isn't between now and closing
    21:58  shake machine takes no more orders (off the menu: shake)
    21:58  shake machine is off
    21:59  can't keep shake: it's already off the menu
    22:00  the restaurant is closed

    CLOSING RECORD
    Finished at 22:00, 0 min after closing.
    Orders: 0 accepted, 0 served, 0 refused.
    Hot water used: 0 L.

    Machine        Off    Steps   State
    shake machine  21:58  0 of 1  out of time

    OFF THE MENU EARLY
    shake at 21:58, orders refused: 0

    FOR THE MORNING CREW
    Check a machine's temperature before you touch it.
    shake machine
      - wash the parts (5 min)

    """
  expect night_printed(kitchen, night) == stdout
}

test "with --manual, a typed request can keep an item until closing" with scenarios {
  kitchen = small_kitchen(
    [cool_machine("shake machine", [hand("wash the parts", 2)])],
    menu: [core_item("water", []), extra_item("malt shake", [["shake machine"]])],
    starts: "21:56",
  )
  typed = """
    keep pie until 21:59
    keep malt shake until 22:10
    keep water until 21:59
    keep malt shake until 22:00

    """
  stdout = """
    21:56  can't keep pie: it isn't on the menu
    21:56  can't keep malt shake: 22:10 isn't between now and closing
    21:56  water is promised until 22:00
    21:56  malt shake is promised until 22:00
    22:00  the restaurant is closed
    22:00  shake machine takes no more orders
    22:00  shake machine is off

    CLOSING RECORD
    Finished at 22:00, 0 min after closing.
    Orders: 0 accepted, 0 served, 0 refused.
    Hot water used: 0 L.

    Machine        Off    Steps   State
    shake machine  22:00  0 of 1  out of time

    FOR THE MORNING CREW
    Check a machine's temperature before you touch it.
    shake machine
      - wash the parts (2 min)

    """
  expect night_printed(kitchen, typed: typed) == stdout
}

test "keeping one item doesn't take another off the menu sooner" with scenarios {
  kitchen = small_kitchen(
    [
      cool_machine("big fryer", [hand("scrub", 5)]),
      cool_machine("small fryer", [hand("scrub", 4)]),
    ],
    menu: [
      extra_item("fries", [["big fryer", "small fryer"]], until: "21:59"),
      extra_item("chicken", [["big fryer"]]),
      extra_item("donut", [["small fryer"]]),
    ],
    starts: "21:55",
  )
  night = Night {
    orders: [order_at("21:57", ["donut"])],
    keeps: [keep_at("21:55", "chicken", until: "21:57")],
  }

  stdout = """
    21:55  chicken is promised until 21:57
    21:57  order 1 accepted: donut
    21:57  big fryer takes no more orders (off the menu: chicken)
    21:57  big fryer is off
    21:58  order 1 served
    21:59  small fryer takes no more orders (off the menu: fries, donut)
    21:59  small fryer is off
    22:00  the restaurant is closed

    CLOSING RECORD
    Finished at 22:00, 0 min after closing.
    Orders: 1 accepted, 1 served, 0 refused.
    Hot water used: 0 L.

    Machine      Off    Steps   State
    big fryer    21:57  0 of 1  out of time
    small fryer  21:59  0 of 1  out of time

    OFF THE MENU EARLY
    fries at 21:59, orders refused: 0
    chicken at 21:57, orders refused: 0
    donut at 21:59, orders refused: 0

    FOR THE MORNING CREW
    Check a machine's temperature before you touch it.
    big fryer
      - scrub (5 min)
    small fryer
      - scrub (4 min)

    """
  expect night_printed(kitchen, night) == stdout
}
