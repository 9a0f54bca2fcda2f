// Requests to stop a machine early.
import server/scenarios
import ../main { expect_in_order, night_printed }
import ../night { Night }
import ../samples {
  cool_machine, core_item, cycle, extra_item, hand, keep_at, order_at, small_kitchen, stop_at,
}

test "a machine that stops on request is cleaned and recorded like any other" with scenarios {
  kitchen = small_kitchen(
    [cool_machine("shake machine", [cycle("hot rinse", 1, liters: 20)])],
    menu: [core_item("water", []), extra_item("shake", [["shake machine"]])],
    starts: "21:55",
  )
  night = Night {
    orders: [order_at("21:56", ["water"]), order_at("21:58", ["shake"])],
    stops: [stop_at("21:56", "shake machine")],
  }

  stdout = """
    21:56  order 1 accepted: water
    21:56  order 1 served
    21:56  shake machine takes no more orders (off the menu: shake)
    21:56  shake machine is off
    21:56  job 1 started: shake machine, hot rinse (1 min, 20 L hot water)
    21:57  job 1 done: shake machine, hot rinse
    21:57  shake machine is clean
    21:58  order refused (shake): no more shake tonight
    22:00  the restaurant is closed

    CLOSING RECORD
    Finished at 22:00, 0 min after closing.
    Orders: 1 accepted, 1 served, 1 refused.
    Hot water used: 20 L.

    Machine        Off    Steps   State
    shake machine  21:56  1 of 1  clean at 21:57

    OFF THE MENU EARLY
    shake at 21:56, orders refused: 1

    FOR THE MORNING CREW
    Nothing is left to do.

    """
  expect night_printed(kitchen, night) == stdout
}

test "a machine that stopped on request can't be kept, or stopped again" with scenarios {
  kitchen = small_kitchen(
    [cool_machine("shake machine", [hand("wash the parts", 2)])],
    menu: [core_item("water", []), extra_item("shake", [["shake machine"]])],
    starts: "21:55",
  )
  night = Night {
    keeps: [keep_at("21:57", "shake", until: "21:59")],
    stops: [stop_at("21:59", "shake machine"), stop_at("21:56", "shake machine")],
  }

  stdout = """
    21:56  shake machine takes no more orders (off the menu: shake)
    21:56  shake machine is off
    21:57  can't keep shake: it's already off the menu
    21:59  can't stop shake machine: it has already stopped
    22:00  the restaurant is closed

    CLOSING RECORD
    Finished at 22:00, 0 min after closing.
    Orders: 0 accepted, 0 served, 0 refused.
    Hot water used: 0 L.

    Machine        Off    Steps   State
    shake machine  21:56  0 of 1  out of time

    OFF THE MENU EARLY
    shake at 21:56, orders refused: 0

    FOR THE MORNING CREW
    Check a machine's temperature before you touch it.
    shake machine
      - wash the parts (2 min)

    """
  expect night_printed(kitchen, night) == stdout
}

test "one grill stops on request, and the other takes the orders" with scenarios {
  kitchen = small_kitchen(
    [
      cool_machine("big grill", [hand("scrape the plates", 2)]),
      cool_machine("small grill", [hand("scrape the plates", 1)]),
    ],
    menu: [core_item("burger", [["big grill", "small grill"]])],
    starts: "21:55",
  )
  night = Night { orders: [order_at("21:57", ["burger"])], stops: [stop_at("21:56", "big grill")] }
  stdout = """
    21:56  big grill takes no more orders
    21:56  big grill is off
    21:57  order 1 accepted: burger
    21:58  order 1 served
    22:00  the restaurant is closed
    22:00  small grill takes no more orders
    22:00  small grill is off

    CLOSING RECORD
    Finished at 22:00, 0 min after closing.
    Orders: 1 accepted, 1 served, 0 refused.
    Hot water used: 0 L.

    Machine      Off    Steps   State
    big grill    21:56  0 of 1  out of time
    small grill  22:00  0 of 1  out of time

    FOR THE MORNING CREW
    Check a machine's temperature before you touch it.
    big grill
      - scrape the plates (2 min)
    small grill
      - scrape the plates (1 min)

    """
  expect night_printed(kitchen, night) == stdout
}

test "a request to stop is heard before the planned stops of its time" with scenarios {
  speed = each(1, 3600)
  kitchen = small_kitchen(
    [
      cool_machine("big grill", [hand("scrape the plates", 2)]),
      cool_machine("small grill", [hand("scrape the plates", 1)]),
    ],
    menu: [core_item("burger", [["big grill", "small grill"]])],
    starts: "21:55",
  )
  night = Night { stops: [stop_at("21:58", "small grill")] }
  expect_in_order(night_printed(kitchen, night, speed), [
    "21:58  small grill takes no more orders\n",
    "22:00  big grill takes no more orders\n",
  ])
}

test "a stop that a core item can't do without is refused, and isn't remembered" with scenarios {
  kitchen = small_kitchen(
    [cool_machine("toaster", [hand("brush", 1)])],
    menu: [core_item("burger", [["toaster"]])],
    starts: "21:57",
  )
  night = Night { stops: [stop_at("21:58", "toaster")] }
  stdout = """
    21:58  can't stop toaster: burger needs it until 22:00
    22:00  the restaurant is closed
    22:00  toaster takes no more orders
    22:00  toaster is off

    CLOSING RECORD
    Finished at 22:00, 0 min after closing.
    Orders: 0 accepted, 0 served, 0 refused.
    Hot water used: 0 L.

    Machine  Off    Steps   State
    toaster  22:00  0 of 1  out of time

    FOR THE MORNING CREW
    Check a machine's temperature before you touch it.
    toaster
      - brush (1 min)

    """
  expect night_printed(kitchen, night) == stdout
}

test "a second request to stop doesn't make a third machine stop sooner" with scenarios {
  kitchen = small_kitchen(
    [
      cool_machine("oven", [cycle("rinse", 4)]),
      cool_machine("big fryer", [cycle("rinse", 3)]),
      cool_machine("small fryer", []),
      cool_machine("grill", []),
    ],
    menu: [
      extra_item("fries", [["oven", "big fryer", "small fryer"]], until: "21:59"),
      extra_item("burger", [["oven", "grill"]], until: "21:58"),
      extra_item("donut", [["big fryer"]]),
    ],
    starts: "21:54",
  )
  night = Night { stops: [stop_at("21:54", "small fryer"), stop_at("21:55", "grill")] }
  stdout = """
    21:54  small fryer takes no more orders
    21:54  small fryer is off
    21:54  small fryer is clean
    21:55  grill takes no more orders
    21:55  grill is off
    21:55  grill is clean
    21:58  oven takes no more orders (off the menu: burger)
    21:58  oven is off
    21:59  big fryer takes no more orders (off the menu: fries, donut)
    21:59  big fryer is off
    22:00  the restaurant is closed

    CLOSING RECORD
    Finished at 22:00, 0 min after closing.
    Orders: 0 accepted, 0 served, 0 refused.
    Hot water used: 0 L.

    Machine      Off    Steps   State
    oven         21:58  0 of 1  out of time
    big fryer    21:59  0 of 1  out of time
    small fryer  21:54  0 of 0  clean at 21:54
    grill        21:55  0 of 0  clean at 21:55

    OFF THE MENU EARLY
    fries at 21:59, orders refused: 0
    burger at 21:58, orders refused: 0
    donut at 21:59, orders refused: 0

    FOR THE MORNING CREW
    Check a machine's temperature before you touch it.
    oven
      - rinse (4 min)
    big fryer
      - rinse (3 min)

    """
  expect night_printed(kitchen, night) == stdout
}

test "with --manual, a typed request stops a machine" with scenarios {
  kitchen = small_kitchen(
    [cool_machine("shake machine", [hand("wash the parts", 2)])],
    menu: [core_item("water", []), extra_item("shake", [["shake machine"]])],
    starts: "21:55",
  )
  stdout = """
    21:55  can't stop wok: there's no such machine
    21:55  shake machine takes no more orders (off the menu: shake)
    21:55  shake machine is off
    22:00  the restaurant is closed

    CLOSING RECORD
    Finished at 22:00, 0 min after closing.
    Orders: 0 accepted, 0 served, 0 refused.
    Hot water used: 0 L.

    Machine        Off    Steps   State
    shake machine  21:55  0 of 1  out of time

    OFF THE MENU EARLY
    shake at 21:55, orders refused: 0

    FOR THE MORNING CREW
    Check a machine's temperature before you touch it.
    shake machine
      - wash the parts (2 min)

    """
  expect night_printed(kitchen, typed: "stop wok\nstop shake machine\n") == stdout
}

test "with --manual, what's typed after a stop finds the machine gone" with scenarios {
  kitchen = small_kitchen(
    [cool_machine("shake machine", [hand("wash the parts", 2)])],
    menu: [core_item("water", []), extra_item("shake", [["shake machine"]])],
    starts: "21:55",
  )
  typed = "order shake\nstop shake machine\norder shake\nkeep shake until 22:00\n"
  expect night_printed(kitchen, typed: typed).lines()[..6] == [
    "21:55  order 1 accepted: shake",
    "21:55  shake machine takes no more orders (off the menu: shake)",
    "21:55  order refused (shake): no more shake tonight",
    "21:55  can't keep shake: it's already off the menu",
    "21:56  order 1 served",
    "21:56  shake machine is off",
  ]
}
