import ./floor { Report }
import ./kitchen { Kitchen }
import ./samples { machine_named, sample_kitchen, sample_machine }

test "a night that's cut short says what's still on, and leaves every step" {
  var closing = Closing.new(sample_kitchen())
  _ = closing.round([:order(["cola"], 0s)], 0s)
  _ = closing.round([:switched_off("shake machine")], 1m)
  text = write(closing)
  expect text.starts_with("CLOSING RECORD\nInterrupted at 20:46.\nOrders: 1 accepted, 0 served,")
  expect text.contains("toaster         -      0 of 1  STILL ON\n")
  expect text.contains("shake machine   20:46  0 of 4  MAY STILL BE HEATING\n")
  expect morning_tasks(closing.dispatch, sample_machine("toaster"))
    == ["switch it off, once its orders are served", "brush out the crumbs (3 min)"]
  expect morning_tasks(closing.dispatch, sample_machine("shake machine"))[..2]
    == ["make sure that its cycle has stopped", "hot rinse (12 min)"]
}

test "a machine that time ran out for says what it was waiting for" {
  var closing = Closing.new(sample_kitchen())
  _ = closing.round([], 75m)
  _ = closing.round([:switched_off("toaster")], 80m)
  _ = closing.round([:switched_off("big grill")], 119m)
  expect state(closing.dispatch, "toaster") == "left waiting for a fresh reading"
  expect state(closing.dispatch, "big grill") == "out of time"
}

test "a step that kept failing is left with all that comes after it" {
  var kitchen = sample_kitchen()
  machine_named(edit kitchen, "shake machine").morning = ["fill with mix"]
  var closing = Closing.new(kitchen)
  _ = (closing.round([], 0m), closing.round([:switched_off("shake machine")], 0m))
  for job in 1..=2 { _ = closing.round([:cycle_ended(job, :failed)], job * 1m) }
  expect morning_tasks(closing.dispatch, machine_named(kitchen, "shake machine")) == [
    "hot rinse (12 min)",
    "wash the parts (10 min)",
    "air-dry (90 min)",
    "put the parts back (5 min)",
    "fill with mix",
  ]
}

test "an empty kitchen leaves nothing to do" {
  var closing = Closing.new(Kitchen { ..sample_kitchen(), machines: [], menu: [] })
  _ = closing.round([], 75m)
  expect write(closing).ends_with("FOR THE MORNING CREW\nNothing is left to do.\n")
}

test "failures are repeated in the record" {
  var closing = Closing.new(sample_kitchen())
  _ = (closing.round([], 0m), closing.round([:switched_off("shake machine")], 0m))
  for job in 1..=2 { _ = closing.round([:cycle_ended(job, :failed)], job * 1m) }
  expect state(closing.dispatch, "shake machine") == "a step kept failing"
  expect write(closing)
    .contains("\nINCIDENTS\n20:46  job 1 failed: shake machine, hot rinse\n20:47")
}

test "each item that went early has a line, in menu order, with the orders that missed it" {
  var closing = Closing.new(sample_kitchen())
  _ = closing.round([], 0m)
  _ = closing.round([:order(["shake", "fried chicken"], 24m), :switched_off("toaster")], 24m)
  orders: List<Report> = [
    :order(["shake", "cola", "fried chicken", "shake"], 74m),
    :order(["shake", "pie"], 74m),
    :order(["shake", "fried chicken"], 75m),
  ]
  _ = closing.round(orders, 80m)
  expect write(closing).contains("""
    STILL ON

    OFF THE MENU EARLY
    fried chicken at 21:09, orders refused: 1
    shake at 20:45, orders refused: 2

    INCIDENTS
    """)
}
