import ./samples { promising, sample_kitchen }

fn Service.order(edit self, names: [Str]) -> Int? {
  kitchen = sample_kitchen()
  @accept(names.map(name => copy (kitchen.item(name) else panic("not on the menu"))), @now)
}

fn Service.machines_of(self, number: Int) -> List<Text> {
  order = @open_orders.get(number) else panic("not open")
  order.parts.map(part => "{part.machine}")
}

test "the last machine for a core item stays until closing time" {
  var service = Service.new(sample_kitchen())
  expect service.retire("big fryer") and service.retire("shake machine")
  service.advance_to(75m - 1us)
  expect not service.retire("small fryer") and not service.retire("toaster")
  expect service.order(["fries", "burger", "cola"]) == 1
  service.advance_to(75m)
  expect service.order(["fries"]) is none and service.retire("small fryer")
}

test "the last machine for a promised item stays until its time" {
  var service = Service.new(promising("shake", "21:30"))
  service.advance_to(45m - 1us)
  expect not service.retire("shake machine")
  expect service.promise_needing("shake machine", service.now)
    == Promise { item: "shake", until: 45m }
  service.advance_to(45m)
  expect service.retire("shake machine")
}

test "a clock that goes back doesn't reopen the restaurant" {
  var service = Service.new(sample_kitchen())
  service.advance_to(75m)
  service.advance_to(10m)
  expect not service.is_open()
}

test "an order is refused whole if one of its items is off the menu" {
  var service = Service.new(sample_kitchen())
  expect service.retire("big fryer")
  expect service.order(["fries", "fried chicken"]) is none and service.open_orders.is_empty()
}

test "orders go to the machine that's free first, and never to a retired one" {
  var service = Service.new(sample_kitchen())
  expect service.order(["fried chicken", "fries", "fries"]) == 1
  expect service.machines_of(1) == ["big fryer", "small fryer", "small fryer"]
  expect service.retire("big grill") and service.order(["burger"]) == 2
  expect service.machines_of(2) == ["small grill", "toaster"]
}

test "a machine stays on until the whole of its order is served" {
  var service = Service.new(sample_kitchen())
  expect not service.shut_down("big grill")
  expect service.order(["burger"]) == 1 and service.retire("big grill")
  expect not service.mark_cooked(1, 0) and not service.mark_cooked(1, 0)
  expect not service.shut_down("big grill")
  expect service.mark_cooked(1, 1) and not service.mark_cooked(1, 1)
  expect service.shut_down("big grill") and not service.shut_down("big grill")
}
