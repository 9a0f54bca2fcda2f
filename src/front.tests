import ./samples {
  clock, machine_taking, extra_item, item_named, promising, sample_kitchen, two_urns,
}

type Scene { front: Front, journal: Journal }

fn Scene.new(kitchen: Kitchen = sample_kitchen()) -> Scene {
  Scene { front: Front.new(kitchen), journal: Journal.new(kitchen.hours) }
}

fn Scene.at(edit self, now: Duration) -> Text {
  @front.advance_to(now)
  @front.wind_down(edit @journal)
  @journal.take_lines()
}

fn Scene.order(edit self, names: List<Text>) -> Text {
  @front.take_order(names, @front.service.now, edit @journal)
  @journal.take_lines()
}

fn Scene.keep(edit self, name: Str, until: Str) -> Text {
  @front.keep(name, clock(until), @front.service.now, edit @journal)
  @journal.take_lines()
}

fn switched_off() -> List<Text> { Floor.switch_off.calls.map(call => "{call.args.machine}") }

test "a machine is switched off only after its last order is served" {
  var scene = Scene.new()
  expect scene.order(["fried chicken"]) == "20:45  order 1 accepted: fried chicken\n"
  expect Floor.cook.calls.map(call => "{call.args.ticket.part.machine}") == ["big fryer"]
  expect scene.at(0m) == "20:45  shake machine takes no more orders (off the menu: shake)\n"
  expect scene.at(24m) == "21:09  big fryer takes no more orders (off the menu: fried chicken)\n"
  expect switched_off() == ["shake machine"]
  scene.front.mark_cooked(1, 0, edit scene.journal)
  expect scene.at(25m) == "21:09  order 1 served\n"
  expect switched_off() == ["shake machine", "big fryer"]
}

test "a machine stays on for the last item of a long order" {
  var scene = Scene.new()
  expect scene.order(["cola", "cola", "cola", "cola", "shake"])
    == "20:45  order 1 accepted: cola, cola, cola, cola, shake\n"
  for position in 0..4 { scene.front.mark_cooked(1, position, edit scene.journal) }
  expect scene.at(4m) == "20:49  shake machine takes no more orders (off the menu: shake)\n"
  expect Floor.cook.calls.size == 5 and switched_off() == []
  scene.front.mark_cooked(1, 4, edit scene.journal)
  expect scene.at(5m) == "20:49  order 1 served\n" and switched_off() == ["shake machine"]
}

test "a refusal says why" {
  var scene = Scene.new()
  _ = scene.at(0m)
  expect scene.order(["shake", "cola", "shake"])
    == "20:45  order refused (shake, cola, shake): no more shake tonight\n"
  expect scene.order(["pie"]) == "20:45  there's no pie on the menu, so that order wasn't taken\n"
  expect scene.at(75m).starts_with("22:00  the restaurant is closed\n")
  expect scene.order(["cola"]) == "22:00  order refused (cola): we're closed\n"
  expect scene.front.refused == 2 and Floor.cook never called and switched_off().size == 7
}

test "an order that needs no machine is served at once" {
  var kitchen = sample_kitchen()
  kitchen.menu.push(Item { name: "water", core: true, minutes: 1, needs: [] })
  var scene = Scene.new(kitchen)
  expect scene.order(["water"]) == "20:45  order 1 accepted: water\n20:45  order 1 served\n"
}

test "a held machine takes orders until the promise ends, and the other stops don't move" {
  var scene = Scene.new(promising("fried chicken", "21:45"))
  _ = scene.at(0m)
  expect scene.at(40m - 1us) == "" and scene.at(40m) == "21:25  big grill takes no more orders\n"
  expect scene.at(60m - 1us) == ""
  expect scene.order(["fried chicken"]) == "21:44  order 1 accepted: fried chicken\n"
  expect scene.at(60m) == "21:45  big fryer takes no more orders (off the menu: fried chicken)\n"
}

test "of two machines that are due, the slower stops, or else the first in the file" {
  (minutes, stopped, held) =
    each<(Int, Str, Str)>((79, "first", "second"), (80, "first", "second"), (81, "second", "first"))
  var scene = Scene.new(two_urns(80, minutes))
  expect scene.at(0m) == "20:45  {stopped} urn takes no more orders\n"
  expect scene.at(45m - 1us) == ""
  expect scene.at(45m) == "21:30  {held} urn takes no more orders (off the menu: coffee)\n"
}

// Returns the answer to a request at 21:00, when shakes have gone and chicken is promised to 21:20.
fn keep_answer(name: Str, until: Str) -> Text {
  var scene = Scene.new(promising("fried chicken", "21:20"))
  _ = scene.at(15m)
  copy scene.keep(name, until).trim_prefix("21:00  ").trim()
}

test keep_answer {
  "pie", "22:10"           => "can't keep pie: it isn't on the menu"
  "shake", "22:01"         => "can't keep shake: 22:01 isn't between now and closing"
  "shake", "21:00"         => "can't keep shake: 21:00 isn't between now and closing"
  "fries", "20:00"         => "can't keep fries: 20:00 isn't between now and closing"
  "shake", "21:01"         => "can't keep shake: it's already off the menu"
  "fried chicken", "21:01" => "fried chicken is promised until 21:20"
  "fried chicken", "22:00" => "fried chicken is promised until 22:00"
  "fries", "21:30"         => "fries is promised until 22:00"
}

test "a request lengthens a hold, and even until closing it makes no other stop earlier" {
  var scene = Scene.new()
  _ = (scene.at(0m), scene.keep("fried chicken", "21:15"))
  expect scene.at(24m) == "" and scene.keep("fried chicken", "22:00").contains("promised")
  expect scene.at(40m - 1us) == "" and scene.at(40m) == "21:25  big grill takes no more orders\n"
  expect scene.at(75m - 1us) == ""
  expect scene.at(75m).contains("22:00  big fryer takes no more orders\n")
}

test "a refused request holds nothing" {
  var scene = Scene.new()
  expect scene.keep("shake", "22:01").contains("can't keep")
  expect scene.at(0m) == "20:45  shake machine takes no more orders (off the menu: shake)\n"
}

fn Scene.stop(edit self, machine: Str) -> Text {
  @front.stop(machine, @front.service.now, edit @journal)
  @journal.take_lines()
}

test "a machine that's asked for stops at once, and is switched off when its orders are served" {
  var scene = Scene.new()
  _ = (scene.at(15m), scene.order(["fried chicken"]))
  expect scene.stop("big fryer")
    == "21:00  big fryer takes no more orders (off the menu: fried chicken)\n"
  expect scene.at(16m) == "" and switched_off() == ["shake machine"]
  expect scene.stop("big fryer") == "21:01  can't stop big fryer: it has already stopped\n"
  scene.front.mark_cooked(1, 0, edit scene.journal)
  expect scene.at(22m) == "21:01  order 1 served\n"
  expect switched_off() == ["shake machine", "big fryer"] and scene.at(24m) == ""
}

// Returns the answer to a request at this time, when two items are promised on the big fryer.
fn stop_answer(now: Duration, machine: Str) -> Text {
  var kitchen = promising("fried chicken", "21:00")
  for name in ["wings", "nuggets"] {
    kitchen.menu.push(extra_item(name, [["big fryer"]], until: "21:05"))
  }

  var scene = Scene.new(kitchen)
  _ = scene.at(0m)
  scene.front.advance_to(now)
  copy scene.stop(machine)["21:00  ".size..].trim()
}

test stop_answer {
  0m, "wok"              => "can't stop wok: there's no such machine"
  0m, "shake machine"    => "can't stop shake machine: it has already stopped"
  0m, "big fryer"        => "can't stop big fryer: wings needs it until 21:05"
  20m - 1us, "big fryer" => "can't stop big fryer: wings needs it until 21:05"
  20m, "big fryer"       => "big fryer takes no more orders (off the menu: fried chicken, wings, nuggets)"
  0m, "small fryer"      => "small fryer takes no more orders"
  75m - 1us, "toaster"   => "can't stop toaster: burger needs it until 22:00"
  75m, "toaster"         => "toaster takes no more orders"
}

test "a request that's refused for a promise is forgotten, and shortens nothing" {
  var scene = Scene.new()
  _ = (scene.at(0m), scene.keep("fried chicken", "21:00"))
  expect scene.stop("big fryer")
    == "20:45  can't stop big fryer: fried chicken needs it until 21:00\n"
  expect scene.at(24m - 1us) == ""
  expect scene.at(24m) == "21:09  big fryer takes no more orders (off the menu: fried chicken)\n"
}

test "the machine that was to go early stands in for the one that was asked for" {
  var scene = Scene.new()
  _ = (scene.at(0m), scene.stop("small fryer"))
  expect scene.stop("big fryer") == "20:45  can't stop big fryer: fries needs it until 22:00\n"
  expect scene.at(75m - 1us) == "21:59  big grill takes no more orders\n"
  expect scene.order(["fries"]) == "21:59  order 1 accepted: fries\n"
  expect scene.at(75m).contains("22:00  big fryer takes no more orders\n")
}

test "a request that's heard late holds the machine that was to go last when it was made" {
  (asked_at, stopped) = each<(Duration, Str)>((5m, "second"), (25m, "first"))
  var kitchen = two_urns(90, 80)
  item_named(edit kitchen, "coffee").until = none
  tea = Item { name: "tea", core: false, minutes: 1, needs: [["first urn"]], until: clock("21:05") }
  kitchen.menu.push(tea)
  var scene = Scene.new(kitchen)
  scene.front.advance_to(30m)
  scene.front.keep("coffee", clock("21:30"), asked_at, edit scene.journal)
  expect scene.at(30m).lines()[1..] is [line] and line.starts_with("21:15  {stopped} urn takes no")
}

test "a held machine isn't let go sooner because a request keeps another one on" {
  var kitchen = two_urns(90, 80)
  kitchen.machines.push(machine_taking("kettle", 1))
  kitchen.menu.push(Item { name: "tea", core: true, minutes: 1, needs: [["first urn", "kettle"]] })
  if each(true, false) { item_named(edit kitchen, "coffee").until = none }
  var scene = Scene.new(kitchen)
  if item_named(kitchen, "coffee").until is none { _ = scene.keep("coffee", "21:30") }

  // The first urn was to stop now, and the second to be held for coffee.
  expect scene.stop("kettle") == "20:45  kettle takes no more orders\n"
  expect scene.at(0m) == "" and scene.at(45m - 1us) == ""
  expect scene.at(45m) == "21:30  second urn takes no more orders\n"
}
