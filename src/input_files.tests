import ./samples { kitchen_file, rough_night_file, sample_kitchen }

test "the sample kitchen is read" {
  kitchen = parse_kitchen(kitchen_file)
  expect kitchen.crew.map(worker => worker.free_from(kitchen.hours)) == [0m, 0m, 75m]
  expect kitchen.crew.map(worker => worker.leaves_at(kitchen.hours)) == [120m, 90m, 120m]
  expect kitchen.machine("toaster")?.safe_c == 45 and kitchen.item("shake")?.core == false
}

// Returns what's wrong with the sample kitchen after a piece of it is replaced.
fn kitchen_complaint(piece: Str, replacement: Str) -> Text {
  _ = parse_kitchen(kitchen_file.replace(piece, replacement)) catch e { return e.message }
  "nothing"
}

test kitchen_complaint {
  "22:00", "23:00"                      => "closing time is outside the night, 20:45 to 22:45"
  "22:15", "20:00"                      => "Ben's shift is outside the night, 20:45 to 22:45"
  `"until"`, `"from": "22:20", "until"` => "Ben's shift ends before it begins"
  "Ben", "Ana"                          => "two workers are called Ana"
  "small grill", "toaster"              => "two machines are called toaster"
  "cola", "fries"                       => "two menu items are called fries"
  `"liters": 40`, `"liters": 24`        => "big fryer: boil-out needs more hot water than the tank holds"
  `"sinks": 1`, `"sinks": 0`            => "big fryer: wash the baskets needs a sink, and there's none"
  `"cycle"`, `"hand"`                   => "big fryer: boil-out: only a cycle can heat"
  ": 90", `: 90, "liters": 1`           => "shake machine: air-dry: drying can't use the sink or hot water"
  `["toaster"]`, "[]"                   => "burger has a need that no machine meets"
  `["toaster"]`, `["oven"]`             => "burger needs oven, which isn't a machine"
}

test "a safety field can't be left out or misspelled" {
  expect kitchen_complaint(`"safe_c": 45, `, "").contains("safe_c")
  expect kitchen_complaint(`"core": true, `, "").contains("core")
  expect kitchen_complaint("uses_sink", "use_sink").contains("use_sink")
}

test "a safe_c above 60 is refused by its machine's name, however far above it is" {
  celsius = each("61", "450", "45000", "60.5", "1e30", "99999999999999999999")
  expect kitchen_complaint(`"safe_c": 50`, `"safe_c": 60`) == "nothing"
  expect kitchen_complaint(`"safe_c": 50`, `"safe_c": ` + celsius)
    .starts_with(`big grill: "machines[2].safe_c": `)
}

test "a machine is named even if its safe_c comes first, unless that name is bad too" {
  start = `"name": "toaster", "working_c": 120, "safe_c": 45`
  refusal = `"machines[4].safe_c": must be -273 to 60`
  expect kitchen_complaint(start, `"safe_c": 61, "working_c": 120, "name": "toaster"`)
    == "toaster: {refusal}"
  expect kitchen_complaint(start, `"safe_c": 61, "working_c": 120, "name": "a\nb"`) == refusal
}

// Returns what's wrong with the sample kitchen once an item has this JSON as its `until`.
fn until_complaint(item: Str, until: Str) -> Text {
  kitchen_complaint("\"name\": \"{item}\"", "\"until\": {until}, \"name\": \"{item}\"")
}

test until_complaint {
  "shake", `"20:45"`    => "nothing"
  "shake", `"22:00"`    => "nothing"
  "shake", `"20:44"`    => "shake's until isn't from 20:45 to 22:00"
  "shake", `"22:00:01"` => "shake's until isn't from 20:45 to 22:00"
  "fries", `"22:00"`    => "fries is core, so it can't have an until"
}

test "an until that isn't a time is refused by its item's name" {
  until = each(`"25:00"`, `"soon"`, `""`, "true", "21.5", "[]")
  expect until_complaint("shake", until).starts_with(`shake: "menu[4].until": `)
}

test "a name can't forge a line of output" {
  name = each(`A\nna`, `A\u001bna`, "A,na", " Ana", "")
  expect kitchen_complaint("Ana", name).contains("must be one line")
}

test "the sample night is read" {
  expect parse_night(rough_night_file, sample_kitchen()).orders.size == 7
}

test "every list may be left out" { expect parse_night(`{}`, sample_kitchen()) == Night {} }

// Returns what's wrong with the sample night after a piece of it is replaced.
fn night_complaint(piece: Str, replacement: Str) -> Text {
  _ = parse_night(rough_night_file.replace(piece, replacement), sample_kitchen()) catch e {
    return e.message
  }

  "nothing"
}

test night_complaint {
  "20:50", "20:44"   => "the order at 20:44 is outside the night, 20:45 to 22:45"
  `["shake"]`, "[]"  => "the order at 21:10 is empty"
  "shake", "pie"     => "the order at 21:10 has pie, which isn't on the menu"
  "Ben", "toaster"   => "busy: toaster isn't in the crew"
  "big fryer", "Ben" => "probe_silent: Ben isn't a machine"
  "21:25", "21:14"   => "big fryer's probe_silent ends before it begins"
}

// Returns what's wrong with the sample night once it has this request.
fn keep_complaint(at: Str, item: Str, until: Str) -> Text {
  keep = "\{ \"at\": \"{at}\", \"item\": \"{item}\", \"until\": \"{until}\" }"
  night_complaint(`"orders"`, "\"keeps\": [{keep}], \"orders\"")
}

test keep_complaint {
  "20:45", "shake", "21:30" => "nothing"
  "22:45", "fries", "03:00" => "nothing"
  "20:44", "shake", "21:30" => "the request to keep shake at 20:44 is outside the night, 20:45 to 22:45"
  "22:46", "shake", "21:30" => "the request to keep shake at 22:46 is outside the night, 20:45 to 22:45"
  "21:00", "pie", "21:30"   => "the request to keep pie at 21:00 is for an item that isn't on the menu"
}

// Returns what's wrong with the sample night once it asks for this stop.
fn stop_complaint(at: Str, machine: Str) -> Text {
  night_complaint(
    `"orders"`,
    "\"stops\": [\{ \"at\": \"{at}\", \"machine\": \"{machine}\" }], \"orders\"",
  )
}

test stop_complaint {
  "20:45", "toaster"  => "nothing"
  "22:45", "toaster"  => "nothing"
  "20:44", "toaster"  => "the request to stop toaster at 20:44 is outside the night, 20:45 to 22:45"
  "22:46", "toaster"  => "the request to stop toaster at 22:46 is outside the night, 20:45 to 22:45"
  "21:00", "wok, pan" => "the request to stop wok, pan at 21:00 is for a machine that isn't in the kitchen"
}

expect stop_complaint("25:00", "toaster").starts_with(`toaster: "stops[0].at": `)
