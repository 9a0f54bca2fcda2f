import ./samples { rough_night_file, sample_kitchen }

test "the sample night is read" {
  expect parse(rough_night_file, sample_kitchen()).orders.size == 7
}

test "every list may be left out" { expect parse(`{}`, sample_kitchen()) == Night {} }

// Returns what's wrong with the sample night after a piece of it is replaced.
fn complaint(piece: Str, replacement: Str) -> Text {
  _ = parse(rough_night_file.replace(piece, replacement), sample_kitchen()) catch e {
    return e.message
  }

  "nothing"
}

test complaint {
  "20:50", "20:44"   => "the order at 20:44 is outside the night, 20:45 to 22:45"
  `["shake"]`, "[]"  => "the order at 21:10 is empty"
  "shake", "pie"     => "the order at 21:10 has pie, which isn't on the menu"
  "Ben", "toaster"   => "busy: toaster isn't in the crew"
  "big fryer", "Ben" => "probe_silent: Ben isn't a machine"
  "21:25", "21:14"   => "big fryer's probe_silent ends before it begins"
}

// Returns what's wrong with the sample night once it has this request.
fn keep_complaint(at: Str, item: Str, until: Str) -> Text {
  keep = "\{ \"at\": \"{at}\", \"item\": \"{item}\", \"until\": \"{until}\" }"
  complaint(`"orders"`, "\"keeps\": [{keep}], \"orders\"")
}

test keep_complaint {
  "20:45", "shake", "21:30" => "nothing"
  "22:45", "fries", "03:00" => "nothing"
  "20:44", "shake", "21:30" => "the request to keep shake at 20:44 is outside the night, 20:45 to 22:45"
  "22:46", "shake", "21:30" => "the request to keep shake at 22:46 is outside the night, 20:45 to 22:45"
  "21:00", "pie", "21:30"   => "the request to keep pie at 21:00 is for an item that isn't on the menu"
}

// Returns what's wrong with the sample night once it asks for this stop.
fn stop_complaint(at: Str, machine: Str) -> Text {
  complaint(
    `"orders"`,
    "\"stops\": [\{ \"at\": \"{at}\", \"machine\": \"{machine}\" }], \"orders\"",
  )
}

test stop_complaint {
  "20:45", "toaster"  => "nothing"
  "22:45", "toaster"  => "nothing"
  "20:44", "toaster"  => "the request to stop toaster at 20:44 is outside the night, 20:45 to 22:45"
  "22:46", "toaster"  => "the request to stop toaster at 22:46 is outside the night, 20:45 to 22:45"
  "21:00", "wok, pan" => "the request to stop wok, pan at 21:00 is for a machine that isn't in the kitchen"
}

expect stop_complaint("25:00", "toaster").starts_with(`toaster: "stops[0].at": `)
