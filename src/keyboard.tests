import ./samples { clock }

test "a request names an item and a time" {
  (line, item) = each(
    ("keep shake until 21:45", "shake"),
    (" keep  malt shake  until  21:45 ", "malt shake"),
    ("keep open until late until 21:45", "open until late"),
    ("keep pie, tart until 21:45", "pie, tart"),
  )
  expect parse(line, 5m) == :keep(item, clock("21:45"), 5m)
}

test "anything else that begins with keep isn't a request" {
  line = each(
    "keep",
    "keep shake",
    "keep shake 21:45",
    "keep shake until",
    "keep until 21:45",
    "keep shake until 25:00",
    "keep shake until 21:45 please",
    "keep sha\tke until 21:45",
  )
  expect parse(line, 5m) is none
}
