{
  "orders": [
    { "at": "21:10", "items": ["shake"] },
    { "at": "21:20", "items": ["fried chicken"] }
  ],
  "keeps": [{ "at": "20:45", "item": "shake", "until": "21:30" }],
  "stops": [
    { "at": "21:00", "machine": "big fryer" },
    { "at": "21:02", "machine": "small fryer" }
  ]
}
