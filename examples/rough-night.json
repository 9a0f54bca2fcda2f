{
  "orders": [
    { "at": "20:50", "items": ["burger", "fries", "cola"] },
    { "at": "20:57", "items": ["fried chicken", "fries"] },
    { "at": "21:10", "items": ["shake"] },
    { "at": "21:23", "items": ["burger", "burger", "burger"] },
    { "at": "21:45", "items": ["burger", "fries"] },
    { "at": "21:58", "items": ["burger", "fries", "cola"] },
    { "at": "22:03", "items": ["fries"] }
  ],
  "troubles": [
    { "who": "big fryer", "what": "probe_silent", "from": "21:15", "until": "21:25" },
    { "who": "shake machine", "what": "cycle_fails", "until": "21:00" },
    { "who": "Ben", "what": "busy", "from": "21:20", "until": "21:30" }
  ]
}
