{
  "hours": { "starts": "20:45", "closes": "22:00", "ends": "22:45" },
  "sinks": 1,
  "hot_water": { "liters": 40, "refill_per_minute": 2 },
  "crew": [
    { "name": "Ana" },
    { "name": "Ben", "until": "22:15" },
    { "name": "Cam", "from": "22:00" }
  ],
  "machines": [
    {
      "name": "big fryer", "working_c": 175, "safe_c": 45, "cools_per_minute": 8,
      "steps": [
        { "kind": "hand", "name": "drain the oil", "minutes": 4 },
        { "kind": "cycle", "name": "boil-out", "minutes": 10, "liters": 25, "heats_to_c": 95 },
        { "kind": "hand", "name": "wash the baskets", "minutes": 6, "liters": 10, "uses_sink": true },
        { "kind": "dry", "name": "air-dry", "minutes": 10 }
      ],
      "morning": ["fill with oil"]
    },
    {
      "name": "small fryer", "working_c": 175, "safe_c": 45, "cools_per_minute": 10,
      "steps": [
        { "kind": "hand", "name": "drain the oil", "minutes": 3 },
        { "kind": "cycle", "name": "boil-out", "minutes": 8, "liters": 15, "heats_to_c": 95 },
        { "kind": "hand", "name": "wash the baskets", "minutes": 4, "liters": 8, "uses_sink": true },
        { "kind": "dry", "name": "air-dry", "minutes": 10 }
      ],
      "morning": ["fill with oil"]
    },
    {
      "name": "big grill", "working_c": 220, "safe_c": 50, "cools_per_minute": 8,
      "steps": [
        { "kind": "hand", "name": "scrape the plates", "minutes": 8 },
        { "kind": "hand", "name": "wash the grease trays", "minutes": 5, "liters": 10, "uses_sink": true }
      ]
    },
    {
      "name": "small grill", "working_c": 220, "safe_c": 50, "cools_per_minute": 12,
      "steps": [
        { "kind": "hand", "name": "scrape the plates", "minutes": 5 },
        { "kind": "hand", "name": "wash the grease trays", "minutes": 4, "liters": 8, "uses_sink": true }
      ]
    },
    {
      "name": "toaster", "working_c": 120, "safe_c": 45, "cools_per_minute": 15,
      "steps": [{ "kind": "hand", "name": "brush out the crumbs", "minutes": 3 }]
    },
    {
      "name": "shake machine", "working_c": 4, "safe_c": 40,
      "steps": [
        { "kind": "cycle", "name": "hot rinse", "minutes": 12, "liters": 20, "heats_to_c": 70 },
        { "kind": "hand", "name": "wash the parts", "minutes": 10, "liters": 12, "uses_sink": true },
        { "kind": "dry", "name": "air-dry", "minutes": 90 },
        { "kind": "hand", "name": "put the parts back", "minutes": 5 }
      ]
    },
    {
      "name": "soda dispenser", "working_c": 4, "safe_c": 40,
      "steps": [
        { "kind": "hand", "name": "soak the nozzles", "minutes": 5, "liters": 5, "uses_sink": true },
        { "kind": "dry", "name": "air-dry", "minutes": 60 }
      ]
    }
  ],
  "menu": [
    { "name": "burger", "core": true, "minutes": 3, "needs": [["big grill", "small grill"], ["toaster"]] },
    { "name": "fries", "core": true, "minutes": 3, "needs": [["big fryer", "small fryer"]] },
    { "name": "cola", "core": true, "minutes": 1, "needs": [["soda dispenser"]] },
    { "name": "fried chicken", "core": false, "minutes": 7, "needs": [["big fryer"]] },
    { "name": "shake", "core": false, "minutes": 2, "needs": [["shake machine"]] }
  ]
}
