{
  "thresholds": { "district": "5%", "compensation": "1/20" },
  "quota": "droop",
  "remainder": 1,
  "divisors": { "first": [1.4, 3], "step": 2, "power": 1 }
}
