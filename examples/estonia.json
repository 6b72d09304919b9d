{
  "thresholds": { "district": "5%", "compensation": "5%" },
  "quota": "hare",
  "remainder": 0.75,
  "divisors": { "first": [1], "step": 1, "power": 0.9 }
}
