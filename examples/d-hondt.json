{
  "thresholds": { "district": "5%", "compensation": "5%" },
  "quota": "hare",
  "remainder": 0.5,
  "divisors": { "first": [1], "step": 1, "power": 1 }
}
