{
  "council_seats": 7,
  "parties": ["Oak", "Oak & Ash"],
  "districts": [
    { "name": "Harbour", "seats": 3, "stations": [{ "Oak": 300, "Oak & Ash": 300 }] },
    { "name": "Hill", "seats": 3, "stations": [{ "Oak": 150, "Oak & Ash": 150 }] }
  ]
}
