{
  "council_seats": 7,
  "parties": ["Pine", "Birch", "Oak"],
  "districts": [
    { "name": "Harbour", "seats": 3, "stations": [{ "Pine": 300, "Birch": 300 }] },
    { "name": "Hill", "seats": 2, "stations": [{ "Pine": 100, "Birch": 60, "Oak": 240 }] }
  ]
}
