{
  "council_seats": 8,
  "parties": ["Pine", "Birch"],
  "districts": [
    { "name": "Parish", "seats": 8, "quota": 128.8, "stations": [{ "Pine": 483, "Birch": 600 }] }
  ]
}
