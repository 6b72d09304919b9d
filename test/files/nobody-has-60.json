{
  "council_seats": 3,
  "parties": ["Pine", "Birch"],
  "districts": [
    { "name": "Parish", "seats": 2, "stations": [{ "Pine": 55, "Birch": 45 }] }
  ]
}
