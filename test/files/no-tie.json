{
  "council_seats": 3,
  "parties": ["Pine", "Birch"],
  "districts": [
    { "name": "Harbour", "seats": 3, "stations": [{ "Pine": 300, "Birch": 301 }] }
  ]
}
