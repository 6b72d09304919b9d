{
  "council_seats": 2,
  "parties": ["Pine", "Birch", "Oak"],
  "districts": [
    { "name": "Parish", "seats": 2, "stations": [{ "Pine": 100, "Birch": 100, "Oak": 100 }] }
  ]
}
