{
  "council_seats": 7,
  "parties": ["Pine", "Birch", "Oak"],
  "districts": [
    { "name": "Parish", "seats": 7, "stations": [{ "Pine": 506, "Birch": 1000, "Oak": 518 }] }
  ]
}
