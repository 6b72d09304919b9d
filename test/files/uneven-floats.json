{
  "council_seats": 2,
  "parties": ["Birch", "Pine"],
  "districts": [
    { "name": "Parish", "seats": 2, "quota": 5, "stations": [{ "Birch": 3, "Pine": 8 }] }
  ]
}
