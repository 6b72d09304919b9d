{
  "council_seats": 2,
  "parties": ["Pine", "Birch"],
  "districts": [
    { "name": "Old Town", "seats": 1, "stations": [{ "Pine": 90, "Birch": 10 }] },
    { "name": "Old\u00a0Town", "seats": 1, "stations": [{ "Pine": 90, "Birch": 10 }] }
  ]
}
