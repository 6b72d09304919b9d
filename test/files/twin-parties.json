{
  "council_seats": 3,
  "parties": ["Pine", "Birch", "Pine\u200b"],
  "districts": [
    {
      "name": "Parish",
      "seats": 3,
      "stations": [{ "Pine": 100, "Birch": 250, "Pine\u200b": 200 }]
    }
  ]
}
