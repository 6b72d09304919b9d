{
  "council_seats": 15,
  "parties": ["Pine", "Birch", "Oak", "Rowan"],
  "districts": [
    {
      "name": "Parish",
      "seats": 9,
      "stations": [{ "Pine": 560, "Birch": 341, "Oak": 50, "Rowan": 49 }]
    }
  ]
}
