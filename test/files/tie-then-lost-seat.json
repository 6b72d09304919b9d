{
  "council_seats": 10,
  "parties": ["Pine", "Birch", "Oak", "Rowan"],
  "districts": [
    {
      "name": "Harbour",
      "seats": 3,
      "stations": [{ "Pine": 750, "Birch": 750, "Oak": 750, "Rowan": 750 }]
    },
    { "name": "Parish", "seats": 7, "stations": [{ "Pine": 506, "Birch": 1000, "Oak": 518 }] }
  ]
}
