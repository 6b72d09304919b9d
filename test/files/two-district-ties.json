{
  "council_seats": 9,
  "parties": ["Pine", "Birch", "Oak", "Rowan"],
  "districts": [
    {
      "name": "Harbour",
      "seats": 3,
      "stations": [{ "Pine": 750, "Birch": 750, "Oak": 750, "Rowan": 750 }]
    },
    { "name": "Hill", "seats": 3, "stations": [{ "Pine": 450, "Birch": 450 }] }
  ]
}
