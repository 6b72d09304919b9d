{
  "council_seats": 5,
  "parties": ["Pine", "Birch", "Oak", "Elm"],
  "districts": [
    {
      "name": "Parish",
      "seats": 3,
      "stations": [{ "Pine": 320, "Birch": 320, "Oak": 320, "Elm": 40 }]
    }
  ]
}
