{
  "council_seats": 13,
  "parties": ["Pine", "Birch", "Oak", "Rowan"],
  "districts": [
    {
      "name": "Harbour",
      "seats": 6,
      "stations": [
        { "Pine": 610, "Birch": 395, "Oak": 180, "Rowan": 61 },
        { "Pine": 502, "Birch": 340, "Oak": 155, "Rowan": 40 }
      ]
    },
    {
      "name": "Old Town",
      "seats": 5,
      "stations": [
        { "Pine": 310, "Birch": 420, "Oak": 260, "Rowan": 52 },
        { "Pine": 275, "Birch": 388, "Oak": 231, "Rowan": 30 }
      ]
    }
  ]
}
