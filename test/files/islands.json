{
  "council_seats": 12,
  "parties": ["Pine", "Birch", "Oak"],
  "districts": [
    {
      "name": "Parish",
      "seats": 7,
      "quota": "2024/7",
      "stations": [{ "Pine": 506, "Birch": 1000, "Oak": 518 }]
    },
    { "name": "Islet", "seats": 2, "quota": 1, "stations": [{ "Pine": 1, "Oak": 1 }] },
    { "name": "Reef", "seats": 3, "stations": [{ "Birch": 2 }] }
  ]
}
