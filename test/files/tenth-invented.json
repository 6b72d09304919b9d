{
  "council_seats": 4,
  "parties": [
    "P1",
    "P2",
    "P3",
    "P4",
    "P5",
    "P6",
    "P7"
  ],
  "districts": [
    {
      "name": "D1",
      "seats": 2,
      "stations": [
        {
          "P1": 2,
          "P2": 6,
          "P3": 7,
          "P4": 8,
          "P5": 6,
          "P6": 2,
          "P7": 25
        },
        {
          "P1": 8,
          "P2": 1,
          "P3": 12,
          "P4": 5,
          "P5": 7,
          "P6": 9,
          "P7": 30
        },
        {
          "P1": 11,
          "P2": 6,
          "P3": 5,
          "P4": 1,
          "P5": 13,
          "P6": 33,
          "P7": 39
        },
        {
          "P1": 7,
          "P2": 6,
          "P3": 9,
          "P4": 1,
          "P5": 9,
          "P6": 38,
          "P7": 35
        }
      ]
    }
  ]
}
