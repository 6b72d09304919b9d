{
  "council_seats": 1,
  "parties": ["B", "A"],
  "districts": [{ "name": "Village", "seats": 1, "stations": [{ "A": 5, "B": 5 }] }]
}
