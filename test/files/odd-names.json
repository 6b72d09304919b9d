{
  "council_seats": 10,
  "parties": ["Valimis\u00adliit", "Eesti\u00a0200", "Põld", "Pold"],
  "districts": [
    {
      "name": "Parish",
      "seats": 10,
      "stations": [{ "Valimis\u00adliit": 410, "Eesti\u00a0200": 305, "Põld": 190, "Pold": 95 }]
    }
  ]
}
