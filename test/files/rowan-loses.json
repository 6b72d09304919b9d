{
  "districts": {
    "Harbour": { "tied": ["Pine", "Birch", "Oak", "Rowan"], "winners": ["Oak", "Pine", "Birch"] }
  }
}
