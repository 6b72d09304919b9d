{
  "order": ["Birch", "Oak", "Pine"],
  "districts": {
    "Harbour": { "tied": ["Pine", "Birch"], "winners": ["Birch"] }
  }
}
