{
  "districts": {
    "Harbour": { "tied": ["Rowan", "Pine", "Oak", "Birch"], "winners": ["Rowan", "Birch", "Oak"] }
  }
}
