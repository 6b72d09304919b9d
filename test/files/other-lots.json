{
  "districts": { "Harbour": { "tied": ["Pine", "Birch"], "winners": ["Pine"] } },
  "compensation": { "tied": ["Oak", "Birch"], "winners": ["Birch"] }
}
