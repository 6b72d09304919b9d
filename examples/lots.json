{
  "districts": { "Harbour": { "tied": ["Pine", "Birch"], "winners": ["Birch"] } },
  "compensation": { "tied": ["Birch", "Oak"], "winners": ["Oak"] }
}
