{ "order": ["Oak", "Birch", "Pine"] }
