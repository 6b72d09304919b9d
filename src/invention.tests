import json

test "an invented election is one that could be read from a file" (scale: Scale, seed: Int) {
  election = invent(scale, seed, 1)
  expect Election.parse(json.encode(election)) == election
  expect election.council_seats <= scale.seats
}

test "the seed and the number choose the election" {
  scale = Scale { seats: 31, votes: 100_000 }
  expect invent(scale, 1, 1) == invent(scale, 1, 1)
  expect invent(scale, 1, 1) != invent(scale, 2, 1) and invent(scale, 1, 1) != invent(scale, 1, 2)
}
