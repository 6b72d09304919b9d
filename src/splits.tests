type OneToSixty = Int where 1 <= it <= 60

fn against(split: Split, top: Int, bottom: Int) -> Int {
  Int((i128(split.votes) * bottom - i128(top) * split.total).sign())
}

fn votes_around(total: Positive, top: Int, bottom: Int) -> List<Whole> {
  around(total, split => against(split, top, bottom)).map(split => split.votes)
}

expect votes_around(100, 1, 20) == [4, 5, 6]
expect votes_around(101, 1, 20) == [5, 6]
expect votes_around(100, 0, 1) == [0, 1]
expect votes_around(100, 1, 1) == [99, 100]
expect votes_around(Int.max_value(), 1, 2) == [Int.max_value() / 2, Int.max_value() / 2 + 1]

test "no split within the limit is closer" (top: OneToSixty, rest: OneToSixty, limit: OneToSixty) {
  bottom = top + rest
  found = closest(limit, split => against(split, top, bottom))
  expect found.all(split => split.total <= limit)
  if found is [only] {
    expect against(only, top, bottom) == 0 and only.votes.gcd(only.total) == 1
    return
  }

  expect against(found[0], top, bottom) < 0 and against(found[1], top, bottom) > 0
  for total in 1..=limit {
    for votes in 0..=total {
      expect against(found[0], votes, total) >= 0 or against(found[1], votes, total) <= 0
    }
  }
}

test "a boundary that isn't a ratio is approached from both sides" {
  // The share is the square root of a half.
  found = closest(100, split => 2 * split.votes * split.votes - split.total * split.total)
  expect found == [Split { votes: 70, total: 99 }, Split { votes: 29, total: 41 }]
}

test "a lopsided boundary is found quickly at the largest limit" {
  most = Int.max_value()
  expect closest(most, split => against(split, 1, most)) == [Split { votes: 1, total: most }]
}
