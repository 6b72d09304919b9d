import ./election { Seats, Votes }
import ./election_rules { Thresholds }
import ./fraction { Fraction, Positive }
import ./samples { Small, estonia }

fn votes_at(boundary: Boundary, rules: Rules, scale: Scale) -> List<List<Votes>> {
  build(rules, scale)
    .filter(near_tie => near_tie.boundary == boundary)
    .flat_map(near_tie => near_tie.elections.map(totals => totals.districts[0].votes))
}

test "a threshold is met exactly, and missed and passed by a vote" {
  boundary = each(Boundary.district_threshold(31), Boundary.compensation_threshold(31))
  votes = votes_at(boundary, estonia(), Scale { seats: 31, votes: 1010 })
  expect votes.size == 60 and votes[..3] == [[49, 951], [50, 950], [51, 949]]
}

test "a quota and its remainder are met exactly, with each formula" {
  var rules = estonia()
  scale = Scale { seats: 7, votes: 2030 }
  expect votes_at(:quota(7, 1), rules, scale) == [[506, 1486, 36], [507, 1485, 36], [508, 1484, 36]]

  rules.quota = :hagenbach_bischoff  // 2016 / 8 * 1.75 is 441.
  expect votes_at(:quota(7, 1), rules, scale)
    == [[440, 1419, 157], [441, 1418, 157], [442, 1417, 157]]

  rules.quota = :droop  // 2015 votes make a quota of 252, too.
  expect votes_at(:quota(7, 1), rules, scale)
    == [[440, 1419, 156], [441, 1418, 156], [442, 1417, 156]]
}

test "a district's last seat is tied among more parties than it has seats" {
  expect votes_at(:last_district_seat(4), estonia(), Scale { seats: 4, votes: 503 })
    == [[99, 101, 100, 100, 100], [100, 100, 100, 100, 100], [101, 99, 100, 100, 100]]
}

test "divisors with a power are approached from both sides" {
  // 2^0.9 is 1.866065…, which lies between 599/321 and 627/336.
  expect votes_at(:divisors(1, 0), estonia(), Scale { seats: 2, votes: 1000 })
    == [[599, 321], [600, 320], [626, 337], [627, 336]]
}

test "a boundary that a threshold hides is left out" {
  var rules = estonia()
  rules.thresholds.compensation = Fraction { top: 2, bottom: 5 }
  expect votes_at(:divisors(1, 0), rules, Scale { seats: 2, votes: 1000 }).is_empty()
}

test "with no threshold in the way, every quota and every pair of divisors gets a near tie" (
  small: Small,
) {
  var rules = small.rules()
  rules.thresholds = Thresholds { district: Fraction.whole(0), compensation: Fraction.whole(0) }
  built = build(rules, Scale { seats: 4, votes: 100_000 }).map(near_tie => near_tie.boundary)
  for boundary in Boundary.up_to(4) {
    if boundary is :quota(_, _) | :divisors(_, _) { expect built.has(boundary) }
  }
}

type FewSeats = Seats where 1 <= it <= 4

test "each near tie is a vote apart, and keeps to the scale" (
  small: Small,
  seats: FewSeats,
  votes: Positive,
) {
  for near_tie in build(small.rules(), Scale { seats, votes }) {
    expect 2 <= near_tie.elections.size <= 3
    start = near_tie.elections[0].districts[0].votes
    for moved, totals in near_tie.elections {
      expect totals.council_seats <= seats and totals.all_votes() <= votes
      expect totals.districts[0].votes == [start[0] + moved, start[1] - moved] + start[2..]
    }
  }
}
