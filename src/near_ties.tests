import ./audit { Audit }
import ./election { Seats, Votes }
import ./election_rules { QuotaFormula, Thresholds }
import ./fraction { Fraction, Positive }
import ./model
import ./samples { SmallElection, estonia }

fn overall_votes(totals: Totals) -> List<Votes> {
  List.filled_by(totals.parties.size, party => totals.votes_for(party))
}

fn votes_at(boundary: Boundary, rules: Rules, scale: Scale) -> List<List<Votes>> {
  build(rules, scale)
    .filter(near_tie => near_tie.boundary == boundary)
    .flat_map(near_tie => near_tie.elections.map(totals => overall_votes(totals)))
}

test "a threshold is met exactly, and missed and passed by a vote" {
  boundary = each(Boundary.district_threshold(31), Boundary.compensation_threshold(31))
  votes = votes_at(boundary, estonia(), Scale { seats: 31, votes: 1010 })
  expect votes.size == 60 and votes[..3] == [[49, 951], [50, 950], [51, 949]]
}

test "in a small council, near ties find that floats drop a party with exactly 7%" {
  var rules = estonia()
  seven_percent = Fraction { top: 7, bottom: 100 }
  rules.thresholds = Thresholds { district: seven_percent, compensation: seven_percent }
  boundary = each(Boundary.district_threshold(9), Boundary.compensation_threshold(9))
  built = build(rules, Scale { seats: 9, votes: 100 }).filter(each => each.boundary == boundary)
  expect built.size == 1

  on_threshold = built[0].elections[1]
  expect on_threshold.votes_for(0) == 7 and Audit.of(rules, on_threshold).verdict() == :other_seats
}

test "a quota and its remainder are met exactly, with each formula" {
  var rules = estonia()
  scale = Scale { seats: 7, votes: 2030 }
  expect votes_at(:quota(7, 1), rules, scale)[..3]
    == [[506, 1486, 36], [507, 1485, 36], [508, 1484, 36]]

  rules.quota = :hagenbach_bischoff  // 2016 / 8 * 1.75 is 441.
  expect votes_at(:quota(7, 1), rules, scale)[..3]
    == [[440, 1419, 157], [441, 1418, 157], [442, 1417, 157]]

  rules.quota = :droop  // 2015 votes make a quota of 252, too.
  expect votes_at(:quota(7, 1), rules, scale)[..3]
    == [[440, 1419, 156], [441, 1418, 156], [442, 1417, 156]]
}

test "a quota is tried with a remainder of 2%" {
  var rules = estonia()
  rules.quota = :droop
  rules.remainder = Fraction { top: 1, bottom: 50 }
  rules.thresholds.district = Fraction.whole(0)

  // 9999 votes make a quota of 2000.
  votes = votes_at(:quota(4, 1), rules, Scale { seats: 4, votes: 10_000 })
  expect votes[..3].map(each => each[0]) == [2039, 2040, 2041]

  // The 40 quotas that are multiples of 50 are met exactly. The smallest size has room for none.
  expect votes.size == 40 * 3 + 2
}

test "a district's last seat is tied among more parties than it has seats" {
  expect votes_at(:last_district_seat(4), estonia(), Scale { seats: 4, votes: 503 })
    == [[99, 101, 100, 100, 100], [100, 100, 100, 100, 100], [101, 99, 100, 100, 100]]
}

test "divisors with a power are approached from both sides" {
  // 2^0.9 is 1.866065…, which lies between 599/321 and 627/336.
  expect votes_at(:divisors(1, 0), estonia(), Scale { seats: 2, votes: 1000 })
    == [[599, 321], [600, 320], [626, 337], [627, 336]]
}

test "a boundary that a threshold hides is left out" {
  var rules = estonia()
  rules.thresholds.compensation = Fraction { top: 2, bottom: 5 }
  expect votes_at(:divisors(1, 0), rules, Scale { seats: 2, votes: 1000 }).is_empty()
}

test "an election that's refused by another rule isn't one side of a near tie" {
  // Only with 60% of the votes does a party qualify, and then it has no rival for a seat.
  var rules = estonia()
  rules.thresholds.compensation = Fraction { top: 3, bottom: 5 }
  rules.divisors.first = [Fraction.whole(2), Fraction.whole(3)]
  rules.divisors.power = Fraction.whole(1)
  boundary = each(Boundary.divisors(1, 0), Boundary.divisors(0, 1))
  expect votes_at(boundary, rules, Scale { seats: 2, votes: 100 }).is_empty()
}

test "a quota is left out if the election just short of it is refused" {
  // With votes of 3, 3 and 1, nobody has the quota of 4, or half of the votes.
  var rules = estonia()
  rules.quota = :droop
  rules.remainder = Fraction.whole(1)
  rules.thresholds.compensation = Fraction { top: 1, bottom: 2 }
  expect close_totals(:quota(1, 0), rules, 8) == [7, 5, 3, 1]

  kept = votes_at(:quota(1, 0), rules, Scale { seats: 1, votes: 8 })
  expect kept.map(votes => votes.sum()) == [5, 5, 5, 3, 3, 3, 1, 1]
}

test "a compensation threshold above a half is tried, though nobody qualifies just short of it" {
  var rules = estonia()
  rules.thresholds.compensation = Fraction { top: 11, bottom: 20 }
  expect votes_at(:compensation_threshold(3), rules, Scale { seats: 3, votes: 100 })[..3]
    == [[54, 46], [55, 45], [56, 44]]
}

type Hundredths = Int where 1 <= it <= 100

test "with no threshold in the way, every quota and every pair of divisors gets a near tie" (
  small: SmallElection,
  remainder: Hundredths,
) {
  var rules = small.rules()
  rules.remainder = Fraction.reduced(remainder, 100)
  rules.thresholds = Thresholds { district: Fraction.whole(0), compensation: Fraction.whole(0) }
  votes = each(10_000, 100_000)
  built = build(rules, Scale { seats: 4, votes }).map(near_tie => near_tie.boundary)
  for boundary in Boundary.up_to(4) {
    if boundary is :quota(_, _) | :divisors(_, _) { expect built.has(boundary) }
  }
}

type FewSeats = Seats where 1 <= it <= 4

type Thousandths = Int where 2 <= it < 500

test "in a council of any size, the vote that takes P1 to a threshold wins it a seat in that round" (
  small: SmallElection,
  district: Thousandths,
  compensation: Thousandths,
  seats: FewSeats,
) {
  var rules = small.rules()
  rules.thresholds = Thresholds {
    district: Fraction.reduced(district, 1000),
    compensation: Fraction.reduced(compensation, 1000),
  }

  boundary = each(Boundary.district_threshold(seats), Boundary.compensation_threshold(seats))
  built = build(rules, Scale { seats, votes: 100_000 }).filter(each => each.boundary == boundary)
  expect built.size == 20
  for near_tie in built {
    won = near_tie.elections.map(totals => {
      rounds = allocation.hold_rounds(rules, totals)
      if boundary is :district_threshold(_) {
        rounds.district_seats_won(0)
      } else {
        rounds.compensation.seats_won(0)
      }
    })

    expect won[0] == 0 and won[1] > 0
  }
}

test "each near tie is a vote apart, and keeps to the scale" (
  small: SmallElection,
  seats: FewSeats,
  votes: Positive,
) {
  for near_tie in build(small.rules(), Scale { seats, votes }) {
    expect 2 <= near_tie.elections.size <= 3
    start = overall_votes(near_tie.elections[0])
    for moved, totals in near_tie.elections {
      expect totals.council_seats <= seats and totals.all_votes() <= votes
      expect overall_votes(totals) == [start[0] + moved, start[1] - moved] + start[2..]
    }
  }
}

test "a boundary's total is all of the votes in each of its elections" {
  boundary = each(Boundary.up_to(3))
  for total in close_totals(boundary, estonia(), each(4, 503)) {
    expect elections_around(boundary, estonia(), total).all(totals => totals.all_votes() == total)
  }
}

// Works out from the votes alone whether P1 has got as far as the boundary.
fn has_reached(boundary: Boundary, rules: Rules, totals: Totals) -> Bool {
  votes = totals.districts[0].votes
  match boundary {
    :district_threshold(_) => model.takes_part(totals, 0, rules.thresholds.district)
    :compensation_threshold(_) => model.takes_part(totals, 0, rules.thresholds.compensation)
    :quota(_, held) => model.district_bid(rules, totals.districts[0], 0, held) is not none
    :last_district_seat(_) => votes[1..].any(rival => votes[0] >= rival)
    :divisors(first, second) => not model.compensation_bid(rules, totals, 1, second)
      .exceeds(model.compensation_bid(rules, totals, 0, first))
  }
}

// Returns the model's winners in the district and in compensation, or none if it can't fill the
// council.
fn model_winners(rules: Rules, totals: Totals) -> (List<Party>, List<Party>)? {
  // Only the last district has any seats.
  district = model.district(rules, totals, totals.districts.size - 1)
  in_district = district.won.map(((_, party)) => party).sorted()

  // A district with a tie has all of the council's seats, so it leaves none over.
  if district.tied_seats > 0 { return (in_district, []) }

  held = List.filled_by(totals.parties.size, party => Int(in_district.count(each => each == party)))
  compensation = model.compensation(rules, totals, held)
  if in_district.size + compensation.won.size + compensation.tied_seats < totals.council_seats {
    return none
  }

  (in_district, compensation.won.map(((_, party)) => party).sorted())
}

fn expect_real_near_ties(rules: Rules, scale: Scale) {
  for near_tie in build(rules, scale) {
    (boundary, elections) = (near_tie.boundary, near_tie.elections)
    expect not has_reached(boundary, rules, elections[0])
    expect elections[1..].all(totals => has_reached(boundary, rules, totals))

    short = model_winners(rules, elections[0])
    past = model_winners(rules, elections[elections.size - 1])
    expect short != past and past is not none
    expect short is not none or boundary is :compensation_threshold(_)
  }
}

type Tenths = Int where 0 <= it <= 10
type FewVotes = Int where 1 <= it <= 300  // The model's powers overflow with many more.

test "the model finds each near tie's totals on both sides of its boundary, with different winners" (
  small: SmallElection,
  district: Tenths,
  compensation: Tenths,
  seats: FewSeats,
  votes: FewVotes,
) {
  var rules = small.rules()
  rules.thresholds = Thresholds {
    district: Fraction.reduced(district, 10),
    compensation: Fraction.reduced(compensation, 10),
  }

  expect_real_near_ties(rules, Scale { seats, votes })
}

test "the same holds of the example rules, at each compensation threshold" {
  var rules = estonia()
  rules.thresholds.compensation = Fraction.reduced(each(0..=20), 20)
  rules.quota = each(QuotaFormula.all)
  expect_real_near_ties(rules, Scale { seats: 6, votes: each(7, 60, 299) })
}

test "the same holds at every size, in the largest district that's tried at fifty" {
  var rules = estonia()
  rules.divisors.power = Fraction.whole(1)  // The model can then take any number of votes.
  rules.quota = each(QuotaFormula.all)
  expect_real_near_ties(rules, Scale { seats: 15, votes: each(50, 100_000) })
}

// Searches every total up to `size` for those at which whole votes come closest to a quota.
fn searched_totals(rules: Rules, seats: Int, held: Int, size: Int) -> List<Int> {
  remainder = rules.remainder
  if rules.quota == :droop {
    // This is the last total before the quota grows, for a quota whose remainder is whole votes.
    for total in reverse 1..size {
      if (total + 1) % ((seats + 1) * remainder.bottom) == 0 { return [total] }
    }

    return [size]
  }

  // P1 needs top / bottom of the votes. The nearest share on each side is (votes, total).
  top = held * remainder.bottom + remainder.top
  bottom = remainder.bottom * (if rules.quota == :hare { seats } else { seats + 1 })
  var below = (0, 1), above = (1, 1)
  for total in 1..=size {
    (fewer, more) = (total * top / bottom, (total * top).ceil_div(bottom))
    if fewer * below.1 >= below.0 * total { below = (fewer, total) }
    if more * above.1 <= above.0 * total { above = (more, total) }
  }

  [below.1, above.1]
}

fn expect_quota_totals(rules: Rules, seats: Int, held: Int, votes: Positive) {
  var expected = Set<Int>()
  for percent in (if seats <= 15 { 2 } else { 100 })..=100 by 2 {
    size = votes * percent / 100
    if size > 0 { expected.extend(searched_totals(rules, seats, held, size)) }
  }

  tried = close_totals(:quota(seats, held), rules, votes)
  expect tried.map(total => Int(total)).sorted() == expected.keys().sorted()
}

type SomeSeats = Seats where 1 <= it <= 20
type SomeVotes = Int where 1 <= it <= 3000

test "a quota is tried once at each closest total, for fifty sizes if its district is small" (
  small: SmallElection,
  remainder: Hundredths,
  seats: SomeSeats,
  held: Seats,
  votes: SomeVotes,
) {
  var rules = small.rules()
  rules.remainder = Fraction.reduced(remainder, 100)
  expect_quota_totals(rules, seats, held % seats, votes)
}

test "a district of 15 seats is small, and one of 16 isn't" {
  var rules = estonia()
  rules.quota = each(QuotaFormula.all)
  expect_quota_totals(rules, each(15, 16), 3, each(1, 49, 9999))
}
