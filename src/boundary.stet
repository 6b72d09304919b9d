// The places where the rules turn on a single vote, and an election that puts two parties at each.
// In each election's first district, votes move between the parties P1 and P2.
part proofs/boundary

import ./allocation { takes_part }
import ./election { Seats, Votes }
import ./election_rules { Rules }
import ./figure { Figure }
import ./fraction { Fraction, Positive, Share }
import ./invention { CouncilSize, party_names }
import ./method { Method, exact_quota, exact_quotas_left, exact_quotient, quota_for, quotient }
import ./ratio { Ratio }
import ./splits { Split, around, closest }
import ./totals { DistrictTotals, Totals }

pub type Boundary =
  | district_threshold(seats: Seats)
  | compensation_threshold(seats: Seats)
  | quota(seats: CouncilSize, held: Seats)  // P1 has just enough left for one more district seat.
  | last_district_seat(seats: Seats)  // There's one party more than seats, and all are level.
  | divisors(first_held: Seats, second_held: Seats)  // P1 and P2 are level for the last seat.

// Whether a float errs depends on the total. So a threshold is tried with many totals, and a small
// district, which has few quotas, with many sizes of electorate for each.
const totals_per_threshold = 20
const sizes_per_quota = 50
const small_district_seats = 15

// A boundary is left out if it takes more small parties than this to keep P2 out of the way.
const most_sharers = 1000

// Returns every boundary in councils of up to this many seats.
pub fn Boundary.up_to(most_seats: Seats) -> List<Boundary> {
  var all: List<Boundary> = [:district_threshold(most_seats), :compensation_threshold(most_seats)]
  for seats in 1..=most_seats {
    for held in 0..seats { all.push(:quota(seats, held)) }
    all.push(:last_district_seat(seats))
    for held in 0..seats { all.push(:divisors(held, seats - 1 - held)) }
  }

  all
}

pub fn Boundary.description(self) -> Text {
  match self {
    :district_threshold(_) => "P1 at the district threshold"
    :compensation_threshold(_) => "P1 at the compensation threshold"
    :quota(seats, held) => "P1 at the quota for its seat {held + 1}, in a district of {seats}"
    :last_district_seat(seats) => "{seats + 1} parties close to level, in a district of {seats}"
    :divisors(first, second) => "P1's divisor {first + 1} against P2's divisor {second + 1}"
  }
}

// Whether P1 is on the boundary or past it, by the same rules that the allocation is proved to
// follow.
pub spec fn Boundary.is_reached_in(self, totals: Totals, rules: Rules) -> Bool {
  district = totals.districts.first() else return false
  (own, rival) = (district.votes.get(0) else 0, district.votes.get(1) else 0)
  match self {
    :district_threshold(_) => takes_part(0, rules.thresholds.district, totals)
    :compensation_threshold(_) => takes_part(0, rules.thresholds.compensation, totals)
    :quota(_, held) => {
      quota = exact_quota(rules.quota, district.votes.sum(), district.seats)
      has_remainder(own, held, quota, rules)
    }
    :last_district_seat(_) => own >= rival
    :divisors(first, second) => not exact_quotient(rival, second, rules.divisors)
      .exceeds(exact_quotient(own, first, rules.divisors))
  }
}

spec fn has_remainder(votes: Int, held: Int, quota: Ratio, rules: Rules) -> Bool {
  not Ratio.of(rules.remainder).exceeds(exact_quotas_left(votes, held, quota))
}

// Whether two elections differ only in that one vote has moved from P2 to P1.
pub spec fn moves_one_vote(earlier: Totals, later: Totals) -> Bool {
  earlier.council_seats == later.council_seats
    and earlier.districts is [from, ..]
    and later.districts is [to, ..]
    and earlier.districts[1..] == later.districts[1..]
    and from.seats == to.seats
    and from.quota is none
    and to.quota is none
    and from.votes.size == to.votes.size >= 2
    and to.votes[0] == from.votes[0] + 1
    and to.votes[1] == from.votes[1] - 1
    and to.votes[2..] == from.votes[2..]
}

// Whether the elections are a vote apart, and the first vote that moves takes P1 to the boundary.
pub spec fn Boundary.is_crossed_by(self, elections: [Totals], rules: Rules) -> Bool {
  opaque

  elections.size >= 2
    and (every at in 1..elections.size { moves_one_vote(elections[at - 1], elections[at]) })
    and not @is_reached_in(elections[0], rules)
    and @is_reached_in(elections[1], rules)
}

// Says whether P1 is short of the boundary, on it or past it, as splits.stet describes.
fn Boundary.side(self, rules: Rules, split: Split) -> Int {
  claim (result >= 0) == @is_met_by(split, rules)

  rest = split.total - split.votes
  match self {
    :district_threshold(_) => compare_share(split, rules.thresholds.district)
    :compensation_threshold(_) => compare_share(split, rules.thresholds.compensation)
    :quota(seats, held) => {
      quota = quota_for(rules.quota, split.total, seats)
      proof same_remainder(
        split.votes,
        held,
        Ratio.of(quota),
        exact_quota(rules.quota, split.total, seats),
        rules,
      )
      method = Method.quotas(quota, rules.remainder)
      left = method.figure(split.votes, held) else return -1
      left.compare(Figure.of(rules.remainder))
    }
    :last_district_seat(_) => split.votes - rest
    :divisors(first, second) => {
      quotient(split.votes, first, rules.divisors).compare(quotient(rest, second, rules.divisors))
    }
  }
}

fn compare_share(split: Split, threshold: Share) -> Int {
  Figure.of(Fraction { top: split.votes, bottom: split.total }).compare(Figure.of(threshold))
}

// Returns the totals at which a split comes as close as any to the boundary.
// They're the largest for each size of electorate that it's tried at, from `most_votes` down.
pub fn Boundary.close_totals(self, rules: Rules, most_votes: Positive) -> List<Positive> {
  is_small_quota = self is :quota(seats, _) and seats <= small_district_seats
  sizes = if is_small_quota { sizes_per_quota } else { 1 }
  var totals = List<Positive>()
  for step in reverse 1..=sizes {
    size = Int(i128(most_votes) * step / sizes)
    if size == 0 { continue }
    for total in @largest_close_totals(rules, size) { totals.push_unique(total) }
  }

  totals
}

// Returns the largest close totals with which the whole election has at most `limit` votes.
fn Boundary.largest_close_totals(self, rules: Rules, limit: Positive) -> List<Positive> {
  match self {
    :district_threshold(_) | :compensation_threshold(_) => {
      @closest_multiples(rules, limit, totals_per_threshold)
    }

    // A Droop quota is rounded, so it doesn't depend on shares alone. A whole number of votes is on
    // the boundary if the quota is a multiple of the remainder's denominator.
    :quota(seats, _) if rules.quota == :droop => {
      quota = limit / (seats + 1) / rules.remainder.bottom * rules.remainder.bottom
      if quota == 0 { [limit] } else { [quota * (seats + 1) - 1] }
    }
    :last_district_seat(seats) => if limit > seats { [limit / (seats + 1) * 2] } else { [] }
    :quota(_, _) | :divisors(_, _) => @closest_multiples(rules, limit, 1)
  }
}

fn Boundary.closest_multiples(
  self,
  rules: Rules,
  limit: Positive,
  count: Positive,
) -> List<Positive> {
  var totals = List<Positive>()
  for split in closest(limit, each => @side(rules, each)) {
    most = limit / split.total
    for fewer in 0..min(count, most) { totals.push_unique(split.total * (most - fewer)) }
  }

  totals
}

// Returns the elections around the boundary, each of which moves one more vote from P2 to P1.
pub fn Boundary.elections(self, rules: Rules, total: Positive) -> List<Totals> {
  claim if result.size >= 2 { @is_crossed_by(result, rules) }

  splits = around(total, split => @side(rules, split))

  // A proof can't tell that a closure's call returned, so this repeats one of the search's calls.
  if splits.size >= 2 { _ = @side(rules, splits[1]) }

  prove splits[0].votes == 0 or not @is_met_by(splits[0], rules)
  prove if splits.size >= 2 { @is_met_by(splits[1], rules) }
  others: List<Votes> = match self {
    :quota(seats, held) => wasted_votes(rules, seats, held, splits[splits.size - 1])
    :last_district_seat(seats) => List.filled(seats - 1, total / 2)
    :compensation_threshold(seats) => small_rivals(rules, seats, splits[0])
    :district_threshold(_) | :divisors(_, _) => []
  }

  fewest = splits[0].votes
  elections = splits.map(split => @election(split, fewest, others))
  prove every at, split in splits { @is_election_at(split, fewest, others, elections[at]) }
  prove every at in 1..elections.size { moves_one_vote(elections[at - 1], elections[at]) }
  prove if splits.size >= 2 {
    not @is_reached_in(elections[0], rules) and @is_reached_in(elections[1], rules)
  } by {
    reached_if_met(self, rules, splits[0], fewest, others, elections[0])
    reached_if_met(self, rules, splits[1], fewest, others, elections[1])
  }

  elections
}

// P1 has the `fewest` votes in the near tie's first election. `others` has the votes of the parties
// after P1 and P2.
fn Boundary.election(self, split: Split, fewest: Votes, others: [Votes]) -> Totals {
  claim @is_election_at(split, fewest, others, result)

  votes = split.pair() + copy others
  match self {
    :last_district_seat(seats) => one_district(seats, seats, votes)
    :quota(seats, _) => one_district(seats, seats, shared_out(split, others))
    :compensation_threshold(seats) => one_district(seats, 0, shared_out(split, others))

    // P1 has a district to itself, so the threshold alone decides that seat.
    :district_threshold(seats) => {
      var totals = one_district(seats, 0, [split.votes - fewest, votes[1]])
      totals.districts.push(DistrictTotals { name: "D2", seats: 1, votes: [fewest, 0] })
      totals
    }

    // Each party's earlier divisors beat the two that are level, so those contest the last seat.
    :divisors(first, second) => one_district(first + second + 1, 0, votes)
  }
}

// Returns each party's votes, where those of the parties after P2 come out of its side of the
// split.
fn shared_out(split: Split, others: [Votes]) -> List<Votes> {
  [split.votes, split.total - split.votes - others.sum()] + copy others
}

// If P2 had all of the other votes, it could fill the district before P1's remainder counted. So it
// keeps the quotas for the other seats, and shares what's over with enough parties that none of
// them reaches the remainder. Returns those parties' votes.
fn wasted_votes(rules: Rules, seats: Seats, held: Seats, split: Split) -> List<Votes> {
  quota = quota_for(rules.quota, split.total, seats)
  kept = Int(i128(seats - held - 1) * quota.top / quota.bottom)
  spare = max(split.total - split.votes - kept, 0)
  remainder = Int(i128(quota.top) * rules.remainder.top / quota.bottom / rules.remainder.bottom)

  // P2 has to stay short of the remainder with the two votes that it gives to P1.
  sharers = max(spare.ceil_div(max(remainder - 3, 1)), 2)
  if sharers > most_sharers { return [] }

  // The shares differ by at most a vote, and the largest is left for P2.
  List<Votes>.filled_by(sharers - 1, at => Int((i128(spare) + at) / sharers))
}

// In a small council, a P2 with all of the other votes wins every seat, whether or not P1 reaches
// the threshold. Then those votes are shared out so that nobody has more than P1 does when it's
// just short. Returns the votes of the parties after P2.
fn small_rivals(rules: Rules, seats: Seats, short: Split) -> List<Votes> {
  if short.votes < 2 { return [] }  // P2 would have no votes to give to P1.

  rest = short.total - short.votes
  first_bid = quotient(short.votes + 1, 0, rules.divisors)
  if first_bid.compare(quotient(rest - 1, seats - 1, rules.divisors)) > 0 { return [] }

  spare = rest - short.votes
  count = spare.ceil_div(short.votes)
  if count > most_sharers { return [] }
  List<Votes>.filled_by(count, at => min(short.votes, spare - at * short.votes))
}

fn one_district(council_seats: Seats, seats: Seats, votes: [Votes]) -> Totals {
  Totals {
    council_seats,
    parties: party_names(votes.size),
    districts: [DistrictTotals { name: "D1", seats, votes }],
  }
}
