// The places where the rules turn on a single vote, and which side of each the party P1 is on.
// It crosses one as votes move to it from the party P2, in an election's first district.
part proofs/boundary

import ./allocation { takes_part }
import ./election { Seats }
import ./election_rules { Rules }
import ./figure { Figure }
import ./fraction { Fraction, Share }
import ./invention { CouncilSize }
import ./method { Method, exact_quota, exact_quotas_left, exact_quotient, quota_for, quotient }
import ./ratio { Ratio }
import ./splits { Split }
import ./totals { Totals }

pub type Boundary =
  | district_threshold(seats: Seats)
  | compensation_threshold(seats: Seats)
  | quota(seats: CouncilSize, held: Seats)  // P1 has just enough left for one more district seat.
  | last_district_seat(seats: Seats)  // There's one party more than seats, and all are level.
  | divisors(first_held: Seats, second_held: Seats)  // P1 and P2 are level for the last seat.

// Returns every boundary in councils of up to this many seats.
pub fn Boundary.up_to(most_seats: Seats) -> List<Boundary> {
  var all: List<Boundary> = [:district_threshold(most_seats), :compensation_threshold(most_seats)]
  for seats in 1..=most_seats {
    for held in 0..seats { all.push(:quota(seats, held)) }
    all.push(:last_district_seat(seats))
    for held in 0..seats { all.push(:divisors(held, seats - 1 - held)) }
  }

  all
}

pub fn Boundary.description(self) -> Text {
  match self {
    :district_threshold(_) => "P1 at the district threshold"
    :compensation_threshold(_) => "P1 at the compensation threshold"
    :quota(seats, held) => "P1 at the quota for its seat {held + 1}, in a district of {seats}"
    :last_district_seat(seats) => "{seats + 1} parties close to level, in a district of {seats}"
    :divisors(first, second) => "P1's divisor {first + 1} against P2's divisor {second + 1}"
  }
}

// Whether P1 is on the boundary or past it, by the same rules that the allocation is proved to
// follow.
pub spec fn Boundary.is_reached_in(self, totals: Totals, rules: Rules) -> Bool {
  district = totals.districts.first() else return false
  (own, rival) = (district.votes.get(0) else 0, district.votes.get(1) else 0)
  match self {
    :district_threshold(_) => takes_part(0, rules.thresholds.district, totals)
    :compensation_threshold(_) => takes_part(0, rules.thresholds.compensation, totals)
    :quota(_, held) => {
      quota = exact_quota(rules.quota, district.votes.sum(), district.seats)
      has_remainder(own, held, quota, rules)
    }
    :last_district_seat(_) => own >= rival
    :divisors(first, second) => not exact_quotient(rival, second, rules.divisors)
      .exceeds(exact_quotient(own, first, rules.divisors))
  }
}

spec fn has_remainder(votes: Int, held: Int, quota: Ratio, rules: Rules) -> Bool {
  not Ratio.of(rules.remainder).exceeds(exact_quotas_left(votes, held, quota))
}

// Whether two elections differ only in that one vote has moved from P2 to P1.
pub spec fn moves_one_vote(earlier: Totals, later: Totals) -> Bool {
  earlier.council_seats == later.council_seats
    and earlier.districts is [from, ..]
    and later.districts is [to, ..]
    and earlier.districts[1..] == later.districts[1..]
    and from.seats == to.seats
    and from.quota is none
    and to.quota is none
    and from.votes.size == to.votes.size >= 2
    and to.votes[0] == from.votes[0] + 1
    and to.votes[1] == from.votes[1] - 1
    and to.votes[2..] == from.votes[2..]
}

// Whether the elections are a vote apart, and the first vote that moves takes P1 to the boundary.
pub spec fn Boundary.is_crossed_by(self, elections: [Totals], rules: Rules) -> Bool {
  opaque

  elections.size >= 2
    and (every at in 1..elections.size { moves_one_vote(elections[at - 1], elections[at]) })
    and not @is_reached_in(elections[0], rules)
    and @is_reached_in(elections[1], rules)
}

// Whether P1's side of the split is on the boundary or past it.
pub spec fn Boundary.is_met_by(self, split: Split, rules: Rules) -> Bool {
  share = Ratio { top: split.votes, bottom: split.total }
  rest = split.total - split.votes
  match self {
    :district_threshold(_) => not Ratio.of(rules.thresholds.district).exceeds(share)
    :compensation_threshold(_) => not Ratio.of(rules.thresholds.compensation).exceeds(share)
    :quota(seats, held) =>
      has_remainder(split.votes, held, exact_quota(rules.quota, split.total, seats), rules)
    :last_district_seat(_) => split.votes >= rest
    :divisors(first, second) => not exact_quotient(rest, second, rules.divisors)
      .exceeds(exact_quotient(split.votes, first, rules.divisors))
  }
}

// Says whether P1 is short of the boundary, on it or past it, as splits.stet describes.
pub fn Boundary.side(self, rules: Rules, split: Split) -> Int {
  claim (result >= 0) == @is_met_by(split, rules)

  rest = split.total - split.votes
  match self {
    :district_threshold(_) => compare_share(split, rules.thresholds.district)
    :compensation_threshold(_) => compare_share(split, rules.thresholds.compensation)
    :quota(seats, held) => {
      quota = quota_for(rules.quota, split.total, seats)
      proof same_remainder(
        split.votes,
        held,
        Ratio.of(quota),
        exact_quota(rules.quota, split.total, seats),
        rules,
      )
      method = Method.quotas(quota, rules.remainder)
      left = method.figure(split.votes, held) else return -1
      left.compare(Figure.of(rules.remainder))
    }
    :last_district_seat(_) => split.votes - rest
    :divisors(first, second) => {
      quotient(split.votes, first, rules.divisors).compare(quotient(rest, second, rules.divisors))
    }
  }
}

fn compare_share(split: Split, threshold: Share) -> Int {
  Figure.of(Fraction { top: split.votes, bottom: split.total }).compare(Figure.of(threshold))
}
