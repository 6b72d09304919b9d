// The places where the rules turn on a single vote, and an election that puts two parties at each.
// Each election has one district, in which votes move between the parties P1 and P2.
import ./election { Seats, Votes }
import ./election_rules { Rules }
import ./figure { Figure }
import ./fraction { Fraction, Positive, Share }
import ./invention { party_names }
import ./method { Method, quota_for, quotient }
import ./splits { Split, around, closest }
import ./totals { DistrictTotals, Totals }

pub type Boundary =
  | district_threshold(seats: Seats)
  | compensation_threshold(seats: Seats)
  | quota(seats: Seats, held: Seats)  // P1 has just enough left for one more district seat.
  | last_district_seat(seats: Seats)  // There's one party more than seats, and all are level.
  | divisors(first_held: Seats, second_held: Seats)  // P1 and P2 are level for the last seat.

// Whether a float errs depends on the total. Other boundaries come in many sizes, but a threshold
// has only one, so it's tried with this many totals.
const totals_per_threshold = 20

// This many parties can waste a district's spare votes for any remainder down to 2%.
const most_sharers = 100

// Returns every boundary in councils of up to this many seats.
pub fn Boundary.up_to(most_seats: Seats) -> List<Boundary> {
  var all: List<Boundary> = [:district_threshold(most_seats), :compensation_threshold(most_seats)]
  for seats in 1..=most_seats {
    for held in 0..seats { all.push(:quota(seats, held)) }
    all.push(:last_district_seat(seats))
    for held in 0..seats { all.push(:divisors(held, seats - 1 - held)) }
  }

  all
}

pub fn Boundary.description(self) -> Text {
  match self {
    :district_threshold(_) => "P1 at the district threshold"
    :compensation_threshold(_) => "P1 at the compensation threshold"
    :quota(seats, held) => "P1 at the quota for its seat {held + 1}, in a district of {seats}"
    :last_district_seat(seats) => "{seats + 1} parties close to level, in a district of {seats}"
    :divisors(first, second) => "P1's divisor {first + 1} against P2's divisor {second + 1}"
  }
}

// Says whether P1 is short of the boundary, on it or past it, as splits.stet describes.
fn Boundary.side(self, rules: Rules, split: Split) -> Int {
  rest = split.total - split.votes
  match self {
    :district_threshold(_) => compare_share(split, rules.thresholds.district)
    :compensation_threshold(_) => compare_share(split, rules.thresholds.compensation)
    :quota(seats, held) => {
      method = Method.quotas(quota_for(rules.quota, split.total, seats), rules.remainder)
      left = method.figure(split.votes, held) else return -1
      left.compare(Figure.of(rules.remainder))
    }
    :last_district_seat(_) => split.votes - rest
    :divisors(first, second) => {
      quotient(split.votes, first, rules.divisors).compare(quotient(rest, second, rules.divisors))
    }
  }
}

fn compare_share(split: Split, threshold: Share) -> Int {
  Figure.of(Fraction { top: split.votes, bottom: split.total }).compare(Figure.of(threshold))
}

// Returns the totals at which a split comes as close as any to the boundary.
// They're as large as they can be while the whole election has at most `limit` votes.
pub fn Boundary.close_totals(self, rules: Rules, limit: Positive) -> List<Positive> {
  match self {
    :district_threshold(_) | :compensation_threshold(_) => {
      @closest_multiples(rules, limit, totals_per_threshold)
    }

    // A Droop quota is rounded, so it doesn't depend on shares alone. A whole number of votes is on
    // the boundary if the quota is a multiple of the remainder's denominator.
    :quota(seats, _) if rules.quota == :droop => {
      quota = limit / (seats + 1) / rules.remainder.bottom * rules.remainder.bottom
      if quota == 0 { [limit] } else { [quota * (seats + 1) - 1] }
    }
    :last_district_seat(seats) => if limit > seats { [limit / (seats + 1) * 2] } else { [] }
    :quota(_, _) | :divisors(_, _) => @closest_multiples(rules, limit, 1)
  }
}

fn Boundary.closest_multiples(
  self,
  rules: Rules,
  limit: Positive,
  count: Positive,
) -> List<Positive> {
  var totals = List<Positive>()
  for split in closest(limit, each => @side(rules, each)) {
    most = limit / split.total
    for fewer in 0..min(count, most) { totals.push_unique(split.total * (most - fewer)) }
  }

  totals
}

// Returns the elections around the boundary, each of which moves one more vote from P2 to P1.
pub fn Boundary.elections(self, rules: Rules, total: Positive) -> List<Totals> {
  splits = around(total, split => @side(rules, split))
  match self {
    :district_threshold(seats) => splits.map(split => one_district(seats, seats, split.pair()))
    :compensation_threshold(seats) => splits.map(split => one_district(seats, 0, split.pair()))
    :quota(seats, held) => {
      wasted = wasted_votes(rules, seats, held, splits[splits.size - 1])
      splits.map(split => {
        rival = split.total - split.votes - wasted.sum()
        one_district(seats, seats, [split.votes, rival] + copy wasted)
      })
    }
    :last_district_seat(seats) => {
      others = List<Votes>.filled(seats - 1, total / 2)
      splits.map(split => one_district(seats, seats, split.pair() + copy others))
    }

    // Each party's earlier divisors beat the two that are level, so those contest the last seat.
    :divisors(first, second) =>
      splits.map(split => one_district(first + second + 1, 0, split.pair()))
  }
}

// If P2 had all of the other votes, it could fill the district before P1's remainder counted. So it
// keeps the quotas for the other seats, and shares what's over with enough parties that none of
// them reaches the remainder. Returns those parties' votes.
fn wasted_votes(rules: Rules, seats: Seats, held: Seats, split: Split) -> List<Votes> {
  quota = quota_for(rules.quota, split.total, seats)
  kept = Int(i128(seats - held - 1) * quota.top / quota.bottom)
  spare = max(split.total - split.votes - kept, 0)
  sharers = Int(min(i128(rules.remainder.bottom) * 2 / rules.remainder.top, most_sharers))
  List<Votes>.filled(sharers - 1, spare / sharers)
}

fn one_district(council_seats: Seats, seats: Seats, votes: [Votes]) -> Totals {
  Totals {
    council_seats,
    parties: party_names(votes.size),
    districts: [DistrictTotals { name: "D1", seats, votes }],
  }
}
