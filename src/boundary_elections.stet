// Builds the elections that put P1 just short of a boundary, on it and just past it.
part proofs/boundary_elections

import ./boundary { Boundary, moves_one_vote }
import ./election { Seats, Votes }
import ./election_rules { Rules }
import ./fraction { Positive }
import ./invention { party_names }
import ./method { exact_quotient, quota_for, quotient }
import ./splits { Split, around }
import ./totals { DistrictTotals, Totals }

// A boundary is left out if it takes more small parties than this to keep P2 out of the way.
const most_sharers = 1000

// Returns the elections around the boundary, each of which moves one more vote from P2 to P1.
// `total` is all of the votes in each, as `close_totals` chooses it.
pub fn elections_around(boundary: Boundary, rules: Rules, total: Positive) -> List<Totals> {
  claim if result.size >= 2 { boundary.is_crossed_by(result, rules) }

  splits = around(votes_to_split(boundary, total), split => boundary.side(rules, split))

  // A proof can't tell that a closure's call returned, so this repeats one of the search's calls.
  if splits.size >= 2 { _ = boundary.side(rules, splits[1]) }

  prove splits[0].votes == 0 or not boundary.is_met_by(splits[0], rules)
  prove if splits.size >= 2 { boundary.is_met_by(splits[1], rules) }
  others: List<Votes> = match boundary {
    :quota(seats, held) => wasted_votes(rules, seats, held, splits[splits.size - 1])
    :last_district_seat(seats) => List.filled(seats - 1, level_votes(seats, total))
    :compensation_threshold(seats) => small_rivals(rules, seats, splits[0])
    :district_threshold(_) | :divisors(_, _) => []
  }

  fewest = splits[0].votes
  elections = splits.map(split => election_at(boundary, split, fewest, others))
  prove every at, split in splits {
    is_election_at(boundary, split, fewest, others, elections[at])
  }

  prove every at in 1..elections.size { moves_one_vote(elections[at - 1], elections[at]) }
  prove if splits.size >= 2 {
    not boundary.is_reached_in(elections[0], rules) and boundary.is_reached_in(elections[1], rules)
  } by {
    reached_if_met(boundary, rules, splits[0], fewest, others, elections[0])
    reached_if_met(boundary, rules, splits[1], fewest, others, elections[1])
  }

  elections
}

// For a district's last seat, only P1's and P2's votes are split, since the other parties have to
// stay level. Anywhere else, the split is between P1 and all of the rest.
fn votes_to_split(boundary: Boundary, total: Positive) -> Positive {
  if boundary is :last_district_seat(seats) { 2 * level_votes(seats, total) } else { total }
}

// Returns each party's votes, when there's one party more than seats and all are level.
fn level_votes(seats: Seats, total: Positive) -> Votes { total / (seats + 1) }

// P1 has the `fewest` votes in the near tie's first election. `others` has the votes of the parties
// after P1 and P2.
fn election_at(boundary: Boundary, split: Split, fewest: Votes, others: [Votes]) -> Totals {
  claim is_election_at(boundary, split, fewest, others, result)

  votes = split.pair() + copy others
  match boundary {
    :last_district_seat(seats) => one_district(seats, seats, votes)
    :quota(seats, _) => one_district(seats, seats, shared_out(split, others))
    :compensation_threshold(seats) => one_district(seats, 0, shared_out(split, others))

    // P1 has a district to itself, so the threshold alone decides that seat.
    :district_threshold(seats) => {
      var totals = one_district(seats, 0, [split.votes - fewest, votes[1]])
      totals.districts.push(DistrictTotals { name: "D2", seats: 1, votes: [fewest, 0] })
      totals
    }

    // Each party's earlier divisors beat the two that are level, so those contest the last seat.
    :divisors(first, second) => one_district(first + second + 1, 0, votes)
  }
}

// Returns each party's votes, where those of the parties after P2 come out of its side of the
// split.
fn shared_out(split: Split, others: [Votes]) -> List<Votes> {
  [split.votes, split.total - split.votes - others.sum()] + copy others
}

// If P2 had all of the other votes, it could fill the district before P1's remainder counted. So it
// keeps the quotas for the other seats, and shares what's over with enough parties that none of
// them reaches the remainder. Returns those parties' votes.
fn wasted_votes(rules: Rules, seats: Seats, held: Seats, split: Split) -> List<Votes> {
  quota = quota_for(rules.quota, split.total, seats)
  kept = Int(i128(seats - held - 1) * quota.top / quota.bottom)
  spare = max(split.total - split.votes - kept, 0)
  remainder = Int(i128(quota.top) * rules.remainder.top / quota.bottom / rules.remainder.bottom)

  // P2 has to stay short of the remainder with the two votes that it gives to P1.
  sharers = max(spare.ceil_div(max(remainder - 3, 1)), 2)
  if sharers > most_sharers { return [] }

  // The shares differ by at most a vote, and the largest is left for P2.
  List<Votes>.filled_by(sharers - 1, at => Int((i128(spare) + at) / sharers))
}

// In a small council, a P2 with all of the other votes wins every seat, whether or not P1 reaches
// the threshold. Then those votes are shared out so that nobody has more than P1 does when it's
// just short. Returns the votes of the parties after P2.
fn small_rivals(rules: Rules, seats: Seats, short: Split) -> List<Votes> {
  if short.votes < 2 { return [] }  // P2 would have no votes to give to P1.

  rest = short.total - short.votes
  first_bid = quotient(short.votes + 1, 0, rules.divisors)
  if first_bid.compare(quotient(rest - 1, seats - 1, rules.divisors)) > 0 { return [] }

  spare = rest - short.votes
  count = spare.ceil_div(short.votes)
  if count > most_sharers { return [] }
  List<Votes>.filled_by(count, at => min(short.votes, spare - at * short.votes))
}

fn one_district(council_seats: Seats, seats: Seats, votes: [Votes]) -> Totals {
  Totals {
    council_seats,
    parties: party_names(votes.size),
    districts: [DistrictTotals { name: "D1", seats, votes }],
  }
}
