// Chooses the totals of votes at which each boundary is tried. A total is always all of the votes
// in an election.
import ./boundary { Boundary }
import ./election { Seats }
import ./election_rules { Rules }
import ./fraction { Positive }
import ./invention { CouncilSize }
import ./splits { closest }

// Whether a float errs depends on the total. So a threshold is tried with many totals, and a small
// district, which has few quotas, with many sizes of electorate for each.
const totals_per_threshold = 20
const sizes_per_quota = 50
const small_district_seats = 15

// Returns totals of up to `most_votes` at which whole votes come closest to the boundary.
pub fn close_totals(boundary: Boundary, rules: Rules, most_votes: Positive) -> List<Positive> {
  match boundary {
    :district_threshold(_) | :compensation_threshold(_) =>
      closest_multiples(boundary, rules, most_votes, totals_per_threshold)
    :quota(seats, held) => quota_totals(seats, held, rules, most_votes)
    :last_district_seat(seats) => level_totals(seats + 1, most_votes)
    :divisors(_, _) => closest_multiples(boundary, rules, most_votes, 1)
  }
}

// Returns the largest close totals for each size of electorate, once each.
fn quota_totals(
  seats: CouncilSize,
  held: Seats,
  rules: Rules,
  most_votes: Positive,
) -> List<Positive> {
  var totals = List<Positive>()
  for size in electorate_sizes(seats, most_votes) {
    if rules.quota == :droop {
      totals.push_unique(droop_total(seats, rules, size))
    } else {
      for total in closest_multiples(:quota(seats, held), rules, size, 1) {
        totals.push_unique(total)
      }
    }
  }

  totals
}

// Returns the sizes at which a district's quotas are tried, from the largest down.
fn electorate_sizes(seats: Seats, most_votes: Positive) -> List<Positive> {
  if seats > small_district_seats { return [most_votes] }

  var sizes = List<Positive>()
  for step in reverse 1..=sizes_per_quota {
    size = Int(i128(most_votes) * step / sizes_per_quota)
    if size > 0 { sizes.push(size) }
  }

  sizes
}

// A Droop quota is rounded, so it doesn't depend on shares alone. A whole number of votes is on the
// boundary if the quota is a multiple of the remainder's denominator.
fn droop_total(seats: Seats, rules: Rules, limit: Positive) -> Positive {
  quota = limit / (seats + 1) / rules.remainder.bottom * rules.remainder.bottom
  if quota == 0 { limit } else { quota * (seats + 1) - 1 }
}

// Returns the largest total that this many parties can share equally, if each can have a vote.
fn level_totals(party_count: Positive, limit: Positive) -> List<Positive> {
  if limit < party_count { [] } else { [limit / party_count * party_count] }
}

// Returns the `count` largest multiples, within the limit, of each closest split's total.
fn closest_multiples(
  boundary: Boundary,
  rules: Rules,
  limit: Positive,
  count: Positive,
) -> List<Positive> {
  var totals = List<Positive>()
  for split in closest(limit, each => boundary.side(rules, each)) {
    most = limit / split.total
    for fewer in 0..min(count, most) { totals.push_unique(split.total * (most - fewer)) }
  }

  totals
}
