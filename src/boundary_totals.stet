// Chooses the totals of votes at which each boundary is tried.
import ./boundary { Boundary }
import ./election_rules { Rules }
import ./fraction { Positive }
import ./splits { closest }

// Whether a float errs depends on the total. So a threshold is tried with many totals, and a small
// district, which has few quotas, with many sizes of electorate for each.
const totals_per_threshold = 20
const sizes_per_quota = 50
const small_district_seats = 15

// Returns the totals at which a split comes as close as any to the boundary.
// They're the largest for each size of electorate that it's tried at, from `most_votes` down.
pub fn close_totals(boundary: Boundary, rules: Rules, most_votes: Positive) -> List<Positive> {
  is_small_quota = boundary is :quota(seats, _) and seats <= small_district_seats
  sizes = if is_small_quota { sizes_per_quota } else { 1 }
  var totals = List<Positive>()
  for step in reverse 1..=sizes {
    size = Int(i128(most_votes) * step / sizes)
    if size == 0 { continue }
    for total in largest_close_totals(boundary, rules, size) { totals.push_unique(total) }
  }

  totals
}

// Returns the largest close totals with which the whole election has at most `limit` votes.
fn largest_close_totals(boundary: Boundary, rules: Rules, limit: Positive) -> List<Positive> {
  match boundary {
    :district_threshold(_) | :compensation_threshold(_) => {
      closest_multiples(boundary, rules, limit, totals_per_threshold)
    }

    // A Droop quota is rounded, so it doesn't depend on shares alone. A whole number of votes is on
    // the boundary if the quota is a multiple of the remainder's denominator.
    :quota(seats, _) if rules.quota == :droop => {
      quota = limit / (seats + 1) / rules.remainder.bottom * rules.remainder.bottom
      if quota == 0 { [limit] } else { [quota * (seats + 1) - 1] }
    }
    :last_district_seat(seats) => if limit > seats { [limit / (seats + 1) * 2] } else { [] }
    :quota(_, _) | :divisors(_, _) => closest_multiples(boundary, rules, limit, 1)
  }
}

fn closest_multiples(
  boundary: Boundary,
  rules: Rules,
  limit: Positive,
  count: Positive,
) -> List<Positive> {
  var totals = List<Positive>()
  for split in closest(limit, each => boundary.side(rules, each)) {
    most = limit / split.total
    for fewer in 0..min(count, most) { totals.push_unique(split.total * (most - fewer)) }
  }

  totals
}
