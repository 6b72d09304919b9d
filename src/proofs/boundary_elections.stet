// Lemmas about the elections that boundary_elections.stet builds.
part of boundary_elections

spec fn is_election_at(
  boundary: Boundary,
  split: Split,
  fewest: Votes,
  others: [Votes],
  totals: Totals,
) -> Bool {
  [district, ..] = totals.districts else return false
  (council_seats, seats) = match boundary {
    :last_district_seat(all) => (all, all)
    :quota(all, _) => (all, all)
    :district_threshold(all) | :compensation_threshold(all) => (all, 0)
    :divisors(first, second) => (first + second + 1, 0)
  }

  extra = if boundary is :district_threshold(_) { others[..0] } else { others }
  shared = if boundary is :quota(_, _) | :compensation_threshold(_) { others.sum() } else { 0 }
  totals.council_seats == council_seats
    and district.seats == seats
    and district.quota is none
    and district.votes.size == extra.size + 2
    and district.votes[1] == split.total - split.votes - shared
    and district.votes[2..] == extra
    and if boundary is :district_threshold(_) {
      district.votes[0] == split.votes - fewest
        and totals.districts is [_, home]
        and home.name == "D2"
        and home.seats == 1
        and home.quota is none
        and home.votes == [fewest, 0]
    } else {
      district.votes[0] == split.votes and totals.districts.size == 1
    }
}

proof fn reached_if_met(
  boundary: Boundary,
  rules: Rules,
  split: Split,
  fewest: Votes,
  others: [Votes],
  totals: Totals,
) {
  require is_election_at(boundary, split, fewest, others, totals)
  require others.is_empty() or boundary is not :divisors(_, _)
  claim boundary.is_reached_in(totals, rules)
    == (split.votes > 0 and boundary.is_met_by(split, rules))

  votes = totals.districts[0].votes
  prove votes.sum() == votes[0] + votes[1] + votes[2..].sum()
  if boundary is :divisors(first, second) and split.votes == 0 {
    prove exact_quotient(0, first, rules.divisors).top == 0
    prove exact_quotient(0, first, rules.divisors).bottom > 0
    prove exact_quotient(split.total, second, rules.divisors).top > 0
  }
}
