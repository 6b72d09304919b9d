// Lemmas about the elections that boundary.stet builds.
part of boundary

// Whether P1's side of the split is on the boundary or past it.
spec fn Boundary.is_met_by(self, split: Split, rules: Rules) -> Bool {
  share = Ratio { top: split.votes, bottom: split.total }
  rest = split.total - split.votes
  match self {
    :district_threshold(_) => not Ratio.of(rules.thresholds.district).exceeds(share)
    :compensation_threshold(_) => not Ratio.of(rules.thresholds.compensation).exceeds(share)
    :quota(seats, held) =>
      has_remainder(split.votes, held, exact_quota(rules.quota, split.total, seats), rules)
    :last_district_seat(_) => split.votes >= rest
    :divisors(first, second) => not exact_quotient(rest, second, rules.divisors)
      .exceeds(exact_quotient(split.votes, first, rules.divisors))
  }
}

spec fn Boundary.is_election_at(
  self,
  split: Split,
  fewest: Votes,
  others: [Votes],
  totals: Totals,
) -> Bool {
  [district, ..] = totals.districts else return false
  (council_seats, seats) = match self {
    :last_district_seat(all) => (all, all)
    :quota(all, _) => (all, all)
    :district_threshold(all) | :compensation_threshold(all) => (all, 0)
    :divisors(first, second) => (first + second + 1, 0)
  }

  extra = if self is :district_threshold(_) { others[..0] } else { others }
  shared = if self is :quota(_, _) | :compensation_threshold(_) { others.sum() } else { 0 }
  totals.council_seats == council_seats
    and district.seats == seats
    and district.quota is none
    and district.votes.size == extra.size + 2
    and district.votes[1] == split.total - split.votes - shared
    and district.votes[2..] == extra
    and if self is :district_threshold(_) {
      district.votes[0] == split.votes - fewest
        and totals.districts is [_, home]
        and home.name == "D2"
        and home.seats == 1
        and home.quota is none
        and home.votes == [fewest, 0]
    } else {
      district.votes[0] == split.votes and totals.districts.size == 1
    }
}

proof fn reached_if_met(
  boundary: Boundary,
  rules: Rules,
  split: Split,
  fewest: Votes,
  others: [Votes],
  totals: Totals,
) {
  require boundary.is_election_at(split, fewest, others, totals)
  require others.is_empty() or boundary is not :divisors(_, _)
  claim boundary.is_reached_in(totals, rules)
    == (split.votes > 0 and boundary.is_met_by(split, rules))

  votes = totals.districts[0].votes
  prove votes.sum() == votes[0] + votes[1] + votes[2..].sum()
  if boundary is :divisors(first, second) and split.votes == 0 {
    prove exact_quotient(0, first, rules.divisors).top == 0
    prove exact_quotient(0, first, rules.divisors).bottom > 0
    prove exact_quotient(split.total, second, rules.divisors).top > 0
  }
}

// Reducing a quota to its lowest terms doesn't change who has enough of it left.
proof fn same_remainder(votes: Int, held: Int, reduced: Ratio, quota: Ratio, rules: Rules) {
  require reduced.equals(quota), reduced.bottom > 0, quota.bottom > 0
  claim has_remainder(votes, held, reduced, rules) == has_remainder(votes, held, quota, rules)

  needed = held * rules.remainder.bottom + rules.remainder.top
  scaling_keeps_order(
    votes * rules.remainder.bottom * reduced.bottom,
    needed * reduced.top,
    quota.bottom,
  )
}
