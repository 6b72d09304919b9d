// A lemma about the sides of a boundary.
part of boundary

// Reducing a quota to its lowest terms doesn't change who has enough of it left.
proof fn same_remainder(votes: Int, held: Int, reduced: Ratio, quota: Ratio, rules: Rules) {
  require reduced.equals(quota), reduced.bottom > 0, quota.bottom > 0
  claim has_remainder(votes, held, reduced, rules) == has_remainder(votes, held, quota, rules)

  needed = held * rules.remainder.bottom + rules.remainder.top
  scaling_keeps_order(
    votes * rules.remainder.bottom * reduced.bottom,
    needed * reduced.top,
    quota.bottom,
  )
}
