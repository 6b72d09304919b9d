// Lemmas that show that shuffling a round's entrants changes nothing. Two rounds of shuffled
// contests stay level, rank by rank, and so they end together.
part of round

spec fn are_twins(a: Contest, b: Contest) -> Bool {
  a.is_shuffle_of(b)
    and a.entrants.all_distinct(entrant => entrant.party)
    and b.entrants.all_distinct(entrant => entrant.party)
}

// Whether entrants that started from the same position hold the same seats after these awards.
spec fn are_level(a: Contest, b: Contest, in_a: [Award], in_b: [Award]) -> Bool {
  in_a.size == in_b.size and every one in a.entrants {
    every twin in b.entrants {
      if a.position_of(one) == b.position_of(twin) { one.held_after(in_a) == twin.held_after(in_b) }
    }
  }
}

spec fn Contest.leader_count(self, awards: [Award]) -> Int {
  @entrants.count(entrant => @is_led_by(entrant, awards))
}

proof fn has_twin(a: Contest, b: Contest) {
  require a.is_shuffle_of(b)
  claim every one in a.entrants {
    any twin in b.entrants { a.position_of(one) == b.position_of(twin) }
  }

  claim every twin in b.entrants {
    any one in a.entrants { a.position_of(one) == b.position_of(twin) }
  }
}

proof fn lead_alike(a: Contest, b: Contest, in_a: [Award], in_b: [Award]) {
  require a.is_shuffle_of(b), are_level(a, b, in_a, in_b)
  claim every one in a.entrants {
    every twin in b.entrants {
      if a.position_of(one) == b.position_of(twin) {
        a.is_led_by(one, in_a) == b.is_led_by(twin, in_b)
      }
    }
  }

  has_twin(a, b)
  prove every one in a.entrants {
    every twin in b.entrants {
      if a.position_of(one) == b.position_of(twin) {
        a.figure_after(one, in_a) == b.figure_after(twin, in_b)
      }
    }
  }
}

spec fn Contest.leads_from(self, position: Position, awards: [Award]) -> Bool {
  any entrant in @entrants {
    @position_of(entrant) == position and @is_led_by(entrant, awards)
  }
}

proof fn same_leader_count(a: Contest, b: Contest, in_a: [Award], in_b: [Award]) {
  require a.is_shuffle_of(b), are_level(a, b, in_a, in_b)
  claim a.leader_count(in_a) == b.leader_count(in_b)

  has_twin(a, b)
  lead_alike(a, b, in_a, in_b)
  count_same(
    a.entrants,
    one => a.is_led_by(one, in_a),
    one => a.leads_from(a.position_of(one), in_a),
  )
  count_same(
    b.entrants,
    twin => b.is_led_by(twin, in_b),
    twin => a.leads_from(b.position_of(twin), in_a),
  )
  permutation_filter(
    a.entrants.map(entrant => a.position_of(entrant)),
    b.entrants.map(entrant => b.position_of(entrant)),
    position => a.leads_from(position, in_a),
  )
}

proof fn leaders_are_counted(contest: Contest, leaders: [Entrant], awards: [Award]) {
  require contest.entrants.all_distinct(entrant => entrant.party),
    contest.has_leaders(leaders, awards)
  claim leaders.size == contest.leader_count(awards) > 0

  leading = contest.entrants.filter(entrant => contest.is_led_by(entrant, awards))
  no_more_than(leaders, leading)
  no_more_than(leading, leaders)
}

proof fn no_more_than(some_of: [Entrant], all: [Entrant]) {
  require some_of.all_distinct(entrant => entrant.party)
  require every entrant in some_of {
    any other in all { other.party == entrant.party }
  }

  decreases some_of.size
  claim some_of.size <= all.size

  if some_of.last() is some(last)
      and all.find_where(other => other.party == last.party) is some(at) {
    no_more_than(some_of[..some_of.size - 1], all.without(at))
  }
}

// Whether `awards[from..to]` is one whole rank.
spec fn Contest.has_rank(self, awards: [Award], from: Int, to: Int) -> Bool {
  0 <= from < to <= awards.size
    and @has_earned(awards[..to])
    and @has_leaders(awards[from..to].map(award => award.winner), awards[..from])
    and every award in awards[from..to] { not @undecided.has(award.winner.party) }
}

proof fn next_rank(contest: Contest, awards: [Award], from: Int) {
  require contest.entrants.all_distinct(entrant => entrant.party), 0 <= from < awards.size
  require contest.has_earned(awards), contest.has_earned(awards[..from])
  decreases awards.size
  claim contest.has_rank(awards, from, from + contest.leader_count(awards[..from]))

  rank = awards[awards.size - 1].rank
  leaders_are_counted(contest, awards[rank..].map(award => award.winner), awards[..rank])
  if from < rank {
    next_rank(contest, awards[..rank], from)
  } else if from > rank {
    leaders_are_counted(contest, awards[..from][rank..].map(award => award.winner), awards[..rank])
  }
}

proof fn stay_level(a: Contest, b: Contest, in_a: [Award], in_b: [Award]) {
  require are_twins(a, b), a.has_earned(in_a), b.has_earned(in_b), in_a.size <= in_b.size
  decreases in_a.size
  claim b.has_earned(in_b[..in_a.size]) and are_level(a, b, in_a, in_b[..in_a.size])

  if in_a.size > 0 {
    (from, to) = (in_a[in_a.size - 1].rank, in_a.size)
    stay_level(a, b, in_a[..from], in_b)
    next_rank(b, in_b, from)
    same_leader_count(a, b, in_a[..from], in_b[..from])
    leaders_are_counted(a, in_a[from..].map(award => award.winner), in_a[..from])
    rank_keeps_level(a, b, in_a, in_b[..to], from)
  }
}

proof fn rank_keeps_level(a: Contest, b: Contest, in_a: [Award], in_b: [Award], rank: Int) {
  require are_twins(a, b),
    0 <= rank <= in_a.size == in_b.size,
    are_level(a, b, in_a[..rank], in_b[..rank])
  require a.has_leaders(in_a[rank..].map(award => award.winner), in_a[..rank])
  require b.has_leaders(in_b[rank..].map(award => award.winner), in_b[..rank])
  claim are_level(a, b, in_a, in_b)

  lead_alike(a, b, in_a[..rank], in_b[..rank])
  prove every one in a.entrants {
    one.held_after(in_a) == one.held_after(in_a[..rank]) + Int(a.is_led_by(one, in_a[..rank]))
  } by {
    last_rank_adds(a, in_a, rank, one)
  }

  prove every twin in b.entrants {
    twin.held_after(in_b) == twin.held_after(in_b[..rank]) + Int(b.is_led_by(twin, in_b[..rank]))
  } by {
    last_rank_adds(b, in_b, rank, twin)
  }
}

// If one contest's leaders are all free to take a seat, so are the other's.
proof fn decided_alike(
  a: Contest,
  b: Contest,
  in_a: [Award],
  in_b: [Award],
  of_a: [Entrant],
  of_b: [Entrant],
) {
  require a.is_shuffle_of(b), are_level(a, b, in_a, in_b)
  require a.has_leaders(of_a, in_a), b.has_leaders(of_b, in_b)
  require every leader in of_b { not b.undecided.has(leader.party) }
  claim every leader in of_a { not a.undecided.has(leader.party) }

  has_twin(a, b)
  lead_alike(a, b, in_a, in_b)
}

proof fn no_longer(first: Round, second: Round) {
  require first.contest.is_shuffle_of(second.contest)
  claim first.earned.size >= second.earned.size

  (a, b, from) = (first.contest, second.contest, first.earned.size)
  if from < second.earned.size {
    stay_level(a, b, first.earned, second.earned)
    next_rank(b, second.earned, from)
    same_leader_count(a, b, first.earned, second.earned[..from])
    if first.unearned() is some(waiting) {
      winners =
        second.earned[from..from + b.leader_count(second.earned[..from])].map(award => award.winner)
      leaders_are_counted(a, waiting.leaders, first.earned)
      decided_alike(a, b, first.earned, second.earned[..from], waiting.leaders, winners)
    }
  }
}

proof fn end_level(first: Round, second: Round) {
  require first.contest.is_shuffle_of(second.contest)
  claim are_level(first.contest, second.contest, first.earned, second.earned)

  no_longer(first, second)
  no_longer(second, first)
  stay_level(first.contest, second.contest, first.earned, second.earned)
}

proof fn waits_if_led(round: Round) {
  claim (round.unearned() is not none)
    == (round.earned.size < round.contest.seats and round.contest.leader_count(round.earned) > 0)
  claim every entrant in round.contest.entrants {
    round.is_last_leader(entrant.party)
      == (round.unearned() is not none and round.contest.is_led_by(entrant, round.earned))
  }
}

proof fn wait_alike(first: Round, second: Round, one: Entrant, twin: Entrant) {
  require first.contest.is_shuffle_of(second.contest)
  require are_level(first.contest, second.contest, first.earned, second.earned)
  require first.contest.entrants.has(one), second.contest.entrants.has(twin)
  require first.contest.position_of(one) == second.contest.position_of(twin)
  claim first.is_last_leader(one.party) == second.is_last_leader(twin.party)
  claim (first.unearned()?.seats else 0) == (second.unearned()?.seats else 0)

  waits_if_led(first)
  waits_if_led(second)
  same_leader_count(first.contest, second.contest, first.earned, second.earned)
  lead_alike(first.contest, second.contest, first.earned, second.earned)
}
