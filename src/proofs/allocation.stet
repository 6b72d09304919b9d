// Lemmas about an allocation's ties. Most compare two allocations of one election, the second with
// more of its ties decided.
part of allocation

// Whether the later round is the same one, or is that round with its tie decided.
spec fn carries_on(round: Round, later: Round) -> Bool {
  (every party: Party { wins(round.awards(), party) <= wins(later.awards(), party) })
    and (every party: Party {
      if not waits_on(round, party) {
        wins(round.awards(), party) == wins(later.awards(), party) and not waits_on(later, party)
      }
    })
    and round.awards().size + (round.waiting()?.seats else 0)
      == later.awards().size + (later.waiting()?.seats else 0)
}

proof fn same_choice(round: Round, later: Round, made: Decision, parties: [Name], party: Party) {
  require parties.all_distinct(name => name)
  require made.is_made_in(round, parties), made.is_made_in(later, parties)
  claim round.chosen().count(winner => winner.party == party)
    == later.chosen().count(winner => winner.party == party)

  // In each round, the decision's names alone say who is chosen.
  chosen_by_name(round, made, parties, party)
  chosen_by_name(later, made, parties, party)
}

proof fn district_carries_on(
  round: Round,
  later: Round,
  made: Decision?,
  now: Decision?,
  order: [Text],
  longer: [Text],
  totals: Totals,
) {
  require totals.parties.all_distinct(name => name),
    made is none or made == now,
    begins_with(longer, order)
  require round.earned == later.earned, round.unearned() == later.unearned()
  require is_decided_by(round, made, order, totals), is_decided_by(later, now, longer, totals)
  claim carries_on(round, later)

  if made is some(decision) {
    prove every party: Party { wins(round.awards(), party) == wins(later.awards(), party) } by {
      same_choice(round, later, decision, totals.parties, party)
    }
  } else if round.is_decided() {
    prove every party: Party {
      later.is_decided() and wins(round.awards(), party) == wins(later.awards(), party)
    } by {
      same_draw(round, later, order, longer, totals.parties, party)
    }
  } else {
    prove every party: Party {
      if not waits_on(round, party) { later.chosen().count(winner => winner.party == party) == 0 }
    }
  }
}

proof fn districts_carry_on(rounds: [Round], later: [Round], party: Party) {
  require rounds.size == later.size, every at, round in rounds { carries_on(round, later[at]) }
  decreases rounds.size
  claim rounds.sum(round => wins(round.awards(), party))
    <= later.sum(round => wins(round.awards(), party))
  claim if not any round in rounds { waits_on(round, party) } {
    rounds.sum(round => wins(round.awards(), party))
        == later.sum(round => wins(round.awards(), party))
      and not any round in later { waits_on(round, party) }
  }

  claim rounds.sum(round => round.awards().size)
      + rounds.sum(round => round.waiting()?.seats else 0)
    == later.sum(round => round.awards().size) + later.sum(round => round.waiting()?.seats else 0)

  if rounds.size > 0 {
    districts_carry_on(rounds[..rounds.size - 1], later[..rounds.size - 1], party)
  }
}

proof fn compensation_carries_on(
  rules: Rules,
  totals: Totals,
  before: Allocation,
  after: Allocation,
) {
  require before.follows(rules, totals), after.follows(rules, totals)
  require before.districts.size == after.districts.size
  require every at, round in before.districts { carries_on(round, after.districts[at]) }
  claim before.compensation.contest.may_become(after.compensation.contest)

  (contest, later) = (before.compensation.contest, after.compensation.contest)
  prove is_compensation_after(before.districts, contest, rules, totals)
  prove is_compensation_after(after.districts, later, rules, totals)
  prove contest.seats == later.seats by { districts_carry_on(before.districts, after.districts, 0) }
  prove every one in contest.entrants {
    takes_part(one.party, rules.thresholds.compensation, totals)
  }

  prove every twin in later.entrants {
    takes_part(twin.party, rules.thresholds.compensation, totals)
  }

  prove every one in contest.entrants {
    every twin in later.entrants {
      if twin.party == one.party {
        twin.held >= one.held
          and (contest.undecided.has(one.party)
            or (twin.held == one.held and not later.undecided.has(one.party)))
      }
    }
  } by {
    districts_carry_on(before.districts, after.districts, one.party)
  }
}

proof fn seats_stand(
  rules: Rules,
  totals: Totals,
  fewer: Decisions,
  more: Decisions,
  before: Allocation,
  after: Allocation,
  party: Party,
) {
  require totals.parties.all_distinct(name => name), more.includes(fewer)
  require before.follows(rules, totals), before.obeys(fewer, totals)
  require after.follows(rules, totals), after.obeys(more, totals)
  require before.districts.size == after.districts.size == totals.districts.size
  require every at, round in before.districts {
    round.earned == after.districts[at].earned
      and round.unearned() == after.districts[at].unearned()
  }

  claim after.keeps_seats(party, before)

  prove every at, round in before.districts { carries_on(round, after.districts[at]) } by {
    name = totals.districts[at].name
    district_carries_on(
      round,
      after.districts[at],
      fewer.districts.get(name),
      more.districts.get(name),
      fewer.order,
      more.order,
      totals,
    )
  }

  (round, later) = (before.compensation, after.compensation)
  compensation_carries_on(rules, totals, before, after)
  earned_seats_stand(round, later, party)
  if fewer.compensation is some(made) {
    same_choice(round, later, made, totals.parties, party)
  } else if round.is_decided() {
    own_tie_stands(round, later)
    same_draw(round, later, fewer.order, more.order, totals.parties, party)
  }
}

proof fn nothing_is_tied(allocation: Allocation, decisions: Decisions, totals: Totals) {
  require decisions.names_no_round(), decisions.order.is_empty()
  require allocation.obeys(decisions, totals), waiting_in(allocation) == 0
  claim every round in allocation.districts { round.waiting() is none and not round.is_decided() }
  claim allocation.compensation.waiting() is none and not allocation.compensation.is_decided()
}

proof fn nothing_waits(
  round: Round,
  made: Decision?,
  order: [Text],
  threshold: Share,
  totals: Totals,
) {
  require is_decided_by(round, made, order, totals), admits(round.contest, threshold, totals)
  require every name in totals.parties { order.has(name) }
  require every entrant in round.contest.entrants { not round.contest.undecided.has(entrant.party) }
  claim round.waiting() is none

  only_entrants_are_involved(round)
  if round.waiting() is some(tie) {
    prove every leader in tie.leaders {
      round.involves(leader.party) and takes_part(leader.party, threshold, totals)
    }

    prove every leader in tie.leaders { is_listed(leader.party, order, totals.parties) }
  }
}
