// Lemmas that show that listing more parties doesn't change a tie that an order has decided.
part of drawn_order

spec fn has_party(entrants: [Entrant], party: Party) -> Bool {
  any entrant in entrants { entrant.party == party }
}

proof fn same_parties(some_of: [Entrant], all: [Entrant]) {
  require some_of.all_distinct(entrant => entrant.party), some_of.size == all.size
  claim if every entrant in some_of { has_party(all, entrant.party) } {
    every entrant in all { has_party(some_of, entrant.party) }
  }

  if every entrant in some_of { has_party(all, entrant.party) } {
    pigeonhole(some_of, entrant => entrant.party, all.map(entrant => entrant.party))
  }
}

proof fn stays_ahead(winner: Party, loser: Party, names: [Text], longer: [Text], parties: [Name]) {
  require parties.all_distinct(name => name), begins_with(longer, names)
  claim if winner != loser
      and is_listed(winner, names, parties)
      and not comes_before(loser, winner, names, parties) {
    comes_before(winner, loser, longer, parties)
  }
}

proof fn can_still_decide(
  round: Round,
  later: Round,
  names: [Text],
  longer: [Text],
  parties: [Name],
) {
  require begins_with(longer, names), later.has_tie_of(round)
  require round.is_decided(), is_left_to_order(round, names, parties)
  claim can_decide(later, longer, parties)

  if later.unearned() is some(tie) {
    winners = round.chosen()
    listed = tie.leaders.filter(leader => is_listed(leader.party, longer, parties))

    prove every winner in winners { has_party(listed, winner.party) }
    pigeonhole(winners, winner => winner.party, listed.map(leader => leader.party))
  }
}

pub proof fn same_draw(
  round: Round,
  later: Round,
  names: [Text],
  longer: [Text],
  parties: [Name],
  party: Party,
) {
  require parties.all_distinct(name => name), begins_with(longer, names), later.has_tie_of(round)
  require round.is_decided(), is_left_to_order(round, names, parties)
  require later.is_decided() or is_left_to_order(later, longer, parties)
  require keeps_order(round, names, parties), keeps_order(later, longer, parties)
  claim later.is_decided()
  claim round.chosen().count(winner => winner.party == party)
    == later.chosen().count(winner => winner.party == party)

  can_still_decide(round, later, names, longer, parties)
  first = round.chosen()
  second = later.chosen()

  // The two can't each have a winner that lost in the other.
  prove every one in first {
    every other in second {
      has_party(second, one.party) or has_party(first, other.party)
    }
  } by {
    stays_ahead(one.party, other.party, names, longer, parties)
    prove has_party(second, one.party) or later.has_loser(one.party)
    prove has_party(first, other.party) or round.has_loser(other.party)
  }

  same_parties(first, second)
  same_parties(second, first)
  counts_once(first, party)
  counts_once(second, party)
}
