// Lemmas about the comparison in comparison.stet.
part of comparison

// Whether these are the round's awards, moved only within their ranks, and their winners.
spec fn is_reordering(reordered: [Award], winners: [Party], round: Round) -> Bool {
  reordered.size == round.awards().size
    and winners.size == round.awards().size
    and is_permutation(reordered, round.awards())
    and every at, award in reordered {
      award.rank == round.awards()[at].rank and award.winner.party == winners[at]
    }
}

proof fn agrees_if_still_due(
  seat: Int,
  round: Round,
  older: [OlderAward],
  reordered: [Award],
  winners: [Party],
) {
  require is_reordering(reordered, winners, round),
    0 <= seat < round.awards().size,
    seat < older.size
  require every done in 0..seat { winners[done] == older[done].party }
  claim agrees_at(seat, round, older) == any at in seat..winners.size {
    winners[at] == older[seat].party and round.awards()[at].rank == round.awards()[seat].rank
  }

  party = older[seat].party
  rank = round.awards()[seat].rank
  ranks_never_fall(round)
  served_are_counted(older[..seat], reordered[..seat], party, rank)
  count_range(reordered[seat..], award => award.winner.party == party and award.rank <= rank)
}

proof fn served_are_counted(older: [OlderAward], awards: [Award], party: Party, rank: Int) {
  require older.size == awards.size
  require every at, award in awards { award.winner.party == older[at].party and award.rank <= rank }
  claim older.count(award => award.party == party)
    == awards.count(award => award.winner.party == party and award.rank <= rank)

  if older.size > 0 {
    served_are_counted(older[..older.size - 1], awards[..older.size - 1], party, rank)
  }
}
