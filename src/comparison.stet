// Compares the older module's awards with the exact ones, round by round and seat by seat.
import ./allocation { Allocation }
import ./older { OlderAllocation, OlderAward }
import ./round { Round }

// The first award that differs. Its district is none in the compensation round, and its seat counts
// from 0 within the round.
pub data Difference { district: Size?, seat: Size }

spec fn has_same_winners(round: Round, older: [OlderAward]) -> Bool {
  round.waiting is none
    and is_permutation(
      older.map(award => award.party),
      round.awards.map(award => award.winner.party),
    )
}

pub fn first_difference(exact: Allocation, older: OlderAllocation) -> Difference? {
  require exact.districts.size == older.districts.size

  // Agreement never hides a tie, or a seat that went to another party in any round.
  claim if result is none {
    has_same_winners(exact.compensation, older.compensation)
      and every at, round in exact.districts { has_same_winners(round, older.districts[at]) }
  }

  for district, round in exact.districts {
    seat = first_mismatch(round, older.districts[district]) else continue
    return Difference { district, seat }
  }

  Difference { district: none, seat: try first_mismatch(exact.compensation, older.compensation) }
}

// Parties that win together may come in any order. A waiting seat never matches, since the older
// module can't report a tie.
fn first_mismatch(round: Round, older: [OlderAward]) -> Size? {
  claim if result is none { has_same_winners(round, older) }

  // This is put into the older module's order, as far as the two agree.
  var winners = round.awards.map(award => award.winner.party)
  for seat, award in round.awards {
    invariant is_permutation(winners, round.awards.map(each => each.winner.party))
    invariant seat <= older.size and every done in 0..seat { winners[done] == older[done].party }

    given = older.get(seat) else return seat
    offset = winners[seat..].find(given.party) else return seat
    if round.awards[seat + offset].rank != award.rank { return seat }
    winners.swap(seat, seat + offset)
  }

  if round.waiting is none and older.size == winners.size { none } else { winners.size }
}
