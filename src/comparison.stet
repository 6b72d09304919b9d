// Compares the older module's awards with the exact ones, round by round and seat by seat.
part proofs/comparison

import ./allocation { Allocation }
import ./election { Party }
import ./older { OlderAllocation, OlderAward }
import ./round { Award, Round, ranks_never_fall }
import ./round_id { RoundId }

// The first award that differs. Its seat counts from 0 within the round.
pub data Difference { round: RoundId, seat: Size }

spec fn has_same_winners(round: Round, older: [OlderAward]) -> Bool {
  round.waiting() is none
    and is_permutation(
      older.map(award => award.party),
      round.awards().map(award => award.winner.party),
    )
}

// An older award agrees if its party is still due a seat by then. Parties that win together share
// a rank, so they're all due at once. After the last exact award, nothing may be given or waiting.
pub spec fn agrees_at(seat: Int, round: Round, older: [OlderAward]) -> Bool {
  due = round.awards().get(seat) else return round.waiting() is none and older.size <= seat
  given = older.get(seat) else return false
  older[..seat].count(award => award.party == given.party)
    < round.awards().count(award => award.winner.party == given.party and award.rank <= due.rank)
}

pub spec fn round_agrees(round: Round, older: [OlderAward]) -> Bool {
  every seat in 0..=round.awards().size { agrees_at(seat, round, older) }
}

pub spec fn first_differs_at(seat: Int, round: Round, older: [OlderAward]) -> Bool {
  seat <= round.awards().size
    and not agrees_at(seat, round, older)
    and every earlier in 0..seat { agrees_at(earlier, round, older) }
}

pub spec fn districts_agree(count: Int, exact: Allocation, older: OlderAllocation) -> Bool {
  count <= exact.districts.size == older.districts.size
    and every at in 0..count { round_agrees(exact.districts[at], older.districts[at]) }
}

pub spec fn every_award_agrees(exact: Allocation, older: OlderAllocation) -> Bool {
  districts_agree(exact.districts.size, exact, older)
    and round_agrees(exact.compensation, older.compensation)
}

// Whether this award differs, and none before it does. The districts come before compensation.
pub spec fn Difference.is_first(self, exact: Allocation, older: OlderAllocation) -> Bool {
  match @round {
    :district(at) => at < exact.districts.size
      and districts_agree(at, exact, older)
      and first_differs_at(@seat, exact.districts[at], older.districts[at])
    :compensation => districts_agree(exact.districts.size, exact, older)
      and first_differs_at(@seat, exact.compensation, older.compensation)
  }
}

spec fn is_copy_of(round: Round, older: [OlderAward]) -> Bool {
  round.waiting() is none
    and older.size == round.awards().size
    and every seat, award in round.awards() { older[seat].party == award.winner.party }
}

pub fn first_difference(exact: Allocation, older: OlderAllocation) -> Difference? {
  require exact.districts.size == older.districts.size
  claim (result is none) == every_award_agrees(exact, older)
  claim if result is some(difference) { difference.is_first(exact, older) }

  // A module that makes the very same awards is never accused.
  claim if is_copy_of(exact.compensation, older.compensation)
      and (every at, round in exact.districts { is_copy_of(round, older.districts[at]) }) {
    result is none
  }

  // Agreement never hides a tie, or a seat that went to another party in any round.
  claim if result is none {
    has_same_winners(exact.compensation, older.compensation)
      and every at, round in exact.districts { has_same_winners(round, older.districts[at]) }
  }

  for at, round in exact.districts {
    seat = first_mismatch(round, older.districts[at]) else continue
    return Difference { round: :district(at), seat }
  }

  Difference {
    round: :compensation,
    seat: try first_mismatch(exact.compensation, older.compensation),
  }
}

// Parties that win together may come in any order. A waiting seat never matches, since the older
// module can't report a tie.
fn first_mismatch(round: Round, older: [OlderAward]) -> Size? {
  claim if result is none {
    has_same_winners(round, older) and round_agrees(round, older)
  }

  claim if result is some(seat) {
    first_differs_at(seat, round, older) and not is_copy_of(round, older)
  }

  awards = round.all_awards()

  // This is put into the older module's order, as far as the two agree.
  var winners = awards.map(award => award.winner.party)
  spec var reordered = round.awards()
  proof ranks_never_fall(round)
  for seat, award in awards {
    // The swaps below only move a winner within its rank.
    invariant is_reordering(reordered, winners, round)
    invariant every done in 0..seat { agrees_at(done, round, older) }
    invariant if is_copy_of(round, older) {
      every at, each in round.awards() { winners[at] == each.winner.party }
    }

    invariant is_permutation(winners, round.awards().map(each => each.winner.party))
    invariant seat <= older.size and every done in 0..seat { winners[done] == older[done].party }

    given = older.get(seat) else return seat
    proof agrees_if_still_due(seat, round, older, reordered, winners)
    offset = winners[seat..].find(given.party) else return seat
    if awards[seat + offset].rank != award.rank { return seat }
    spec reordered = reordered.swapped(seat, seat + offset)
    winners.swap(seat, seat + offset)
  }

  if round.ending is not :waiting(_) and older.size == winners.size { none } else { winners.size }
}
