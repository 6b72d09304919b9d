// One round of an allocation: a district, or the compensation round. Both give each seat in turn to
// the party with the highest figure.
part proofs/round, proofs/round_decisions, proofs/round_shuffle

import ./election { Party, Seats, Votes }
import ./figure { Figure, highest, is_highest }
import ./method { Method, figure_falls }
import ./ratio { Ratio, exceeds_is_transitive }

// A party as it stands when a seat is given out.
pub data Entrant { party: Party, votes: Votes, held: Seats }

// Parties with equal figures win together if there's a seat for each. Their awards share a rank,
// which is the number of awards that the round made before them.
pub data Award { winner: Entrant, rank: Size }

// The round's last seats, which can't be awarded until a tie is decided.
pub data Waiting { seats: Seats, cause: Cause, leaders: List<Entrant> }

pub type Cause =
  | tie          // The leaders' figures are equal, and there are fewer seats than leaders.
  | earlier_tie  // A leader's figure depends on who wins a tie in an earlier round.

// What a round starts from. The `undecided` parties are in an earlier tie, so each may hold more
// seats than its entrant says, and have a lower figure.
pub data Contest {
  seats: Seats,
  entrants: List<Entrant>,
  method: Method,
  undecided: List<Party> = [],
}

// A tie between the leaders, which gave one seat to each of its winners.
pub data DecidedTie { leaders: List<Entrant>, winners: List<Entrant> }

// What follows the seats that a round's figures award.
pub type Ending =
  | complete  // The seats ran out, or no party is due another.
  | waiting(Waiting)
  | decided(DecidedTie)

pub type Round {
  pub readonly contest: Contest,
  pub readonly earned: List<Award>,  // the awards that the figures made
  pub readonly ending: Ending,
}
  claim @contest.entrants.all_distinct(entrant => entrant.party)
  claim @contest.has_earned(@earned)

  // A round ends when its seats run out, nobody has a figure, or its leaders can't all be served.
  claim match @ending {
    :complete => @contest.is_over_after(@earned)
    :waiting(last) => @contest.halts_after(@earned, last.seats, last.cause, last.leaders)
    :decided(tie) => @contest.halts_after(@earned, tie.winners.size, :tie, tie.leaders)
  }

  // A seat is never held back as tied when there are enough for all of the leaders.
  claim if @unearned() is some(tie) and tie.cause == :tie { tie.leaders.size > tie.seats > 0 }

  // A decision gives each tied seat to a different party in the tie.
  claim if @ending is :decided(tie) { are_chosen_from(tie.winners, tie.leaders) }

pub spec fn Round.waiting(self) -> Waiting? {
  if @ending is :waiting(waiting) { waiting } else { none }
}

pub spec fn Round.is_decided(self) -> Bool { @ending is :decided(_) }

pub spec fn Round.chosen(self) -> [Entrant] {
  if @ending is :decided(tie) { tie.winners } else { [] }
}

// A decided tie's winners all win together, after the seats that were earned.
pub spec fn Round.awards(self) -> [Award] {
  @earned + @chosen().map(winner => Award { winner, rank: @earned.size })
}

// The seats that the figures couldn't award, whether or not they've since been decided.
pub spec data Unearned { seats: Int, cause: Cause, leaders: List<Entrant> }

pub spec fn Round.unearned(self) -> Unearned? {
  match @ending {
    :complete => none
    :waiting(last) => Unearned { seats: last.seats, cause: last.cause, leaders: last.leaders }
    :decided(tie) => Unearned { seats: tie.winners.size, cause: :tie, leaders: tie.leaders }
  }
}

// Whether this is the other round, with or without a decision for its tie.
pub spec fn Round.stems_from(self, open: Round) -> Bool {
  not open.is_decided()
    and @contest == open.contest
    and @earned == open.earned
    and @unearned() == open.unearned()
}

pub spec fn are_chosen_from(winners: [Entrant], leaders: [Entrant]) -> Bool {
  winners.all_distinct(winner => winner.party) and every winner in winners { leaders.has(winner) }
}

// The definitions below are the rules of a round. None of them looks at where a party is listed.
pub spec fn Entrant.held_after(self, awards: [Award]) -> Int {
  @held + awards.count(award => award.winner.party == @party)
}

pub spec fn Contest.figure_after(self, entrant: Entrant, awards: [Award]) -> Ratio? {
  @method.exact_figure(entrant.votes, entrant.held_after(awards))
}

// Whether the entrant has a figure after these awards, and no other's is higher.
pub spec fn Contest.is_led_by(self, entrant: Entrant, awards: [Award]) -> Bool {
  @figure_after(entrant, awards) is some(own) and every rival in @entrants {
    not (@figure_after(rival, awards) is some(other) and other.exceeds(own))
  }
}

pub spec fn Entrant.is_standing_of(self, entrant: Entrant, awards: [Award]) -> Bool {
  @party == entrant.party and @votes == entrant.votes and @held == entrant.held_after(awards)
}

// Whether these are all of the parties that lead after the awards, once each, and no others.
pub spec fn Contest.has_leaders(self, leaders: [Entrant], awards: [Award]) -> Bool {
  opaque

  leaders.size > 0
    and leaders.all_distinct(leader => leader.party)
    and (every leader in leaders {
      any entrant in @entrants {
        leader.is_standing_of(entrant, awards) and @is_led_by(entrant, awards)
      }
    })
    and (every entrant in @entrants {
      if @is_led_by(entrant, awards) {
        any leader in leaders { leader.party == entrant.party }
      }
    })
}

// Whether each rank's awards went to all of the parties that led after the earlier ranks.
pub spec fn Contest.has_earned(self, awards: [Award]) -> Bool {
  decreases awards.size

  if awards.size == 0 { return true }
  rank = awards[awards.size - 1].rank
  rank < awards.size
    and @has_earned(awards[..rank])
    and @has_leaders(awards[rank..].map(award => award.winner), awards[..rank])
    and every award in awards[rank..] {
      award.rank == rank and not @undecided.has(award.winner.party)
    }
}

// Whether these awards use up the seats, or leave nobody with a figure.
pub spec fn Contest.is_over_after(self, awards: [Award]) -> Bool {
  left = @seats - awards.size
  left == 0 or (left > 0 and every entrant in @entrants { @figure_after(entrant, awards) is none })
}

// Whether these awards leave this many seats, whose leaders can't all be served for this cause.
pub spec fn Contest.halts_after(
  self,
  awards: [Award],
  left: Int,
  cause: Cause,
  leaders: [Entrant],
) -> Bool {
  left == @seats - awards.size
    and left > 0
    and @has_leaders(leaders, awards)
    and if any leader in leaders { @undecided.has(leader.party) } {
      cause == :earlier_tie
    } else {
      cause == :tie and leaders.size > left
    }
}

pub fn Round.all_awards(self) -> List<Award> {
  claim result == @awards()

  :decided(tie) = @ending else return @earned
  @earned + tie.winners.map(winner => Award { winner, rank: @earned.size })
}

// Returns the party that won each seat.
pub fn Round.winners(self) -> List<Party> {
  claim result == @awards().map(award => award.winner.party)

  @all_awards().map(award => award.winner.party)
}

pub fn Round.seats_awarded(self) -> Seats { @earned.size + @seats_decided() }

pub fn Round.seats_decided(self) -> Seats {
  if @ending is :decided(tie) { tie.winners.size } else { 0 }
}

pub fn Round.seats_waiting(self) -> Seats {
  if @ending is :waiting(waiting) { waiting.seats } else { 0 }
}

pub fn Round.seats_won(self, party: Party) -> Seats {
  claim result == @awards().count(award => award.winner.party == party)

  earned = @earned.count(award => award.winner.party == party)
  :decided(tie) = @ending else return earned
  earned + tie.winners.count(winner => winner.party == party)
}

// Whether the party leads for seats that are waiting, on this round's tie or on an earlier one.
pub fn Round.keeps_waiting(self, party: Party) -> Bool {
  @ending is :waiting(waiting) and waiting.leaders.any(leader => leader.party == party)
}

// Whether this seat went by a decision that the party lost.
pub fn Round.is_decided_against(self, party: Party, seat: Size) -> Bool {
  claim result == (@earned.size <= seat < @awards().size and @has_loser(party))

  @ending is :decided(tie) and @earned.size <= seat < @seats_awarded() and tie.is_lost_by(party)
}

fn DecidedTie.is_lost_by(self, party: Party) -> Bool {
  @leaders.any(leader => leader.party == party)
    and not @winners.any(winner => winner.party == party)
}

// Whether the party wins a seat in this round, or is named as a leader for one, even in vain.
pub spec fn Round.involves(self, party: Party) -> Bool {
  (any award in @awards() { award.winner.party == party }) or @is_last_leader(party)
}

// Whether the party was in a decided tie, and didn't get one of its seats.
pub spec fn Round.has_loser(self, party: Party) -> Bool {
  @ending is :decided(tie)
    and (any leader in tie.leaders { leader.party == party })
    and every winner in tie.winners { winner.party != party }
}

pub proof fn only_entrants_are_involved(round: Round) {
  claim every party: Party {
    if round.involves(party) {
      any entrant in round.contest.entrants { entrant.party == party }
    }
  }

  winners_are_entrants(round.contest, round.earned)
}

// A decision gives one seat to each party that leads and didn't lose it, and none to any other.
pub proof fn decision_adds(round: Round, entrant: Entrant) {
  require round.is_decided(), round.contest.entrants.has(entrant)
  claim entrant.held_after(round.awards())
    == entrant.held_after(round.earned)
      + Int(round.contest.is_led_by(entrant, round.earned) and not round.has_loser(entrant.party))

  counts_once(round.chosen(), entrant.party)
}

pub proof fn ranks_never_fall(round: Round) {
  claim every at, award in round.awards() {
    award.rank <= at and every earlier in 0..at { round.awards()[earlier].rank <= award.rank }
  }

  earned_ranks_never_fall(round.contest, round.earned)
}

// Nobody is left wanting a seat with a figure as high as one that won a seat, unless it lost that
// seat by a decision. So no seat went to the wrong party, and no other went to one side of a tie.
pub proof fn nobody_is_passed_over(round: Round, award: Award, entrant: Entrant) {
  require round.awards().has(award), round.contest.entrants.has(entrant), entrant.votes > 0
  claim round.contest.beats(award, entrant, round.awards())
    or (award.rank == round.earned.size
      and round.chosen().has(award.winner)
      and round.has_loser(entrant.party))

  winners_beat(round.contest, round.earned, entrant)
  if round.ending is :decided(tie) {
    (contest, earned) = (round.contest, round.earned)
    decision_adds(round, entrant)
    if earned.has(award) {
      still_beats(contest, award, entrant, earned, round.awards())
    } else if not round.has_loser(entrant.party) {
      prove tie.leaders.has(award.winner)
      prove every winner in contest.entrants {
        if award.winner.is_standing_of(winner, earned) and contest.is_led_by(winner, earned) {
          contest.beats(award, entrant, round.awards())
        }
      } by {
        leader_beats(contest, award, winner, entrant, earned, round.awards())
      }
    }
  }
}

// Whether the figure that won the award is above any that the entrant has after these awards.
pub spec fn Contest.beats(self, award: Award, entrant: Entrant, awards: [Award]) -> Bool {
  @method.exact_figure(award.winner.votes, award.winner.held) is some(winning)
    and not (@figure_after(entrant, awards) is some(next) and not winning.exceeds(next))
}

// All that a round may know of an entrant. It leaves out both the party and its place in the list.
pub spec data Position { votes: Int, held: Int, is_undecided: Bool }

pub spec fn Contest.position_of(self, entrant: Entrant) -> Position {
  Position { votes: entrant.votes, held: entrant.held, is_undecided: @undecided.has(entrant.party) }
}

// Whether two contests are the same, but for the parties' numbers and their order.
pub spec fn Contest.is_shuffle_of(self, other: Contest) -> Bool {
  @seats == other.seats
    and @method == other.method
    and is_permutation(
      @entrants.map(entrant => @position_of(entrant)),
      other.entrants.map(entrant => other.position_of(entrant)),
    )
}

// Whether the party is named for the seats that the figures couldn't award.
pub spec fn Round.is_last_leader(self, party: Party) -> Bool {
  @unearned() is some(last) and any leader in last.leaders { leader.party == party }
}

// However its entrants are shuffled, a round gives each the same seats, and names it in the same
// tie. Only a decision can tell them apart.
pub proof fn shuffling_settles_nothing(first: Round, second: Round, one: Entrant, twin: Entrant) {
  require first.contest.is_shuffle_of(second.contest)
  require first.contest.entrants.has(one), second.contest.entrants.has(twin)
  require first.contest.position_of(one) == second.contest.position_of(twin)
  claim one.held_after(first.earned) == twin.held_after(second.earned)
  claim first.is_last_leader(one.party) == second.is_last_leader(twin.party)
  claim (first.unearned()?.seats else 0) == (second.unearned()?.seats else 0)

  end_level(first, second)
  wait_alike(first, second, one, twin)
}

// Whether the later contest is this one, after its `undecided` parties may have won more seats.
pub spec fn Contest.may_become(self, later: Contest) -> Bool {
  @seats == later.seats
    and @method == later.method
    and (every one in @entrants {
      any twin in later.entrants { twin.party == one.party }
    })
    and (every twin in later.entrants {
      any one in @entrants { twin.party == one.party }
    })
    and every one in @entrants {
      every twin in later.entrants {
        if twin.party == one.party {
          twin.votes == one.votes > 0
            and twin.held >= one.held
            and (@undecided.has(one.party)
              or (twin.held == one.held and not later.undecided.has(one.party)))
        }
      }
    }
}

// The seats that a round's figures awarded stand, however the earlier ties are decided.
pub proof fn earned_seats_stand(round: Round, later: Round, party: Party) {
  require round.contest.may_become(later.contest)
  claim round.earned.count(award => award.winner.party == party)
    <= later.earned.count(award => award.winner.party == party)

  ranks_stand(round.contest, round.earned, later)
  winners_are_entrants(round.contest, round.earned)
}

// Whether the figures leave the same parties tied in both rounds, for as many seats.
pub spec fn Round.has_tie_of(self, other: Round) -> Bool {
  @unearned() is some(own)
    and other.unearned() is some(tie)
    and own.cause == tie.cause
    and own.seats == tie.seats
    and every party: Party { @is_last_leader(party) == other.is_last_leader(party) }
}

// So does a tie of the round's own.
pub proof fn own_tie_stands(round: Round, later: Round) {
  require round.contest.may_become(later.contest), round.unearned()?.cause == :tie
  claim later.has_tie_of(round)

  if round.unearned() is some(tie) {
    (from, earned) = (round.earned.size, later.earned)
    ranks_stand(round.contest, round.earned, later)
    same_leaders(round.contest, later.contest, round.earned, earned[..from], tie.leaders)
    stops_at_tie(later, from, tie.leaders)
  }
}

// Gives out as many of the contest's seats as the figures decide.
pub fn Round.fill(contest: Contest) -> Round {
  proved require contest.entrants.all_distinct(entrant => entrant.party)
  claim result.contest == contest and not result.is_decided()
  claim result.awards().size + result.seats_waiting() <= contest.seats
  claim if contest.method is :divisors(_) and contest.entrants.size > 0 {
    result.awards().size + result.seats_waiting() == contest.seats
  }

  claim every party: Party {
    if result.involves(party) {
      any entrant in contest.entrants { entrant.party == party }
    }
  }

  var standing = copy contest.entrants, awards = List<Award>()
  var figures = standing.map(entrant => contest.method.figure(entrant.votes, entrant.held))
  while awards.size < contest.seats {
    invariant awards.size <= contest.seats and contest.has_earned(awards)
    invariant is_current(contest, standing, figures, awards)

    positions = highest(figures)
    if positions.is_empty() { break }

    leaders = positions.map(at => standing[at])
    proof highest_are_leaders(contest, standing, figures, awards, positions, leaders)
    seats_left = contest.seats - awards.size
    if reason_to_wait(leaders, seats_left, contest.undecided) is some(cause) {
      proof winners_are_entrants(contest, awards)
      waiting = Waiting { seats: seats_left, cause, leaders }
      return Round { contest, earned: awards, ending: :waiting(waiting) }
    }

    spec earlier = awards
    spec before = standing
    rank = awards.size
    for done, at in positions {
      invariant is_current(contest, standing, figures, awards)
      invariant awards.size == rank + done and awards[..rank] == earlier

      // Each leader gets one award of this rank, as it stood before any of them was served.
      invariant every each in 0..done {
        awards[rank + each].rank == rank and awards[rank + each].winner == leaders[each]
      }

      invariant every each in done..positions.size { standing[positions[each]] == leaders[each] }

      awards.push(Award { winner: standing[at], rank })
      standing[at].held += 1
      figures[at] = contest.method.figure(standing[at].votes, standing[at].held)
    }

    // Every leader has now been served, which completes this rank.
    proof rank_is_earned(contest, awards, earlier, leaders)
  }

  proof winners_are_entrants(contest, awards)
  Round { contest, earned: awards, ending: :complete }
}

// Gives the round's tied seats to these winners.
pub fn Round.decided_for(self, winners: [Entrant]) -> Round {
  proved require @ending is :waiting(tie)
    and tie.cause == :tie
    and winners.size == tie.seats
    and are_chosen_from(winners, tie.leaders)
  claim result.stems_from(self) and result.is_decided() and result.chosen() == winners

  :waiting(tie) = @ending else panic("only an open tie is decided")
  Round { ..self, ending: :decided(DecidedTie { leaders: tie.leaders, winners }) }
}

fn reason_to_wait(leaders: [Entrant], seats_left: Seats, undecided: [Party]) -> Cause? {
  if leaders.any(leader => undecided.has(leader.party)) { return :earlier_tie }
  if leaders.size > seats_left { :tie } else { none }
}
