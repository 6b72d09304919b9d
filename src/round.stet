// One round of an allocation: a district, or the compensation round. Both give each seat in turn to
// the party with the highest figure.
part proofs/round, proofs/round_order

import ./election { Party, Seats, Votes }
import ./figure { Figure, highest, is_highest }
import ./method { Method, figure_falls }
import ./ratio { Ratio, exceeds_is_transitive }

// A party as it stands when a seat is given out.
pub data Entrant { party: Party, votes: Votes, held: Seats }

// Parties with equal figures win together if there's a seat for each. Their awards share a rank,
// which is the number of awards that the round made before them.
pub data Award { winner: Entrant, rank: Size }

// The round's last seats, which can't be awarded until a tie is decided.
pub data Waiting { seats: Seats, cause: Cause, leaders: List<Entrant> }

pub type Cause =
  | tie          // The leaders' figures are equal, and there are fewer seats than leaders.
  | earlier_tie  // A leader's figure depends on who wins a tie in an earlier round.

// What a round starts from. The `undecided` parties are in an earlier tie, so each may hold more
// seats than its entrant says, and have a lower figure.
pub data Contest {
  seats: Seats,
  entrants: List<Entrant>,
  method: Method,
  undecided: List<Party> = [],
}

pub type Round {
  pub readonly contest: Contest,
  pub readonly awards: List<Award>,
  pub readonly waiting: Waiting?,
}
  claim @contest.entrants.all_distinct(entrant => entrant.party)
  claim @contest.has_earned(@awards)
  claim @contest.ends_with(@awards, @waiting)

  // A seat is never held back as tied when there are enough for all of the leaders.
  claim if @waiting is some(waiting) and waiting.cause == :tie {
    waiting.leaders.size > waiting.seats > 0
  }

// The definitions below are the rules of a round. None of them looks at where a party is listed.
pub spec fn Entrant.held_after(self, awards: [Award]) -> Int {
  @held + awards.count(award => award.winner.party == @party)
}

pub spec fn Contest.figure_after(self, entrant: Entrant, awards: [Award]) -> Ratio? {
  @method.exact_figure(entrant.votes, entrant.held_after(awards))
}

// Whether the entrant has a figure after these awards, and no other's is higher.
pub spec fn Contest.is_led_by(self, entrant: Entrant, awards: [Award]) -> Bool {
  @figure_after(entrant, awards) is some(own) and every rival in @entrants {
    not (@figure_after(rival, awards) is some(other) and other.exceeds(own))
  }
}

pub spec fn Entrant.is_standing_of(self, entrant: Entrant, awards: [Award]) -> Bool {
  @party == entrant.party and @votes == entrant.votes and @held == entrant.held_after(awards)
}

// Whether these are all of the parties that lead after the awards, once each, and no others.
pub spec fn Contest.has_leaders(self, leaders: [Entrant], awards: [Award]) -> Bool {
  opaque

  leaders.size > 0
    and leaders.all_distinct(leader => leader.party)
    and (every leader in leaders {
      any entrant in @entrants {
        leader.is_standing_of(entrant, awards) and @is_led_by(entrant, awards)
      }
    })
    and (every entrant in @entrants {
      if @is_led_by(entrant, awards) {
        any leader in leaders { leader.party == entrant.party }
      }
    })
}

// Whether each rank's awards went to all of the parties that led after the earlier ranks.
pub spec fn Contest.has_earned(self, awards: [Award]) -> Bool {
  decreases awards.size

  if awards.size == 0 { return true }
  rank = awards[awards.size - 1].rank
  rank < awards.size
    and @has_earned(awards[..rank])
    and @has_leaders(awards[rank..].map(award => award.winner), awards[..rank])
    and every award in awards[rank..] {
      award.rank == rank and not @undecided.has(award.winner.party)
    }
}

// A round ends when its seats run out, nobody has a figure, or its leaders can't all be served.
pub spec fn Contest.ends_with(self, awards: [Award], waiting: Waiting?) -> Bool {
  left = @seats - awards.size
  if waiting is some(last) {
    last.seats == left
      and left > 0
      and @has_leaders(last.leaders, awards)
      and if any leader in last.leaders { @undecided.has(leader.party) } {
        last.cause == :earlier_tie
      } else {
        last.cause == :tie and last.leaders.size > left
      }
  } else {
    left == 0
      or (left > 0 and every entrant in @entrants { @figure_after(entrant, awards) is none })
  }
}

pub fn Round.seats_waiting(self) -> Seats { @waiting?.seats else 0 }

pub fn Round.seats_won(self, party: Party) -> Seats {
  @awards.count(award => award.winner.party == party)
}

pub fn Round.is_tied(self, party: Party) -> Bool {
  @waiting is some(waiting) and waiting.leaders.any(leader => leader.party == party)
}

// Whether the party wins a seat in this round, or is named as a leader for one that's waiting.
pub spec fn Round.involves(self, party: Party) -> Bool {
  (any award in @awards { award.winner.party == party })
    or (@waiting is some(waiting) and any leader in waiting.leaders { leader.party == party })
}

pub proof fn ranks_never_fall(round: Round) {
  claim every at, award in round.awards {
    award.rank <= at and every earlier in 0..at { round.awards[earlier].rank <= award.rank }
  }

  earned_ranks_never_fall(round.contest, round.awards)
}

// Nobody is left wanting a seat with a figure as high as one that won a seat. So no seat went to
// the wrong party, and none was given to one side of a tie.
pub proof fn nobody_is_passed_over(round: Round, award: Award, entrant: Entrant) {
  require round.awards.has(award), round.contest.entrants.has(entrant), entrant.votes > 0
  claim round.contest.beats(award, entrant, round.awards)

  winners_beat(round.contest, round.awards, entrant)
}

// Whether the figure that won the award is above any that the entrant has after these awards.
pub spec fn Contest.beats(self, award: Award, entrant: Entrant, awards: [Award]) -> Bool {
  @method.exact_figure(award.winner.votes, award.winner.held) is some(winning)
    and not (@figure_after(entrant, awards) is some(next) and not winning.exceeds(next))
}

// All that a round may know of an entrant. It leaves out both the party and its place in the list.
pub spec data Position { votes: Int, held: Int, is_undecided: Bool }

pub spec fn Contest.position_of(self, entrant: Entrant) -> Position {
  Position { votes: entrant.votes, held: entrant.held, is_undecided: @undecided.has(entrant.party) }
}

// Whether two contests are the same, but for the parties' numbers and their order.
pub spec fn Contest.is_shuffle_of(self, other: Contest) -> Bool {
  @seats == other.seats
    and @method == other.method
    and is_permutation(
      @entrants.map(entrant => @position_of(entrant)),
      other.entrants.map(entrant => other.position_of(entrant)),
    )
}

pub spec fn Round.is_waiting_on(self, party: Party) -> Bool {
  @waiting is some(waiting) and any leader in waiting.leaders { leader.party == party }
}

// However its entrants are shuffled, a round gives each the same seats, and names it in the same
// tie.
pub proof fn order_settles_nothing(first: Round, second: Round, one: Entrant, twin: Entrant) {
  require first.contest.is_shuffle_of(second.contest)
  require first.contest.entrants.has(one), second.contest.entrants.has(twin)
  require first.contest.position_of(one) == second.contest.position_of(twin)
  claim one.held_after(first.awards) == twin.held_after(second.awards)
  claim first.is_waiting_on(one.party) == second.is_waiting_on(twin.party)
  claim first.seats_waiting() == second.seats_waiting()

  end_level(first, second)
  wait_alike(first, second, one, twin)
}

// Gives out as many of the contest's seats as the figures decide.
pub fn Round.fill(contest: Contest) -> Round {
  proved require contest.entrants.all_distinct(entrant => entrant.party)
  claim result.contest == contest
  claim result.awards.size + result.seats_waiting() <= contest.seats
  claim if contest.method is :divisors(_) and contest.entrants.size > 0 {
    result.awards.size + result.seats_waiting() == contest.seats
  }

  claim every party: Party {
    if result.involves(party) {
      any entrant in contest.entrants { entrant.party == party }
    }
  }

  var standing = copy contest.entrants, awards = List<Award>()
  var figures = standing.map(entrant => contest.method.figure(entrant.votes, entrant.held))
  while awards.size < contest.seats {
    invariant awards.size <= contest.seats and contest.has_earned(awards)
    invariant is_current(contest, standing, figures, awards)

    positions = highest(figures)
    if positions.is_empty() { break }

    leaders = positions.map(at => standing[at])
    proof highest_are_leaders(contest, standing, figures, awards, positions, leaders)
    seats_left = contest.seats - awards.size
    if reason_to_wait(leaders, seats_left, contest.undecided) is some(cause) {
      return Round { contest, awards, waiting: Waiting { seats: seats_left, cause, leaders } }
    }

    spec earlier = awards
    spec before = standing
    rank = awards.size
    for done, at in positions {
      invariant is_current(contest, standing, figures, awards)
      invariant awards.size == rank + done and awards[..rank] == earlier

      // Each leader gets one award of this rank, as it stood before any of them was served.
      invariant every each in 0..done {
        awards[rank + each].rank == rank and awards[rank + each].winner == leaders[each]
      }

      invariant every each in done..positions.size { standing[positions[each]] == leaders[each] }

      awards.push(Award { winner: standing[at], rank })
      standing[at].held += 1
      figures[at] = contest.method.figure(standing[at].votes, standing[at].held)
    }

    // Every leader has now been served, which completes this rank.
    proof rank_is_earned(contest, awards, earlier, leaders)
  }

  Round { contest, awards, waiting: none }
}

fn reason_to_wait(leaders: [Entrant], seats_left: Seats, undecided: [Party]) -> Cause? {
  if leaders.any(leader => undecided.has(leader.party)) { return :earlier_tie }
  if leaders.size > seats_left { :tie } else { none }
}
