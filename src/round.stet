// One round of an allocation: a district, or the compensation round. Both give each seat in turn to
// the party with the highest figure.
import ./election { Party, Seats, Votes }
import ./figure { highest }
import ./method { Method }

// A party as it stands when a seat is given out.
pub data Entrant { party: Party, votes: Votes, held: Seats }

// Parties with equal figures win together if there's a seat for each. Their awards share a rank,
// which is the number of awards that the round made before them.
pub data Award { winner: Entrant, rank: Size }

// The round's last seats, which can't be awarded until a tie is decided.
pub data Waiting { seats: Seats, cause: Cause, leaders: List<Entrant> }

pub type Cause =
  | tie          // The leaders' figures are equal, and there are fewer seats than leaders.
  | earlier_tie  // A leader's figure depends on who wins a tie in an earlier round.

pub data Round { method: Method, awards: List<Award>, waiting: Waiting? }

pub fn Round.seats_waiting(self) -> Seats { @waiting?.seats else 0 }

pub fn Round.seats_won(self, party: Party) -> Seats {
  @awards.count(award => award.winner.party == party)
}

pub fn Round.is_tied(self, party: Party) -> Bool {
  @waiting is some(waiting) and waiting.leaders.any(leader => leader.party == party)
}

// Whether the party wins a seat in this round, or is named as a leader for one that's waiting.
pub spec fn Round.involves(self, party: Party) -> Bool {
  (any award in @awards { award.winner.party == party })
    or (@waiting is some(waiting) and any leader in waiting.leaders { leader.party == party })
}

// Gives out up to `seats` seats. The `undecided` parties are in an earlier tie, so each may hold
// more seats than its entrant says, and have a lower figure.
pub fn Round.fill(
  seats: Seats,
  entrants: [Entrant],
  method: Method,
  undecided: [Party] = [],
) -> Round {
  claim result.awards.size + result.seats_waiting() <= seats
  claim if method is :divisors(_) and entrants.size > 0 {
    result.awards.size + result.seats_waiting() == seats
  }

  // A seat is never held back as tied when there are enough for all of the leaders.
  claim if result.waiting is some(waiting) and waiting.cause == :tie {
    waiting.leaders.size > waiting.seats > 0
  }

  claim every party: Party {
    if result.involves(party) {
      any entrant in entrants { entrant.party == party }
    }
  }

  var standing = copy entrants, awards = List<Award>()
  var figures = entrants.map(entrant => method.figure(entrant.votes, entrant.held))
  while awards.size < seats {
    invariant awards.size <= seats and figures.size == entrants.size
    invariant if method is :divisors(_) {
      every figure in figures { figure is not none }
    }

    positions = highest(figures)
    if positions.is_empty() { break }

    leaders = positions.map(at => standing[at])
    seats_left = seats - awards.size
    if reason_to_wait(leaders, seats_left, undecided) is some(cause) {
      return Round { method, awards, waiting: Waiting { seats: seats_left, cause, leaders } }
    }

    rank = awards.size
    for at in positions {
      invariant if method is :divisors(_) {
        every figure in figures { figure is not none }
      }

      awards.push(Award { winner: standing[at], rank })
      standing[at].held += 1
      figures[at] = method.figure(standing[at].votes, standing[at].held)
    }
  }

  Round { method, awards, waiting: none }
}

fn reason_to_wait(leaders: [Entrant], seats_left: Seats, undecided: [Party]) -> Cause? {
  if leaders.any(leader => undecided.has(leader.party)) { return :earlier_tie }
  if leaders.size > seats_left { :tie } else { none }
}
