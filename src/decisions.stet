// The committee's tie decisions, as the user enters them in a JSON file.
import json { Json }
import ./drawn_order { Breach, begins_with }
import ./election { Name, Party, Seats }
import ./round { Entrant, Round, counts_once }

pub data Decisions {
  districts: Map<Text, Decision> = Map(),
  compensation: Decision? = none,
  order: List<Text> = [],  // the parties as they were drawn, for every tie in the count
}

pub Decisions is Json

// It names the whole tie, so that it can't outlive a recount that changes who's in it.
pub data Decision { tied: List<Text>, winners: List<Text> }

// It has the round's label and not its RoundId, since it may be a district that the election lacks.
pub data BadDecision { round_label: Text, misfit: Misfit }

pub type Misfit =
  | unknown_district
  | no_tie
  | waits_for_district
  | other_parties(tied: List<Text>)
  | winner_count(given: Size, seats: Seats)
  | repeated_winner(Text)
  | untied_winner(Text)
  | against_order(Breach)

pub BadDecision is Shown {
  fn text(self) -> Text {
    reason = match @misfit {
      :unknown_district => "the election has no such district"
      :no_tie => "that round has no tie"
      :waits_for_district => "that round is only waiting for a district tie"
      :other_parties(tied) => "\"tied\" must name these parties, once each: {tied.join(", ")}"
      :winner_count(given, seats) =>
        "it has {given.with_noun("winner", "winners")} for {seats.with_noun("seat", "seats")}"
      :repeated_winner(name) => "the winner {name} is named twice"
      :untied_winner(name) => "the winner {name} isn't in the tie"
      :against_order(breach) => "the order puts {breach.loser} before the winner {breach.winner}"
    }

    "the decision for {@round_label} can't be used: {reason}"
  }
}

// Whether no round has a decision of its own, though there may be an order.
pub spec fn Decisions.names_no_round(self) -> Bool {
  @districts.is_empty() and @compensation is none
}

// Whether all of the other decisions are among these, and this order begins with theirs.
pub spec fn Decisions.includes(self, others: Decisions) -> Bool {
  (others.compensation is none or others.compensation == @compensation)
    and begins_with(@order, others.order)
    and every name, made in others.districts { @districts.get(name) == made }
}

pub fn Decisions.parse(source: [u8]) -> Decisions { json.decode_strict<Decisions>(source) }

// Whether the decision names just the parties in the round's open tie, and one for each tied seat.
pub spec fn Decision.fits(self, round: Round, parties: [Name]) -> Bool {
  round.waiting() is some(tie)
    and tie.cause == :tie
    and are_names_of(@tied, tie.leaders, parties)
    and @winners.size == tie.seats
    and @winners.all_distinct(name => name)
    and every name in @winners { @tied.has(name) }
}

// Whether the round's tie was between the decision's parties, and went to its winners.
pub spec fn Decision.is_made_in(self, round: Round, parties: [Name]) -> Bool {
  round.ending is :decided(tie)
    and are_names_of(@tied, tie.leaders, parties)
    and are_names_of(@winners, round.chosen(), parties)
}

spec fn are_names_of(names: [Text], entrants: [Entrant], parties: [Name]) -> Bool {
  (every entrant in entrants { entrant.party < parties.size })
    and is_permutation(names, entrants.map(entrant => parties[entrant.party]))
}

// A decision gives one seat to each of the parties that it names as winners, and none to any other.
pub proof fn chosen_by_name(round: Round, made: Decision, parties: [Name], party: Party) {
  require parties.all_distinct(name => name), made.is_made_in(round, parties)
  claim round.chosen().count(winner => winner.party == party)
    == Int(party < parties.size and made.winners.has(parties[party]))

  winners = round.chosen()
  counts_once(winners, party)
}

// Returns the round with its tie decided, or fails with the Misfit.
pub fn Decision.apply(self, round: Round, parties: [Name]) -> Round {
  claim succeeds == @fits(round, parties)
  claim if succeeds { @is_made_in(result, parties) and result.stems_from(round) }

  :waiting(tie) = round.ending else fail Misfit.no_tie
  if tie.cause == :earlier_tie { fail Misfit.waits_for_district }

  tied: List<Text> = tie.leaders.map(leader => parties[leader.party])
  if not are_same_names(@tied, tied) { fail Misfit.other_parties(tied.sorted()) }
  if @winners.size != tie.seats { fail Misfit.winner_count(@winners.size, tie.seats) }

  var winners = List<Entrant>()
  named = @winners.sorted()
  proof permutation_distinct(named, @winners, name => name)
  for done, name in named {
    invariant winners.size == done and named[..done].all_distinct(each => each)
    invariant every at, winner in winners {
      tie.leaders.has(winner) and parties[winner.party] == named[at] and tied.has(named[at])
    }

    if named[..done].has(name) { fail Misfit.repeated_winner(name) }
    winners.push(tie.leaders[tied.find(name) else fail Misfit.untied_winner(name)])
  }

  prove winners.map(winner => parties[winner.party]) == named
  round.decided_for(winners)
}

fn are_same_names(some_names: [Text], others: [Text]) -> Bool {
  claim result == is_permutation(some_names, others)

  some_names.sorted() == others.sorted()
}
