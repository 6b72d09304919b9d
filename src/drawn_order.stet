// An order of the parties, which the committee draws once and uses for every tie in the count.
part proofs/drawn_order

import ./election { Name, Party }
import ./round { Entrant, Round, counts_once }

pub type DrawnOrder { pub readonly names: List<Text>, places: Map<Text, Size> }
  claim every name: Text { @places.get(name) == @names.find(name) }

pub type BadOrder = repeated_party(Text) | unknown_party(Text)

pub BadOrder is Shown {
  fn text(self) -> Text {
    reason = match self {
      :repeated_party(name) => "{name} is named twice"
      :unknown_party(name) => "the election has no party {name}"
    }

    "the order can't be used: {reason}"
  }
}

pub spec fn is_order_of(names: [Text], parties: [Name]) -> Bool {
  names.all_distinct(name => name) and every name in names {
    any known in parties { known == name }
  }
}

pub spec fn begins_with(longer: [Text], names: [Text]) -> Bool {
  names.size <= longer.size and longer[..names.size] == names
}

pub spec fn is_listed(party: Party, names: [Text], parties: [Name]) -> Bool {
  party < parties.size and names.has(parties[party])
}

// A listed party comes before those that are listed after it, and those that are left out.
pub spec fn comes_before(party: Party, other: Party, names: [Text], parties: [Name]) -> Bool {
  party < parties.size
    and names.find(parties[party]) is some(own)
    and not (other < parties.size and names.find(parties[other]) is some(others) and others <= own)
}

// Whether no party that lost the round's tie comes before one that won it.
pub spec fn keeps_order(round: Round, names: [Text], parties: [Name]) -> Bool {
  every winner in round.chosen() {
    every party: Party {
      if round.has_loser(party) { not comes_before(party, winner.party, names, parties) }
    }
  }
}

// Whether the round has a tie of its own, and a listed party in it for each tied seat.
pub spec fn can_decide(round: Round, names: [Text], parties: [Name]) -> Bool {
  round.unearned() is some(tie)
    and tie.cause == :tie
    and tie.leaders.count(leader => is_listed(leader.party, names, parties)) >= tie.seats
}

// Whether the round's tie is decided just if the order can do that, and only for listed parties.
pub spec fn is_left_to_order(round: Round, names: [Text], parties: [Name]) -> Bool {
  round.is_decided() == can_decide(round, names, parties)
    and every winner in round.chosen() { is_listed(winner.party, names, parties) }
}

pub fn DrawnOrder.of(names: [Text], parties: [Name]) -> DrawnOrder {
  claim succeeds == is_order_of(names, parties)
  claim if succeeds { result.names == names }

  known = Set<Text>.of(parties)
  var places = Map<Text, Size>()
  for place, name in names {
    invariant is_order_of(names[..place], parties)
    invariant every each: Text { places.get(each) == names[..place].find(each) }

    if not known.has(name) { fail BadOrder.unknown_party(name) }
    if places.has(name) { fail BadOrder.repeated_party(name) }
    places[name] = place
  }

  DrawnOrder { names, places }
}

// The parties that are left out all share the place after the last one that's listed.
fn DrawnOrder.place(self, name: Str) -> Size { @places.get(name) else @names.size }

// Gives the round's tied seats to the parties that come first. If too few of them are listed, the
// tie stays open, since nothing was drawn among the rest.
pub fn DrawnOrder.apply(self, take round: Round, parties: [Name]) -> Round {
  proved require not round.is_decided()
  claim result.stems_from(round)
  claim is_left_to_order(result, @names, parties) and keeps_order(result, @names, parties)

  :waiting(tie) = round.ending else return round
  if tie.cause == :earlier_tie { return round }

  var listed = tie.leaders.filter(leader => @places.has(parties[leader.party]))
  proof count_same(
    tie.leaders,
    leader => @places.has(parties[leader.party]),
    leader => is_listed(leader.party, @names, parties),
  )
  if listed.size < tie.seats { return round }
  listed.sort_by_int(leader => @place(parties[leader.party]))
  round.decided_for(listed[..tie.seats])
}

// A tie's loser that comes before one of its winners.
pub data Breach { loser: Name, winner: Name }

// If the round's tie was decided against this order, returns its first loser and its last winner.
pub fn DrawnOrder.find_breach(self, round: Round, parties: [Name]) -> Breach? {
  claim (result is none) == keeps_order(round, @names, parties)

  :decided(tie) = round.ending else return none
  winners = tie.winners.map(winner => winner.party)
  last = winners.max_by(party => @place(parties[party])) else return none
  ahead = tie.leaders.filter(leader => @place(parties[leader.party]) < @place(parties[last]))
  losers = ahead.map(leader => leader.party).filter(party => not winners.has(party))
  first = losers.min_by(party => @place(parties[party])) else return none
  Breach { loser: parties[first], winner: parties[last] }
}
