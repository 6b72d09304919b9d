// An order of the parties, which the committee draws once and uses for every tie in the count.
import ./decisions { Misfit }
import ./election { Name }
import ./round { Entrant, Round }

pub type DrawnOrder { pub readonly names: List<Text>, places: Map<Text, Size> }

pub type BadOrder = repeated_party(Text) | unknown_party(Text)

pub BadOrder is Shown {
  fn text(self) -> Text {
    reason = match self {
      :repeated_party(name) => "{name} is named twice"
      :unknown_party(name) => "the election has no party {name}"
    }

    "the order can't be used: {reason}"
  }
}

pub fn DrawnOrder.of(names: [Text], parties: [Name]) -> DrawnOrder {
  known = Set<Text>.of(parties)
  var places = Map<Text, Size>()
  for place, name in names {
    if not known.has(name) { fail BadOrder.unknown_party(name) }
    if places.has(name) { fail BadOrder.repeated_party(name) }
    places[name] = place
  }

  DrawnOrder { names, places }
}

// The parties that are left out all share the place after the last one that's listed.
fn DrawnOrder.place(self, name: Str) -> Size { @places.get(name) else @names.size }

// Gives the round's tied seats to the parties that come first. If too few of them are listed, the
// tie stays open, since nothing was drawn among the rest.
pub fn DrawnOrder.apply(self, take round: Round, parties: [Name]) -> Round {
  tie = round.waiting else return round
  if tie.cause == :earlier_tie { return round }

  var listed = tie.leaders.filter(leader => @places.has(parties[leader.party]))
  if listed.size < tie.seats { return round }
  listed.sort_by_int(leader => @place(parties[leader.party]))
  round.decided_for(listed[..tie.seats])
}

// Fails with a Misfit if the round's tie was decided against this order.
pub fn DrawnOrder.check(self, round: Round, parties: [Name]) {
  tie = round.decided else return
  winners = round.awards.last_items(tie.seats).map(award => award.winner.party)
  last = winners.max_by(party => @place(parties[party])) else return
  ahead = tie.leaders.filter(leader => @place(parties[leader.party]) < @place(parties[last]))
  losers = ahead.map(leader => leader.party).filter(party => not winners.has(party))
  first = losers.min_by(party => @place(parties[party])) else return
  fail Misfit.against_order(parties[first], parties[last])
}
