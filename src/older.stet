// The older Python module in legacy/. older.py answers the port by calling it.
import glue
import ./election { Election, Party, Votes }
import ./election_rules { Rules }
import ./totals { Totals }

pub data OlderAward { party: Party, figure: F64 }
pub data OlderAllocation { districts: List<List<OlderAward>>, compensation: List<OlderAward> }

pub port Older {
  // Returns each district's votes for each party, in the election's order.
  total(election: Election) readonly -> List<List<Votes>> fails glue.LibraryError

  // Returns each round's awards in the order that they were made.
  allocate(rules: Rules, totals: Totals) readonly -> OlderAllocation fails glue.LibraryError
}

pub type BadAnswer = wrong_totals | unknown_district_or_party

pub BadAnswer is Shown {
  fn text(self) -> LogLine {
    match self {
      :wrong_totals => "its totals don't account for the votes that were cast"
      :unknown_district_or_party => "its awards aren't for this election's districts and parties"
    }
  }
}

pub fn OlderAllocation.of(rules: Rules, totals: Totals) -> OlderAllocation {
  older = Older.allocate(rules, totals)
  if older.districts.size != totals.districts.size
      or older.all_awards().any(award => award.party >= totals.parties.size) {
    fail BadAnswer.unknown_district_or_party
  }

  older
}

pub fn OlderAllocation.all_awards(self) -> List<OlderAward> { @districts.join([]) + @compensation }

pub fn OlderAllocation.seats_won(self, party: Party) -> Size {
  @all_awards().count(award => award.party == party)
}
