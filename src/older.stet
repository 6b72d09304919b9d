// The older Python module in legacy/. older.py answers the port by calling it.
import glue
import tasks
import ./election { Election, Party, Votes }
import ./election_rules { Rules }
import ./totals { Totals }

pub data OlderAward { party: Party, figure: F64 }
pub data OlderAllocation { districts: List<List<OlderAward>>, compensation: List<OlderAward> }

pub port Older {
  // Returns each district's votes for each party, in the election's order.
  total(election: Election) readonly -> List<List<Votes>> fails glue.LibraryError

  // Returns each round's awards in the order that they were made.
  allocate(rules: Rules, totals: Totals) readonly -> OlderAllocation fails glue.LibraryError
}

pub type BadAnswer = no_answer | wrong_totals | unknown_district_or_party

pub BadAnswer is Shown {
  fn text(self) -> LogLine {
    match self {
      :no_answer => "a call to it ended without a usable answer"
      :wrong_totals => "its totals don't account for the votes that were cast"
      :unknown_district_or_party => "its awards aren't for this election's districts and parties"
    }
  }
}

// Every call of the port goes through this, since one panics if the module's process dies during
// it. Pass only the call, so that a panic in the exact count is never blamed on the module.
pub fn catch_crash<R: Copy + Owned>(call: concurrent fn() -> R fails glue.LibraryError) -> R {
  tasks.isolated(call) catch tasks.StopReport(_) { fail BadAnswer.no_answer }
}

pub fn OlderAllocation.of(rules: Rules, totals: Totals) -> OlderAllocation {
  older = catch_crash(() => Older.allocate(rules, totals))
  if older.districts.size != totals.districts.size
      or older.all_awards().any(award => award.party >= totals.parties.size) {
    fail BadAnswer.unknown_district_or_party
  }

  older
}

pub fn OlderAllocation.all_awards(self) -> List<OlderAward> { @districts.join([]) + @compensation }

pub fn OlderAllocation.seats_won(self, party: Party) -> Size {
  @all_awards().count(award => award.party == party)
}
