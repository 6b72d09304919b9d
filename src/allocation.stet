// The exact allocation: a round in each district, and a compensation round for the remaining seats.
import ./election { Party, Seats }
import ./election_rules { Rules }
import ./fraction { Share }
import ./method { Method, quota_for }
import ./round { Contest, Entrant, Round }
import ./totals { DistrictTotals, Totals }

pub data Allocation { districts: List<Round>, compensation: Round }

pub data NobodyQualifies {}

pub NobodyQualifies is Shown {
  fn text(self) -> LogLine {
    "seats remain for compensation, but no party with votes reaches the threshold"
  }
}

pub fn Allocation.seats_awarded(self) -> Seats {
  claim result == awarded_in(self)

  @districts.sum(round => round.awards.size) + @compensation.awards.size
}

pub fn Allocation.seats_waiting(self) -> Seats {
  claim result == waiting_in(self)

  @districts.sum(round => round.seats_waiting()) + @compensation.seats_waiting()
}

pub fn Allocation.district_seats_won(self, party: Party) -> Seats { seats_won(@districts, party) }

spec fn awarded_in(allocation: Allocation) -> Int {
  allocation.districts.sum(round => round.awards.size) + allocation.compensation.awards.size
}

spec fn waiting_in(allocation: Allocation) -> Int {
  allocation.districts.sum(round => round.waiting?.seats else 0)
    + (allocation.compensation.waiting?.seats else 0)
}

spec fn votes_of(party: Party, totals: Totals) -> Int {
  totals.districts.sum(district => district.votes.get(party) else 0)
}

spec fn is_below(threshold: Share, party: Party, totals: Totals) -> Bool {
  cast = totals.districts.sum(district => district.votes.sum())
  votes_of(party, totals) * threshold.bottom < cast * threshold.top
}

pub fn allocate(rules: Rules, totals: Totals) -> Allocation {
  // Every seat is accounted for.
  claim if succeeds {
    awarded_in(result) + waiting_in(result) == totals.council_seats
  }

  // A party below the threshold neither wins a compensation seat nor ties for one.
  claim if succeeds {
    every party: Party {
      if is_below(rules.thresholds.compensation, party, totals) {
        not result.compensation.involves(party)
      }
    }
  }

  // An election is refused only if no party could take a compensation seat.
  claim if fails {
    every party in 0..totals.parties.size {
      votes_of(party, totals) == 0 or is_below(rules.thresholds.compensation, party, totals)
    }
  }

  contenders = qualified(totals, rules.thresholds.district)
  districts = totals.districts.map(district => district_round(rules, district, contenders))
  remaining = totals.council_seats
    - districts.sum(round => round.awards.size)
    - districts.sum(round => round.seats_waiting())

  parties = qualified(totals, rules.thresholds.compensation)
  if remaining > 0 and parties.is_empty() { fail NobodyQualifies {} }

  // A party skips one divisor for each seat that it won in a district.
  entrants = parties.map(party => {
    Entrant { party, votes: totals.votes_for(party), held: seats_won(districts, party) }
  })

  undecided = parties.filter(party => districts.any(round => round.is_tied(party)))
  compensation =
    Round.fill(Contest { seats: remaining, entrants, method: :divisors(rules.divisors), undecided })
  Allocation { districts, compensation }
}

// Returns the parties that have votes, and at least the threshold's share of all that were cast.
fn qualified(totals: Totals, threshold: Share) -> List<Party> {
  claim result.all_distinct(party => party)
  claim every party: Party {
    result.has(party)
      == (party < totals.parties.size
        and votes_of(party, totals) > 0
        and not is_below(threshold, party, totals))
  }

  needed = i128(totals.all_votes()) * threshold.top
  var parties = List<Party>()
  for party in 0..totals.parties.size {
    votes = totals.votes_for(party)
    if votes > 0 and i128(votes) * threshold.bottom >= needed { parties.push(party) }
  }

  parties
}

fn district_round(rules: Rules, district: DistrictTotals, parties: [Party]) -> Round {
  proved require parties.all_distinct(party => party)
  claim result.awards.size + result.seats_waiting() <= district.seats

  entrants = parties.map(party => Entrant { party, votes: district.votes[party], held: 0 })
  Round.fill(Contest { seats: district.seats, entrants, method: district_method(rules, district) })
}

fn district_method(rules: Rules, district: DistrictTotals) -> Method {
  cast = district.votes.sum()
  if district.seats == 0 or cast == 0 { return :no_quota }
  :quotas(district.quota else quota_for(rules.quota, cast, district.seats), rules.remainder)
}

fn seats_won(rounds: [Round], party: Party) -> Seats { rounds.sum(round => round.seats_won(party)) }
