// One election, allocated both ways, and a report of how the two compare.
import ./allocation { Allocation, NobodyQualifies, hold_rounds, waiting_in }
import ./comparison { Difference, every_award_agrees, first_difference }
import ./decisions { Decisions }
import ./election { Party }
import ./election_rules { Rules }
import ./older { Older, OlderAllocation, OlderAward }
import ./round { Round }
import ./round_id { RoundId }
import ./totals { Totals }
import ./wording { entrant_list, name_list, seat_count }

pub type Audit {
  totals: Totals,
  pub readonly exact: Allocation,
  pub readonly older: OlderAllocation,
  difference: Difference?,
}
  claim (@difference is none) == every_award_agrees(@exact, @older)
  claim if @difference is some(first) { first.is_first(@exact, @older) }

pub table Verdict  | description: Str {
  agrees           | "every award agrees"
  other_seats      | "the parties end up with different seats"
  same_seats       | "the awards differ, but the seats come out the same"
  settled_tie      | "the older module settles an exact tie"
  awaits_tie       | "the awards differ, and the final seats await a tie decision"
  against_decision | "the older module goes against a tie decision"
}

pub fn Audit.of(rules: Rules, totals: Totals, decisions: Decisions = Decisions {}) -> Audit {
  // Its two allocations are the exact one and the older module's, for the same rules and totals.
  // Only the exact one is told the decisions.
  claim if succeeds {
    result.totals == totals
      and result.exact.follows(rules, totals)
      and result.exact.obeys(decisions, totals)
  }

  claim before Older.allocate(given_rules, given_totals) {
    given_rules == rules and given_totals == totals
  }

  claim Older.allocate.calls.size <= 1
  claim if succeeds {
    any Older.allocate returned answer { identical(answer, result.older) }
  }

  // A council that's left short of seats is never passed as correct.
  claim if succeeds and result.agrees() { result.exact.seats_unfilled() == 0 }

  // A refusal never hides a difference.
  claim if fails NobodyQualifies(_) {
    any Older.allocate returned answer {
      any first_difference(exact, older) returned _ {
        exact.follows(rules, totals)
          and exact.obeys(decisions, totals)
          and identical(older, answer)
          and every_award_agrees(exact, older)
      }
    }
  }

  exact = hold_rounds(rules, totals, decisions)
  older = OlderAllocation.of(rules, totals)
  difference = first_difference(exact, older)
  if difference is none and exact.seats_unfilled() > 0 { fail NobodyQualifies {} }
  Audit { totals, exact, older, difference }
}

pub spec fn Audit.agrees(self) -> Bool { every_award_agrees(@exact, @older) }

// The party's seats from the older module, less its exact awards.
spec fn Audit.surplus(self, party: Party) -> Int {
  @older.all_awards().count(award => award.party == party)
    - @exact.districts.sum(round => round.awards().count(award => award.winner.party == party))
    - @exact.compensation.awards().count(award => award.winner.party == party)
}

spec fn Audit.has_same_seats(self, party: Party) -> Bool { @surplus(party) == 0 }

// Whether the older module gave this seat to one of the parties that tie for it.
spec fn settles_tie(seat: Int, round: Round, older: [OlderAward]) -> Bool {
  seat == round.awards().size
    and round.waiting() is some(tie)
    and older.get(seat) is some(given)
    and any leader in tie.leaders { leader.party == given.party }
}

// Whether the older module gave this decided seat to a party that lost the tie.
spec fn defies_decision(seat: Int, round: Round, older: [OlderAward]) -> Bool {
  round.earned.size <= seat < round.awards().size
    and older.get(seat) is some(given)
    and round.has_loser(given.party)
}

pub fn Audit.verdict(self) -> Verdict {
  claim (result == :agrees) == (@difference is none)
  claim (result == :agrees) == @agrees()
  claim if @difference is some(first) {
    (result == :settled_tie) == match first.round {
      :district(at) => settles_tie(first.seat, @exact.districts[at], @older.districts[at])
      :compensation => settles_tie(first.seat, @exact.compensation, @older.compensation)
    }
  }

  claim if @difference is some(first) {
    (result == :against_decision) == match first.round {
      :district(at) => defies_decision(first.seat, @exact.districts[at], @older.districts[at])
      :compensation => defies_decision(first.seat, @exact.compensation, @older.compensation)
    }
  }

  claim if result is :same_seats | :other_seats {
    (result == :same_seats) == every party in 0..@totals.parties.size { @has_same_seats(party) }
  }

  // A tie decision can only add to a party's seats. So while one is awaited, the outcome is never
  // called the same, and is called different only if the older module leaves a party short.
  claim if waiting_in(@exact) > 0 and result is not :settled_tie | :against_decision {
    result != :same_seats
      and (result == :other_seats) == any party in 0..@totals.parties.size { @surplus(party) < 0 }
  }

  claim if result == :awaits_tie { waiting_in(@exact) > 0 }

  difference = @difference else return :agrees
  round = @exact.round(difference.round)
  if @older_awards(difference.round).get(difference.seat) is some(given) {
    if difference.seat == round.seats_awarded() and round.keeps_waiting(given.party) {
      return :settled_tie
    }

    if round.is_decided_against(given.party, difference.seat) { return :against_decision }
  }

  if @exact.seats_waiting() > 0 and not @leaves_a_party_short() { return :awaits_tie }
  if @changed_seats().is_empty() { :same_seats } else { :other_seats }
}

pub fn Audit.report(self) -> Text {
  claim result.starts_with("Every award agrees") == @agrees()
  claim if @difference is some(first) {
    result.starts_with("The first award that differs is seat {first.seat + 1} in ")
  }

  difference = @difference
    else return "Every award agrees, for {seat_count(@totals.council_seats)}.\n{@also_lines()}"
  label = difference.round.label(@totals)
  var text = "The first award that differs is seat {difference.seat + 1} in {label}.\n"
  text.add("  older:  {@older_line(difference)}\n")
  text.add("  exact:  {@exact_line(difference)}\n")
  text.add("  effect: {@verdict().description}\n")
  for line in @changed_seats() { text.add("    {line}\n") }
  text + @also_lines()
}

fn Audit.older_awards(self, id: RoundId) -> [OlderAward] {
  match id {
    :district(at) => @older.districts[at]
    :compensation => @older.compensation
  }
}

fn Audit.older_line(self, difference: Difference) -> Text {
  given = @older_awards(difference.round).get(difference.seat) else return "no award"
  "{@totals.parties[given.party]} (float {given.figure})"
}

fn Audit.exact_line(self, difference: Difference) -> Text {
  round = @exact.round(difference.round)
  awards = round.all_awards()
  if awards.get(difference.seat) is some(due) {
    // Of the parties that win together here, leave out those that the older module has served.
    served = @older_awards(difference.round)[due.rank..difference.seat].map(award => award.party)
    unserved = awards.filter(award => award.rank == due.rank and not served.has(award.winner.party))
    return entrant_list(unserved.map(award => award.winner), round, @totals)
  }

  @waiting_line(round) else "no award"
}

fn Audit.waiting_line(self, round: Round) -> Text? {
  :waiting(waiting) = round.ending else return none
  seats = seat_count(waiting.seats)
  match waiting.cause {
    :tie => "a tie for {seats} between {entrant_list(waiting.leaders, round, @totals)}"
    :earlier_tie => "{seats} waiting for a district tie"
  }
}

fn Audit.decided_line(self, round: Round) -> Text? {
  :decided(tie) = round.ending else return none
  tied = entrant_list(tie.leaders, round, @totals, sort_key: :name)
  winners = name_list(tie.winners, @totals)
  "a tie for {seat_count(tie.winners.size)} between {tied}, decided for {winners}"
}

// Has a line for each decided tie, and for each round whose last seats aren't awarded, unless
// they're the difference.
fn Audit.also_lines(self) -> Text {
  var lines = List<Text>()
  for id in @exact.round_ids() {
    round = @exact.round(id)
    if @decided_line(round) is some(line) { lines.push("in {id.label(@totals)}, {line}") }
    if @difference == (Difference { round: id, seat: round.seats_awarded() }) { continue }
    if @waiting_line(round) is some(line) { lines.push("in {id.label(@totals)}, {line}") }
  }

  if @exact.seats_unfilled() > 0 {
    seats = seat_count(@exact.seats_unfilled())
    lines.push("{seats} can't be filled, as no party reaches the compensation threshold")
  }

  lines.map(line => "  also:   {line}\n").join("")
}

fn Audit.exact_seats(self, party: Party) -> Int {
  @exact.district_seats_won(party) + @exact.compensation.seats_won(party)
}

// Whether the older module gives some party fewer seats than it has already won.
fn Audit.leaves_a_party_short(self) -> Bool {
  claim result == any party in 0..@totals.parties.size { @surplus(party) < 0 }

  for party in 0..@totals.parties.size {
    if @older.seats_won(party) < @exact_seats(party) { return true }
  }

  false
}

// Returns a line for each party whose seats in the whole council differ.
fn Audit.changed_seats(self) -> List<Text> {
  claim result.is_empty() == every party in 0..@totals.parties.size { @has_same_seats(party) }

  var lines = List<Text>()
  for party, name in @totals.parties {
    invariant lines.is_empty() == every done in 0..party { @has_same_seats(done) }

    older = @older.seats_won(party)
    exact = @exact_seats(party)
    prove (older == exact) == @has_same_seats(party)
    if older != exact { lines.push("{name}: older {older}, exact {exact}") }
  }

  lines
}
