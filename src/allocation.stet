// The exact allocation: a round in each district, and a compensation round for the remaining seats.
part proofs/allocation

import ./decisions { BadDecision, Decision, Decisions, chosen_by_name }
import ./drawn_order {
  BadOrder, DrawnOrder, begins_with, is_listed, is_left_to_order, is_order_of, keeps_order,
  same_draw,
}
import ./election { Name, Party, Seats }
import ./election_rules { Rules }
import ./fraction { Share }
import ./method { Method, exact_quota, quota_for }
import ./ratio { Ratio }
import ./round {
  Award, Contest, Entrant, Round, earned_seats_stand, only_entrants_are_involved, own_tie_stands,
}
import ./round_id { RoundId, district_label }
import ./totals { DistrictTotals, Totals }

pub data Allocation { districts: List<Round>, compensation: Round }

pub data NobodyQualifies {}

pub NobodyQualifies is Shown {
  fn text(self) -> LogLine {
    "seats remain for compensation, but no party with votes reaches the threshold"
  }
}

// Lists the rounds as they're held: each district, and then compensation.
pub fn Allocation.round_ids(self) -> List<RoundId> {
  List.filled_by(@districts.size, at => RoundId.district(at)) + [RoundId.compensation]
}

pub fn Allocation.round(self, id: RoundId) -> read Round {
  match id {
    :district(at) => @districts[at]
    :compensation => @compensation
  }
}

pub fn Allocation.seats_awarded(self) -> Seats {
  claim result == awarded_in(self)

  @districts.sum(round => round.seats_awarded()) + @compensation.seats_awarded()
}

pub fn Allocation.seats_waiting(self) -> Seats {
  claim result == waiting_in(self)

  @districts.sum(round => round.seats_waiting()) + @compensation.seats_waiting()
}

// Returns how many of the awarded seats went by a tie decision.
pub fn Allocation.seats_decided(self) -> Seats {
  @districts.sum(round => round.seats_decided()) + @compensation.seats_decided()
}

// Returns the seats that are neither awarded nor waiting, since no party may have them.
pub fn Allocation.seats_unfilled(self) -> Int {
  @compensation.contest.seats - @compensation.seats_awarded() - @compensation.seats_waiting()
}

pub fn Allocation.district_seats_won(self, party: Party) -> Seats { seats_won(@districts, party) }

spec fn awarded_in(allocation: Allocation) -> Int {
  allocation.districts.sum(round => round.awards().size) + allocation.compensation.awards().size
}

pub spec fn waiting_in(allocation: Allocation) -> Int {
  allocation.districts.sum(round => round.waiting()?.seats else 0)
    + (allocation.compensation.waiting()?.seats else 0)
}

spec fn votes_of(party: Party, totals: Totals) -> Int {
  totals.districts.sum(district => district.votes.get(party) else 0)
}

spec fn is_below(threshold: Share, party: Party, totals: Totals) -> Bool {
  cast = totals.districts.sum(district => district.votes.sum())
  votes_of(party, totals) * threshold.bottom < cast * threshold.top
}

pub spec fn takes_part(party: Party, threshold: Share, totals: Totals) -> Bool {
  party < totals.parties.size
    and votes_of(party, totals) > 0
    and not is_below(threshold, party, totals)
}

spec fn nobody_qualifies(rules: Rules, totals: Totals) -> Bool {
  every party in 0..totals.parties.size {
    votes_of(party, totals) == 0 or is_below(rules.thresholds.compensation, party, totals)
  }
}

// Whether the entrants are all of the parties that reach the threshold, and no others.
spec fn admits(contest: Contest, threshold: Share, totals: Totals) -> Bool {
  every party: Party {
    takes_part(party, threshold, totals)
      == any entrant in contest.entrants { entrant.party == party }
  }
}

// A district's quota is its own if it has one, and otherwise comes from all of its votes.
pub spec fn is_method_of(district: DistrictTotals, method: Method, rules: Rules) -> Bool {
  cast = district.votes.sum()
  if district.seats == 0 or cast == 0 { return method is :no_quota }
  :quotas(quota, remainder) = method else return false
  due = if district.quota is some(own) {
    Ratio.of(own.votes)
  } else {
    exact_quota(rules.quota, cast, district.seats)
  }

  Ratio.of(quota).equals(due) and remainder == rules.remainder
}

spec fn is_contest_of(
  district: DistrictTotals,
  contest: Contest,
  rules: Rules,
  totals: Totals,
) -> Bool {
  contest.seats == district.seats
    and is_method_of(district, contest.method, rules)
    and admits(contest, rules.thresholds.district, totals)
    and contest.undecided.is_empty()
    and every entrant in contest.entrants {
      district.votes.get(entrant.party) == entrant.votes and entrant.held == 0
    }
}

spec fn waits_on(round: Round, party: Party) -> Bool {
  round.waiting() is some(tie) and any leader in tie.leaders { leader.party == party }
}

// A party enters compensation with its overall votes, and the district seats that it won.
spec fn is_compensation_after(
  districts: [Round],
  contest: Contest,
  rules: Rules,
  totals: Totals,
) -> Bool {
  contest.method is :divisors(divisors)
    and divisors == rules.divisors
    and admits(contest, rules.thresholds.compensation, totals)
    and every entrant in contest.entrants {
      entrant.votes == votes_of(entrant.party, totals)
        and entrant.held == districts.sum(
          round => round.awards().count(award => award.winner.party == entrant.party)
        )
        and contest.undecided.has(entrant.party)
          == any round in districts { waits_on(round, entrant.party) }
    }
}

// Whether each round started from the contest that the rules and totals call for. Round's own
// claims then say who wins its seats.
pub spec fn Allocation.follows(self, rules: Rules, totals: Totals) -> Bool {
  opaque

  @districts.size == totals.districts.size
    and (every at, round in @districts {
      is_contest_of(totals.districts[at], round.contest, rules, totals)
    })
    and is_compensation_after(@districts, @compensation.contest, rules, totals)
    and @compensation.contest.seats
      == totals.council_seats
        - @districts.sum(round => round.awards().size)
        - @districts.sum(round => round.waiting()?.seats else 0)
}

spec fn is_decided_by(round: Round, decision: Decision?, order: [Text], totals: Totals) -> Bool {
  keeps_order(round, order, totals.parties)
    and if decision is some(made) {
      made.is_made_in(round, totals.parties)
    } else {
      is_left_to_order(round, order, totals.parties)
    }
}

// Whether every decision was carried out in its own round, and the order decided all of the other
// ties that it could, and no tie went against it.
pub spec fn Allocation.obeys(self, decisions: Decisions, totals: Totals) -> Bool {
  opaque

  @districts.size == totals.districts.size
    and (every name, _ in decisions.districts {
      any district in totals.districts { district.name == name }
    })
    and (every at, round in @districts {
      is_decided_by(
        round,
        decisions.districts.get(totals.districts[at].name),
        decisions.order,
        totals,
      )
    })
    and is_decided_by(@compensation, decisions.compensation, decisions.order, totals)
}

pub fn allocate(rules: Rules, totals: Totals, decisions: Decisions = Decisions {}) -> Allocation {
  claim if succeeds {
    result.follows(rules, totals) and result.obeys(decisions, totals)
  }

  // Every seat is accounted for.
  claim if succeeds {
    awarded_in(result) + waiting_in(result) == totals.council_seats
  }

  // A party below the threshold neither wins a compensation seat nor ties for one.
  claim if succeeds {
    every party: Party {
      if is_below(rules.thresholds.compensation, party, totals) {
        not result.compensation.involves(party)
      }
    }
  }

  // Unless a decision or the order is at fault, an election is refused only if no party could
  // take a compensation seat.
  claim if fails {
    nobody_qualifies(rules, totals)
      or (fails BadDecision(_) and not decisions.names_no_round())
      or (fails BadOrder(_) and not is_order_of(decisions.order, totals.parties))
  }

  allocation = hold_rounds(rules, totals, decisions)
  if allocation.seats_unfilled() > 0 { fail NobodyQualifies {} }
  allocation
}

// Holds every round, even in an election that has to be refused, whose last seats stay unfilled.
pub fn hold_rounds(
  rules: Rules,
  totals: Totals,
  decisions: Decisions = Decisions {},
) -> Allocation {
  claim if decisions.names_no_round() and is_order_of(decisions.order, totals.parties) { succeeds }
  claim if succeeds { is_order_of(decisions.order, totals.parties) }
  claim if succeeds {
    result.follows(rules, totals) and result.obeys(decisions, totals)
  }

  claim if succeeds {
    awarded_in(result) + waiting_in(result) + result.seats_unfilled() == totals.council_seats
  }

  // Decisions have no part in a district's figures.
  claim if succeeds {
    result.districts.size == totals.districts.size and every at, round in result.districts {
      round.stems_from(
        district_round(rules, totals.districts[at], qualified(totals, rules.thresholds.district))
      )
    }
  }

  // They reach compensation's figures only through the districts' seats.
  claim if succeeds {
    result.compensation.stems_from(Round.fill(result.compensation.contest))
      and result.compensation.contest.entrants.map(entrant => entrant.party)
        == qualified(totals, rules.thresholds.compensation)
      and (if every round in result.districts { round.waiting() is none } {
        result.compensation.contest.undecided.is_empty()
      })
  }

  claim if succeeds and result.seats_unfilled() > 0 { nobody_qualifies(rules, totals) }
  claim if succeeds {
    every party: Party {
      if is_below(rules.thresholds.compensation, party, totals) {
        not result.compensation.involves(party)
      }
    }
  }

  check_districts_exist(decisions, totals)
  order = DrawnOrder.of(decisions.order, totals.parties)
  contenders = qualified(totals, rules.thresholds.district)
  var districts = List<Round>()
  for done, district in totals.districts {
    invariant districts.size == done and every at, round in districts {
      is_contest_of(totals.districts[at], round.contest, rules, totals)
        and is_decided_by(
          round,
          decisions.districts.get(totals.districts[at].name),
          decisions.order,
          totals,
        )
        and round.stems_from(district_round(rules, totals.districts[at], contenders))
    }

    round = district_round(rules, district, contenders)
    decision = decisions.districts.get(district.name)
    districts.push(decide(round, decision, order, :district(done), totals))
  }

  remaining = totals.council_seats
    - districts.sum(round => round.seats_awarded())
    - districts.sum(round => round.seats_waiting())

  // A party skips one divisor for each seat that it won in a district.
  parties = qualified(totals, rules.thresholds.compensation)
  entrants = parties.map(party => {
    Entrant { party, votes: totals.votes_for(party), held: seats_won(districts, party) }
  })

  undecided = parties.filter(party => districts.any(round => round.keeps_waiting(party)))
  contest = Contest { seats: remaining, entrants, method: :divisors(rules.divisors), undecided }
  compensation = decide(Round.fill(contest), decisions.compensation, order, :compensation, totals)
  prove every at, round in districts {
    is_contest_of(totals.districts[at], round.contest, rules, totals)
  }

  prove every entrant in compensation.contest.entrants {
    entrant.votes == votes_of(entrant.party, totals)
  }

  proof only_entrants_are_involved(compensation)
  prove is_compensation_after(districts, compensation.contest, rules, totals)
  Allocation { districts, compensation }
}

spec fn wins(awards: [Award], party: Party) -> Int {
  awards.count(award => award.winner.party == party)
}

// Whether each round gives the party at least the seats that it had before.
pub spec fn Allocation.keeps_seats(self, party: Party, before: Allocation) -> Bool {
  @districts.size == before.districts.size
    and (every at, round in @districts {
      wins(round.awards(), party) >= wins(before.districts[at].awards(), party)
    })
    and wins(@compensation.awards(), party) >= wins(before.compensation.awards(), party)
}

// No decision takes back a seat that was awarded without it, in any round.
pub proof fn no_seat_is_taken_back(
  rules: Rules,
  totals: Totals,
  fewer: Decisions,
  more: Decisions,
  party: Party,
) {
  require totals.parties.all_distinct(name => name), more.includes(fewer)
  require hold_rounds(rules, totals, fewer) succeeds, hold_rounds(rules, totals, more) succeeds
  claim hold_rounds(rules, totals, more).keeps_seats(party, hold_rounds(rules, totals, fewer))

  (before, after) = (hold_rounds(rules, totals, fewer), hold_rounds(rules, totals, more))
  seats_stand(rules, totals, fewer, more, before, after, party)
}

// A count with no tie is the same under any order.
pub proof fn only_ties_are_drawn(rules: Rules, totals: Totals, decisions: Decisions) {
  require hold_rounds(rules, totals) succeeds, hold_rounds(rules, totals, decisions) succeeds
  require waiting_in(hold_rounds(rules, totals)) == 0
  claim hold_rounds(rules, totals, decisions) == hold_rounds(rules, totals)

  (plain, drawn) = (hold_rounds(rules, totals), hold_rounds(rules, totals, decisions))
  nothing_is_tied(plain, Decisions {}, totals)
  prove plain.districts == drawn.districts
}

// An order that lists every party finishes the count.
pub proof fn full_order_leaves_no_tie(
  rules: Rules,
  totals: Totals,
  decisions: Decisions,
  allocation: Allocation,
) {
  require allocation.follows(rules, totals), allocation.obeys(decisions, totals)
  require every name in totals.parties { decisions.order.has(name) }
  claim waiting_in(allocation) == 0

  prove every at, round in allocation.districts { round.waiting() is none } by {
    made = decisions.districts.get(totals.districts[at].name)
    nothing_waits(round, made, decisions.order, rules.thresholds.district, totals)
  }

  nothing_waits(
    allocation.compensation, decisions.compensation, decisions.order, rules.thresholds.compensation,
    totals,
  )
}

fn check_districts_exist(decisions: Decisions, totals: Totals) {
  claim succeeds == every name, _ in decisions.districts {
    any district in totals.districts { district.name == name }
  }

  names = Set<Text>.of(totals.districts.map(district => district.name))
  for name, _ in decisions.districts {
    if not names.has(name) {
      fail BadDecision { round_label: district_label(name), misfit: :unknown_district }
    }
  }
}

// Carries out the round's decision, or else the drawn order.
fn decide(
  take round: Round,
  decision: Decision?,
  order: DrawnOrder,
  id: RoundId,
  totals: Totals,
) -> Round {
  proved require not round.is_decided()
  claim fails
    == (decision is some(made)
      and not (made.fits(round, totals.parties)
        and keeps_order(made.apply(round, totals.parties), order.names, totals.parties)))
  claim if succeeds {
    is_decided_by(result, decision, order.names, totals)
      and result.stems_from(round)
      and result.awards().size + result.seats_waiting()
        == round.awards().size + round.seats_waiting()
  }

  made = decision else return order.apply(round, totals.parties)
  decided = made.apply(round, totals.parties) catch misfit {
    fail BadDecision { round_label: id.label(totals), misfit }
  }

  if order.find_breach(decided, totals.parties) is some(breach) {
    fail BadDecision { round_label: id.label(totals), misfit: :against_order(breach) }
  }

  decided
}

// Returns the parties that have votes, and at least the threshold's share of all that were cast.
fn qualified(totals: Totals, threshold: Share) -> List<Party> {
  claim result.all_distinct(party => party)
  claim every party: Party { result.has(party) == takes_part(party, threshold, totals) }

  needed = i128(totals.all_votes()) * threshold.top
  var parties = List<Party>()
  for party in 0..totals.parties.size {
    invariant parties.all_distinct(done => done)
    invariant every done: Party {
      parties.has(done) == (done < party and takes_part(done, threshold, totals))
    }

    votes = totals.votes_for(party)
    prove votes == votes_of(party, totals)
    if votes > 0 and i128(votes) * threshold.bottom >= needed { parties.push(party) }
  }

  parties
}

fn district_round(rules: Rules, district: DistrictTotals, parties: [Party]) -> Round {
  proved require parties.all_distinct(party => party)
  claim result.awards().size + result.seats_waiting() <= district.seats
  claim result.contest.seats == district.seats and result.contest.undecided.is_empty()
  claim is_method_of(district, result.contest.method, rules) and not result.is_decided()
  claim result.contest.entrants.map(entrant => entrant.party) == parties
  claim every entrant in result.contest.entrants {
    district.votes.get(entrant.party) == entrant.votes and entrant.held == 0
  }

  entrants = parties.map(party => Entrant { party, votes: district.votes[party], held: 0 })
  Round.fill(Contest { seats: district.seats, entrants, method: district_method(rules, district) })
}

fn district_method(rules: Rules, district: DistrictTotals) -> Method {
  claim is_method_of(district, result, rules)

  cast = district.votes.sum()
  if district.seats == 0 or cast == 0 { return :no_quota }
  :quotas(district.quota?.votes else quota_for(rules.quota, cast, district.seats), rules.remainder)
}

fn seats_won(rounds: [Round], party: Party) -> Seats { rounds.sum(round => round.seats_won(party)) }
