import random
import ./fraction { Fraction }
import ./model { Outcome }
import ./round { Waiting }
import ./samples {
  Few, OneToFour, SmallElection, decision, draw_lots, draw_order, estonia, totals_of,
}

test "seats that the districts leave go to compensation, where district seats skip divisors" {
  allocation = allocate(estonia(), totals_of(6, [(4, [450, 340, 170, 40])]))
  expect allocation.districts[0].winners() == [0, 1, 0]
  expect allocation.compensation.winners() == [1, 2, 0]
}

test "the rounds are each district in turn, and then compensation" {
  totals = totals_of(7, [(1, [9, 1]), (2, [5, 5])])
  allocation = allocate(estonia(), totals)
  ids = allocation.round_ids()
  expect ids.map(id => id.label(totals)) == ["district 1", "district 2", "compensation"]
  expect ids.map(id => allocation.round(id).contest.seats) == [1, 2, 4]
}

test "a party on the threshold takes part, and one a vote below it doesn't" {
  expect allocate(estonia(), totals_of(40, [(0, [950, 50])])).compensation.seats_won(1) == 1
  expect allocate(estonia(), totals_of(40, [(0, [951, 49])])).compensation.seats_won(1) == 0
}

test "each round has its own threshold" {
  totals = totals_of(200, [(5, [960, 0]), (1, [0, 40])])
  var rules = estonia()
  expect allocate(rules, totals).district_seats_won(1) == 0

  rules.thresholds.district = Fraction.whole(0)
  allocation = allocate(rules, totals)
  expect allocation.district_seats_won(1) == 1 and allocation.compensation.seats_won(1) == 0
}

test "a district's own quota takes the place of the formula" {
  var totals = totals_of(4, [(4, [600, 400])])
  totals.districts[0].quota = election.OwnQuota { votes: Fraction.whole(500) }
  expect allocate(estonia(), totals).districts[0].winners() == [0, 1]
}

test "a district with no votes passes its seats on" {
  allocation = allocate(estonia(), totals_of(3, [(2, [0, 0]), (1, [9, 1])]))
  expect allocation.districts[0].all_awards().is_empty()
    and allocation.compensation.winners() == [0, 0]
}

test "a district tie holds up only the compensation seats that may depend on it" {
  totals = totals_of(6, [(3, [75, 75, 75, 75, 0]), (0, [0, 0, 0, 0, 160])])
  allocation = allocate(estonia(), totals)
  expect allocation.districts[0].seats_waiting() == 3
  expect allocation.compensation.winners() == [4, 4]
    and allocation.compensation.seats_waiting() == 1
}

test "an election is refused if seats remain and nobody may have them" {
  var rules = estonia()
  rules.thresholds.compensation = Fraction { top: 2, bottom: 3 }
  expect allocate(rules, totals_of(3, [(2, [50, 50])])) fails NobodyQualifies {}
  expect allocate(rules, totals_of(2, [(2, [50, 50])])).seats_awarded() == 2
  expect allocate(estonia(), totals_of(2, [(2, [0, 0])])) fails NobodyQualifies {}
}

test "one vote in the largest possible election decides a seat" {
  half = Int.max_value() / 2
  expect allocate(estonia(), totals_of(1, [(1, [half, half + 1])])).compensation.winners() == [1]
  expect allocate(estonia(), totals_of(1, [(1, [half, half])])).seats_waiting() == 1
}

fn for_district(name: Str, made: Decision) -> Decisions {
  var decisions = Decisions {}
  decisions.districts[name] = made
  decisions
}

test "a district tie's winners skip a divisor, so its loser leads in compensation" {
  totals = totals_of(4, [(3, [75, 75, 75, 75])])
  allocation = allocate(estonia(), totals, for_district("1", decision("ABCD", "ABD")))
  expect allocation.districts[0].winners() == [0, 1, 3] and allocation.compensation.winners() == [2]
  expect allocation.seats_decided() == 3 and allocation.seats_waiting() == 0
}

test "a compensation tie can be decided while other parties' district tie is open" {
  totals = totals_of(4, [(3, [75, 75, 75, 75, 0, 0]), (0, [0, 0, 0, 0, 100, 100])])
  allocation = allocate(estonia(), totals, Decisions { compensation: decision("EF", "F") })
  expect allocation.compensation.winners() == [5] and allocation.seats_waiting() == 3
}

test "a party below the threshold gets no compensation seat by winning a district tie" {
  var rules = estonia()
  rules.thresholds.district = Fraction.whole(0)
  totals = totals_of(50, [(3, [1, 1, 1, 1]), (0, [0, 0, 0, 99])])
  allocation = allocate(rules, totals, for_district("1", decision("ABCD", "ABC")))
  expect allocation.compensation.winners() == List.filled(47, 3)
}

test "a decision that doesn't fit is refused, with its round" {
  totals = totals_of(4, [(3, [75, 75, 75, 75]), (0, [0, 0, 0, 0])])
  made = decision("ABCD", "ABD")
  expect allocate(estonia(), totals, for_district("3", made)) fails BadDecision {
    round_label: "district 3",
    misfit: :unknown_district,
  }

  expect allocate(estonia(), totals, for_district("2", made)) fails BadDecision {
    round_label: "district 2",
    misfit: :no_tie,
  }

  expect allocate(estonia(), totals, Decisions {
    compensation: decision("ABCD", "A"),
  }) fails BadDecision { round_label: "compensation", misfit: :waits_for_district }
}

fn outcome_of(round: Round) -> Outcome {
  Outcome {
    won: round.all_awards().map(award => (Int(award.rank), award.winner.party)).sorted(),
    tied: if round.ending is :waiting(tie) { tie.leaders.map(leader => leader.party) } else { [] },
    tied_seats: round.seats_waiting(),
  }
}

// Returns each party's district seats, for every way in which the districts' ties could be decided.
fn possible_holdings(districts: [Outcome], party_count: Size) -> List<List<Int>> {
  var holdings: List<List<Int>> = [List.filled(party_count, 0)]
  for outcome in districts {
    var next = List<List<Int>>()
    for chosen in 0..(1 << outcome.tied.size) {
      if u64(chosen).count_ones() != outcome.tied_seats { continue }
      for before in holdings {
        var held = copy before
        for (_, party) in outcome.won { held[party] += 1 }
        for bit, party in outcome.tied { held[party] += (chosen >> bit) & 1 }
        next.push(held)
      }
    }

    holdings = next
  }

  holdings
}

// `settle` does to the model's outcome of a round what the decisions or the order should do.
fn expect_matches_model(
  allocation: Allocation,
  rules: Rules,
  totals: Totals,
  settle: fn(Outcome, RoundId) -> Outcome,
) {
  districts = List.filled_by(totals.districts.size, at => {
    settle(model.district(rules, totals, at), :district(at))
  })

  expect allocation.districts.map(round => outcome_of(round)) == districts
  found = outcome_of(allocation.compensation)
  holdings = possible_holdings(districts, totals.parties.size)
  for held in holdings {
    expected = model.compensation(rules, totals, held)
    if allocation.compensation.ending is :waiting(Waiting { cause: :earlier_tie, .. }) {
      expect holdings.size > 1 and expected.won.first_items(found.won.size) == found.won
    } else {
      expect found == settle(expected, :compensation)
    }
  }

  expect allocation.seats_awarded() + allocation.seats_waiting() == totals.council_seats
}

fn expect_awards_kept(before: Allocation, after: Allocation) {
  for id in before.round_ids() {
    earlier = before.round(id).all_awards()
    expect after.round(id).all_awards().first_items(earlier.size) == earlier
  }
}

test "every award matches the model's, however the district ties are decided" (
  small: SmallElection,
) {
  (rules, totals) = (small.rules(), small.totals())
  allocation = allocate(rules, totals) catch _ {
    districts = List.filled_by(totals.districts.size, at => model.district(rules, totals, at))
    held = possible_holdings(districts, totals.parties.size)[0]
    expect held.sum() < totals.council_seats
    expect model.compensation(rules, totals, held) == Outcome { won: [], tied: [], tied_seats: 0 }
    return
  }

  expect_matches_model(allocation, rules, totals, (outcome, _) => outcome)
}

fn decision_for(id: RoundId, decisions: Decisions, totals: Totals) -> Decision? {
  match id {
    :district(at) => decisions.districts.get(totals.districts[at].name)
    :compensation => decisions.compensation
  }
}

fn after_decision(outcome: Outcome, made: Decision?, totals: Totals) -> Outcome {
  drawn = made else return outcome
  expect drawn.tied.sorted() == outcome.tied.map(party => "{totals.parties[party]}")
  outcome.decided_for(outcome.tied.filter(party => drawn.winners.has(totals.parties[party])))
}

test "as decisions arrive, awards match the model's, and none is taken back" (
  small: SmallElection,
  copies: OneToFour,
  seed: Int,
) {
  (rules, totals) = (small.rules(), small.level_totals(copies))
  var before = allocate(rules, totals) catch NobodyQualifies(_) { return }
  for decisions in draw_lots(rules, totals, seed) {
    allocation = allocate(rules, totals, decisions)
    expect_matches_model(allocation, rules, totals, (outcome, id) => {
      after_decision(outcome, decision_for(id, decisions, totals), totals)
    })

    expect_awards_kept(before, allocation)
    before = allocation
  }

  expect before.seats_awarded() == totals.council_seats
}

test "as an order grows, awards match the model's, and none is taken back" (
  small: SmallElection,
  copies: OneToFour,
  seed: Int,
) {
  (rules, totals) = (small.rules(), small.level_totals(copies))
  plain = allocate(rules, totals) catch NobodyQualifies(_) { return }
  var before = plain
  for listed in 0..=4 {
    (order, names) = draw_order(listed, seed)
    allocation = allocate(rules, totals, Decisions { order: names })
    expect_matches_model(allocation, rules, totals, (outcome, _) => outcome.after_order(order))
    expect_awards_kept(before, allocation)
    if plain.seats_waiting() == 0 { expect allocation == plain }
    if listed >= 3 { expect allocation.seats_waiting() == 0 }
    before = allocation
  }
}

fn is_allowed(made: Decision?, order: [Party], totals: Totals) -> Bool {
  drawn = made else return true
  parties: List<Party> = [0, 1, 2, 3]
  tied = parties.filter(party => drawn.tied.has(totals.parties[party]))
  winners = parties.filter(party => drawn.winners.has(totals.parties[party]))
  model.allowed_winners(tied, winners.size, order).has(winners)
}

test "decisions are refused just when the model's order rules one out" (
  small: SmallElection,
  copies: OneToFour,
  listed: Few,
  seeds: (Int, Int),
) {
  (rules, totals) = (small.rules(), small.level_totals(copies))
  (order, names) = draw_order(listed, seeds.0)
  for decisions in draw_lots(rules, totals, seeds.1) {
    both = Decisions { ..decisions, order: names }
    made = [decisions.districts.get("1"), decisions.districts.get("2"), decisions.compensation]
    if made.find_where(one => not is_allowed(one, order, totals)) is some(at) {
      label = ["district 1", "district 2", "compensation"][at]
      _ = hold_rounds(rules, totals, both) catch BadDecision(bad) {
        expect bad.round_label == label and bad.misfit is :against_order(_)
        continue
      }

      panic("a decision against the order was accepted")
    }

    (before, after) = (hold_rounds(rules, totals, decisions), hold_rounds(rules, totals, both))
    expect_awards_kept(before, after)
  }
}

// Lists what a round gives to each party by name, in an order that doesn't depend on the input's.
fn by_name(round: Round, totals: Totals) -> (List<(Int, Text)>, List<Text>, Int) {
  outcome = outcome_of(round)
  won = outcome.won.map(((rank, party)) => (rank, "{totals.parties[party]}"))
  (won.sorted(), outcome.tied.map(party => "{totals.parties[party]}").sorted(), outcome.tied_seats)
}

fn shuffle(totals: Totals, seed: Int) -> Totals {
  var shuffled: List<Party> = [0, 1, 2, 3], rng = random.new(seed)
  rng.shuffle(edit shuffled)
  Totals {
    council_seats: totals.council_seats,
    parties: shuffled.map(party => totals.parties[party]),
    districts: totals.districts.reversed().map(district => {
      DistrictTotals { ..district, votes: shuffled.map(party => district.votes[party]) }
    }),
  }
}

fn expect_same_when_shuffled(rules: Rules, totals: Totals, decisions: Decisions, seed: Int) {
  shuffled = shuffle(totals, seed)
  first = allocate(rules, totals, decisions) catch NobodyQualifies(_) {
    expect allocate(rules, shuffled, decisions) fails NobodyQualifies {}
    return
  }

  second = allocate(rules, shuffled, decisions)
  expect by_name(first.compensation, totals) == by_name(second.compensation, shuffled)
  expect first.districts.map(round => by_name(round, totals))
    == second.districts.reversed().map(round => by_name(round, shuffled))
}

test "shuffling the parties and the districts changes nothing" (small: SmallElection, seed: Int) {
  expect_same_when_shuffled(small.rules(), small.totals(), Decisions {}, seed)
}

test "nor does it once ties are decided" (small: SmallElection, copies: OneToFour, seed: Int) {
  (rules, totals) = (small.rules(), small.level_totals(copies))
  for decisions in draw_lots(rules, totals, seed) {
    expect_same_when_shuffled(rules, totals, decisions, seed)
  }
}

test "nor does it under a drawn order, whoever is left out" (
  small: SmallElection,
  copies: OneToFour,
  listed: Few,
  seeds: (Int, Int),
) {
  decisions = Decisions { order: draw_order(listed, seeds.0).1 }
  expect_same_when_shuffled(small.rules(), small.level_totals(copies), decisions, seeds.1)
}
