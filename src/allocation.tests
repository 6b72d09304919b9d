import ./fraction { Fraction }
import ./samples { estonia, totals_of }

fn winners(round: Round) -> List<Party> { round.awards.map(award => award.winner.party) }

test "seats that the districts leave go to compensation, where district seats skip divisors" {
  allocation = allocate(estonia(), totals_of(6, [(4, [450, 340, 170, 40])]))
  expect winners(allocation.districts[0]) == [0, 1, 0]
  expect winners(allocation.compensation) == [1, 2, 0]
}

test "a party on the threshold takes part, and one a vote below it doesn't" {
  expect allocate(estonia(), totals_of(40, [(0, [950, 50])])).compensation.seats_won(1) == 1
  expect allocate(estonia(), totals_of(40, [(0, [951, 49])])).compensation.seats_won(1) == 0
}

test "each round has its own threshold" {
  totals = totals_of(200, [(5, [960, 0]), (1, [0, 40])])
  var rules = estonia()
  expect allocate(rules, totals).district_seats_won(1) == 0

  rules.thresholds.district = Fraction.whole(0)
  allocation = allocate(rules, totals)
  expect allocation.district_seats_won(1) == 1 and allocation.compensation.seats_won(1) == 0
}

test "a district's own quota takes the place of the formula" {
  var totals = totals_of(4, [(4, [600, 400])])
  totals.districts[0].quota = Fraction.whole(500)
  expect winners(allocate(estonia(), totals).districts[0]) == [0, 1]
}

test "a district with no votes passes its seats on" {
  allocation = allocate(estonia(), totals_of(3, [(2, [0, 0]), (1, [9, 1])]))
  expect allocation.districts[0].awards.is_empty() and winners(allocation.compensation) == [0, 0]
}

test "a district tie holds up only the compensation seats that may depend on it" {
  totals = totals_of(6, [(3, [75, 75, 75, 75, 0]), (0, [0, 0, 0, 0, 160])])
  allocation = allocate(estonia(), totals)
  expect allocation.districts[0].seats_waiting() == 3
  expect winners(allocation.compensation) == [4, 4] and allocation.compensation.seats_waiting() == 1
}

test "an election is refused if seats remain and nobody may have them" {
  var rules = estonia()
  rules.thresholds.compensation = Fraction { top: 2, bottom: 3 }
  expect allocate(rules, totals_of(3, [(2, [50, 50])])) fails NobodyQualifies {}
  expect allocate(rules, totals_of(2, [(2, [50, 50])])).seats_awarded() == 2
  expect allocate(estonia(), totals_of(2, [(2, [0, 0])])) fails NobodyQualifies {}
}

test "one vote in the largest possible election decides a seat" {
  half = Int.max_value() / 2
  expect winners(allocate(estonia(), totals_of(1, [(1, [half, half + 1])])).compensation) == [1]
  expect allocate(estonia(), totals_of(1, [(1, [half, half])])).seats_waiting() == 1
}
