import ./fraction { Fraction }
import ./samples { estonia, totals_of }

fn parties_in(awards: [OlderAward]) -> List<Party> { awards.map(award => award.party) }

test "the Python module allocates both rounds" {
  older = OlderAllocation.of(estonia(), totals_of(6, [(4, [450, 340, 170, 40])]))
  expect older.districts.map(awards => parties_in(awards)) == [[0, 1, 0]]
  expect parties_in(older.compensation) == [1, 2, 0]
  expect older.districts[0][0].figure == 1.8 and older.seats_won(0) == 3
}

test "it's given a district's own quota" {
  var totals = totals_of(4, [(4, [600, 400])])
  totals.districts[0].quota = election.OwnQuota { votes: Fraction.whole(500) }
  expect parties_in(OlderAllocation.of(estonia(), totals).districts[0]) == [0, 1]
}

test "awards for a district or a party that doesn't exist are refused" {
  stranger = OlderAward { party: 2, figure: 1.0 }
  Older.allocate.answer_next(
    each(
      OlderAllocation { districts: [], compensation: [] },
      OlderAllocation { districts: [[stranger]], compensation: [] },
      OlderAllocation { districts: [[]], compensation: [stranger] },
    )
  )

  expect OlderAllocation.of(
    estonia(),
    totals_of(1, [(1, [2, 1])]),
  ) fails BadAnswer.unknown_district_or_party
}

test "an exception in the module is a failure" {
  var rules = estonia()
  rules.divisors.power = Fraction.whole(1000)
  expect OlderAllocation.of(rules, totals_of(9, [(0, [2, 1])])) fails glue.LibraryError { .. }
}
