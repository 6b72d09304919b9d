import ./samples { SmallElection }

const town: Str = embed "../examples/town.json"

test "the Python module totals each district" {
  totals = Totals.from_older_module(Election.parse(town))
  expect totals.districts.map(district => district.votes)
    == [[1112, 735, 335, 101], [585, 808, 491, 82]]
  expect totals.votes_for(3) == 183 and totals.all_votes() == 4249
}

test "a party that a station leaves out has no votes there" {
  totals = Totals.from_older_module(Election.parse(town.replace(`"Pine": 610, `, "")))
  expect totals.districts[0].votes == [502, 735, 335, 101]
}

test "totals too large for a float are kept" {
  totals = Totals.from_older_module(Election.parse(town.replace("610", "9007199254740993")))
  expect totals.districts[0].votes[0] == 9_007_199_254_741_495
}

test "totals that lose a district, a party or a vote are refused" {
  rows: List<List<Votes>> = match each(0..3) {
    0 => [[1112, 735, 335, 101]]
    1 => [[1112, 735, 436], [585, 808, 491, 82]]
    else => [[1112, 735, 335, 101], [585, 808, 491, 81]]
  }

  Older.total.answer_next(rows)
  expect Totals.from_older_module(Election.parse(town)) fails BadAnswer.wrong_totals
}

test "totals that give one party's votes to another are refused" {
  Older.total.answer_next([[735, 1112, 335, 101], [585, 808, 491, 82]])
  expect Totals.from_older_module(Election.parse(town)) fails BadAnswer.wrong_totals
}

test "totals that are made into an election come back the same" (small: SmallElection) {
  expect Totals.from_older_module(small.totals().as_election()) == small.totals()
}
