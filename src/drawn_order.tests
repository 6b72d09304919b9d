import ./allocation { allocate }
import ./fraction { Fraction }
import ./round_id { RoundId }
import ./samples { decision, estonia, letters, totals_of }

const parties: List<Name> = ["A", "B", "C", "D", "E"]

fn order(names: Str) -> DrawnOrder { DrawnOrder.of(letters(names), parties) }

// A, B, C and D tie for both seats of the first district, and so compensation waits. E has fewer
// votes, and the second district has no tie.
fn undecided(id: RoundId = :district(0)) -> Round {
  var rules = estonia()
  rules.remainder = Fraction { top: 1, bottom: 4 }
  allocation = allocate(rules, totals_of(3, [(2, [100, 100, 100, 100, 99]), (0, [0, 0, 0, 0, 0])]))
  allocation.round(id)
}

fn winners(round: Round) -> Text {
  round.winners().map(party => "{parties[party]}").sorted().join("")
}

test "an order names each party at most once, as the election spells it" {
  expect order("ABCB") fails BadOrder.repeated_party("B")
  expect order("AZB") fails BadOrder.unknown_party("Z")
  expect order("Ab") fails BadOrder.unknown_party("b")
}

test "a tie's seats go to those of its parties that come first" {
  (names, expected) = each(("ABCDE", "AB"), ("DBCAE", "BD"), ("ECADB", "AC"))
  round = order(names).apply(undecided(), parties)
  expect winners(round) == expected and round.seats_decided() == 2 and round.ending is :decided(_)
}

test "a party that's left out comes after the listed ones" {
  expect winners(order(each("DC", "DCB", "EDC")).apply(undecided(), parties)) == "CD"
}

test "a tie stays open if the order would have to choose among parties that it leaves out" {
  expect order(each("", "E", "C", "EC")).apply(undecided(), parties) == undecided()
}

test "a round with no tie of its own is left as it is" {
  round = undecided(each(RoundId.district(1), RoundId.compensation))
  expect order("ABCDE").apply(round, parties) == round
}

fn breach(names: Str, chosen: Str) -> Breach? {
  order(names).find_breach(decision("ABCD", chosen).apply(undecided(), parties), parties)
}

test "a decision may follow the order, and choose among the parties that it leaves out" {
  (names, chosen) =
    each(("DBCA", "BD"), ("EDB", "DB"), ("C", "CA"), ("C", "DC"), ("E", "BD"), ("", "BD"))
  expect breach(names, chosen) is none
}

test "a decision can't pass over a party that comes before one of its winners" {
  expect breach("DBCA", "CD") == Breach { loser: "B", winner: "C" }
  expect breach("DBCA", "AC") == Breach { loser: "D", winner: "A" }
  expect breach("DB", "AD") == Breach { loser: "B", winner: "A" }

  // This order can't decide the tie by itself, but C is still due one of the seats.
  expect breach("C", each("AB", "BA")) == Breach { loser: "C", winner: "A" }
}
