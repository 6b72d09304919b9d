import ./allocation { allocate }
import ./fraction { Fraction }
import ./round_id { RoundId }
import ./samples { estonia, totals_of }

const both: Str = embed "../examples/lots.json"

test "decisions are read, and either part may be left out" {
  decisions = Decisions.parse(both)
  expect decisions.districts.get("Harbour")
    == Decision { tied: ["Pine", "Birch"], winners: ["Birch"] }
  expect decisions.compensation == Decision { tied: ["Birch", "Oak"], winners: ["Oak"] }
  expect Decisions.parse("\{}") == Decisions {}
}

test "unknown, missing and repeated fields are refused" {
  (part, bad) = each(
    (`"compensation"`, `"national"`),
    (`"winners": ["Oak"]`, `"winners": ["Oak"], "by": "lot"`),
    (`, "winners": ["Birch"]`, ""),
    (`"tied": ["Birch", "Oak"], `, ""),
    (`"winners": ["Oak"]`, `"winners": ["Oak"], "winners": ["Oak"]`),
    (`"Harbour":`, `"Harbour": { "tied": [], "winners": [] }, "Harbour":`),
    (`"compensation":`, `"districts": {}, "compensation":`),
  )

  expect Decisions.parse(both.replace(part, bad)) fails json.Error { .. }
}

// A, B and C tie for both seats of the district, and so compensation waits. D has fewer votes.
fn apply(tied: List<Text>, winners: List<Text>, round: RoundId = :district(0)) -> Round {
  totals = totals_of(3, [(2, [100, 100, 100, 99]), (0, [0, 0, 0, 0])])
  var rules = estonia()
  rules.remainder = Fraction { top: 1, bottom: 2 }
  Decision { tied, winners }.apply(allocate(rules, totals).round(round), totals.parties)
}

test "the order of a decision's names means nothing" {
  round = apply(["A", "B", "C"], ["A", "C"])
  expect round.winners() == [0, 2]
  expect apply(["C", "A", "B"], ["C", "A"]) == round
}

test "only a round's own tie can be decided" {
  expect apply([], [], round: :district(1)) fails Misfit.no_tie
  expect apply(["A", "B", "C"], ["A"], round: :compensation) fails Misfit.waits_for_district
}

test "a decision names just the parties in the tie, once each and as the election spells them" {
  tied = each("", "A B", "A B C D", "A B D", "A B C C", "A B B", "A B c", "A B Z")
  expect apply(tied.words().map(name => "{name}"), ["A", "B"]) fails Misfit.other_parties([
    "A", "B", "C",
  ])
}

test "a decision has a different tied party for each seat" {
  tied: List<Text> = ["A", "B", "C"]
  expect apply(tied, []) fails Misfit.winner_count(0, 2)
  expect apply(tied, ["A"]) fails Misfit.winner_count(1, 2)
  expect apply(tied, ["A", "B", "C"]) fails Misfit.winner_count(3, 2)
  expect apply(tied, ["B", "B"]) fails Misfit.repeated_winner("B")
  expect apply(tied, ["A", "D"]) fails Misfit.untied_winner("D")
  expect apply(tied, ["A", "b"]) fails Misfit.untied_winner("b")
}
