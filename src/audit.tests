import ./fraction { Fraction }
import ./invention { Scale, invent }
import ./model
import ./older { Older }
import ./samples { OneToFour, SmallElection, decision, draw_lots, estonia, totals_of }

test "a remainder of exactly three quarters is lost to rounding" {
  audit = Audit.of(estonia(), totals_of(7, [(7, [506, 1000, 518])]))
  expect audit.verdict() == :other_seats
  expect audit.report() == """
    The first award that differs is seat 7 in district 1.
      older:  no award
      exact:  A (506 / (2024/7) - 1)
      effect: the parties end up with different seats
        A: older 1, exact 2
        B: older 4, exact 3

    """
}

test "a seat that's lost in a district may come back as compensation" {
  expect Audit.of(estonia(), totals_of(8, [(7, [506, 1000, 518])])).verdict() == :same_seats
}

test "a party exactly on the threshold is lost to rounding" {
  var rules = estonia()
  rules.thresholds.compensation = Fraction { top: 7, bottom: 100 }
  audit = Audit.of(rules, totals_of(30, [(0, [93, 7])]))
  expect audit.verdict() == :other_seats
  expect audit.report().contains("seat 18 in compensation.\n  older:  A (float 6.89")
  expect audit.report().contains("exact:  B (7 / 1^0.9)\n")
}

test "a tie that the older module settles is a difference" {
  expect Audit.of(estonia(), totals_of(1, [(0, [5, 5])])).report() == """
    The first award that differs is seat 1 in compensation.
      older:  A (float 5)
      exact:  a tie for 1 seat between A (5 / 1^0.9), B (5 / 1^0.9)
      effect: the older module settles an exact tie
        A: older 1, exact 0

    """
}

test "a tie after the first difference is reported, and isn't counted as a lost seat" {
  // A wins back in compensation the seat that it lost to rounding, and D and E tie for the last.
  totals = totals_of(12, [(7, [506, 1000, 518, 0, 0]), (0, [0, 0, 0, 400, 400])])
  expect Audit.of(estonia(), totals).report() == """
    The first award that differs is seat 7 in district 1.
      older:  no award
      exact:  A (506 / (2024/7) - 1)
      effect: the awards differ, and the final seats await a tie decision
        D: older 2, exact 1
      also:   in compensation, a tie for 1 seat between D (400 / 2^0.9), E (400 / 2^0.9)

    """
}

test "each waiting seat and district tie is reported once, wherever the first difference is" (
  small: SmallElection,
  first_winners: List<Party>,
) {
  (rules, totals) = (small.rules(), small.totals())
  awards = first_winners.map(party => OlderAward { party: party % 4, figure: 1.0 })
  Older.allocate.answer_next(OlderAllocation { districts: [awards, []], compensation: [] })
  audit = Audit.of(rules, totals) catch NobodyQualifies(_) { return }

  // This is the rest of each line that mentions waiting seats, starting with their number.
  mentions = audit.report().lines().filter_map(line => {
    line.cut_text("a tie for ").1 else line.cut_text("in compensation, ").1
  })

  var waiting = 0
  for mention in mentions {
    waiting += mention.cut(' ').0.to_int() else panic("expected a count")
  }

  expect audit.exact.seats_awarded() + waiting + audit.exact.seats_unfilled()
    == totals.council_seats

  ties = List.filled_by(2, at => model.district(rules, totals, at).tied)
  for at, tied in ties.filter(tied => not tied.is_empty()) {
    expect tied.all(party => mentions[at].contains("{totals.parties[party]} ("))
  }
}

test "if nobody qualifies, an election is refused only once its districts agree too" {
  var rules = estonia()
  rules.thresholds.compensation = Fraction { top: 3, bottom: 5 }
  expect Audit.of(rules, totals_of(8, [(7, [507, 999, 518])])) fails NobodyQualifies {}
  expect Audit.of(rules, totals_of(8, [(7, [506, 1000, 518])])).report() == """
    The first award that differs is seat 7 in district 1.
      older:  no award
      exact:  A (506 / (2024/7) - 1)
      effect: the parties end up with different seats
        A: older 1, exact 2
      also:   1 seat can't be filled, as no party reaches the compensation threshold

    """
}

test "of parties that win together, only those still due a seat are named" {
  first = OlderAward { party: 0, figure: 5.0 }
  Older.allocate.answer_next(OlderAllocation { districts: [[]], compensation: [first, first] })
  expect Audit.of(estonia(), totals_of(2, [(0, [5, 5])]))
    .report()
    .contains("exact:  B (5 / 1^0.9)\n")
}

// B wins the first seat. Then A, B and C tie for the other two, which are decided for A and C.
fn against_lots(given: [Party]) -> Audit {
  compensation = given.map(party => OlderAward { party, figure: 1.0 })
  Older.allocate.answer_next(OlderAllocation { districts: [[]], compensation })
  var rules = estonia()
  rules.divisors.power = Fraction.whole(1)
  Audit.of(rules, totals_of(3, [(0, [5, 10, 5, 4])]), Decisions {
    compensation: decision("ABC", "AC"),
  })
}

test "a decision's winners may be served in any order" {
  expect against_lots([1, 0, 2]).verdict() == :agrees
    and against_lots([1, 2, 0]).verdict() == :agrees
}

test "when a decided seat goes to the loser, the winners that aren't yet served are named" {
  effect = "  effect: the older module goes against a tie decision\n"
  expect against_lots([1, 1, 0]).report().contains("exact:  A (5 / 1), C (5 / 1)\n{effect}")
  expect against_lots([1, 2, 1]).report().contains("exact:  A (5 / 1)\n{effect}")
}

test "other differences around a decided tie keep their effects" {
  expect against_lots([0, 1, 2]).verdict() == :same_seats
  expect against_lots([1, 0, 0]).verdict() == :other_seats  // a winner is served twice
  expect against_lots([1, 0, 3]).verdict() == :other_seats  // D wasn't in the tie
  expect against_lots([1, 0]).verdict() == :other_seats
  expect against_lots([1, 0, 2, 1]).verdict() == :other_seats  // the loser's seat is an extra one
}

test "every report lists the decided ties, in round order among the waiting seats" (
  small: SmallElection,
  copies: OneToFour,
  seed: Int,
  first_winners: List<Party>?,
) {
  (rules, totals) = (small.rules(), small.level_totals(copies))
  for decisions in draw_lots(rules, totals, seed) {
    if first_winners is some(parties) {
      awards = parties.map(party => OlderAward { party: party % 4, figure: 1.0 })
      Older.allocate.answer_next(OlderAllocation { districts: [awards, []], compensation: [] })
    }

    audit = Audit.of(rules, totals, decisions) catch NobodyQualifies(_) { continue }
    lines = audit.report().lines()
    places = lines.filter_map(line => line.strip_prefix("  also:   in ")?.cut(',').0)
    expect places == ["district 1", "district 2", "compensation"].filter(place => places.has(place))

    for (place, made) in [
      ("district 1", decisions.districts.get("1")),
      ("district 2", decisions.districts.get("2")),
      ("compensation", decisions.compensation),
    ] {
      line = lines.first_where(line => line.starts_with("  also:   in {place}, ")) else ""
      (tie, winners) = line.cut_text(", decided for ")
      expect (winners else "") == (made?.winners.sorted().join(", ") else "")
      if made is some(drawn) { expect drawn.tied.all(name => tie.contains(" {name} (")) }
    }
  }
}

// A rule that older.py passed on wrongly would be reported as the older module's mistake.
test "far from any tie, the two agree under every kind of rule" (small: SmallElection) {
  for number in 1..=6 {
    election = invent(Scale { seats: 31, votes: 1_000_000_000_000 }, 1, number)
    audit = Audit.of(
      small.rules(),
      Totals.from_older_module(election),
    ) catch allocation.NobodyQualifies(_) {
      continue
    }

    expect audit.verdict() == :agrees
  }
}
