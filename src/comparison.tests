import ./allocation { allocate }
import ./election { Party }
import ./samples { SmallElection, estonia, totals_of }

fn awards_to(parties: [Party]) -> List<OlderAward> {
  parties.map(party => OlderAward { party, figure: 0.0 })
}

// The exact awards are A, then B and C together, then A in the district, and D, A in compensation.
fn against(district: [Party], compensation: [Party]) -> Difference? {
  exact = allocate(estonia(), totals_of(6, [(5, [188, 120, 120, 72])]))
  older = OlderAllocation {
    districts: [awards_to(district)],
    compensation: awards_to(compensation),
  }

  first_difference(exact, older)
}

test "parties that win together may come in either order" {
  expect against([0, 1, 2, 0], [3, 0]) is none and against([0, 2, 1, 0], [3, 0]) is none
}

test "the first award that differs is the one reported" {
  expect against([1, 0, 2, 0], [0, 3]) == Difference { round: :district(0), seat: 0 }
  expect against([0, 1, 1, 0], [3, 0]) == Difference { round: :district(0), seat: 2 }
  expect against([0, 1, 0, 2], [3, 0]) == Difference { round: :district(0), seat: 2 }
  expect against([0, 1, 2, 0], [0, 3]) == Difference { round: :compensation, seat: 0 }
  expect against([0, 1, 2, 0], [3, 1]) == Difference { round: :compensation, seat: 1 }
}

test "a missing award and an extra one both differ" {
  expect against([0, 1, 2], [3, 0, 0]) == Difference { round: :district(0), seat: 3 }
  expect against([0, 1, 2, 0, 3], [0]) == Difference { round: :district(0), seat: 4 }
  expect against([0, 1, 2, 0], []) == Difference { round: :compensation, seat: 0 }
}

test "a tied seat differs, whoever is given it" {
  exact = allocate(estonia(), totals_of(1, [(0, [5, 5])]))
  given = each(0..3)
  compensation = awards_to(if given == 2 { [] } else { [given] })
  expect first_difference(exact, OlderAllocation { districts: [[]], compensation })
    == Difference { round: :compensation, seat: 0 }
}

test "a wrong award is found wherever it's planted" (small: SmallElection, place: u8) {
  exact = allocate(small.rules(), small.totals()) catch _ { return }
  if exact.seats_waiting() > 0 or exact.seats_awarded() == 0 { return }

  var older = OlderAllocation {
    districts: exact.districts.map(round => awards_to(round.winners())),
    compensation: awards_to(exact.compensation.winners()),
  }

  expect first_difference(exact, older) is none

  seats = exact.round_ids().flat_map(round => {
    List.filled_by(exact.round(round).seats_awarded(), seat => Difference { round, seat })
  })

  planted = seats[Int(place) % exact.seats_awarded()]
  match planted.round {
    :district(at) => older.districts[at][planted.seat].party = 4
    :compensation => older.compensation[planted.seat].party = 4
  }

  expect first_difference(exact, older) == planted
}
