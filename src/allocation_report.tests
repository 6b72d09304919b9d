import ./allocation { allocate }
import ./decisions { Decision, Decisions }
import ./samples { estonia, totals_of }

test "joint awards, a tie and the seats that wait for it are all shown" {
  totals = totals_of(7, [(3, [75, 75, 75, 75, 0, 0]), (0, [0, 0, 0, 0, 100, 100])])
  expect write(allocate(estonia(), totals), totals) == """
    District 1: 3 seats, quota 100
      1-3: TIE between A (75 / 100 - 0), B (75 / 100 - 0), C (75 / 100 - 0), D (75 / 100 - 0)

    District 2: 0 seats

    Compensation: 4 seats
      1-2: E (100 / 1^0.9), F (100 / 1^0.9)
      3-4: WAITING for a district tie, with the lead held by A (75 / 1^0.9), B (75 / 1^0.9), C (75 / 1^0.9), D (75 / 1^0.9)

    Party  Votes  District  Compensation  Seats
    A         75         0             0      0
    B         75         0             0      0
    C         75         0             0      0
    D         75         0             0      0
    E        100         0             1      1
    F        100         0             1      1

    7 seats: 2 awarded, 5 awaiting a tie decision

    """
}

test "a decided tie's lists are in order of name, even if one name begins another" {
  var totals = totals_of(2, [(0, [5, 5, 5])])
  totals.parties = ["Pine", "Oak & Ash", "Oak"]
  made = Decision { tied: ["Pine", "Oak", "Oak & Ash"], winners: ["Oak & Ash", "Oak"] }
  report = write(allocate(estonia(), totals, Decisions { compensation: made }), totals)
  expect report.lines().has(
    "  1-2: DECIDED for Oak, Oak & Ash, in a tie between "
      + "Oak (5 / 1^0.9), Oak & Ash (5 / 1^0.9), Pine (5 / 1^0.9)"
  )
}
