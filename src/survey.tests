import ./samples { estonia }

const town: Str = embed "../examples/town.json"
const tie: Str = embed "../examples/tie.json"

test "each verdict is counted, and only the first example of a difference is kept" {
  var survey = Survey.new()
  survey.add(estonia(), Election.parse(tie.replace("5", "0")), "no votes")
  expect not survey.has_allocated_any()

  survey.add(estonia(), Election.parse(town), "a town")
  expect survey.has_allocated_any() and not survey.has_difference()

  survey.add(estonia(), Election.parse(tie), "a tie")
  survey.add(estonia(), Election.parse(tie), "another tie")
  expect survey.has_difference() and survey.report() == """
    4  elections
    1  every award agrees
    0  the parties end up with different seats
    0  the awards differ, but the seats come out the same
    2  the older module settles an exact tie
    0  the awards differ, and the final seats await a tie decision
    1  both leave seats unfilled, as no party reaches the threshold

    The first election with each kind of difference follows. --show N prints its votes.

    Election 3: a tie
    The first award that differs is seat 1 in compensation.
      older:  B (float 5)
      exact:  a tie for 1 seat between A (5 / 1^0.9), B (5 / 1^0.9)
      effect: the older module settles an exact tie
        B: older 1, exact 0

    """
}
