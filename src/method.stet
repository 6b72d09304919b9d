// How a round turns a party's votes, and the seats that it holds, into its figure for another seat.
import ./election { Seats, Votes }
import ./election_rules { Divisors, QuotaFormula, Remainder }
import ./figure { Figure, natural }
import ./fraction { Fraction, PositiveFraction }

pub type Method =
  | quotas(quota: PositiveFraction, remainder: Remainder)
  | no_quota  // for a district with no seats or no votes, where nobody has a figure
  | divisors(Divisors)

// Returns none if the party has no claim to another seat.
pub fn Method.figure(self, votes: Votes, held: Seats) -> Figure? {
  claim if self is :divisors(_) { result is not none }

  match self {
    :quotas(quota, remainder) => quotas_left(votes, held, quota, remainder)
    :no_quota => none
    :divisors(divisors) => quotient(votes, held, divisors)
  }
}

// Spells out the sum behind a figure, so that a reader can check it.
pub fn Method.formula(self, votes: Votes, held: Seats) -> Text {
  match self {
    :quotas(quota, _) => "{votes} / {Figure.of(quota)} - {held}"
    :no_quota => "no quota"
    :divisors(divisors) => {
      power = if divisors.power == Fraction.whole(1) { "" } else { "^{Figure.of(divisors.power)}" }
      "{votes} / {divisor(divisors, held)}{power}"
    }
  }
}

pub fn quota_for(formula: QuotaFormula, votes: Votes, seats: Seats) -> PositiveFraction {
  require votes > 0, seats > 0

  match formula {
    :hare => Fraction.reduced(votes, seats)
    :hagenbach_bischoff => Fraction.reduced(votes, seats + 1)
    :droop => Fraction.whole(votes / (seats + 1) + 1)
  }
}

// Returns votes / quota - held, if that's at least the remainder.
fn quotas_left(
  votes: Votes,
  held: Seats,
  quota: PositiveFraction,
  remainder: Remainder,
) -> Figure? {
  spec left = votes * quota.bottom - held * quota.top
  claim (result is not none) == (left * remainder.bottom >= remainder.top * quota.top)
  claim if result is some(figure) {
    figure.top.value() == left and figure.bottom.value() == quota.top
  }

  used = natural(held).mul(natural(quota.top))
  top = try natural(votes).mul(natural(quota.bottom)).checked_sub(used)
  figure = Figure { top, bottom: natural(quota.top) }
  if figure.compare(Figure.of(remainder)) < 0 { none } else { figure }
}

// The figure is votes / divisor^(p/q), which is seldom a ratio. So this returns its qth power,
// votes^q / divisor^p, which is one, and which ranks parties in the same order.
pub fn quotient(votes: Votes, held: Seats, divisors: Divisors) -> Figure {
  base = divisor(divisors, held)
  (p, q) = (divisors.power.top, divisors.power.bottom)
  Figure { top: natural(votes).pow(q).mul(base.bottom.pow(p)), bottom: base.top.pow(p) }
}

// Returns the next divisor of a party that holds this many seats, before it's raised to the power.
fn divisor(divisors: Divisors, held: Seats) -> Figure {
  if held < divisors.first.size { return Figure.of(divisors.first[held]) }

  last = Figure.of(divisors.first[divisors.first.size - 1])
  step = Figure.of(divisors.step)
  steps = natural(held - divisors.first.size + 1)
  Figure {
    top: last.top.mul(step.bottom).add(steps.mul(step.top).mul(last.bottom)),
    bottom: last.bottom.mul(step.bottom),
  }
}
