// How a round turns a party's votes, and the seats that it holds, into its figure for another seat.
part proofs/method

import big
import ./election { Seats, Votes }
import ./election_rules { Divisors, QuotaFormula, Remainder }
import ./figure { Figure, natural }
import ./fraction { Fraction, PositiveFraction }
import ./ratio { Ratio }

pub type Method =
  | quotas(quota: PositiveFraction, remainder: Remainder)
  | no_quota  // for a district with no seats or no votes, where nobody has a figure
  | divisors(Divisors)

// A district's quota, as README.md defines each formula.
pub spec fn exact_quota(formula: QuotaFormula, votes: Int, seats: Int) -> Ratio {
  match formula {
    :hare => Ratio { top: votes, bottom: seats }
    :hagenbach_bischoff => Ratio { top: votes, bottom: seats + 1 }
    :droop => Ratio.whole(votes / max(seats + 1, 1) + 1)
  }
}

// The divisors are the listed ones, and after those, the last of them plus a step for each seat.
spec fn exact_divisor(divisors: Divisors, held: Int) -> Ratio {
  claim result.top > 0 and result.bottom > 0

  last = divisors.first.size - 1
  if held <= last { return Ratio.of(divisors.first[max(held, 0)]) }
  Ratio.of(divisors.first[last]).plus(Ratio.of(divisors.step).times(held - last))
}

// For a power of p/q, this is votes / divisor^(p/q) raised to q.
pub spec fn exact_quotient(votes: Int, held: Int, divisors: Divisors) -> Ratio {
  Ratio.whole(votes)
    .power(divisors.power.bottom)
    .over(exact_divisor(divisors, held).power(divisors.power.top))
}

pub spec fn exact_quotas_left(votes: Int, held: Int, quota: Ratio) -> Ratio {
  Ratio.whole(votes).over(quota).plus(Ratio.whole(-held))
}

// What the rules say that a party's figure is, or none if it has no claim to another seat.
pub spec fn Method.exact_figure(self, votes: Int, held: Int) -> Ratio? {
  claim if result is some(figure) { figure.bottom > 0 }

  match self {
    :quotas(quota, remainder) => {
      left = exact_quotas_left(votes, held, Ratio.of(quota))
      if Ratio.of(remainder).exceeds(left) { none } else { left }
    }
    :no_quota => none
    :divisors(divisors) => exact_quotient(votes, held, divisors)
  }
}

// Winning a seat always lowers a party's figure, so a seat never helps it to the next one.
pub proof fn figure_falls(method: Method, votes: Int, held: Int) {
  require votes > 0, held >= 0
  claim if method.exact_figure(votes, held + 1) is some(next) {
    method.exact_figure(votes, held) is some(now) and now.exceeds(next)
  }

  if method is :divisors(divisors) { quotient_falls(votes, held, divisors) }
}

// Of two parties with the same number of seats, the one with more votes is always ahead.
pub proof fn every_vote_counts(method: Method, more: Int, fewer: Int, held: Int) {
  require more > fewer >= 0
  claim if method.exact_figure(fewer, held) is some(behind) {
    method.exact_figure(more, held) is some(ahead) and ahead.exceeds(behind)
  }

  if method is :divisors(divisors) { quotient_rises(more, fewer, held, divisors) }
}

// Returns none if the party has no claim to another seat.
pub fn Method.figure(self, votes: Votes, held: Seats) -> Figure? {
  claim if self is :divisors(_) { result is not none }
  claim (result is none) == (@exact_figure(votes, held) is none)
  claim if result is some(figure) { @exact_figure(votes, held) == figure.value() }

  match self {
    :quotas(quota, remainder) => quotas_left(votes, held, quota, remainder)
    :no_quota => none
    :divisors(divisors) => quotient(votes, held, divisors)
  }
}

// Spells out the sum behind a figure, so that a reader can check it.
pub fn Method.formula(self, votes: Votes, held: Seats) -> Text {
  match self {
    :quotas(quota, _) => "{votes} / {Figure.of(quota)} - {held}"
    :no_quota => "no quota"
    :divisors(divisors) => {
      power = if divisors.power == Fraction.whole(1) { "" } else { "^{Figure.of(divisors.power)}" }
      "{votes} / {divisor(divisors, held)}{power}"
    }
  }
}

pub fn quota_for(formula: QuotaFormula, votes: Votes, seats: Seats) -> PositiveFraction {
  require votes > 0, seats > 0
  claim Ratio.of(result).equals(exact_quota(formula, votes, seats))

  // A Droop quota is the fewest whole votes of which the district can't hold one more than its
  // seats.
  claim if formula == :droop {
    result.bottom == 1 and (result.top - 1) * (seats + 1) <= votes < result.top * (seats + 1)
  }

  match formula {
    :hare => Fraction.reduced(votes, seats)
    :hagenbach_bischoff => Fraction.reduced(votes, seats + 1)
    :droop => Fraction.whole(votes / (seats + 1) + 1)
  }
}

// Returns votes / quota - held, if that's at least the remainder.
fn quotas_left(
  votes: Votes,
  held: Seats,
  quota: PositiveFraction,
  remainder: Remainder,
) -> Figure? {
  spec left = votes * quota.bottom - held * quota.top
  claim (result is not none) == (left * remainder.bottom >= remainder.top * quota.top)
  claim if result is some(figure) {
    figure.top.value() == left and figure.bottom.value() == quota.top
  }

  used = natural(held).mul(natural(quota.top))
  top = try natural(votes).mul(natural(quota.bottom)).checked_sub(used)
  figure = Figure { top, bottom: natural(quota.top) }
  if figure.compare(Figure.of(remainder)) < 0 { none } else { figure }
}

// The figure is votes / divisor^(p/q), which is seldom a ratio. So this returns its qth power,
// votes^q / divisor^p, which is one, and which ranks parties in the same order.
pub fn quotient(votes: Votes, held: Seats, divisors: Divisors) -> Figure {
  claim result.value() == exact_quotient(votes, held, divisors)

  base = divisor(divisors, held)
  (p, q) = (divisors.power.top, divisors.power.bottom)
  proof same_power(votes, q)
  proof power_of_one(q)
  Figure { top: natural(votes).pow(q).mul(base.bottom.pow(p)), bottom: base.top.pow(p) }
}

// Returns the next divisor of a party that holds this many seats, before it's raised to the power.
fn divisor(divisors: Divisors, held: Seats) -> Figure {
  claim result.value() == exact_divisor(divisors, held)

  if held < divisors.first.size { return Figure.of(divisors.first[held]) }

  last = Figure.of(divisors.first[divisors.first.size - 1])
  step = Figure.of(divisors.step)
  steps = natural(held - divisors.first.size + 1)
  Figure {
    top: last.top.mul(step.bottom).add(steps.mul(step.top).mul(last.bottom)),
    bottom: last.bottom.mul(step.bottom),
  }
}
