// Lemmas about the figures in method.stet.
part of method

// The library of big numbers has its own definition of a power.
proof fn same_power(base: Int, exponent: Int) {
  claim big.power(base, exponent) == base.power(exponent)
}

proof fn power_of_one(exponent: Int) { claim Int(1).power(exponent) == 1 }

proof fn power_rises(low: Int, high: Int, exponent: Int) {
  require 0 <= low < high, exponent >= 1
  claim low.power(exponent) < high.power(exponent)
}

proof fn power_keeps_order(high: Ratio, low: Ratio, exponent: Int) {
  require high.exceeds(low), low.top >= 0, high.bottom > 0, exponent >= 1
  claim high.power(exponent).exceeds(low.power(exponent))

  power_rises(low.top * high.bottom, high.top * low.bottom, exponent)
  power_of_product(high.top, low.bottom, exponent)
}

proof fn quotient_falls(votes: Int, held: Int, divisors: Divisors) {
  require votes > 0, held >= 0
  claim exact_quotient(votes, held, divisors).exceeds(exact_quotient(votes, held + 1, divisors))

  now = exact_divisor(divisors, held)
  next = exact_divisor(divisors, held + 1)
  power_keeps_order(next, now, divisors.power.top)
  power_of_one(divisors.power.bottom)
  dividing_reverses_order(
    votes.power(divisors.power.bottom),
    next.power(divisors.power.top),
    now.power(divisors.power.top),
  )
}

proof fn dividing_reverses_order(number: Int, high: Ratio, low: Ratio) {
  require number > 0, high.exceeds(low)
  claim Ratio.whole(number).over(low).exceeds(Ratio.whole(number).over(high))
}

proof fn quotient_rises(more: Int, fewer: Int, held: Int, divisors: Divisors) {
  require more > fewer >= 0
  claim exact_quotient(more, held, divisors).exceeds(exact_quotient(fewer, held, divisors))

  power_rises(fewer, more, divisors.power.bottom)
  power_of_one(divisors.power.bottom)
  dividing_keeps_order(
    more.power(divisors.power.bottom),
    fewer.power(divisors.power.bottom),
    exact_divisor(divisors, held).power(divisors.power.top),
  )
}

proof fn dividing_keeps_order(high: Int, low: Int, divisor: Ratio) {
  require high > low, divisor.top > 0, divisor.bottom > 0
  claim Ratio.whole(high).over(divisor).exceeds(Ratio.whole(low).over(divisor))
}
