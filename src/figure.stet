// The figures with which parties compete for a seat, as exact ratios of any size.
import big { Nat }
import ./fraction { Fraction, Whole }
import ./ratio { Ratio }

pub data Figure { top: Nat, bottom: Nat } where not bottom.is_zero()

pub fn natural(number: Whole) -> Nat { Nat.from_u64(u64(number)) }

pub fn Figure.of(fraction: Fraction) -> Figure {
  Figure { top: natural(fraction.top), bottom: natural(fraction.bottom) }
}

pub spec fn Figure.value(self) -> Ratio { Ratio { top: @top.value(), bottom: @bottom.value() } }

pub spec fn Figure.exceeds(self, other: Figure) -> Bool { @value().exceeds(other.value()) }

// Returns -1, 0 or 1, as this figure is below, equal to or above the other.
pub fn Figure.compare(self, other: Figure) -> Int {
  claim (result > 0) == @exceeds(other) and (result < 0) == other.exceeds(self)

  @top.mul(other.bottom).compare(other.top.mul(@bottom))
}

// Writes a short decimal if one is exact, and otherwise a fraction in parentheses.
pub Figure is Shown {
  fn text(self) -> Text {
    for places in 0..=6 {
      scaled = divide(@top.mul(natural(10.pow(places))), @bottom)
      if not scaled.remainder.is_zero() { continue }
      digits = "{scaled.quotient}".pad_start(places + 1, '0')
      point = digits.size - places
      return if places == 0 { digits } else { "{digits[..point]}.{digits[point..]}" }
    }

    common = @top.gcd(@bottom)
    "({divide(@top, common).quotient}/{divide(@bottom, common).quotient})"
  }
}

fn divide(number: Nat, divisor: Nat) -> big.NatDivision {
  number.div_rem(divisor) else panic("a figure's bottom isn't 0, and so nor is a factor of it")
}

// Being highest depends only on the figures, and not on where they stand in the list.
pub spec fn is_highest(figure: Figure?, figures: [Figure?]) -> Bool {
  figure is some(own)
    and every other in figures { not (other is some(rival) and rival.exceeds(own)) }
}

// Returns the position of every figure that no other exceeds. A none is a party with no claim.
pub fn highest(figures: [Figure?]) -> List<Size> {
  claim every at in result { at < figures.size }
  claim result.all_distinct(at => at)
  claim every at, figure in figures { result.has(at) == is_highest(figure, figures) }
  claim result.is_empty() == every figure in figures { figure is none }

  best = maximum(figures) else return []
  var positions = List<Size>()
  for at, figure in figures {
    invariant every done in positions { done < at }
    invariant every done in 0..at { positions.has(done) == is_highest(figures[done], figures) }

    own = figure else continue
    if own.compare(best) >= 0 { positions.push(at) }
  }

  positions
}

fn maximum(figures: [Figure?]) -> Figure? {
  claim if result is none {
    every figure in figures { figure is none }
  }

  claim if result is not none { figures.has(result) and is_highest(result, figures) }

  var best: Figure? = none
  for at, figure in figures {
    invariant if best is none {
      every done in figures[..at] { done is none }
    }

    invariant if best is not none { figures.has(best) and is_highest(best, figures[..at]) }

    own = figure else continue
    if best is some(leader) and own.compare(leader) <= 0 { continue }
    best = own
  }

  best
}
