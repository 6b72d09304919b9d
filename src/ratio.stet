// Exact ratios with no limit on their size, in which the claims state the rules. No code uses them.
import ./fraction { Fraction }

pub spec data Ratio { top: Int, bottom: Int }

pub spec fn Ratio.whole(number: Int) -> Ratio { Ratio { top: number, bottom: 1 } }

pub spec fn Ratio.of(fraction: Fraction) -> Ratio {
  Ratio { top: fraction.top, bottom: fraction.bottom }
}

pub spec fn Ratio.plus(self, other: Ratio) -> Ratio {
  Ratio { top: @top * other.bottom + other.top * @bottom, bottom: @bottom * other.bottom }
}

pub spec fn Ratio.times(self, number: Int) -> Ratio {
  Ratio { top: number * @top, bottom: @bottom }
}

pub spec fn Ratio.over(self, other: Ratio) -> Ratio {
  Ratio { top: @top * other.bottom, bottom: @bottom * other.top }
}

pub spec fn Ratio.power(self, exponent: Int) -> Ratio {
  Ratio { top: @top.power(exponent), bottom: @bottom.power(exponent) }
}

// The two comparisons are for ratios whose bottoms are above 0.
pub spec fn Ratio.exceeds(self, other: Ratio) -> Bool { @top * other.bottom > other.top * @bottom }

pub spec fn Ratio.equals(self, other: Ratio) -> Bool { @top * other.bottom == other.top * @bottom }

pub proof fn exceeds_is_transitive(high: Ratio, middle: Ratio, low: Ratio) {
  require high.bottom > 0, middle.bottom > 0, low.bottom > 0
  claim if not middle.exceeds(high) and middle.exceeds(low) { high.exceeds(low) }
  claim if high.exceeds(middle) and not low.exceeds(middle) { high.exceeds(low) }
}
