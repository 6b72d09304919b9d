// The numbers that a user supplies, such as a threshold or a divisor, kept exactly as written.

pub type Whole = Int where it >= 0
pub type Positive = Int where it >= 1

pub data Fraction { top: Whole, bottom: Positive }

pub type PositiveFraction = Fraction where it.top > 0, "must be above 0"
pub type Share = Fraction where it.top <= it.bottom, "must be at most 100%"

pub fn Fraction.whole(number: Whole) -> Fraction { Fraction { top: number, bottom: 1 } }

pub fn Fraction.reduced(top: Whole, bottom: Positive) -> Fraction {
  claim result.top * bottom == top * result.bottom

  common = top.gcd(bottom)
  Fraction { top: top / common, bottom: bottom / common }
}

pub fn Fraction.is_below(self, other: Fraction) -> Bool {
  i128(@top) * other.bottom < i128(other.top) * @bottom
}

pub Fraction is Shown {
  fn text(self) -> Text {
    if @bottom == 1 { "{@top}" } else { "{@top}/{@bottom}" }
  }
}

pub Fraction is FromText {
  is_number = true
  misfit = "must be a number such as 0.05, \"5%\" or \"1/20\", of at most 18 digits (17 with %)"

  fn read(text: Str) -> Fraction? {
    if text.cut('/') is (top, some(bottom)) {
      denominator = try Positive.of(try bottom.parse_digits(10))
      return Fraction.reduced(try top.parse_digits(10), denominator)
    }

    if text.strip_suffix("%") is some(percent) {
      read_decimal(percent, 100)
    } else {
      read_decimal(text, 1)
    }
  }
}

// Reads digits with an optional decimal point, and divides the number by `unit`.
fn read_decimal(text: Str, unit: Positive) -> Fraction? {
  (whole, after_point) = text.cut('.')
  if whole.is_empty() or after_point == "" { return none }
  places = after_point else ""
  top = try "{whole}{places}".parse_digits(10)
  scale = try 10.checked_pow(places.size)
  Fraction.reduced(top, try scale.checked_mul(unit))
}
