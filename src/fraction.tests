test "a number may be a decimal, a percentage or a fraction" {
  text = each("0.05", "0.0500", "5%", "5.0%", "1/20", "5/100")
  expect Fraction.read(text) == Fraction { top: 1, bottom: 20 }
}

test "digits that a float would lose are kept" {
  expect Fraction.read("0.10000000000000001")
    == Fraction { top: 10_000_000_000_000_001, bottom: 100_000_000_000_000_000 }
}

test "anything else is refused" {
  text = each("", ".", "1.", ".5", "-1", "1/0", "1/2/3", "1.2.3", "5 %", "1e3", "0,05", "1.5/2")
  expect Fraction.read(text) is none
}

test "a number with too many digits is refused, and not rounded" {
  text = each("9223372036854775808", "0.0000000000000000001", "0.00000000000000001%")
  expect Fraction.read(text) is none
}

test "a fraction reads back with the same value" (fraction: Fraction) {
  again = Fraction.read("{fraction}") else panic("it should read back")
  expect i128(again.top) * fraction.bottom == i128(fraction.top) * again.bottom
}

type Places = Int where 1 <= it <= 16
type Digits = Int where 0 <= it < 1_000_000_000_000_000_000

test "a decimal or a percentage has just the value of its digits" (digits: Digits, places: Places) {
  (suffix, unit) = each(("", 1), ("%", 100))
  scale = 10.pow(places)
  found = Fraction.read("{digits / scale}.{(digits % scale).zero_pad(places)}{suffix}")
    else panic("it should be read")
  expect i128(found.top) * scale * unit == i128(digits) * found.bottom
}
