fn number(text: Str) -> Fraction { Fraction.read(text) else panic("{text} isn't a number") }

fn sequence(first: [Str], step: Str, power: Str) -> Divisors {
  Divisors { first: first.map(text => number(text)), step: number(step), power: number(power) }
}

expect quota_for(:hare, 100, 3) == number("100/3")
expect quota_for(:hagenbach_bischoff, 102, 3) == number("25.5")
expect quota_for(:droop, 100, 3) == number("26")
expect quota_for(:droop, 103, 3) == number("26")

test "a remainder that's exactly enough is a claim to a seat" {
  method = Method.quotas(number("400/3"), number("0.75"))
  expect method.figure(500, 3) is some(figure) and figure.compare(Figure.of(number("3/4"))) == 0
  expect method.figure(499, 3) is none and method.figure(500, 4) is none
}

test "the divisors go on from the listed ones by the step" {
  (held, expected) = each((0, "1.4"), (1, "2.5"), (2, "17/6"), (4, "3.5"))
  found = divisor(sequence(["1.4", "2.5"], "1/3", "1"), held)
  expect found.compare(Figure.of(number(expected))) == 0
}

test "a power that isn't whole is compared exactly" {
  estonian = sequence(["1"], "1", "0.9")

  // 1024^0.9 is exactly 512.
  expect quotient(512_000, 1023, estonian).compare(quotient(1000, 0, estonian)) == 0

  // 2^0.9 is 1.86606598307361483196…, and a float keeps about 16 of those digits.
  first = quotient(1_000_000_000_000_000_000, 0, estonian)
  expect quotient(1_866_065_983_073_614_831, 1, estonian).compare(first) < 0
  expect quotient(1_866_065_983_073_614_832, 1, estonian).compare(first) > 0
}

test "a figure is spelled out with exact numbers" {
  expect Method.quotas(number("400/3"), number("1")).formula(500, 2) == "500 / (400/3) - 2"
  expect Method.divisors(sequence(["1"], "1", "0.9")).formula(500, 2) == "500 / 3^0.9"
  expect Method.divisors(sequence(["0.05"], "1", "1")).formula(500, 0) == "500 / 0.05"
}
