const estonia: Str = embed "../examples/estonia.json"

test "numbers are read exactly, whether or not they're in quotes" {
  expect Rules.parse(estonia) == Rules {
    thresholds: Thresholds {
      district: Fraction { top: 1, bottom: 20 },
      compensation: Fraction { top: 1, bottom: 20 },
    },
    quota: :hare,
    remainder: Fraction { top: 3, bottom: 4 },
    divisors: Divisors {
      first: [Fraction.whole(1)],
      step: Fraction.whole(1),
      power: Fraction { top: 9, bottom: 10 },
    },
  }

  long = Rules.parse(estonia.replace("0.75", "0.750000000000000001"))
  expect long.remainder.top == 750_000_000_000_000_001
}

test "a rule that makes no sense is refused, with its place" {
  (good, bad, place) = each(
    (`"district": "5%"`, `"district": 5`, "thresholds.district"),
    (`"hare"`, `"hair"`, "quota"),
    ("0.75", "0", "remainder"),
    ("0.75", "1.01", "remainder"),
    ("[1]", "[]", "divisors.first"),
    ("[1]", "[0]", "divisors.first[0]"),
    ("[1]", "[1, 3, 3]", "divisors.first"),
    (`"step": 1`, `"step": 0`, "divisors.step"),
    ("0.9", "0", "divisors.power"),
    ("0.9", "0.9001", "divisors.power"),
    (`"power"`, `"powr"`, "divisors.powr"),
  )

  _ = Rules.parse(estonia.replace(good, bad)) catch e {
    expect e.path == place
    return
  }

  panic("{bad} was accepted")
}
