fn ratio(top: Whole, bottom: Whole) -> Figure? {
  Figure { top: natural(top), bottom: natural(bottom) }
}

expect highest([]) == []
expect highest([none, none]) == []
expect highest([ratio(1, 2), none, ratio(2, 3), ratio(4, 6)]) == [2, 3]

test "figures that are the same float are told apart" {
  large = 1 << 60
  expect highest([ratio(large + 2, large + 1), ratio(large + 1, large)]) == [1]
}
