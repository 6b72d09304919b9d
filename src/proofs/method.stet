// Lemmas about the figures in method.stet.
part of method

// The library of big numbers has its own definition of a power.
proof fn same_power(base: Int, exponent: Int) {
  claim big.power(base, exponent) == base.power(exponent)
}

proof fn power_of_one(exponent: Int) { claim Int(1).power(exponent) == 1 }
