fn ratio(top: u64, bottom: u64) -> Fraction {
  require bottom > 0

  in_lowest_terms(Nat.from_u64(top), Nat.from_u64(bottom))
}

test "a fraction prints in lowest terms" {
  expect "{ratio(21, 6)} {ratio(12, 4)} {ratio(0, 9)}" == "7/2 3 0"
}

test "equal values are equal fractions" (top: u16, bottom: u16, factor: u16) {
  (divisor, scale) = (u64(bottom) + 1, u64(factor) + 1)
  expect ratio(top * scale, divisor * scale) == ratio(top, divisor)
}

test "a fraction has a float even if its parts are too large for one" {
  huge = Nat.from_u64(10).pow(400)
  expect in_lowest_terms(huge.add(Nat.from_u64(1)), huge.shl(2)).to_float() == 0.25
}

test "a fraction too long for a machine word is reduced, and prints in full" {
  (one, common) = (Nat.from_u64(1), Nat.from_u64(7).pow(100))
  long = one.shl(64).add(one)  // Its low word is 1, but it isn't a whole number's denominator.
  expect "{in_lowest_terms(common, long.mul(common))}" == "1/18446744073709551617"
  expect "{in_lowest_terms(long.mul(common), common)}" == "18446744073709551617"
}

test "a float is the nearest one" (top: u32, bottom: u32) {
  divisor = u64(bottom) + 1
  expect ratio(top, divisor).to_float() == F64(top) / F64(divisor)
}

test "a float is rounded only once" {
  // As a float the denominator would round to the numerator, and the quotient would be 1.
  expect ratio(1 << 53, (1 << 53) + 1).to_float() == 1.0 - F64.epsilon() / 2.0
}
