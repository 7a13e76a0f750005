fn ratio(top: u64, bottom: u64) -> Fraction {
  in_lowest_terms(Nat.from_u64(top), Nat.from_u64(bottom))
}

test "a fraction prints in lowest terms" {
  expect "{ratio(21, 6)} {ratio(12, 4)} {ratio(0, 9)}" == "7/2 3 0"
}

test "equal values are equal fractions" (top: u16, bottom: u16, factor: u16) {
  (divisor, scale) = (u64(bottom) + 1, u64(factor) + 1)
  expect ratio(top * scale, divisor * scale) == ratio(top, divisor)
}

test "a fraction has a float even if its parts are too large for one" {
  huge = Nat.from_u64(10).pow(400)
  expect in_lowest_terms(huge.add(Nat.from_u64(1)), huge.shl(2)).to_float() == 0.25
}
