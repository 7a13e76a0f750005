fn ratio(top: u64, bottom: u64) -> Fraction {
  require 0 < bottom <= Int.max_value()

  in_lowest_terms(Nat.from_u64(top), [Int(bottom)])
}

test "a fraction prints in lowest terms" {
  expect "{ratio(21, 6)} {ratio(12, 4)} {ratio(0, 9)}" == "7/2 3 0"
}

test "equal values are equal fractions" (top: u16, bottom: u16, factor: u16) {
  (divisor, scale) = (u64(bottom) + 1, u64(factor) + 1)
  expect ratio(top * scale, divisor * scale) == ratio(top, divisor)
}

test "a fraction has a float even if its parts are too large for one" {
  huge = Nat.from_u64(10).pow(400)
  factors = List<Factor>.filled(400, 10) + [4]
  expect in_lowest_terms(huge.add(Nat.from_u64(1)), factors).to_float() == 0.25
}

test "a fraction too long for a machine word is reduced, and prints in full" {
  (one, common) = (Nat.from_u64(1), Nat.from_u64(7).pow(100))
  long = one.shl(64).add(one)  // Its low word is 1, but it isn't a whole number's denominator.
  sevens = List<Factor>.filled(100, 7)
  factors_of_long: List<Factor> = [274_177, 67_280_421_310_721]
  expect "{in_lowest_terms(common, factors_of_long + sevens)}" == "1/18446744073709551617"
  expect "{in_lowest_terms(long.mul(common), sevens)}" == "18446744073709551617"
}

test "a float is the nearest one" (top: u32, bottom: u32) {
  divisor = u64(bottom) + 1
  expect ratio(top, divisor).to_float() == F64(top) / F64(divisor)
}

test "a float is rounded only once" {
  // As a float the denominator would round to the numerator, and the quotient would be 1.
  expect ratio(1 << 53, (1 << 53) + 1).to_float() == 1.0 - F64.epsilon() / 2.0
}

// Each factor is in the top, the bottom or both, so there's plenty to cancel.
type Side = top | bottom | both

test "agrees with dividing by one big gcd" (drawn: List<(Factor, Side)>) {
  var top = nat(1), bottom = nat(1), factors = List<Factor>()
  for (factor, side) in drawn {
    if side != :bottom { top = top.mul(nat(factor)) }
    if side != :top {
      bottom = bottom.mul(nat(factor))
      factors.push(factor)
    }
  }

  (reduced, common) = (in_lowest_terms(top, factors), top.gcd(bottom))
  expect reduced.numerator.mul(common) == top and reduced.denominator.mul(common) == bottom
}

// A tiny amount, added to both or to just one, makes the parts long and the floats equal.
test "comparing agrees with the exact values" (a: (u8, u8), b: (u8, u8), nudges: (Bool, Bool)) {
  (left, right) = (Int(a.0) * (Int(b.1) + 1), Int(b.0) * (Int(a.1) + 1))
  expected = if left == right { Int(nudges.0) - Int(nudges.1) } else { (left - right).sign() }
  expect nudged(a, nudges.0).compare(nudged(b, nudges.1)) == expected
  expect nudged(a, nudges.0).compare(nudged(a, nudges.1)) == Int(nudges.0) - Int(nudges.1)
}

// Returns `top / (bottom + 1)`, plus 10^-400 if it's nudged.
fn nudged(parts: (u8, u8), is_nudged: Bool) -> Fraction {
  (top, bottom) = (Int(parts.0), Int(parts.1) + 1)
  scaled = nat(top).mul(nat(10).pow(400)).add(nat(if is_nudged { bottom } else { 0 }))
  in_lowest_terms(scaled, List<Factor>.filled(400, 10) + [bottom])
}
