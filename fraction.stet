// Exact fractions, for expected times. A product of chances soon outgrows any fixed size.

import big { Nat }

// A number that's 0 or more. It's in lowest terms, so `==` compares values.
pub type Fraction { pub readonly numerator: Nat, pub readonly denominator: Nat }
  claim @denominator.value() > 0

// Prints as "7/2", or as "3" for a whole number.
pub Fraction is Shown {
  fn text(self) -> Text {
    if @denominator.to_u64() == 1 { "{@numerator}" } else { "{@numerator}/{@denominator}" }
  }
}

// True if this is exactly `top / bottom`.
pub spec fn Fraction.equals(self, top: Int, bottom: Int) -> Bool {
  bottom > 0 and @numerator.value() * bottom == top * @denominator.value()
}

// True if this is no more than `top / bottom`.
pub spec fn Fraction.is_at_most(self, top: Int, bottom: Int) -> Bool {
  bottom > 0 and @numerator.value() * bottom <= top * @denominator.value()
}

// Returns the nearest float.
pub fn Fraction.to_float(self) -> F64 {
  @numerator.to_integer().divide_to_float(@denominator.to_integer())
    else panic("an expected time is at most the total duration, which fits in an Int")
}

// Returns `top / bottom`.
internal fn in_lowest_terms(top: Nat, bottom: Nat) -> Fraction {
  proved require bottom.value() > 0
  claim result.equals(top.value(), bottom.value())

  common = top.gcd(bottom)
  Fraction { numerator: divide_exactly(top, common), denominator: divide_exactly(bottom, common) }
}

// The library's gcd isn't proved, so this checks that it really is a divisor.
fn divide_exactly(number: Nat, divisor: Nat) -> Nat {
  claim divisor.value() > 0 and result.value() * divisor.value() == number.value()

  if number.div_rem(divisor) is some(division) and division.remainder.is_zero() {
    return division.quotient
  }

  panic("a greatest common divisor divides both of its numbers")
}
