// Exact fractions, for expected times. A product of chances soon outgrows any fixed size.

part proofs/fraction

import big { Nat }

// A number that's 0 or more. It's in lowest terms, so `==` compares values.
pub type Fraction { pub readonly numerator: Nat, pub readonly denominator: Nat }
  claim @denominator.value() > 0
  claim are_coprime(@numerator.value(), @denominator.value())

// True if `b` is positive, and no number above 1 divides both. The divisors are a range because
// `every divisor: Int` would leave out those that don't fit in 64 bits.
pub spec fn are_coprime(a: Int, b: Int) -> Bool {
  opaque
  b > 0 and every divisor in 2..=b { a % divisor != 0 or b % divisor != 0 }
}

// Prints as "7/2", or as "3" for a whole number.
pub Fraction is Shown {
  fn text(self) -> Text {
    if @denominator.to_u64() == 1 { "{@numerator}" } else { "{@numerator}/{@denominator}" }
  }
}

// True if this is exactly `top / bottom`.
pub spec fn Fraction.equals(self, top: Int, bottom: Int) -> Bool {
  bottom > 0 and @numerator.value() * bottom == top * @denominator.value()
}

// True if this is no more than `top / bottom`.
pub spec fn Fraction.is_at_most(self, top: Int, bottom: Int) -> Bool {
  bottom > 0 and @numerator.value() * bottom <= top * @denominator.value()
}

// Returns -1, 0 or 1 if this is less than, equal to or greater than `other`, by their exact values.
pub fn Fraction.compare(self, other: Fraction) -> Int {
  spec top = other.numerator.value()
  spec bottom = other.denominator.value()
  claim never panics except ["deep recursion"]
  claim result == if @equals(top, bottom) { 0 } else if @is_at_most(top, bottom) { -1 } else { 1 }

  @numerator.mul(other.denominator).compare(other.numerator.mul(@denominator))
}

// Returns the nearest float. Two different fractions may have the same one.
pub fn Fraction.to_float(self) -> F64 {
  @numerator.to_integer().divide_to_float(@denominator.to_integer())
    else panic("an expected time is at most the total duration, which fits in an Int")
}

// One of the numbers whose product is a denominator.
internal type Factor = Int where it > 0

internal spec fn product(factors: [Factor]) -> Int {
  claim result > 0

  first = factors.first() else return 1
  first * product(factors[1..])
}

// Returns `top` divided by the product of the factors. The gcd of two big numbers takes quadratic
// time, so this divides by half of the factors and then by the rest, and only needs gcds of Ints.
internal fn in_lowest_terms(top: Nat, factors: [Factor]) -> Fraction {
  decreases factors.size
  claim result.equals(top.value(), product(factors))

  // Leaving out the whole part makes the numbers shrink along with the list.
  division = top.div_rem(multiply(factors)) else panic("the factors are positive")
  rest = if factors.size <= 1 {
    remainder = division.remainder.to_u64() else panic("a remainder is less than its factor")
    small_fraction(Int(remainder), factors.first() else 1)
  } else {
    middle = factors.size / 2
    front = in_lowest_terms(division.remainder, factors[..middle])
    back = in_lowest_terms(front.numerator, factors[middle..])
    proof product_of_join(factors[..middle], factors[middle..])
    proof dividing_again_stays_reduced(front, back, product(factors[middle..]))
    Fraction { numerator: back.numerator, denominator: front.denominator.mul(back.denominator) }
  }

  prove rest.equals(division.remainder.value(), product(factors))
  proof adding_whole_stays_reduced(rest, division.quotient.value())
  Fraction { ..rest, numerator: division.quotient.mul(rest.denominator).add(rest.numerator) }
}

fn small_fraction(top: Int, bottom: Factor) -> Fraction {
  proved require top >= 0
  claim result.equals(top, bottom)

  common = top.gcd(bottom)
  proof gcd_leaves_coprime(top, bottom)
  Fraction { numerator: nat(top / common), denominator: nat(bottom / common) }
}

// Halving the list leaves only a few products of large numbers.
fn multiply(factors: [Factor]) -> Nat {
  decreases factors.size
  claim result.value() == product(factors)

  if factors.size <= 1 { return nat(factors.first() else 1) }
  middle = factors.size / 2
  proof product_of_join(factors[..middle], factors[middle..])
  multiply(factors[..middle]).mul(multiply(factors[middle..]))
}

internal fn nat(number: Int) -> Nat {
  require number >= 0

  Nat.from_u64(u64(number))
}
