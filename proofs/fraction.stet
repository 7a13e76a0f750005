// Lemmas about reducing fractions.

part of fraction

proof fn product_of_join(front: [Factor], back: [Factor]) {
  decreases front.size
  claim product(front + back) == product(front) * product(back)

  if front.size > 0 { product_of_join(front[1..], back) }
}

proof fn divides_combination(divisor: Int, a: Int, x: Int, b: Int, y: Int) {
  claim if divisor > 0 and a % divisor == 0 and b % divisor == 0 { (a * x + b * y) % divisor == 0 }
}

// Euclid's algorithm. Returns an x and a y for which a * x + b * y is the gcd.
spec fn bezout(a: Int, b: Int) -> (Int, Int) {
  require a >= 0, b > 0
  decreases b

  if a % b == 0 { return (0, 1) }
  (x, y) = bezout(b, a % b)
  (y, x - (a / b) * y)
}

// Two numbers are coprime just when some multiples of them add up to 1. These two lemmas are the
// two directions, and they turn the rest into algebra.
proof fn coprime_numbers_make_one(a: Int, b: Int) {
  require a >= 0, are_coprime(a, b)
  decreases b
  claim a * bezout(a, b).0 + b * bezout(a, b).1 == 1

  if a % b != 0 { coprime_numbers_make_one(b, a % b) }
}

proof fn making_one_is_coprime(a: Int, x: Int, b: Int, y: Int) {
  require b > 0, a * x + b * y == 1
  claim are_coprime(a, b)

  prove every divisor in 2..=b { a % divisor != 0 or b % divisor != 0 } by {
    divides_combination(divisor, a, x, b, y)
  }
}

proof fn gcd_leaves_coprime(a: Int, b: Int) {
  require 0 <= a <= Int.max_value(), 0 < b <= Int.max_value()

  spec gcd = a.gcd(b)
  claim are_coprime(a / gcd, b / gcd)

  // If a divisor were left in both, then it times the gcd would be a greater common divisor.
  prove every divisor in 2..=b / gcd { (a / gcd) % divisor != 0 or (b / gcd) % divisor != 0 } by {
    divisors_multiply(a, gcd, divisor)
    divisors_multiply(b, gcd, divisor)  // The same goes for `b`.
  }
}

proof fn divisors_multiply(number: Int, first: Int, second: Int) {
  require first > 0, number % first == 0
  claim if second > 0 and (number / first) % second == 0 { number % (first * second) == 0 }
}

proof fn adding_whole_stays_reduced(rest: Fraction, whole: Int) {
  spec top = rest.numerator.value()
  spec bottom = rest.denominator.value()
  claim are_coprime(whole * bottom + top, bottom)

  coprime_numbers_make_one(top, bottom)
  (x, y) = bezout(top, bottom)
  making_one_is_coprime(whole * bottom + top, x, bottom, y - whole * x)
}

// The back's numerator divides the front's, so it has nothing in common with either denominator.
proof fn dividing_again_stays_reduced(front: Fraction, back: Fraction, divisor: Int) {
  require back.equals(front.numerator.value(), divisor)
  claim are_coprime(back.numerator.value(), front.denominator.value() * back.denominator.value())

  (a, b) = (front.numerator.value(), front.denominator.value())
  (c, d) = (back.numerator.value(), back.denominator.value())
  coprime_numbers_make_one(a, b)
  coprime_numbers_make_one(c, d)
  (u, v) = bezout(c, d)
  times = a * u + divisor * v
  prove a == c * times

  (x, y) = bezout(a, b)

  // This is a * x + b * y, with its second term multiplied by c * u + d * v. Both sums are 1.
  making_one_is_coprime(c, times * x + b * y * u, b * d, y * v)
}
