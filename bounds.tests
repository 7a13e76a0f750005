import big { Nat }

type Whole = Int where it >= 0
type Positive = Int where it > 0

// Some bounds, and the exact `top / bottom` that they're for.
data Pair { bounds: Bounds, top: Nat, bottom: Nat }

fn ratio(top: Whole, bottom: Positive) -> Pair {
  Pair {
    bounds: Bounds.of_ratio(top, bottom),
    top: Nat.from_u64(u64(top)),
    bottom: Nat.from_u64(u64(bottom)),
  }
}

fn sum(a: Pair, b: Pair) -> Pair {
  top = a.top.mul(b.bottom).add(b.top.mul(a.bottom))
  Pair { bounds: a.bounds.add(b.bounds), top, bottom: a.bottom.mul(b.bottom) }
}

fn product(a: Pair, b: Pair) -> Pair {
  Pair { bounds: a.bounds.mul(b.bounds), top: a.top.mul(b.top), bottom: a.bottom.mul(b.bottom) }
}

// Every float is a whole multiple of 2^-1074.
fn Pair.compare_float(self, float: F64) -> Int {
  (exponent, digits) = (Int(float.bits() >> 52), float.bits() & ((1 << 52) - 1))
  multiple = if exponent == 0 {
    Nat.from_u64(digits)
  } else {
    Nat.from_u64(digits | (1 << 52)).shl(exponent - 1)
  }

  @top.shl(1074).compare(multiple.mul(@bottom))
}

fn Pair.is_within_bounds(self) -> Bool {
  @compare_float(@bounds.low) >= 0 and @compare_float(@bounds.high) <= 0
}

test "a number stays within its bounds through sums and products" (
  steps: List<(Whole, Positive, Bool)>,
) {
  var total = ratio(1, 1)
  for (top, bottom, is_sum) in steps {
    next = ratio(if is_sum { top } else { min(top, bottom) }, bottom)
    total = if is_sum { sum(total, next) } else { product(total, next) }
    expect next.is_within_bounds() and total.is_within_bounds()
  }
}

test "a number that's too small for a float stays within its bounds" {
  factor = ratio(each(1, 2, 999), 1000)
  var total = ratio(1, 1)
  for _ in 0..200 {
    total = product(total, factor)
    expect total.is_within_bounds()
  }
}

test "bounds tell numbers apart unless they're very close" {
  n = 1 << 40
  expect Bounds.of(n).is_surely_less(Bounds.of(n + 1))
  expect not Bounds.of(n + 1).is_surely_less(Bounds.of(n))
  expect not Bounds.of_ratio(1, 3).is_surely_less(Bounds.of_ratio(n, 3 * n))
  expect not Bounds.of(0).is_surely_less(Bounds.of(0))
}
