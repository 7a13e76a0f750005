// Pairs of floats that an exact number lies between. They settle most comparisons in constant time,
// however many digits the number has.

// It holds a number that's 0 or more.
pub type Bounds { low: F64, high: F64 }

pub fn Bounds.of(number: Int) -> Bounds {
  require number >= 0

  widened(F64(number), F64(number))
}

pub fn Bounds.of_ratio(top: Int, bottom: Int) -> Bounds {
  require top >= 0, bottom > 0

  (above, below) = (Bounds.of(top), Bounds.of(bottom))
  widened(above.low / below.high, above.high / below.low)
}

pub fn Bounds.add(self, other: Bounds) -> Bounds { widened(@low + other.low, @high + other.high) }

pub fn Bounds.mul(self, other: Bounds) -> Bounds { widened(@low * other.low, @high * other.high) }

// If it's false both ways round, only the exact numbers can tell.
pub fn Bounds.is_surely_less(self, other: Bounds) -> Bool { @high < other.low }

// Each end has been rounded to the nearest float, so the next one out is sure to be far enough,
// even if it was rounded to 0.
fn widened(low: F64, high: F64) -> Bounds {
  Bounds { low: low.nextafter(0.0), high: high.nextafter(F64.infinity()) }
}
