// The rise in a machine's error rate since its baseline, which is negative if the rate fell.
import big { Integer }
import ./totals { Totals }

// An exact fraction, since rounding would break ties at random.
pub type RateChange { numerator: Integer, denominator: Integer }

pub fn RateChange.of(before: Totals, after: Totals) -> RateChange {
  RateChange {
    numerator: product(after.errors, before.requests).sub(product(before.errors, after.requests)),
    denominator: product(before.requests, after.requests),
  }
}

// An idle minute has no error rate, and its rise is taken as 0.
pub fn RateChange.in_minute(before: Totals, minute: Totals) -> RateChange {
  if minute.requests > 0 { RateChange.of(before, minute) } else { RateChange.zero() }
}

pub fn RateChange.zero() -> RateChange {
  RateChange { numerator: Integer.from_int(0), denominator: Integer.from_int(1) }
}

// The result is positive if this is the larger rise, negative if `other` is, and otherwise 0.
pub fn RateChange.compare(self, other: RateChange) -> Int {
  @numerator.mul(other.denominator).compare(other.numerator.mul(@denominator))
}

// Whether this is at least `points` percentage points more than `other`.
pub fn RateChange.exceeds(self, other: RateChange, points: Int) -> Bool {
  excess = @numerator.mul(other.denominator).sub(other.numerator.mul(@denominator))
  excess.mul_int(100).compare(@denominator.mul(other.denominator).mul_int(points)) >= 0
}

// Two counts may be too large to multiply as Ints.
pub fn product(a: Int, b: Int) -> Integer { Integer.from_int(a).mul_int(b) }
