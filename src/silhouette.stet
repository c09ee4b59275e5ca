// The arithmetic of scores, for distances anywhere from the smallest F64 to the largest.

import ./distances { Distance }

// 2^128. Scaling by a power of two doesn't round, and this one leaves room for any count of items.
const scale = 340282366920938463463374607431768211456.0

// A sum or a mean of distances. In one F64, a sum of large ones would overflow, and a mean of tiny
// ones would lose its digits. So it's kept at two scales. `magnified` keeps every digit but may be
// infinite, and `reduced` never overflows.
pub type Amount { magnified: F64, reduced: F64 }

pub fn Amount.zero() -> Amount { Amount { magnified: 0.0, reduced: 0.0 } }

// This is above every sum of distances.
pub fn Amount.infinity() -> Amount {
  Amount { magnified: F64.infinity(), reduced: F64.infinity() }
}

pub fn Amount.of(distance: Distance) -> Amount {
  Amount { magnified: distance * scale, reduced: distance / scale }
}

pub fn Amount.add(edit self, other: Amount) {
  @magnified += other.magnified
  @reduced += other.reduced
}

pub fn Amount.divided_by(self, count: Int) -> Amount {
  require count >= 1

  Amount { magnified: @magnified / F64(count), reduced: @reduced / F64(count) }
}

pub fn Amount.is_below(self, other: Amount) -> Bool {
  (this, that) = at_one_scale(self, other)
  this < that
}

// If either is too large to magnify, any digits that the other loses are too small to matter.
fn at_one_scale(a: Amount, b: Amount) -> (F64, F64) {
  if a.magnified.is_finite() and b.magnified.is_finite() {
    (a.magnified, b.magnified)
  } else {
    (a.reduced, b.reduced)
  }
}

// Scores an item by a, its mean distance to the rest of its group, and b, that to the nearest other
// group. This is (b - a) / max(a, b), or 0 if both are 0.
pub fn of_item(own: Amount, nearest: Amount) -> F64 {
  (a, b) = at_one_scale(own, nearest)
  if a < b { 1.0 - a / b } else if b < a { b / a - 1.0 } else { 0.0 }
}
