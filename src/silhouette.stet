// The arithmetic of scores, for distances anywhere from the smallest F64 to the largest.

import ./distances { Distance }

// 2^128. Scaling by a power of two doesn't round, and this one leaves room for any count of items.
const scale = 340282366920938463463374607431768211456.0

// A sum or a mean of distances. In one F64, a sum of large ones would overflow, and a mean of tiny
// ones would lose its digits. So it's kept at two scales. `magnified` keeps every digit but may be
// infinite, and `reduced` never overflows.
pub type Amount { magnified: F64, reduced: F64 }
  claim @magnified >= 0.0 and @reduced >= 0.0

pub fn Amount.zero() -> Amount { Amount { magnified: 0.0, reduced: 0.0 } }

// This is above every sum of distances.
pub fn Amount.infinity() -> Amount {
  Amount { magnified: F64.infinity(), reduced: F64.infinity() }
}

pub fn Amount.of(distance: Distance) -> Amount {
  Amount { magnified: distance * scale, reduced: distance / scale }
}

pub fn Amount.add(edit self, other: Amount) {
  @magnified += other.magnified
  @reduced += other.reduced
}

pub fn Amount.divided_by(self, count: Int) -> Amount {
  require count >= 1

  Amount { magnified: @magnified / F64(count), reduced: @reduced / F64(count) }
}

pub fn Amount.is_below(self, other: Amount) -> Bool {
  (this, that) = at_one_scale(self, other)
  this < that
}

// If either is too large to magnify, any digits that the other loses are too small to matter.
fn at_one_scale(a: Amount, b: Amount) -> (F64, F64) {
  if a.magnified.is_finite() and b.magnified.is_finite() {
    (a.magnified, b.magnified)
  } else {
    (a.reduced, b.reduced)
  }
}

// Scores an item by a, its mean distance to the rest of its group, and b, that to the nearest other
// group. This is (b - a) / max(a, b), or 0 if both are 0.
pub fn of_item(own: Amount, nearest: Amount) -> F64 {
  claim is_score(result)

  (a, b) = at_one_scale(own, nearest)
  if a < b { 1.0 - a / b } else if b < a { b / a - 1.0 } else { 0.0 }
}

// The mean of some items' scores, which is their cut's score.
pub type MeanScore { sum: F64 = 0.0, count: Size = 0 }
  claim F64(-@count) <= @sum <= F64(@count)

pub fn MeanScore.new() -> MeanScore { MeanScore {} }

pub fn MeanScore.add(edit self, score: F64) {
  require @count < Size.max_items()
  proved require is_score(score)

  proof sum_stays_in_range(@sum, score, @count)
  @sum += score
  @count += 1
}

pub fn MeanScore.value(self) -> F64 {
  require @count >= 1

  claim is_score(result)

  prove F64(-@count) == -F64(@count)
  @sum / F64(@count)
}

// NaN isn't a score.
pub spec fn is_score(number: F64) -> Bool { -1.0 <= number <= 1.0 }

// An F64 holds any count of items exactly, and rounding never reverses an inequality.
proof fn sum_stays_in_range(sum: F64, score: F64, count: Size) {
  require count < Size.max_items(), F64(-count) <= sum <= F64(count), is_score(score)

  claim F64(-count - 1) <= sum + score <= F64(count + 1)

  (low, high) = (F64(-count), F64(count))
  prove low + -1.0 <= sum + -1.0 <= sum + score  // This mirrors the next step.
  prove sum + score <= sum + 1.0 <= high + 1.0
}
