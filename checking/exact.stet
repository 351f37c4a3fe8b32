// Compares sums of any kind of number exactly, so that integers can't overflow and floats can't
// round a difference away.

// Whether a + b > c + d. All four must be finite.
pub fn sum_exceeds<N: Ordered + Addable>(a: N, b: N, c: N, d: N) -> Bool {
  (low, high) = if a < b { (a, b) } else { (b, a) }
  (other_low, other_high) = if c < d { (c, d) } else { (d, c) }
  if low <= other_low and high <= other_high { return false }
  if low >= other_low and high >= other_high { return true }

  if low < other_low {
    larger_pair(low, other_low, other_high, high) is :outer
  } else {
    larger_pair(other_low, low, high, other_high) is :inner
  }
}

// The same, but it first tries comparing b - d with c - a, which takes far fewer steps.
pub inline fn quick_sum_exceeds<N: Ordered + Addable>(a: N, b: N, c: N, d: N) -> Bool {
  claim if a - a == 0 and b - b == 0 and c - c == 0 and d - d == 0 {
    result == sum_exceeds(a, b, c, d)
  }

  if b >= d {
    if d >= 0 and c >= a >= 0 and is_no_wider(d, b, a, c) { return false }
  } else {
    if c >= a or (b >= 0 and c >= 0 and is_no_wider(c, a, b, d)) { return false }
  }

  sum_exceeds(a, b, c, d)
}

// Whether the first gap is no wider than the second. No number may be negative.
// Rounding can make two gaps equal, and then what it lost decides, as in `gap`.
inline fn is_no_wider<N: Ordered + Addable>(low: N, high: N, other_low: N, other_high: N) -> Bool {
  (width, other_width) = (high - low, other_high - other_low)
  width <= other_width
    and (width < other_width or (high - width) - low <= (other_high - other_width) - other_low)
}

type Larger = outer | inner | neither

// Of four rising numbers, whether the outer two or the inner two have the larger sum.
fn larger_pair<N: Ordered + Addable>(low: N, inner_low: N, inner_high: N, high: N) -> Larger {
  // Numbers with the same sign can always be subtracted.
  if low >= 0 or high < 0 { return larger(gap(inner_high, high), gap(low, inner_low)) }

  // The outer sum lies between low and high. The inner one might overflow if it doesn't.
  if inner_low >= 0 and inner_low > high - inner_high { return :inner }
  if inner_high < 0 and inner_high < low - inner_low { return :outer }
  larger(sum(low, high), sum(inner_low, inner_high))
}

// A rounded result, and what the rounding lost, which for whole numbers is 0.
type Unrounded<N> = (N, N)

fn larger<N: Ordered + Addable>(outer: Unrounded<N>, inner: Unrounded<N>) -> Larger {
  if outer > inner { :outer } else if outer < inner { :inner } else { :neither }
}

// This and `gap` are Dekker's Fast2Sum, which has to start from the number that's farther from 0.
fn sum<N: Ordered + Addable>(low: N, high: N) -> Unrounded<N> {
  rounded = low + high
  (rounded, if rounded >= 0 { low - (rounded - high) } else { high - (rounded - low) })
}

// Returns high - low, for two numbers with the same sign.
fn gap<N: Ordered + Addable>(low: N, high: N) -> Unrounded<N> {
  rounded = high - low
  (rounded, if low >= 0 { (high - rounded) - low } else { high - (rounded + low) })
}
