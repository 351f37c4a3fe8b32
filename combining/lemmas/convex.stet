// Why a convex curve's splits meet the uncrossing condition. Both versions of `combine` use this.
import ../terms/promises { is_convex }

proof fn steps_grow(curve: [Int], low: Int, high: Int) {
  require is_convex(curve), 0 <= low <= high < curve.size - 1
  decreases high - low
  claim curve[low + 1] - curve[low] <= curve[high + 1] - curve[high]

  if low < high { steps_grow(curve, low, high - 1) }
}

pub proof fn strides_grow(curve: [Int], low: Int, high: Int, stride: Int) {
  require is_convex(curve), 0 <= low <= high, 0 <= stride < curve.size - high
  decreases stride
  claim curve[low + stride] - curve[low] <= curve[high + stride] - curve[high]

  if stride > 0 {
    strides_grow(curve, low, high, stride - 1)
    steps_grow(curve, low + stride - 1, high + stride - 1)
  }
}

pub proof fn convex_is_uncrossed(curve: [Int]) {
  require is_convex(curve)
  claim every a: Size {
    every b: Size {
      every x: Size {
        every y: Size {
          if x < y <= a < b and b - x < curve.size {
            curve[a - x] + curve[b - y] <= curve[a - y] + curve[b - x]
          }
        }
      }
    }
  } by {
    strides_grow(curve, a - y, b - y, y - x)
  }
}
