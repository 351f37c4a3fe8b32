fn edge() -> i8 { each(-128, -127, -65, -64, -1, 0, 1, 64, 127) }

test "integers are compared up to the ends of their range" {
  (a, b, c, d) = (edge(), edge(), edge(), edge())
  expect sum_exceeds(a, b, c, d) == (Int(a) + b > Int(c) + d)
  expect quick_sum_exceeds(a, b, c, d) == (Int(a) + b > Int(c) + d)
}

test "unsigned integers never go below 0" (a: u8, b: u8, c: u8, d: u8) {
  expect sum_exceeds(a, b, c, d) == (Int(a) + b > Int(c) + d)
  expect quick_sum_exceeds(a, b, c, d) == (Int(a) + b > Int(c) + d)
}

// Each of these is exactly a float, though most of their sums aren't. The larger scale takes the
// last of them to the largest float, and the smaller one takes 1 to the smallest.
test "floats are compared as if their sums weren't rounded" {
  scale = each(1.0, F64.max_value() / F64((1 << 55) - 4), F64.from_bits(1))
  sizes: List<Int> = [
    0,
    1,
    2,
    3,
    (1 << 53) - 1,
    (1 << 53) + 2,
    (1 << 54) - 2,
    1 << 54,
    (1 << 55) - 4,
  ]
  numbers = (sizes + sizes.map(size => -size)).map(whole => (whole, F64(whole) * scale))
  for a in numbers {
    for b in numbers {
      for c in numbers {
        for d in numbers {
          expect sum_exceeds(a.1, b.1, c.1, d.1) == (a.0 + b.0 > c.0 + d.0)
          expect quick_sum_exceeds(a.1, b.1, c.1, d.1) == (a.0 + b.0 > c.0 + d.0)
        }
      }
    }
  }
}
