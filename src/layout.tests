// The size of a page's fields and outliers, from the format's description.
fn plain_bytes(values: [Int], slots: Int, base: Int, width: Int) -> Int {
  outliers = values.count(value => value < base or i128(value) - base >= i128(1) << width)
  (slots * width).ceil_div(8) + 10 * outliers
}

// A base can always be raised to the lowest value that it covers, so only those need trying.
fn expect_smallest(values: [Int], slots: Size) {
  chosen = smallest(values, slots)
  chosen_bytes = plain_bytes(values, slots, chosen.base, chosen.width)
  for base in Set.of(values) {
    for width in 0..=64 {
      expect chosen_bytes <= plain_bytes(values, slots, base, width)
    }
  }
}

test "equal readings need no bits" {
  expect smallest([2110; 100], 100) == Layout { base: 2110, width: 0 }
  expect smallest([], 100) == Layout { base: 0, width: 0 }
}

test "a pit and a spike don't widen the page, or move its base" {
  values = List.filled_by(100, i => 2100 + i % 8) + [900, 5000]
  expect smallest(values, 102) == Layout { base: 2100, width: 3 }
}

test "a page is widened just when that's cheaper than an outlier" {
  expect smallest(List.filled(71, 5) + [6], 72).width == 1
  expect smallest(List.filled(72, 5) + [6], 73).width == 0
}

test "values from the whole range take 64 bits" {
  values = List.filled_by(15, i => (i - 7) * (1 << 60)) + [Int.max_value(), Int.min_value()]
  expect smallest(values, 17) == Layout { base: Int.min_value(), width: 64 }
}

test "no base or width is smaller" (near: List<u8>, far: List<Int>, missing: u8) {
  values = near.map(offset => 2000 + Int(offset)) + far
  expect_smallest(values, values.size + missing)
}
