part of layout

proof fn order_is_ignored(layout: Layout, a: [Int], b: [Int]) {
  require is_permutation(a, b)
  claim layout.covered(a) == layout.covered(b)
}

proof fn covered_in_parts(layout: Layout, values: [Int], middle: Int) {
  require 0 <= middle <= values.size
  claim layout.covered(values)
    == layout.covered(values[..middle]) + layout.covered(values[middle..])
}

// A layout that covers both ends of a sorted window covers all of it.
proof fn covers_between(layout: Layout, sorted: [Int], start: Int, end: Int) {
  require sorted.sorted((a, b) => a < b), 0 <= start < end <= sorted.size
  require layout.base <= sorted[start], sorted[end - 1] < layout.base + (1 << layout.width)
  claim layout.covered(sorted) >= end - start

  covered_in_parts(layout, sorted, end)
  covered_in_parts(layout, sorted[..end], start)
  prove every value in sorted[..end][start..] {
    layout.base <= value < layout.base + (1 << layout.width)
  }
}

// To cover more than `covered` values, ending at `last`, a layout has to reach back that far.
proof fn window_step(layout: Layout, sorted: [Int], last: Int, covered: Int) {
  require sorted.sorted((a, b) => a < b), 0 <= covered <= last < sorted.size
  require layout.covered(sorted[..last]) <= covered
  claim layout.covered(sorted[..last + 1])
    <= covered + Int(sorted[last] < sorted[last - covered] + (1 << layout.width))

  is_covered = layout.base <= sorted[last] < layout.base + (1 << layout.width)
  prove layout.covered(sorted[..last + 1]) == layout.covered(sorted[..last]) + Int(is_covered)
  if is_covered and sorted[last] >= sorted[last - covered] + (1 << layout.width) {
    covered_in_parts(layout, sorted[..last + 1], last - covered + 1)
    prove every value in sorted[..last + 1][..last - covered + 1] { value < layout.base }
  }
}
