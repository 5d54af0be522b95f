part of layout

// A layout that covers both ends of a sorted window covers all of it.
proof fn covers_between(layout: Layout, sorted: [Int], start: Int, end: Int) {
  require sorted.sorted((a, b) => a < b), 0 <= start < end <= sorted.size
  require layout.base <= sorted[start], sorted[end - 1] < layout.base + (1 << layout.width)
  claim layout.covered(sorted) >= end - start
}

// To cover more than `covered` values, ending at `last`, a layout has to reach back that far.
proof fn window_step(layout: Layout, sorted: [Int], last: Int, covered: Int) {
  require sorted.sorted((a, b) => a < b), 0 <= covered <= last < sorted.size
  require layout.covered(sorted[..last]) <= covered
  claim layout.covered(sorted[..last + 1])
    <= covered + Int(sorted[last] < sorted[last - covered] + (1 << layout.width))

  is_covered = layout.base <= sorted[last] < layout.base + (1 << layout.width)
  prove layout.covered(sorted[..last + 1]) == layout.covered(sorted[..last]) + Int(is_covered)
}
