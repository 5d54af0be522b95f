part of paging

// The smaller side of any cut takes little more than half a page. That's the right half, and it's
// also the left half without its last reading.
proof fn halves_fit(chosen: Layout, readings: [Reading], middle: Size) {
  require 0 < middle < readings.size <= max_slots, bytes_in(chosen, readings) <= page_bytes + 14
  require middle == 1 or is_left_smaller(readings, middle - 1)
  require middle == readings.size - 1 or not is_left_smaller(readings, middle)
  claim pack(readings[..middle]).fits() and pack(readings[middle..]).fits()

  // The left half fits if it has just one reading.
  page.few_readings_are_small(readings[..middle])

  // So does the right.
  page.few_readings_are_small(readings[middle..])

  // Otherwise the halves add up to little more than the whole.
  page.cut_adds_little(chosen, readings, middle)
  if middle > 1 {
    page.cut_adds_little(chosen, readings, middle - 1)
    page.reading_adds_little(pack(readings[..middle - 1]).layout, readings, middle - 1)
  }
}
