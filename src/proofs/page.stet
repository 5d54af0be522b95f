part of page

proof fn outliers_are_the_uncovered(chosen: Layout, readings: [Reading]) {
  spec values = readings.filter_map(each => each.value())
  claim readings.count(each => is_outlier(chosen, each)) == values.size - chosen.covered(values)
}

// At worst each reading takes 64 bits, and a gap of its own.
pub proof fn few_readings_are_small(readings: [Reading]) {
  require 1 <= readings.size <= max_slots
  claim pack(readings).used_bytes() <= 17 + 12 * readings.size

  widest = Layout { base: Int.min_value(), width: 64 }
  prove bytes_in(widest, readings) <= 17 + 12 * readings.size
}
