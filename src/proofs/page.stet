part of page

proof fn outliers_are_the_uncovered(chosen: Layout, readings: [Reading]) {
  spec values = readings.filter_map(each => each.value())
  claim readings.count(each => is_outlier(chosen, each)) == values.size - chosen.covered(values)
}

// At worst each reading takes 64 bits, and a gap of its own.
pub proof fn few_readings_are_small(readings: [Reading]) {
  require 1 <= readings.size <= max_slots
  claim pack(readings).used_bytes() <= 17 + 12 * readings.size

  widest = Layout { base: Int.min_value(), width: 64 }
  prove bytes_in(widest, readings) <= 17 + 12 * readings.size
}

proof fn runs_join(a: [Bool], b: [Bool]) {
  claim run_count(a + b)
    == run_count(a) + run_count(b) - Int(a.last() == true and b.first() == true)

  if b.size > 0 {
    runs_join(a, b[..b.size - 1])
    prove (a + b)[..a.size + b.size - 1] == a + b[..b.size - 1]
  }
}

proof fn runs_split(flags: [Bool], at: Int) {
  require 0 <= at <= flags.size
  claim run_count(flags)
    == run_count(flags[..at])
      + run_count(flags[at..])
      - Int(0 < at < flags.size and flags[at - 1] and flags[at])

  runs_join(flags[..at], flags[at..])
}

proof fn no_runs(flags: [Bool]) {
  claim if every flag in flags { not flag } { run_count(flags) == 0 }
}

proof fn one_run(flags: [Bool]) {
  claim if every flag in flags { flag } { run_count(flags) == min(flags.size, 1) }
}

// Setting a range of flags alike adds at most one run.
proof fn one_more_run(before: [Bool], after: [Bool], first: Int, end: Int) {
  require 0 <= first <= end <= before.size and after.size == before.size
  require every i in 0..after.size {
    after[i] == if first <= i < end { after[first] } else { before[i] }
  }

  claim run_count(after) <= run_count(before) + 1

  prove after[..first] == before[..first] and after[end..] == before[end..]

  runs_split(before, first)
  runs_split(after, first)
  runs_split(before[first..], end - first)
  runs_split(after[first..], end - first)
  prove before[first..][end - first..] == before[end..]
    and after[first..][end - first..] == after[end..]
  no_runs(after[first..][..end - first])
  one_run(after[first..][..end - first])
  some_run(before[first..][..end - first])
}

proof fn some_run(flags: [Bool]) {
  claim if any flag in flags { flag } { run_count(flags) >= 1 }
}

// A page takes at least the bytes that its readings need in its layout.
pub proof fn takes_what_it_needs(page: Page) {
  claim page.used_bytes() >= bytes_in(page.layout, page.readings())

  readings = page.readings()
  prove page.is_missing == readings.map(each => each is :missing)
  prove every slot, each in readings {
    if is_outlier(page.layout, each) { page.outliers.has(slot) }
  }

  slots = range_list(0, readings.size).filter(slot => is_outlier(page.layout, readings[slot]))
  pigeonhole(slots, slot => slot, page.outliers.entry_list().map(entry => entry.key))
  count_range(readings, each => is_outlier(page.layout, each))
}

// At worst a correction adds an outlier in the middle of a gap.
pub proof fn correction_adds_little(chosen: Layout, readings: [Reading], slot: Int, new: Reading) {
  require 0 <= slot < readings.size
  claim bytes_in(chosen, readings.with_item_at(slot, new)) <= bytes_in(chosen, readings) + 14

  one_more_run(
    readings.map(each => each is :missing),
    readings.with_item_at(slot, new).map(each => each is :missing),
    slot,
    slot + 1,
  )
}

// Cutting a page in two adds a header, and may add a gap and a byte of padding.
pub proof fn cut_adds_little(chosen: Layout, readings: [Reading], at: Int) {
  require 0 <= at <= readings.size
  claim bytes_in(chosen, readings[..at]) + bytes_in(chosen, readings[at..])
    <= bytes_in(chosen, readings) + 22

  flags = readings.map(each => each is :missing)
  runs_split(flags, at)
  prove flags[..at] == readings[..at].map(each => each is :missing)
  prove flags[at..] == readings[at..].map(each => each is :missing)
}

// One more reading takes a field, and at worst an outlier.
pub proof fn reading_adds_little(chosen: Layout, readings: [Reading], count: Int) {
  require 0 <= count < readings.size
  claim bytes_in(chosen, readings[..count + 1]) <= bytes_in(chosen, readings[..count]) + 18

  prove readings[..count + 1].map(each => each is :missing)[..count]
    == readings[..count].map(each => each is :missing)
}
