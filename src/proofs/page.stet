part of page

proof fn outliers_are_the_uncovered(chosen: Layout, readings: [Reading]) {
  spec values = readings.filter_map(each => each.value())
  claim readings.count(each => is_outlier(chosen, each)) == values.size - chosen.covered(values)
}

// At worst each reading takes 64 bits, and a gap of its own.
pub proof fn few_readings_are_small(readings: [Reading]) {
  require 1 <= readings.size <= max_slots
  claim pack(readings).used_bytes() <= 17 + 12 * readings.size

  widest = Layout { base: Int.min_value(), width: 64 }
  prove bytes_in(widest, readings) <= 17 + 12 * readings.size
}

proof fn runs_split(flags: [Bool], at: Int) {
  require 0 <= at <= flags.size
  claim run_count(flags)
    == run_count(flags[..at])
      + run_count(flags[at..])
      - Int(0 < at < flags.size and flags[at - 1] and flags[at])
}

proof fn no_runs(flags: [Bool]) {
  claim if every flag in flags { not flag } { run_count(flags) == 0 }
}

proof fn one_run(flags: [Bool]) {
  claim if every flag in flags { flag } { run_count(flags) == min(flags.size, 1) }
}

// Setting a range of flags alike adds at most one run.
proof fn one_more_run(before: [Bool], after: [Bool], first: Int, end: Int) {
  require 0 <= first <= end <= before.size and after.size == before.size
  require every i in 0..after.size {
    after[i] == if first <= i < end { after[first] } else { before[i] }
  }

  claim run_count(after) <= run_count(before) + 1

  runs_split(before, first)
  no_runs(after[first..][..end - first])
  one_run(after[first..][..end - first])
}

// A page takes at least the bytes that its readings need in its layout.
pub proof fn takes_what_it_needs(page: Page) {
  claim page.used_bytes() >= bytes_in(page.layout, page.readings())

  readings = page.readings()
  prove page.is_missing == readings.map(each => each is :missing)
  prove every slot, each in readings {
    if is_outlier(page.layout, each) { page.outliers.has(slot) }
  }

  slots = range_list(0, readings.size).filter(slot => is_outlier(page.layout, readings[slot]))
  pigeonhole(slots, slot => slot, page.outliers.entry_list().map(entry => entry.key))
}

// At worst a correction adds an outlier in the middle of a gap.
pub proof fn correction_adds_little(chosen: Layout, readings: [Reading], slot: Int, new: Reading) {
  require 0 <= slot < readings.size
  claim bytes_in(chosen, readings.with_item_at(slot, new)) <= bytes_in(chosen, readings) + 14

  one_more_run(
    readings.map(each => each is :missing),
    readings.with_item_at(slot, new).map(each => each is :missing),
    slot,
    slot + 1,
  )
}

// Cutting a page in two adds a header, and may add a gap and a byte of padding.
pub proof fn cut_adds_little(chosen: Layout, readings: [Reading], at: Int) {
  require 0 <= at <= readings.size
  claim bytes_in(chosen, readings[..at]) + bytes_in(chosen, readings[at..])
    <= bytes_in(chosen, readings) + 22

  flags = readings.map(each => each is :missing)
  runs_split(flags, at)
  prove flags[at..] == readings[at..].map(each => each is :missing)
}

// One more reading takes a field, and at worst an outlier.
pub proof fn reading_adds_little(chosen: Layout, readings: [Reading], count: Int) {
  require 0 <= count < readings.size
  claim bytes_in(chosen, readings[..count + 1]) <= bytes_in(chosen, readings[..count]) + 18
}

proof fn outlier_at(outliers: [MapEntry<Int, Int>], bytes: [u8], at: Int) {
  require 0 <= at < outliers.size, bytes.starts_with(outliers.flat_map(outlier_image))
  claim 10 * at <= bytes.size and bytes[10 * at..].starts_with(outlier_image(outliers[at]))

  prove outliers[..at].flat_map(outlier_image).size == 10 * at
  prove outliers.flat_map(outlier_image)
    == outliers[..at].flat_map(outlier_image)
      + outlier_image(outliers[at])
      + outliers[at + 1..].flat_map(outlier_image)
}

proof fn gap_at(gaps: [Gap], bytes: [u8], at: Int) {
  require 0 <= at < gaps.size, bytes.starts_with(gaps.flat_map(gap_image))
  claim 4 * at <= bytes.size and bytes[4 * at..].starts_with(gap_image(gaps[at]))

  prove gaps[..at].flat_map(gap_image).size == 4 * at
  prove gaps.flat_map(gap_image)
    == gaps[..at].flat_map(gap_image) + gap_image(gaps[at]) + gaps[at + 1..].flat_map(gap_image)
}

// If a page's contents come first, each of its parts is where the reader looks for it.
proof fn parts_at(page: Page, body: [u8]) {
  require page.fits(), body.starts_with(contents(page))
  claim has_parts(body, page)

  prove page.outliers.entry_list().flat_map(outlier_image).size == 10 * page.outliers.size
}

spec fn has_parts(body: [u8], page: Page) -> Bool {
  require page.fits()

  size = layout.field_bytes(page.slots(), page.layout.width)
  body.size >= 13 + size + 10 * page.outliers.size
    and body.starts_with(header_image(page.header(page.gaps())))
    and body[13..][..size] == bits.bytes_of(page.fields, size)
    and comes_next(page.outliers, body[13..][size..], page.outliers.size, page.slots())
    and gaps_come_next(
      page.gaps(),
      body[13..][size..][10 * page.outliers.size..],
      page.gaps().size,
      page.slots(),
    )
}

proof fn size_of_contents(page: Page) {
  require page.fits()
  claim checksum_bytes + contents(page).size == page.used_bytes()

  prove page.outliers.entry_list().flat_map(outlier_image).size == 10 * page.outliers.size

  size_of_gaps(page.gaps())
}

proof fn size_of_gaps(gaps: [Gap]) { claim gaps.flat_map(gap_image).size == 4 * gaps.size }
