// Returns a page's readings after a rescan, and the report's counts.
fn rescanned(stored: [Reading?], rows: [Reading?], keep_measured: Bool) -> (Text, List<Int>)? {
  merged = try all(stored, rows, keep_measured)
  var tally = Tally()
  tally.add_page(stored, rows, merged)
  (merged.map(each => "{each}").join(" "), Outcome.all.map(each => tally.count(each)))
}

// A dash stands for no row, or for a reading on a damaged page.
fn cells(text: Str) -> List<Reading?> { text.words().map(word => Reading.read(word)) }

test "a row replaces its reading, unless it's missing and measured ones are kept" {
  stored = cells("1 2 missing 4 missing 6 missing")
  rows = cells("1 0 0 missing missing - -")
  expect rescanned(stored, rows, false) == ("1 0 0 missing missing 6 missing", [2, 1, 1, 1, 0, 0])
  expect rescanned(stored, rows, true) == ("1 0 0 4 missing 6 missing", [3, 1, 1, 0, 0, 0])
}

test "a damaged page is mended only if none of its readings is needed" {
  damaged = cells("- -")
  expect rescanned(damaged, cells("1 2"), each(true, false)) == ("1 2", [0, 0, 0, 0, 0, 2])
  expect rescanned(damaged, cells("1 missing"), false) == ("1 missing", [0, 0, 0, 0, 0, 2])
  expect rescanned(damaged, cells("1 missing"), true) is none
  expect rescanned(damaged, cells("1 -"), each(true, false)) is none
}
