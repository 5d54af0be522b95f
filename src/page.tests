import ./samples { Stretch, wall }

test "zero, missing and the ends of the range all stay apart" {
  readings: List<Reading> = [
    :measured(0),
    :missing,
    :measured(Int.min_value()),
    :measured(Int.max_value()),
    :measured(-1),
  ]
  expect pack(readings).readings() == readings
}

test "a run of missing readings is one gap" {
  page = pack(wall(80) + List.filled(16, Reading.missing) + [:measured(900), :missing])
  expect page.layout == Layout { base: 2100, width: 3 }
  expect page.gaps() == [Gap { first: 80, count: 16 }, Gap { first: 97, count: 1 }]
  expect page.outliers == Map.of_pairs([(96, 900)])
  expect page.used_bytes() == 17 + 37 + 10 + 2 * 4
}

test "an exception's room is given back when it's corrected" {
  var page = pack(wall(80))
  page.set(9, each(Reading.missing, Reading.measured(2099), Reading.measured(2108)))
  expect page.is_exception(9)
  page.set(9, :measured(2101))
  expect page == pack(wall(80))
}

test "a page acts like a list" (stretches: List<Stretch>, changes: List<(u16, Reading)>) {
  var model = wall(1) + samples.expand(stretches).first_items(max_slots - 1)
  var page = pack(model)
  expect page.readings() == model
  for (at, new) in changes {
    slot = Int(at) % model.size
    model[slot] = new
    page.set(slot, new)
    expect page.readings() == model
  }
}
