import ./samples { Stretch, wall }

test "zero, missing and the ends of the range all stay apart" {
  readings: List<Reading> = [
    :measured(0),
    :missing,
    :measured(Int.min_value()),
    :measured(Int.max_value()),
    :measured(-1),
  ]
  expect pack(readings).readings() == readings
}

test "a run of missing readings is one gap" {
  page = pack(wall(80) + List.filled(16, Reading.missing) + [:measured(900), :missing])
  expect page.layout == Layout { base: 2100, width: 3 }
  expect page.gaps() == [Gap { first: 80, count: 16 }, Gap { first: 97, count: 1 }]
  expect page.outliers == Map.of_pairs([(96, 900)])
  expect page.used_bytes() == 17 + 37 + 10 + 2 * 4
}

test "an exception's room is given back when it's corrected" {
  var page = pack(wall(80))
  page.set(9, each(Reading.missing, Reading.measured(2099), Reading.measured(2108)))
  expect page.is_exception(9)
  page.set(9, :measured(2101))
  expect page == pack(wall(80))
}

test "a page acts like a list" (stretches: List<Stretch>, changes: List<(u16, Reading)>) {
  var model = wall(1) + samples.expand(stretches).first_items(max_slots - 1)
  var page = pack(model)
  expect page.readings() == model
  for (at, new) in changes {
    slot = Int(at) % model.size
    model[slot] = new
    page.set(slot, new)
    expect page.readings() == model
  }
}

test "the thinnest slot goes by the readings, and not by the base or the outliers' order" {
  var page = pack(wall(16))
  expect page.thinnest_slot() == 0

  // The fields of these exceptions are 0, but no reading is at the base any more.
  page.set(0, :missing)
  page.set(8, :measured(3000))
  expect page.thinnest_slot() == 1

  for slot in [12, 5] { page.set(slot, :measured(900)) }
  expect page.thinnest_slot() == 5
}

expect pack([:missing, :measured(Int.max_value())]).thinnest_slot() == 1
expect pack([:missing, :missing]).thinnest_slot() == 0

fn small_page() -> Page {
  pack([:measured(7), :measured(9), :missing, :measured(-1 << 40), :measured(10)])
}

test "an image, worked by hand" {
  image = small_page().encode(0)
  expect image[4..17] == [5, 0, 7, 0, 0, 0, 0, 0, 0, 0, 2, 1, 1]
  expect image[17..19] == [0b00_00_10_00, 0b11]
  expect image[19..29] == [3, 0, 0, 0, 0, 0, 0, 255, 255, 255]
  expect image[29..33] == [2, 0, 1, 0]
  expect small_page().used_bytes() == 33 and image[33..].all(byte => byte == 0)
}

test "a page reads back from its image" (stretches: List<Stretch>) {
  var readings = samples.expand(stretches).first_items(max_slots - 1) + wall(1)
  while not pack(readings).fits() { readings.truncate(readings.size * 7 / 8) }
  expect decode(pack(readings).encode(7), 7) == pack(readings)
}

test "the fullest page of each width reads back" {
  for width in 1..=64 {
    readings = List.filled_by((page_bytes - header_bytes) * 8 / width, i => {
      Reading.measured(Int(Int.min_value() + i128(bits.largest(width)) * (i % 16 + 1) / 16))
    })

    var page = blank(Layout { base: Int.min_value(), width }, readings.size)
    for slot, new in readings { page.set(slot, new) }
    expect decode(page.encode(0), 0)?.readings() == readings
  }
}

test "any flipped bit is noticed, as is a page that's misplaced or wiped" {
  for bit in 0..8 * page_bytes {
    var image = small_page().encode(3)
    image[bit / 8] ^= u8(1) << (bit % 8)
    expect decode(image, 3) is none
  }

  expect decode(small_page().encode(3), 4) is none
  expect decode(List.filled(page_bytes, u8(0)), 0) is none
}

test "nonsense that passes the checksum causes no panic" {
  for at in 0..32 {
    for byte in [u8(0), 5, 16, 64, 65, 255] {
      var body = copy small_page().encode(0)[checksum_bytes..]
      body[at] = byte
      forged = concat([checksum(0, body).le_bytes(), body])
      if decode(forged, 0) is some(page) { expect page.readings().size > 0 and page.fits() }
    }
  }
}

test "a field that would pass the largest reading is damage" {
  top: List<Reading> = [:measured(Int.max_value() - 2), :measured(Int.max_value())]
  expect decode(pack(top).encode(0), 0)?.readings() == top

  var body = copy pack(top).encode(0)[checksum_bytes..]
  body[13] = 0b11_00
  expect decode(concat([checksum(0, body).le_bytes(), body]), 0) is none
}
