import ./samples { Stretch, noise, wall }

fn flat(count: Size) -> List<Reading> { List.filled(count, Reading.measured(2100)) }

test "a load fills each page as far as its own width allows" {
  expect paginate(wall(3000)).map(each => each.slots()) == [1184, 1184, 632]
  expect paginate(noise(70)).map(each => each.slots()) == [56, 14]
  expect paginate(flat(4097)).map(each => each.slots()) == [4096, 1]
  expect paginate([]).is_empty()
}

test "two pages are joined only if there's room" {
  expect join(pack(wall(8)), pack(wall(8))) == pack(wall(16))
  expect join(pack(wall(800)), pack(wall(800))) is none
  expect join(pack(flat(4096)), pack(flat(1))) is none
}

test "a correction that fits keeps the layout" {
  var current = pack(wall(100))
  for (new, action) in [
    (Reading.measured(2107), Action.overwrote_bits),
    (Reading.measured(2108), Action.added_exception),
    (Reading.missing, Action.changed_exception),
    (Reading.measured(2100), Action.removed_exception),
  ] {
    correction = correct(current, 50, new)
    expect correction.action == action and correction.pages[0].layout == current.layout
    current = correction.pages[0]
  }
}

test "a page that fills with outliers is repacked wider" {
  var crowded = pack(wall(400))
  for slot in 0..34 { crowded.set(slot, :measured(2095)) }
  expect crowded.fits()

  correction = correct(crowded, 34, :measured(2095))
  expect correction.action == :repacked
  expect correction.pages[0].layout.width == 4 and correction.pages[0].outliers.is_empty()
}

test "a full page is split" {
  full = pack(wall(1320))
  expect full.used_bytes() == page_bytes

  correction = correct(full, 0, :missing)
  expect correction.action == :split
  expect correction.pages.map(each => each.used_bytes()) == [267, 267]
}

test "both halves fit when all of the outliers are at one end" {
  correction = correct(pack(noise(49) + flat(4000)), 49, :measured(0))
  expect correction.action == :split and correction.pages.all(each => each.fits())
}

// Each burst corrects a run of neighbors, which is what fills a page.
test "pages act like one list, and always fit" (tube: [Stretch; 3], bursts: [(u16, Stretch); 2]) {
  var model = wall(1) + samples.expand(tube)
  var pages = paginate(model)
  for (start, burst) in bursts {
    for offset, new in samples.expand([burst]).first_items(100) {
      var index = 0, slot = (Int(start) + offset) % model.size
      model[slot] = new
      while slot >= pages[index].slots() {
        slot -= pages[index].slots()
        index += 1
      }

      pages.replace_range(index, index + 1, correct(pages[index], slot, new).pages)
    }

    expect pages.flat_map(each => each.readings()) == model
    expect pages.all(each => page.decode(each.encode(0), 0) == each)
  }
}

test "a rescanned page may fill all of its bytes, and is split into as many pages as it takes" {
  expect repack(wall(1320)).map(each => each.used_bytes()) == [512]
  expect repack(wall(1321)).map(each => each.slots()) == [1320, 1]
  expect repack(wall(2640)).map(each => each.slots()) == [1320, 1320]
  expect repack(noise(4096)).map(each => each.slots()) == List.filled(67, 61) + [9]
}

test "no page of a split has room for the next reading" (stretches: [Stretch; 3]) {
  readings = wall(1) + samples.expand(stretches)
  pages = repack(readings)
  expect pages.flat_map(each => each.readings()) == readings
  for index in 1..pages.size {
    expect not pack(pages[index - 1].readings() + [pages[index].get(0)]).fits()
  }
}
