// Compares the list of thinnest tubes with a plain model, as a store changes.
import system { FakeDisk }
import /src/catalog { TubeName }
import /src/paging
import /src/reading { Reading }
import /src/samples { Stretch, s }
import /src/scan { Scan }
import /src/store { Ranking, Run, Thinnest }

with Fs, Disk, FileInfo, FileControl = FakeDisk.new()

// Each tube's readings, with the tubes in the order that they were first loaded.
type Model = Map<TubeName, List<Reading>>

fn lowest(readings: [Reading]) -> Int? { readings.filter_map(each => each.value()).min() }

// Takes each lowest reading from the least on, and lists the tubes whose lowest it is.
fn expected(model: Model, below: Int?) -> Ranking {
  var lines = List<Thinnest>()
  for value in Set.of(model.values().filter_map(lowest).sorted()) {
    if below is some(limit) and value >= limit { break }
    for tube, readings in model {
      if lowest(readings) == value and readings.find(:measured(value)) is some(position) {
        lines.push(Thinnest { tube, reading: :measured(value), position })
      }
    }
  }

  var unmeasured = List<TubeName>()
  for tube, readings in model {
    if lowest(readings) is not none { continue }
    if below is none {
      lines.push(Thinnest { tube, reading: :missing, position: 0 })
    } else {
      unmeasured.push(tube)
    }
  }

  Ranking { lines, unmeasured }
}

fn expect_as_modeled(model: Model) {
  before = Fs.files
  expect store.thinnest(s()) == expected(model, none)
  for value in Set.of(model.values().filter_map(lowest)) {
    for limit in [value.checked_sub(1), some(value), value.checked_add(1)] {
      expect store.thinnest(s(), limit) == expected(model, limit)
    }
  }

  expect Fs.files == before
}

fn lengthen(edit model: Model, tube: TubeName, more: [Reading]) {
  edit readings = model.get_or_insert(tube, [])
  store.load(s(), Map.of_pairs([(tube, Run(readings.size, paging.paginate(more)))]))
  readings.extend(more)
}

type Tube = a | b | c
type Step = load(Stretch, Reading) | correct(u16, Reading) | rescan(u16, Stretch)

fn take_step(edit model: Model, tube: TubeName, step: Step) {
  match step {
    :load(stretch, last) => lengthen(edit model, tube, samples.expand([stretch]) + [last])
    :correct(at, new) => {
      position = Int(at) % model[tube].size
      _ = store.correct(s(), tube, position, new)
      model[tube][position] = new
    }
    :rescan(at, stretch) => {
      first = Int(at) % model[tube].size
      var scan = Scan()
      for offset, new in samples.expand([stretch]).first_items(model[tube].size - first) {
        scan.add(first + offset, new)
        model[tube][first + offset] = new
      }

      _ = store.rescan(s(), Map.of_pairs([(tube, scan)]), false)
    }
  }
}

test "the list follows loads, corrections and rescans" (
  first: [Stretch; 3],
  steps: [(Tube, Step); 5],
) {
  var model = Model()
  for index, tube in Tube.all.reversed() {
    lengthen(edit model, tube.name, [Reading.missing] + samples.expand([first[index]]))
  }

  expect_as_modeled(model)
  for (tube, step) in steps {
    take_step(edit model, tube.name, step)
    expect_as_modeled(model)
  }
}

test "the first of several lowest readings is found, at either end of any page" {
  var model = Model()
  lengthen(edit model, "A", samples.wall(3000))
  edges: List<u16> = [0, 1183, 1184, 2367, 2368, 2999]
  for at in edges[each(0..6)..] { take_step(edit model, "A", :correct(at, :measured(900))) }

  expect store.fetch(s(), "A").map(stored => stored.span.first) == [0, 1184, 2368]
  expect_as_modeled(model)
}

test "pages with no measured reading are passed over" {
  gap = List.filled(9000, Reading.missing)
  var model = Model()
  lengthen(edit model, "A", gap)
  lengthen(edit model, "B", gap + samples.wall(3) + gap)
  expect_as_modeled(model)
}

test "many tubes that tie keep their order" {
  var model = Model()
  for number in reverse 0..100 { lengthen(edit model, "T{number}", [:measured(number % 3)]) }
  expect_as_modeled(model)
}
