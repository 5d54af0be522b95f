// Compares rescans of drawn stores, which may be damaged, with a plain model that goes row by row.
import io
import system { FakeDisk }
import /src/catalog { Span, TubeName }
import /src/merge { Outcome }
import /src/page
import /src/paging
import /src/reading { Reading }
import /src/samples { Stretch, s }
import /src/scan { Scan }
import /src/store { Refusal, Run, Unmended }

with Fs, Disk, FileInfo, FileControl = FakeDisk.new()

// The probe passes over positions, reads what's stored there, or reads something new.
type Pass = skip(u8) | repeat(u8) | measure(Stretch) | repeat_to_end
data Drawn { stored: [Stretch; 3], damaged_page: u8, passes: [Pass; 4] }

data Tube {
  name: TubeName,
  stored: List<Reading>,
  spans: List<Span>,
  damaged: Span?,
  rows: Map<Int, Reading>,
}

fn load_tube(name: TubeName, drawn: Drawn) -> Tube {
  stored = samples.wall(1) + samples.expand(drawn.stored)
  store.load(s(), Map.of_pairs([(name, Run(0, paging.paginate(stored)))]))
  spans = catalog.spans(store.tubes(s()).tubes[name])

  // Most tubes have too few pages for this to pick one.
  damaged = spans.get(Int(drawn.damaged_page % 16) - 3)
  if damaged is some(span) { Fs.files["s/pages"][512 * span.extent.number] ^= 1 }
  Tube { name, stored, spans, damaged, rows: rows_of(drawn.passes, stored) }
}

fn rows_of(passes: [Pass], stored: [Reading]) -> Map<Int, Reading> {
  var rows = Map<Int, Reading>(), next = 0
  for pass in passes {
    rest = stored[min(next, stored.size)..]
    var scanned = List<Reading>()
    match pass {
      :skip(count) => next += count
      :repeat(count) => scanned.extend(rest.first_items(count))
      :measure(stretch) => scanned = samples.expand([stretch])
      :repeat_to_end => scanned.extend(rest)
    }

    for offset, new in scanned { rows[next + offset] = new }
    next += scanned.size
  }

  rows
}

fn is_in(span: Span, position: Int) -> Bool { span.first <= position < span.end() }

fn Tube.scan(self) -> Scan {
  var scan = Scan()
  for position, new in @rows {
    if position < scan.end { panic("the rows go up") }
    scan.add(position, new)
  }

  scan
}

fn Tube.hole(self) -> Int? {
  var next = @stored.size
  while @rows.has(next) { next += 1 }
  if @rows.any((position, _) => position > next) { next } else { none }
}

// The damaged page, if the rescan has a row on it or goes on from it.
fn Tube.needed_damage(self) -> Span? {
  span = try @damaged
  is_continued = span.end() == @stored.size and @rows.has(span.end())
  if is_continued or @rows.any((position, _) => is_in(span, position)) { span } else { none }
}

fn Tube.can_mend(self, span: Span, keep_measured: Bool) -> Bool {
  every position in span.first..span.end() {
    @rows.get(position) is some(new) and not (keep_measured and new is :missing)
  }
}

// Returns the tube's readings after the rescan, and each row's column in the report.
fn Tube.expected(self, keep_measured: Bool) -> (List<Reading>, List<Outcome>) {
  var readings = @stored, outcomes = List<Outcome>()
  for position, new in @rows {
    was = @stored.get(position) else {
      readings.push(new)
      outcomes.push(:added)
      continue
    }

    if new is :measured(_) or not keep_measured { readings[position] = new }
    outcomes.push(
      column(@damaged is some(span) and is_in(span, position), was == readings[position], was, new)
    )
  }

  (readings, outcomes)
}

table column(is_damaged: Bool, stays: Bool, was: Reading, new: Reading) -> Outcome {
  true | _    | _        | _        => :mended
  _    | true | _        | _        => :same
  _    | _    | :missing | _        => :filled
  _    | _    | _        | :missing => :lost
  _    | _    | _        | _        => :changed
}

// `file` is the pages file from before the rescan.
fn Tube.expect_pages(self, readings: [Reading], file: [u8]) {
  spans = catalog.spans(store.tubes(s()).tubes[@name])
  expect spans.last()?.end() == readings.size
  for span in @spans {
    end = if span.end() == @stored.size { readings.size } else { span.end() }
    now = readings[span.first..end]
    stays_damaged = @damaged == span and @needed_damage() is none
    if stays_damaged or (@damaged != span and now == @stored[span.first..span.end()]) {
      at = 512 * span.extent.number
      expect spans.has(span) and io.read("s/pages")[at..at + 512] == file[at..at + 512]
      continue
    }

    pages = store.fetch(s(), @name, span.first, end - 1).map(stored => stored.page)
    expect pages.flat_map(each => each.readings()) == now
    expect pages.all(each => each == page.pack(each.readings()))
    if end == span.end() { expect (pages.size == 1) == page.pack(now).fits() }
  }
}

fn expect_as_modeled(drawn: [Drawn; 2], keep_measured: Bool) {
  // The survey has the tubes in the opposite order to the store.
  tubes = [load_tube("A", drawn[0]), load_tube("B", drawn[1])].reversed()
  scans = Map.of(tubes, tube => (tube.name, tube.scan()))
  before = Fs.files

  for tube in tubes {
    position = tube.hole() else continue
    expect store.rescan(s(), scans, keep_measured) fails Refusal.hole(tube.name, position)
    expect Fs.files == before
    return
  }

  for tube in tubes {
    if tube.needed_damage() is some(span) and not tube.can_mend(span, keep_measured) {
      expect store.rescan(s(), scans, keep_measured) fails Unmended { tube: tube.name, span }
      expect Fs.files == before
      return
    }
  }

  tallies = store.preview_rescan(s(), scans, keep_measured)
  expect Fs.files == before and tallies.keys() == ["A", "B"]
  expect store.rescan(s(), scans, keep_measured) == tallies
  for tube in tubes {
    (readings, outcomes) = tube.expected(keep_measured)
    tube.expect_pages(readings, before["s/pages"])
    for outcome in Outcome.all {
      expect tallies[tube.name].count(outcome) == outcomes.count(each => each == outcome)
    }
  }

  // It's safe to run again.
  after = Fs.files
  again = store.rescan(s(), scans, keep_measured)
  expect Fs.files == after and tubes.all(tube => again[tube.name].count(:same) == tube.rows.size)
}

test "a rescan does what the model says" (drawn: [Drawn; 2], keep_measured: Bool) {
  expect_as_modeled(drawn, keep_measured)
}

// Few drawn rescans cover a damaged page, or miss it by one row. These pages are 0-55 and 56-79.
test "a rescan does what the model says around a damaged page" {
  expect paging.paginate(samples.wall(1) + samples.noise(79))[0].slots() == 56
  drawn = Drawn {
    stored: [:noisy(79), :gap(0), :gap(0)],
    damaged_page: each(3, 4),
    passes: [
      :skip(each(0, 1, 56, 57, 80)),
      :measure(:gap(each(0, 1))),
      each(Pass.repeat(23), Pass.repeat(55), Pass.repeat_to_end),
      :measure(:patchy(each(0, 1))),
    ],
  }

  expect_as_modeled([drawn, Drawn { ..drawn, damaged_page: 0 }], each(true, false))
}
