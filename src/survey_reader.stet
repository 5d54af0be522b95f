// Gathers a survey's rows by tube. A load and a rescan differ only in what holds one tube's rows.
part of survey

// One tube's rows so far, whether or not they're packed yet.
trait TubeRows: Owned {
  spec reading_at(self, position: Int) -> Reading?

  with_first_row(position: Size, new: Reading) -> Self
    claim result.reading_at(position) == new
    claim every other: Int { other == position or result.reading_at(other) is none }

  // Fails if a row for this position can't come next.
  add_row(edit self, position: Size, new: Reading) fails Problem
    claim if succeeds {
      @reading_at(position) == new and (old self).reading_at(position) is none
    }
    claim every other: Int {
      other == position or @reading_at(other) == (old self).reading_at(other)
    }

  pack_rows(edit self)
    claim every position: Int { @reading_at(position) == (old self).reading_at(position) }
}

type Reader<T: TubeRows> { tubes: Map<TubeName, T> = Map() }
  claim every tube, _ in @tubes { is_visible(tube) }

spec fn Reader.reading_at(self, tube: Text, position: Int) -> Reading? {
  if @tubes.get(tube) is some(rows) { rows.reading_at(position) } else { none }
}

// A tube's name is checked just once, at its first row.
fn Reader.add(edit self, tube: Text, position: Size, new: Reading) {
  claim if succeeds {
    @reading_at(tube, position) == new and (old self).reading_at(tube, position) is none
  }

  claim every other: Text {
    every at: Int {
      (other == tube and at == position)
        or @reading_at(other, at) == (old self).reading_at(other, at)
    }
  }

  if edit @tubes.get(tube) is some(rows) {
    rows.add_row(position, new)
  } else {
    @tubes[parse_name(tube)] = T.with_first_row(position, new)
  }
}

fn Reader.pack(edit self) {
  claim every tube: Text {
    every position: Int {
      @reading_at(tube, position) == (old self).reading_at(tube, position)
    }
  }

  for _, edit rows in @tubes { rows.pack_rows() }
}

// In a rescan, a tube's positions go up, but may skip.
Scan is TubeRows {
  spec fn reading_at(self, position: Int) -> Reading? { @row(position) }

  fn with_first_row(position: Size, new: Reading) -> Scan {
    var scan = Scan()
    scan.add(position, new)
    scan
  }

  fn add_row(edit self, position: Size, new: Reading) {
    if position < @end { fail Problem.not_rising(@end - 1) }
    @add(position, new)
  }

  fn pack_rows(edit self) { @pack() }
}

// In a load, they go up by one, from `first`.
type PartialRun { first: Size, next: Int, pages: List<Page> = [], unpacked: List<Reading> }
  claim all_fit(@pages)
  claim @next == @first + (@pages.flat_map(each => each.readings()) + @unpacked).size

spec fn PartialRun.readings(self) -> [Reading] {
  @pages.flat_map(each => each.readings()) + @unpacked
}

PartialRun is TubeRows {
  spec fn reading_at(self, position: Int) -> Reading? { @readings().get(position - @first) }

  fn with_first_row(position: Size, new: Reading) -> PartialRun {
    PartialRun { first: position, next: position + 1, unpacked: [new] }
  }

  fn add_row(edit self, position: Size, new: Reading) {
    claim succeeds == (position == (old @first) + (old self).readings().size)
    claim @first == old @first
    claim if succeeds { @readings() == (old self).readings() + [new] }

    // A row that was dropped or repeated would otherwise shift the rest of the tube.
    if position != @next { fail Problem.out_of_order(@next) }
    @next += 1
    @unpacked.push(new)
  }

  // The last page may have room left, so it's packed again with the new readings.
  fn pack_rows(edit self) {
    claim @first == old @first and @readings() == (old self).readings() and @unpacked.is_empty()

    if @unpacked.is_empty() { return }
    var readings = @pages.pop()?.readings() else []
    readings.append(replace(edit @unpacked, []))
    @pages.append(paging.paginate(readings))
  }
}

fn into_runs(take partials: Map<TubeName, PartialRun>) -> Map<TubeName, Run> {
  claim every tube: TubeName {
    if (old partials).get(tube) is some(partial) {
      result.get(tube) is some(run)
        and run.first == partial.first
        and run.readings() == partial.readings()
    } else {
      not result.has(tube)
    }
  }

  for _, edit partial in partials { partial.pack_rows() }
  var runs = Map<TubeName, Run>()
  spec packed = partials
  tubes = partials.into_list()
  for index, (tube, partial) in take tubes {
    invariant every done: TubeName {
      if packed.position(done) is some(at) and at < index {
        runs.get(done) is some(run)
          and run.first == packed[done].first
          and run.readings() == packed[done].readings()
      } else {
        not runs.has(done)
      }
    }

    runs[tube] = Run(partial.first, partial.pages)
  }

  runs
}
