// Gathers a survey's rows by tube. A load and a rescan differ only in what holds one tube's rows.
part of survey

// One tube's rows so far, whether or not they're packed yet.
trait TubeRows: Owned {
  type Finished: Owned  // what the store takes

  spec reading_at(self, position: Int) -> Reading?
  spec has_same_rows(self, finished: Self.Finished) -> Bool

  with_first_row(position: Size, new: Reading) -> Self
    claim result.reading_at(position) == new
    claim every other: Int { other == position or result.reading_at(other) is none }

  // Fails if a row for this position can't come next.
  add_row(edit self, position: Size, new: Reading) fails Problem
    claim if succeeds {
      @reading_at(position) == new and (old self).reading_at(position) is none
    }
    claim every other: Int {
      other == position or @reading_at(other) == (old self).reading_at(other)
    }

  pack_rows(edit self)
    claim every position: Int { @reading_at(position) == (old self).reading_at(position) }

  finish(take self) -> Self.Finished
    claim (old self).has_same_rows(result)
}

// The keys are plain text, since looking up a TubeName would check the name again for each row.
type Reader<T: TubeRows> { tubes: Map<Text, T> = Map() }
  claim every tube, _ in @tubes { is_visible(tube) }

spec fn Reader.reading_at(self, tube: Text, position: Int) -> Reading? {
  if @tubes.get(tube) is some(rows) { rows.reading_at(position) } else { none }
}

// A tube's name is checked just once, at its first row.
fn Reader.add(edit self, tube: Text, position: Size, new: Reading) {
  claim if succeeds {
    @reading_at(tube, position) == new and (old self).reading_at(tube, position) is none
  }

  claim every other: Text {
    every at: Int {
      (other == tube and at == position)
        or @reading_at(other, at) == (old self).reading_at(other, at)
    }
  }

  if edit @tubes.get(tube) is some(rows) {
    rows.add_row(position, new)
  } else {
    @tubes[parse_name(tube)] = T.with_first_row(position, new)
  }
}

fn Reader.pack(edit self) {
  claim every tube: Text {
    every position: Int {
      @reading_at(tube, position) == (old self).reading_at(tube, position)
    }
  }

  for _, edit rows in @tubes { rows.pack_rows() }
}

fn Reader.finish(take self) -> Map<TubeName, T.Finished> {
  claim every tube: TubeName {
    if (old @tubes).get(tube) is some(rows) {
      result.get(tube) is some(finished) and rows.has_same_rows(finished)
    } else {
      not result.has(tube)
    }
  }

  var named = Map<TubeName, T.Finished>()
  spec all = @tubes
  pending = (take @tubes).into_list()
  for index, (tube, rows) in take pending {
    invariant every done: TubeName {
      if all.position(done) is some(at) and at < index {
        named.get(done) is some(finished) and all[done].has_same_rows(finished)
      } else {
        not named.has(done)
      }
    }

    named[tube] = rows.finish()
  }

  named
}

// In a rescan, a tube's positions go up, but may skip.
Scan is TubeRows {
  spec fn reading_at(self, position: Int) -> Reading? { @row(position) }
  spec fn has_same_rows(self, finished: Scan) -> Bool { identical(self, finished) }

  fn with_first_row(position: Size, new: Reading) -> Scan {
    var scan = Scan()
    scan.add(position, new)
    scan
  }

  fn add_row(edit self, position: Size, new: Reading) {
    if position < @end { fail Problem.not_rising(@end - 1) }
    @add(position, new)
  }

  fn pack_rows(edit self) { @pack() }
  fn finish(take self) -> Scan { self }
}

// In a load, they go up by one, from `first`.
type PartialRun { first: Size, next: Int, pages: List<Page> = [], unpacked: List<Reading> }
  claim all_fit(@pages)
  claim @next == @first + (@pages.flat_map(each => each.readings()) + @unpacked).size

spec fn PartialRun.readings(self) -> [Reading] {
  @pages.flat_map(each => each.readings()) + @unpacked
}

PartialRun is TubeRows {
  spec fn reading_at(self, position: Int) -> Reading? { @readings().get(position - @first) }

  spec fn has_same_rows(self, finished: Run) -> Bool {
    finished.first == @first and finished.readings() == @readings()
  }

  fn with_first_row(position: Size, new: Reading) -> PartialRun {
    PartialRun { first: position, next: position + 1, unpacked: [new] }
  }

  fn add_row(edit self, position: Size, new: Reading) {
    claim succeeds == (position == (old @first) + (old self).readings().size)
    claim @first == old @first
    claim if succeeds { @readings() == (old self).readings() + [new] }

    // A row that was dropped or repeated would otherwise shift the rest of the tube.
    if position != @next { fail Problem.out_of_order(@next) }
    @next += 1
    @unpacked.push(new)
  }

  // The last page may have room left, so it's packed again with the new readings.
  fn pack_rows(edit self) {
    claim @first == old @first and @readings() == (old self).readings() and @unpacked.is_empty()

    if @unpacked.is_empty() { return }
    var readings = @pages.pop()?.readings() else []
    readings.append(replace(edit @unpacked, []))
    @pages.append(paging.paginate(readings))
  }

  fn finish(take self) -> Run {
    @pack_rows()
    Run(@first, take @pages)
  }
}
