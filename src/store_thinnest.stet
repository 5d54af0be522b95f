// Finds where each tube is thinnest, and ranks the tubes by it.
part of store

// A tube's lowest reading, at the first position that has it. It's missing only if they all are.
pub data Thinnest { tube: TubeName, reading: Reading, position: Size }

// `unmeasured` has the tubes that a limit leaves out because all of their readings are missing.
pub data Ranking { lines: List<Thinnest>, unmeasured: List<TubeName> }

// Lists the tubes from the thinnest on, or just those with a reading that's less than `below`.
pub fn thinnest(home: Home, below: Int? = none) -> Ranking {
  claim if succeeds {
    any View.open returned view {
      is_thinnest_list(result, view.catalog, below) and is_ranked(result.lines, view.catalog)
    }
  }

  claim never uses files except [files.read, io.Folder.lock]

  _lock = home.folder.lock(shared: true)
  list_thinnest(existing_view(home), below)
}

spec fn is_thinnest_list(ranking: Ranking, listed: Catalog, below: Int?) -> Bool {
  every file: List<Image> {
    stored = snapshot.before(listed, file)
    if was_read(file) {
      is_list_of(ranking.lines, stored, below) and are_unmeasured(ranking.unmeasured, stored, below)
    }
  }
}

// With a limit, these are just the tubes whose readings are all missing. Without, there are none.
spec fn are_unmeasured(names: [TubeName], stored: Snapshot, below: Int?) -> Bool {
  every tube: TubeName {
    names.has(tube)
      == (below is not none
        and stored.catalog.tubes.has(tube)
        and is_unmeasured(stored.readings(tube)))
  }
}

spec fn is_unmeasured(readings: [Reading]) -> Bool {
  every each in readings { each is :missing }
}

// Each line is true of its tube, no tube is damaged, and just those that were asked for have a
// line.
spec fn is_list_of(lines: [Thinnest], stored: Snapshot, below: Int?) -> Bool {
  every line in lines {
    stored.catalog.tubes.has(line.tube) and line.is_true_of(stored)
  }
    and every tube, _ in stored.catalog.tubes {
      has_line = any line in lines { line.tube == tube }
      stored.is_intact(tube) and has_line == is_asked_for(stored.readings(tube), below)
    }
}

spec fn Thinnest.is_true_of(self, stored: Snapshot) -> Bool {
  stored.is_intact(@tube) and reading.is_thinnest(@reading, @position, stored.readings(@tube))
}

spec fn is_asked_for(readings: [Reading], below: Int?) -> Bool {
  if below is some(limit) {
    any each in readings { each is :measured(value) and value < limit }
  }
}

spec fn is_ranked(lines: [Thinnest], listed: Catalog) -> Bool {
  every later in 0..lines.size {
    every earlier in 0..later { lines[earlier].comes_before(lines[later], listed) }
  }
}

spec fn Thinnest.comes_before(self, other: Thinnest, listed: Catalog) -> Bool {
  if @reading == other.reading {
    (listed.tubes.position(@tube) else -1) < (listed.tubes.position(other.tube) else -1)
  } else {
    @reading is :measured(value) and if other.reading is :measured(next) { value < next }
  }
}

fn list_thinnest(view: View, below: Int?) -> Ranking {
  claim if succeeds { is_thinnest_list(result, view.catalog, below) }
  claim if succeeds { is_ranked(result.lines, view.catalog) }
  claim succeeds or read_page_or_none failed _ or read_page_or_none returned none

  var lines = List<Thinnest>(), damaged = List<DamagedPage>()
  for index, tube in view.catalog.tubes.keys() {
    invariant lines.size == index
    invariant every at, line in lines { view.catalog.tubes.position(line.tube) == at }
    invariant damaged.is_empty() or read_page_or_none returned none
    invariant every file: List<Image> {
      if was_read(file) and damaged.is_empty() {
        every line in lines { line.is_true_of(snapshot.before(view.catalog, file)) }
      }
    }

    lines.push(read_thinnest(view, tube, edit damaged))
  }

  if not damaged.is_empty() { fail DamagedPages { pages: damaged } }
  ranked = rank(lines, below)
  unmeasured = if below is none { List<TubeName>() } else { unmeasured_tubes(lines) }
  prove every file: List<Image> {
    if was_read(file) {
      is_list_of(ranked, snapshot.before(view.catalog, file), below)
        and are_unmeasured(unmeasured, snapshot.before(view.catalog, file), below)
    }
  } by {
    lists_those_asked_for(lines, ranked, snapshot.before(view.catalog, file), below)
    names_the_unmeasured(lines, unmeasured, snapshot.before(view.catalog, file), below)
  }

  Ranking { lines: ranked, unmeasured }
}

fn unmeasured_tubes(lines: [Thinnest]) -> List<TubeName> {
  claim every tube: TubeName {
    result.has(tube) == any line in lines { line.tube == tube and line.reading is :missing }
  }

  lines.filter(line => line.reading is :missing).map(line => line.tube)
}

spec fn has_each_tube(lines: [Thinnest], listed: Catalog) -> Bool {
  lines.size == listed.tubes.size
    and every index, line in lines { listed.tubes.position(line.tube) == index }
}

// Adds the tube's damaged pages to `damaged`. The result means nothing unless that stays empty.
fn read_thinnest(view: View, tube: TubeName, edit damaged: List<DamagedPage>) -> Thinnest {
  claim if succeeds { result.tube == tube }
  claim every file: List<Image> {
    if succeeds and was_read(file) and damaged.is_empty() {
      result.is_true_of(snapshot.before(view.catalog, file))
    }
  }

  claim if view.catalog.tubes.has(tube) { succeeds or read_page_or_none failed _ }
  claim damaged.is_empty() == ((old damaged).is_empty() and not read_page_or_none returned none)

  var found = Thinnest { tube, reading: :missing, position: 0 }
  for index, span in spans_of(view, tube) {
    invariant found.tube == tube
    invariant every file: List<Image> {
      if was_read(file) and damaged.is_empty() {
        found.is_true_so_far(snapshot.before(view.catalog, file), index)
      }
    }

    stored = read_page_or_note_damage(view, tube, span, edit damaged) else continue
    slot = stored.thinnest_slot()
    spec earlier = found
    if stored.get(slot).is_thinner_than(found.reading) {
      found.reading = stored.get(slot)
      found.position = span.first + slot
    }

    prove every file: List<Image> {
      if was_read(file) and damaged.is_empty() {
        found.is_true_so_far(snapshot.before(view.catalog, file), index + 1)
      }
    } by {
      one_more_page(
        snapshot.before(view.catalog, file),
        index,
        earlier,
        stored.get(slot),
        slot,
        found,
      )
    }
  }

  found
}

// The sort is stable, so tubes that tie stay in the catalog's order.
fn rank(lines: [Thinnest], below: Int?) -> List<Thinnest> {
  claim every line: Thinnest {
    result.has(line) == (lines.has(line) and line.is_listed(below))
  }

  claim every listed: Catalog {
    if has_each_tube(lines, listed) { is_ranked(result, listed) }
  }

  var ranked = lines.filter(line => line.is_listed(below))
  ranked.sort_with((a, b) => a.reading.is_thinner_than(b.reading))
  ranked
}

fn Thinnest.is_listed(self, below: Int?) -> Bool {
  if below is some(limit) { @reading.is_below(limit) } else { true }
}
