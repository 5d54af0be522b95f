// The engine: an array of readings for each tube, in a folder of files. Each call locks the store
// for as long as it runs, and no longer, so a caller can wait on a pipe without holding others up.
import io
import ./catalog { Catalog, Extent, Span, TubeName }
import ./change { Change }
import ./damage { DamagedPage, DamagedPages }
import ./draft { Draft, all_fit }
import ./home { Home, NoStore }
import ./journal
import ./merge { Tally }
import ./page { Image, Page }
import ./paging
import ./reading { Reading }
import ./scan { Scan }
import ./snapshot { Snapshot, all_known }
import ./view { View }

part store_pages
part store_rescan
part store_thinnest
part proofs/store
part proofs/store_rescan
part proofs/store_thinnest

pub type Refusal =
  | no_tube(TubeName)
  | no_position(tube: TubeName, position: Int, count: Size)
  | not_next(tube: TubeName, position: Int, next: Int)
  | hole(tube: TubeName, position: Int)

pub Refusal is Shown {
  fn text(self) -> Text {
    match self {
      :no_tube(tube) => "there's no tube {tube}"
      :no_position(tube, position, count) =>
        "tube {tube} has positions 0 to {count - 1}, and no {position}"
      :not_next(tube, position, next) =>
        "the next position of tube {tube} is {next}, not {position}"
      :hole(tube, position) => "tube {tube} would have a hole, as position {position} has no row"
    }
  }
}

// Pages of readings for one tube, which begin at position `first`.
pub type Run { pub readonly first: Size, pub readonly pages: List<Page> } where pages.size > 0
  claim all_fit(@pages)

pub fn Run.new(first: Size, take pages: List<Page>) -> Run {
  proved require all_fit(pages)

  Run { first, pages }
}

pub spec fn Run.readings(self) -> [Reading] { @pages.flat_map(each => each.readings()) }

// Adds each run to the end of its tube, all or nothing. It creates the store and any new tubes.
pub fn load(home: Home, take runs: Map<TubeName, Run>) {
  claim before journal.commit(_, change) {
    any View.open returned view {
      change.follows(view.catalog) and is_load(change, view.catalog, old runs)
    }
  }

  claim if succeeds { journal.commit returned _ }

  _lock = home.folder.lock(shared: false)
  journal.recover(home)
  journal.commit(home, plan_load(View.open(home, with_digests: true), runs))
}

// Whatever the pages file holds, the change adds each run to its tube, and nothing else.
spec fn is_load(change: Change, listed: Catalog, runs: Map<TubeName, Run>) -> Bool {
  every file: List<Image> {
    (was, now) = (snapshot.before(listed, file), snapshot.after(listed, file, change))
    every tube: TubeName {
      if runs.get(tube) is some(run) {
        not was_read(file) or is_appended(was, now, tube, run)
      } else {
        now.has_same(was, tube)
      }
    }
  }
}

spec fn is_appended(was: Snapshot, now: Snapshot, tube: TubeName, run: Run) -> Bool {
  not was.is_intact(tube)
    or (run.first == was.readings(tube).size
      and now.holds(tube, was.readings(tube) + run.readings()))
}

// It takes the runs so that each is freed once its images are made.
fn plan_load(view: View, take runs: Map<TubeName, Run>) -> Change {
  proved require view.catalog.has_digests()
  claim if succeeds {
    result.follows(view.catalog) and is_load(result, view.catalog, old runs)
  }

  claim if every tube, run in old runs {
    run.first == catalog.slot_count(view.catalog.extents(tube))
  } {
    succeeds or read_page failed _
  }

  var draft = Draft.new(view.catalog)
  spec all = runs
  pending = runs.into_list()
  for index, (tube, run) in take pending {
    invariant identical(draft.before, view.catalog)
    invariant every later: TubeName {
      if (all.position(later) else -1) >= index {
        draft.catalog.extents(later) == view.catalog.extents(later)
      }
    }

    invariant every file: List<Image> {
      was = snapshot.before(view.catalog, file)
      every each: TubeName {
        if all.position(each) is some(at) and at < index {
          not was_read(file) or is_appended(was, draft.over(file), each, all[each])
        } else {
          draft.over(file).has_same(was, each)
        }
      }
    }

    spec earlier = draft
    last = page_before(view, tube, run.first)
    draft.append(tube, last, run.pages)
    prove every file: List<Image> {
      every other: TubeName {
        if other != tube {
          draft.over(file).has_same(earlier.over(file), other)
            and draft.over(file).is_intact(other) == earlier.over(file).is_intact(other)
        }
      }
    }

    prove every file: List<Image> {
      if was_read(file) {
        is_appended(snapshot.before(view.catalog, file), draft.over(file), tube, run)
      }
    } by {
      was = snapshot.before(view.catalog, file)
      prove earlier.over(file).has_same(was, tube)
      snapshot.same_readings(earlier.over(file), was, tube)
    }
  }

  spec end = draft
  change = draft.into_change(view.catalog, view.stamp)
  prove every file: List<Image> {
    every tube: TubeName {
      now = snapshot.after(view.catalog, file, change)
      now.has_same(end.over(file), tube) and now.is_intact(tube) == end.over(file).is_intact(tube)
    }
  }

  change
}

// Returns the tube's last page, or none for a new tube. It fails unless the tube ends at
// `position`.
fn page_before(view: View, tube: TubeName, position: Size) -> Page? {
  claim if succeeds { (result is none) == view.catalog.extents(tube).is_empty() }
  claim if position == catalog.slot_count(view.catalog.extents(tube)) {
    succeeds or read_page failed _
  } else {
    fails
  }

  claim every file: List<Image> {
    if succeeds and was_read(file) and result is some(last) {
      snapshot.before(view.catalog, file).pages(tube).last() == last.readings()
    }
  }

  extents = view.catalog.tubes.get(tube) else []
  next = catalog.reading_count(extents)
  if position != next { fail Refusal.not_next(tube, position, next) }
  read_page(view, tube, try catalog.spans(extents).last())
}

// `numbers` are those of the pages that were written.
pub data Corrected { was: Reading, action: paging.Action, numbers: List<Size> }

pub fn correct(home: Home, tube: TubeName, position: Size, new: Reading) -> Corrected {
  claim before journal.commit(_, change) {
    any View.open returned view {
      change.follows(view.catalog) and is_correction(change, view.catalog, tube, position, new)
    }
  }

  claim if succeeds { journal.commit returned _ }

  _lock = home.folder.lock(shared: false)
  journal.recover(home)
  (change, corrected) =
    plan_correction(existing_view(home, with_digests: true), tube, position, new)
  journal.commit(home, change)
  corrected
}

// Whatever the pages file holds, the change replaces that reading and no other.
spec fn is_correction(
  change: Change,
  listed: Catalog,
  tube: TubeName,
  position: Size,
  new: Reading,
) -> Bool {
  every file: List<Image> {
    (was, now) = (snapshot.before(listed, file), snapshot.after(listed, file, change))
    now.differs_only_in(was, tube)
      and if was_read(file) and was.is_intact(tube) {
        position < was.readings(tube).size
          and now.holds(tube, was.readings(tube).with_item_at(position, new))
      }
  }
}

spec fn has_position(listed: Catalog, tube: TubeName, position: Size) -> Bool {
  position < catalog.slot_count(listed.extents(tube))
}

// Each page that has been read had the image that `file` has.
spec fn was_read(file: [Image]) -> Bool {
  every View.image(_, number) returned image { image is none or file.get(number) == image }
}

fn plan_correction(
  view: View,
  tube: TubeName,
  position: Size,
  new: Reading,
) -> (Change, Corrected) {
  proved require view.catalog.has_digests()
  claim if succeeds { result.0.follows(view.catalog) }
  claim if succeeds { is_correction(result.0, view.catalog, tube, position, new) }
  claim if has_position(view.catalog, tube, position) { succeeds or read_page failed _ }

  spans = spans_of(view, tube)
  index = locate(spans, tube, position)
  original = read_page(view, tube, spans[index])
  slot = position - spans[index].first
  correction = paging.correct(original, slot, new)

  var draft = Draft.new(view.catalog)
  spec start = draft
  draft.replace_page(tube, index, correction.pages)
  spec end = draft
  change = draft.into_change(view.catalog, view.stamp)
  prove every file: List<Image> {
    snapshot.after(view.catalog, file, change)
      .differs_only_in(snapshot.before(view.catalog, file), tube)
  }

  prove every file: List<Image> {
    was = snapshot.before(view.catalog, file)
    if was.is_intact(tube) and was.pages(tube)[index] == original.readings() {
      position < was.readings(tube).size
        and snapshot.after(view.catalog, file, change)
          .holds(tube, was.readings(tube).with_item_at(position, new))
    }
  } by {
    was = snapshot.before(view.catalog, file)
    now = snapshot.after(view.catalog, file, change)
    prove start.over(file).has_same(was, tube) and end.over(file).has_same(now, tube)
    prove start.over(file).is_intact(tube)
    replacing_corrects(was, now, tube, index, correction.pages, slot, new)
  }

  corrected = Corrected {
    was: original.get(slot),
    action: correction.action,
    numbers: change.images.keys(),
  }

  (change, corrected)
}

pub fn tubes(home: Home) -> Catalog {
  _lock = home.folder.lock(shared: true)
  existing_view(home).catalog
}

pub data Stored { span: Span, page: Page }

// The page has just those of a tube's readings that are at its span's positions.
spec fn Stored.is_part_of(self, readings: [Reading]) -> Bool {
  @span.end() <= readings.size and @page.readings() == readings[@span.first..@span.end()]
}

// Returns a tube's pages in order. It reads only those that have a position from `first` to `last`,
// which is the tube's end if it's none.
pub fn fetch(home: Home, tube: TubeName, first: Size = 0, last: Size? = none) -> List<Stored> {
  require first <= (last else first)
  claim if succeeds {
    any View.open returned view { is_range(result, view.catalog, tube, first, last) }
  }

  _lock = home.folder.lock(shared: true)
  read_range(existing_view(home), tube, first, last)
}

// The pages run from `first` to `last` with no gap, and each has the readings of its own positions.
spec fn is_range(
  found: [Stored],
  listed: Catalog,
  tube: TubeName,
  first: Size,
  last: Size?,
) -> Bool {
  end = if last is some(position) { position + 1 } else { catalog.slot_count(listed.extents(tube)) }
  found.size > 0
    and found[0].span.first <= first
    and end <= found[found.size - 1].span.end()
    and every index in 1..found.size { found[index].span.first == found[index - 1].span.end() }
    and every file: List<Image> {
      stored = snapshot.before(listed, file)
      if was_read(file) and stored.is_intact(tube) {
        every each in found { each.is_part_of(stored.readings(tube)) }
      }
    }
}

fn read_range(view: View, tube: TubeName, first: Size, last: Size?) -> List<Stored> {
  require first <= (last else first)
  claim if succeeds { is_range(result, view.catalog, tube, first, last) }
  claim if has_position(view.catalog, tube, last else first) { succeeds or read_page failed _ }

  spans = spans_of(view, tube)
  start = locate(spans, tube, first)
  end = if last is some(position) { locate(spans, tube, position) + 1 } else { spans.size }
  found = read_spans(view, tube, spans[start..end])
  prove every file: List<Image> {
    stored = snapshot.before(view.catalog, file)
    if was_read(file) and stored.is_intact(tube) {
      every each in found { each.is_part_of(stored.readings(tube)) }
    }
  } by {
    pages_are_parts(snapshot.before(view.catalog, file), tube, start, found)
  }

  found
}

// Returns the pages of every tube, or `only` those of one. If any are damaged, it names them all.
pub fn fetch_all(home: Home, only: TubeName? = none) -> Map<TubeName, List<Stored>> {
  _lock = home.folder.lock(shared: true)
  view = existing_view(home)
  needed: List<TubeName> = if only is some(tube) { [tube] } else { view.catalog.tubes.keys() }
  var found = Map<TubeName, List<Stored>>(), damaged = List<DamagedPage>()
  for tube in needed {
    spans = spans_of(view, tube)
    var pages = List<Stored>()
    pages.reserve(spans.size)
    for span in spans {
      sound = read_page_or_note_damage(view, tube, span, edit damaged) else continue
      pages.push(Stored { span, page: sound })
    }

    found[tube] = pages
  }

  if not damaged.is_empty() { fail DamagedPages { pages: damaged } }
  found
}

fn existing_view(home: Home, with_digests: Bool = false) -> View {
  view = View.open(home, with_digests)
  if view.catalog.tubes.is_empty() { fail NoStore {} }
  view
}

fn spans_of(view: View, tube: TubeName) -> List<Span> {
  catalog.spans(view.catalog.tubes.get(tube) else fail Refusal.no_tube(tube))
}

// Returns the index of the span that has this position.
fn locate(spans: [Span], tube: TubeName, position: Size) -> Size {
  proved require catalog.is_unbroken(spans)
  claim succeeds == (spans.last() is some(final) and position < final.end())
  claim if succeeds {
    result < spans.size and spans[result].first <= position < spans[result].end()
  }

  spans.find_where(span => span.first <= position < span.end())
    else fail Refusal.no_position(tube, position, spans.sum(span => Int(span.extent.slots)))
}

fn read_spans(view: View, tube: TubeName, spans: [Span]) -> List<Stored> {
  claim if succeeds {
    result.size == spans.size and every index, each in result { each.span == spans[index] }
  }

  claim every file: List<Image> {
    if succeeds and was_read(file) {
      every each in result {
        each.page.readings() == snapshot.before(view.catalog, file).page(each.span.extent.number)
      }
    }
  }

  spans.map(span => Stored { span, page: read_page(view, tube, span) })
}
