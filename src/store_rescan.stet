// Enters a rescan of any number of tubes as one change.
part of store

// The rescan needs a damaged page, and its rows don't replace all of it.
pub data Unmended { tube: TubeName, span: Span }

pub Unmended is Shown {
  fn text(self) -> Text {
    advice = "to mend it, give a row for each, and no missing one with --keep-measured"
    "tube {@tube} has a damaged page at positions {@span.positions()}: {advice}"
  }
}

// Replaces the readings that the scans have rows for, all or nothing. Returns what became of each
// tube's rows, in the catalog's order.
pub fn rescan(
  home: Home,
  take scans: Map<TubeName, Scan>,
  keep_measured: Bool,
) -> Map<TubeName, Tally> {
  claim before journal.commit(_, change) {
    any View.open returned view {
      change.follows(view.catalog) and is_rescan(change, view.catalog, old scans, keep_measured)
    }
  }

  // It succeeds without a commit only if the store already has the rescan.
  claim if succeeds {
    journal.commit returned _
      or any View.open returned view {
        is_rescan(Change {}, view.catalog, old scans, keep_measured)
      }
  }

  _lock = home.folder.lock(shared: false)
  journal.recover(home)
  (change, tallies) = plan_rescan(existing_view(home, with_digests: true), scans, keep_measured)
  if not change.is_empty() { journal.commit(home, change) }
  tallies
}

// Returns what `rescan` would, or fails as it would, and changes no file.
pub fn preview_rescan(
  home: Home,
  take scans: Map<TubeName, Scan>,
  keep_measured: Bool,
) -> Map<TubeName, Tally> {
  _lock = home.folder.lock(shared: true)
  (_, tallies) = plan_rescan(existing_view(home, with_digests: true), scans, keep_measured)
  tallies
}

// Whatever the pages file holds, the change enters each scan in its tube, and does nothing else.
spec fn is_rescan(
  change: Change,
  listed: Catalog,
  scans: Map<TubeName, Scan>,
  keep_measured: Bool,
) -> Bool {
  every file: List<Image> {
    (was, now) = (snapshot.before(listed, file), snapshot.after(listed, file, change))
    has_scans(was, now, scans, keep_measured, was_read(file))
  }
}

// Other tubes are left alone even if `was` isn't what has been read.
spec fn has_scans(
  was: Snapshot,
  now: Snapshot,
  scans: Map<TubeName, Scan>,
  keep_measured: Bool,
  is_as_read: Bool,
) -> Bool {
  every tube: TubeName {
    if scans.get(tube) is some(scan) {
      not is_as_read or is_rescanned(was.known(tube), now.known(tube), scan, keep_measured)
    } else {
      now.has_same(was, tube)
    }
  }
}

// The tube's old positions have been rescanned, and each later one has a row, and its reading.
spec fn is_rescanned(was: [Reading?], now: [Reading?], scan: Scan, keep_measured: Bool) -> Bool {
  opaque

  now.size == max(was.size, scan.end)
    and is_entered(was, now[..was.size], scan, keep_measured)
    and every position in was.size..now.size {
      now[position] is not none and now[position] == scan.row(position)
    }
}

spec fn is_entered(was: [Reading?], now: [Reading?], scan: Scan, keep_measured: Bool) -> Bool {
  opaque

  now.size == was.size and every position, each in now {
    obeys(was[position], scan.row(position), each, keep_measured)
  }
}

// The rule for one position. If it has a row, it isn't left on a damaged page.
spec fn obeys(was: Reading?, row: Reading?, now: Reading?, keep_measured: Bool) -> Bool {
  match row {
    none => now == was
    some(:missing) if keep_measured => now == was and now is not none
    some(new) => now == new
  }
}

// It takes the scans so that each is freed once its images are made.
fn plan_rescan(
  view: View,
  take scans: Map<TubeName, Scan>,
  keep_measured: Bool,
) -> (Change, Map<TubeName, Tally>) {
  proved require view.catalog.has_digests()
  claim if succeeds { result.0.follows(view.catalog) }
  claim if succeeds { is_rescan(result.0, view.catalog, old scans, keep_measured) }
  claim if succeeds and result.0.is_empty() {
    is_rescan(Change {}, view.catalog, old scans, keep_measured)
  }

  check_scans(view.catalog, scans)

  // New pages are numbered in the survey's order, as a load's are.
  var draft = Draft.new(view.catalog), tallies = Map<TubeName, Tally>()
  spec all = scans
  pending = scans.into_list()
  for index, (tube, scan) in take pending {
    invariant identical(draft.before, view.catalog)
    invariant every later: TubeName {
      if (all.position(later) else -1) >= index { is_untouched(view, draft, later) }
    }

    invariant every file: List<Image> {
      was = snapshot.before(view.catalog, file)
      every each: TubeName {
        if all.position(each) is some(at) and at < index {
          not was_read(file)
            or is_rescanned(was.known(each), draft.over(file).known(each), all[each], keep_measured)
        } else {
          draft.over(file).has_same(was, each)
        }
      }
    }

    spec earlier = draft
    prove all.position(tube) == index
    tallies[tube] = rescan_tube(view, edit draft, tube, scan, keep_measured)
    prove every file: List<Image> {
      every other: TubeName {
        if other != tube {
          draft.over(file).has_same(earlier.over(file), other)
            and draft.over(file).known(other) == earlier.over(file).known(other)
        }
      }
    }
  }

  spec end = draft
  change = draft.into_change(view.catalog, view.stamp)
  prove every file: List<Image> {
    was = snapshot.before(view.catalog, file)
    has_scans(was, snapshot.after(view.catalog, file, change), all, keep_measured, was_read(file))
  } by {
    was = snapshot.before(view.catalog, file)
    now = snapshot.after(view.catalog, file, change)
    same_scans(was, end.over(file), now, all, keep_measured, was_read(file))
  }

  prove every file: List<Image> {
    was = snapshot.before(view.catalog, file)
    if change.is_empty() { has_scans(was, was, all, keep_measured, was_read(file)) }
  } by {
    was = snapshot.before(view.catalog, file)
    same_scans(was, end.over(file), was, all, keep_measured, was_read(file))
  }

  (change, in_listed_order(tallies, view.catalog))
}

fn in_listed_order(tallies: Map<TubeName, Tally>, listed: Catalog) -> Map<TubeName, Tally> {
  Map.of(listed.tubes.keys().filter(tube => tallies.has(tube)), tube => (tube, tallies[tube]))
}

// Refuses a tube that isn't there, and rows that would leave a hole past its end.
fn check_scans(listed: Catalog, scans: Map<TubeName, Scan>) {
  claim succeeds == every tube, scan in scans { is_placed(listed, tube, scan) }

  for tube, scan in scans { check_scan(listed, tube, scan) }
}

spec fn is_placed(listed: Catalog, tube: TubeName, scan: Scan) -> Bool {
  listed.tubes.has(tube) and every position in catalog.slot_count(listed.extents(tube))..scan.end {
    scan.row(position) is not none
  }
}

fn check_scan(listed: Catalog, tube: TubeName, scan: Scan) {
  claim succeeds == is_placed(listed, tube, scan)

  end = catalog.reading_count(listed.tubes.get(tube) else fail Refusal.no_tube(tube))
  reached = end + scan.unbroken_from(end).size
  if reached < scan.end { fail Refusal.hole(tube, reached) }
}

fn rescan_tube(
  view: View,
  edit draft: Draft,
  tube: TubeName,
  scan: Scan,
  keep_measured: Bool,
) -> Tally {
  proved require is_placed(view.catalog, tube, scan), is_untouched(view, draft, tube)
  claim if succeeds { draft.changes_only(old draft, tube) }
  claim every file: List<Image> {
    if succeeds and was_read(file) {
      was = snapshot.before(view.catalog, file)
      is_rescanned(was.known(tube), draft.over(file).known(tube), scan, keep_measured)
    }
  }

  added = scan.unbroken_from(catalog.reading_count(view.catalog.tubes[tube]))
  var tally = Tally()
  last = rescan_pages(view, edit draft, tube, scan, keep_measured, not added.is_empty(), edit tally)
  spec merged = draft
  lengthen(edit draft, tube, last, added)
  tally.add(:added, added.size)
  prove every file: List<Image> {
    if was_read(file) {
      was = snapshot.before(view.catalog, file)
      is_rescanned(was.known(tube), draft.over(file).known(tube), scan, keep_measured)
    }
  } by {
    was = snapshot.before(view.catalog, file)
    snapshot.sizes_add_up(was.known_by_page(tube), view.catalog.extents(tube))
    prove is_entered(was.known(tube), merged.over(file).known(tube), scan, keep_measured)
    prove draft.over(file).known(tube) == merged.over(file).known(tube) + all_known(added)
    adding_finishes(
      was.known(tube),
      merged.over(file).known(tube),
      draft.over(file).known(tube),
      added,
      scan,
      keep_measured,
    )
  }

  tally
}

// Adds readings to a tube as a load would. `last` is its last page.
fn lengthen(edit draft: Draft, tube: TubeName, last: Page?, added: [Reading]) {
  proved require added.is_empty() or (last is none) == draft.catalog.extents(tube).is_empty()
  claim draft.changes_only(old draft, tube)
  claim every file: List<Image> {
    was = (old draft).over(file)
    if was.ends_with(tube, last) {
      draft.over(file).known(tube) == was.known(tube) + all_known(added)
    }
  }

  if not added.is_empty() { draft.append(tube, last, paging.paginate(added)) }
}

spec fn is_untouched(view: View, draft: Draft, tube: TubeName) -> Bool {
  draft.catalog.extents(tube) == view.catalog.extents(tube)
    and every extent in view.catalog.extents(tube) { draft.images.get(extent.number) is none }
}

// Enters the rows on the pages that a tube already has. If it `is_continued` past its end, its last
// page is needed even with no row, and is returned.
fn rescan_pages(
  view: View,
  edit draft: Draft,
  tube: TubeName,
  scan: Scan,
  keep_measured: Bool,
  is_continued: Bool,
  edit tally: Tally,
) -> Page? {
  proved require is_untouched(view, draft, tube)
  claim if succeeds { draft.changes_only(old draft, tube) }
  claim if succeeds and is_continued { (result is none) == draft.catalog.extents(tube).is_empty() }
  claim every file: List<Image> {
    (was, now) = (snapshot.before(view.catalog, file), draft.over(file))
    if succeeds and was_read(file) {
      is_entered(was.known(tube), now.known(tube), scan, keep_measured)
        and now.ends_with(tube, result)
    }
  }

  spans = spans_of(view, tube)
  var last: Page? = none

  // A split moves the later pages along, so this is the page's index in the draft.
  var place: Size = 0
  spec job = Job { listed: view.catalog, tube, scan, keep_measured }
  prove every file: List<Image> { job.is_partway(draft, file, 0, 0) } by {
    nothing_done(job, draft, file)
  }

  for index, span in spans {
    invariant draft.changes_only(old draft, tube)
    invariant index <= place and draft.catalog.extents(tube).size - place == spans.size - index
    invariant if index == 0 { place == 0 and last is none }
    invariant if is_continued and 0 < index == spans.size { last is not none }
    invariant every file: List<Image> {
      now = draft.over(file).known_by_page(tube)
      if was_read(file) {
        job.is_partway(draft, file, index, place)
          and if last is some(final) { now[place - 1] == all_known(final.readings()) }
      }
    }

    spec earlier = draft
    rows = scan.rows(span.first, span.extent.slots)
    if rows.any(row => row is not none) or (is_continued and index == spans.size - 1) {
      var pages = rescan_page(view, edit draft, tube, place, span, rows, keep_measured, edit tally)
      prove every file: List<Image> {
        now = draft.over(file).known_by_page(tube)
        if was_read(file) {
          job.is_partway(draft, file, index + 1, place + pages.size)
            and now[place + pages.size - 1] == all_known(pages[pages.size - 1].readings())
        }
      } by {
        next_is_untouched(job, earlier, file, index, place)
        replacing_advances(job, earlier, draft, file, index, place, pages, rows)
      }

      place += pages.size
      last = pages.pop()
    } else {
      prove every file: List<Image> {
        if was_read(file) { job.is_partway(draft, file, index + 1, place + 1) }
      } by {
        skipping_advances(job, draft, file, index, place, rows)
      }

      place += 1
      last = none
    }
  }

  prove every file: List<Image> {
    was = snapshot.before(view.catalog, file)
    if was_read(file) {
      is_entered(was.known(tube), draft.over(file).known(tube), scan, keep_measured)
    }
  } by {
    all_done(job, draft, file, place)
  }

  last
}

// Enters the rows on one page, and returns the pages that are now in its place.
fn rescan_page(
  view: View,
  edit draft: Draft,
  tube: TubeName,
  place: Size,
  span: Span,
  rows: [Reading?],
  keep_measured: Bool,
  edit tally: Tally,
) -> List<Page> {
  proved require place < draft.catalog.extents(tube).size, rows.size == span.extent.slots
  claim if succeeds {
    result.size > 0
      and draft.changes_only(old draft, tube)
      and draft.catalog.extents(tube).size
        == (old draft).catalog.extents(tube).size + result.size - 1
  }

  claim every file: List<Image> {
    was = (old draft).over(file).known_by_page(tube)
    found = snapshot.before(view.catalog, file).page(span.extent.number)
    if succeeds and was_read(file) and was[place] == snapshot.known_in(found, span.extent.slots) {
      draft.over(file).known_by_page(tube)
          == was[..place] + result.map(each => all_known(each.readings())) + was[place + 1..]
        and is_merged(was[place], rows, result.flat_map(each => each.readings()), keep_measured)
    }
  }

  original = read_page_or_none(view, span.extent)
  if original is none { view.check_mendable(span.extent) }
  stored = List.filled_by(span.extent.slots, slot => original?.get(slot))
  merged = merge.all(stored, rows, keep_measured) else fail Unmended { tube, span }
  tally.add_page(stored, rows, merged)
  if original is some(sound) and sound.readings() == merged { return [sound] }

  pages = paging.repack(merged)
  draft.replace_page(tube, place, pages)
  pages
}

spec fn is_merged(was: [Reading?], rows: [Reading?], now: [Reading], keep_measured: Bool) -> Bool {
  was.size == rows.size == now.size
    and every slot, each in now { obeys(was[slot], rows[slot], each, keep_measured) }
}
