// Enters a rescan of any number of tubes as one change.
part of store

// Replaces the readings that the scans have rows for, all or nothing. Returns what became of each
// tube's rows, in the catalog's order.
pub fn rescan(
  folder: Path,
  take scans: Map<TubeName, Scan>,
  keep_measured: Bool,
) -> Map<TubeName, Tally> {
  _lock = lock(folder, shared: false)
  journal.recover(folder)
  (change, tallies) = plan_rescan(existing_view(folder), scans, keep_measured)
  if not change.is_empty() { journal.commit(folder, change) }
  tallies
}

// Returns what `rescan` would, or fails as it would, and changes no file.
pub fn preview_rescan(
  folder: Path,
  take scans: Map<TubeName, Scan>,
  keep_measured: Bool,
) -> Map<TubeName, Tally> {
  _lock = lock(folder, shared: true)
  (_, tallies) = plan_rescan(existing_view(folder), scans, keep_measured)
  tallies
}

// It takes the scans so that each is freed once its images are made.
fn plan_rescan(
  view: View,
  take scans: Map<TubeName, Scan>,
  keep_measured: Bool,
) -> (Change, Map<TubeName, Tally>) {
  for tube, scan in scans { check_scan(view.catalog, tube, scan) }

  // New pages are numbered in the survey's order, as a load's are.
  var draft = Draft.new(view.catalog), tallies = Map<TubeName, Tally>()
  for (tube, scan) in take scans.into_list() {
    tallies[tube] = rescan_tube(view, edit draft, tube, scan, keep_measured)
  }

  (draft.into_change(view.catalog, view.stamp), in_listed_order(tallies, view.catalog))
}

fn in_listed_order(tallies: Map<TubeName, Tally>, listed: Catalog) -> Map<TubeName, Tally> {
  Map.of(listed.tubes.keys().filter(tube => tallies.has(tube)), tube => (tube, tallies[tube]))
}

// Refuses a tube that isn't there, and rows that would leave a hole past its end.
fn check_scan(listed: Catalog, tube: TubeName, scan: Scan) {
  end = catalog.reading_count(listed.tubes.get(tube) else fail Refusal.no_tube(tube))
  reached = end + scan.unbroken_from(end).size
  if reached < scan.end { fail Refusal.hole(tube, reached) }
}

fn rescan_tube(
  view: View,
  edit draft: Draft,
  tube: TubeName,
  scan: Scan,
  keep_measured: Bool,
) -> Tally {
  extents = view.catalog.tubes[tube]
  added = scan.unbroken_from(catalog.reading_count(extents))
  var tally = Tally()
  var last: Page? = none

  // A split moves the later pages along, so this is the page's index in the draft.
  var place: Size = 0
  for index, span in catalog.spans(extents) {
    rows = scan.rows(span.first, span.extent.slots)
    is_continued = index == extents.size - 1 and not added.is_empty()
    if is_continued or rows.any(row => row is not none) {
      var pages = rescan_page(view, edit draft, tube, place, span, rows, keep_measured, edit tally)
      place += pages.size
      last = pages.pop()
    } else {
      place += 1
    }
  }

  if not added.is_empty() { draft.append(tube, last, paging.paginate(added)) }
  tally.add(:added, added.size)
  tally
}

// Enters the rows on one page, and returns the pages that are now in its place.
fn rescan_page(
  view: View,
  edit draft: Draft,
  tube: TubeName,
  place: Size,
  span: Span,
  rows: [Reading?],
  keep_measured: Bool,
  edit tally: Tally,
) -> List<Page> {
  original = read_unless_damaged(view, span.extent)
  stored = List.filled_by(span.extent.slots, slot => original?.get(slot))
  merged = merge.all(stored, rows, keep_measured) else fail Damaged.unmended(tube, span)
  tally.add_page(stored, rows, merged)
  if original is some(sound) and sound.readings() == merged { return [sound] }

  pages = paging.repack(merged)
  draft.replace_page(tube, place, pages)
  pages
}

// Returns none for a damaged page, which a rescan may replace.
fn read_unless_damaged(view: View, extent: Extent) -> Page? {
  image = view.image(extent.number) catch Damaged(_) { return none }
  found = try page.decode(image, extent.number)
  if found.slots() == extent.slots { return found }

  // With no stamp to vouch for the catalog, it may be an older one, and the page may be right.
  if not view.is_stamped { fail Damaged.mixed_files }
  none
}
