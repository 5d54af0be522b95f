// Judges whether a store's files belong together. Any of them may have been lost, or put back from
// an older copy or another store.
part of view

// Fails unless the change that's in the journal belongs with the other files.
pub fn check_journal(home: Home, pending: Change) { _ = View.through(home, pending) }

// Returns the catalog as of the last commit.
fn checked_catalog(home: Home, pages: io.File?, pending: Change?) -> Catalog {
  latest = if pending is some(change) { catalog_after(home, change) } else { read_catalog(home) }

  // If this passed for an empty store, the next load would overwrite its pages. One that's removed
  // while a command runs isn't an empty store either.
  if latest is none and (pages is not none or home.had_catalog) { fail Damaged.no_catalog }
  catalog = latest else Catalog {}
  if not catalog.lists_each_page_once() { fail Damaged.in_catalog }
  if not catalog.predates_digests() and catalog.digests.size != catalog.page_count() {
    fail Damaged.in_catalog
  }

  // A catalog from an older copy of the store would have the next change cut off the later pages.
  if pages is some(file) and file.size() / page_bytes > catalog.page_count() {
    fail Damaged.unlisted_pages
  }

  catalog
}

fn catalog_after(home: Home, change: Change) -> Catalog? {
  // A catalog that the change replaces needn't be readable.
  saved = read_catalog(home) catch Damaged(damage) {
    if change.catalog is none { fail damage }
    none
  }

  if saved is some(found) {
    if change.is_older_than(found) { fail Damaged.old_journal }
    if change.stamps is some(stamps)
        and not (stamps.before.is_for(found) or stamps.after.is_for(found)) {
      fail Damaged.mixed_files
    }
  }

  change.catalog else saved
}

// Returns the stamp as of the last commit, or none if the store doesn't carry one yet.
fn agreed_stamp(home: Home, pages: io.File?, pending: Change?) -> Stamp? {
  in_own_file = read_stamp(home)
  (size, in_pages) = if pages is some(file) { (file.size(), stamp_at_end(file)) } else { (0, none) }

  // While a change is applied, the stamp is cut off the pages file, but the earlier pages aren't.
  may_be_cut = pending is some(unfinished) and size / page_bytes >= unfinished.pages_before
  if in_own_file is not none and in_pages is none and not may_be_cut {
    fail Damaged.unstamped_pages
  }

  some(change) = pending else {
    // With no change under way, both copies are the same. The one in the pages file counts, since
    // the other may have been removed in order to read what's left of a damaged store.
    if in_own_file is not none and in_own_file != in_pages { fail Damaged.mixed_files }
    return in_pages
  }

  // The change may or may not have reached each copy.
  (before, after) = (change.stamps?.before, change.stamps?.after)
  for found in [in_own_file, in_pages] {
    if found is not none and found != before and found != after { fail Damaged.mixed_files }
  }

  after
}
