// A store's four files, and the only way that they change.
//
//   pages    the pages' images, end to end, which are overwritten in place, and then the stamp
//   catalog  which pages hold each tube, and a digest of each page
//   stamp    the stamp again, which gives away an older pages file, or one that's cut short
//   journal  a change that's committed, but may not have reached the others yet
//
// Saving the journal, which is atomic, commits a change. The journal holds whole images, so
// applying it mends a torn page, and applying it twice does no harm. The caller has to hold the
// store's lock.
import bytes
import io
import ./catalog { Catalog, Extent }
import ./change { Change }
import ./damage { Damaged }
import ./home { Home }
import ./page { Image, page_bytes }
import ./sealed_file {
  journal_name, read_catalog, read_journal, read_stamp, save_catalog, save_journal, save_stamp,
  stamp_at_end,
}
import ./stamp { Stamp }

// The disk failed after the change was committed.
pub data Unfinished { cause: io.Error }

pub Unfinished is Shown {
  fn text(self) -> Text {
    "the change is made, but for now it's only in the journal: {@cause}"
  }
}

pub fn commit(home: Home, change: Change) {
  claim before apply(_, applied) {
    any save_journal(_, saved) returned _ { identical(saved, applied) }
  }

  claim if succeeds {
    any apply(_, applied) returned _ { identical(applied, change) }
  }

  claim never uses files except [files.read, save_journal, apply]

  // The lock doesn't stop anyone from moving another store's files into the folder.
  if read_stamp(home) is some(found) and found != change.stamps?.before { fail Damaged.replaced }

  save_journal(home, change)
  apply(home, change) catch io.Error(cause) { fail Unfinished { cause } }
}

// Finishes the change that an earlier run committed, if there is one.
pub fn recover(home: Home) {
  claim before apply(_, applied) {
    any save_journal(_, saved) returned _ { identical(saved, applied) }
  }

  claim if succeeds {
    any read_journal(from) returned pending {
      identical(from, home)
        and if pending is some(found) {
          any apply(into, applied) returned _ {
            identical(into, home) and identical(applied, found)
          }
        }
    }
  }

  claim never uses files except [files.read, save_journal, apply]

  change = read_journal(home) else return
  _ = view_through(home, change)  // This fails if the files don't belong together.

  // That run may have been killed before its journal was durable.
  save_journal(home, change)
  apply(home, change)
}

fn apply(home: Home, change: Change) {
  // It never stops short of removing the journal, which is all that it removes.
  claim if succeeds { io.Folder.remove returned _ }
  claim before io.Folder.remove(folder, name, _) {
    identical(folder, home.folder) and name == journal_name
  }

  // The journal stays until all of its pages are written and synced, and its catalog is saved.
  claim before io.Folder.remove(_, _, _) { io.File.sync returned _ }
  claim before io.File.write_at(_, _, _) { io.File.sync never called }
  claim before io.File.sync(_) {
    every number, image in change.images { io.File.write_at(_, number * 512, image) returned _ }
  }

  claim before io.Folder.remove(_, _, _) {
    if change.catalog is some(new) {
      any save_catalog(into, saved) returned _ { identical(into, home) and identical(saved, new) }
    }
  }

  // By then, both copies of the stamp are the new one.
  claim before io.Folder.remove(_, _, _) {
    if change.stamps is some(stamps) {
      sealed_file.is_saved(home, home.stamp, bytes.encode(stamps.after))
        and any io.File.write_at(_, at, written) returned _ { is_stamp(change, at, written) }
    }
  }

  // Nothing else is written but the change's images, each in its own page's place.
  claim before io.File.write_at(_, at, written) {
    is_stamp(change, at, written)
      or any number, image in change.images { at == number * 512 and written == image }
  }

  // No page is cut off the file unless the change has an image for it.
  claim before io.File.resize(_, kept) {
    last io.File.size returned size
      and every number in kept / 512..size / 512 { change.images.has(number) }
  }

  pages = home.folder.open_to_write(home.pages)
  cut_back(pages, change)
  for number, image in change.images { pages.write_at(number * page_bytes, image) }
  if change.stamps is some(stamps) {
    pages.write_at(change.pages_after() * page_bytes, sealed_file.encode_stamp(stamps.after))
  }

  pages.sync()
  if change.catalog is some(new) { save_catalog(home, new) }
  if change.stamps is some(stamps) { save_stamp(home, stamps.after) }
  home.folder.remove(journal_name)
}

// If a sync failed after the file grew, the disk may lose that space even if it's written again.
// So this gives back whatever an earlier try added, along with the old stamp.
fn cut_back(pages: io.File, change: Change) {
  found = pages.size()
  if found <= change.pages_before * page_bytes { return }
  for number in change.pages_before..found / page_bytes {
    if not change.images.has(number) { fail Damaged.unlisted_pages }
  }

  pages.resize(change.pages_before * page_bytes)
}

// These bytes are the change's new stamp, and go just past its last page.
spec fn is_stamp(change: Change, at: Int, written: [u8]) -> Bool {
  change.stamps is some(stamps)
    and at == (change.catalog?.listed() else change.pages_before) * 512
    and sealed_file.unseal(written) == bytes.encode(stamps.after)
}

// The store as of its last commit. It reads through the journal and doesn't apply it, so a store
// can be read after a kill even if its disk is full.
pub type View {
  pub readonly catalog: Catalog,
  pub readonly stamp: Stamp,
  pub readonly is_stamped: Bool,  // false if the files don't carry that stamp yet
  journaled: Map<Size, Image>,
  pages: io.File?,
}
  claim @catalog.is_sound() and (@catalog.has_digests() or @catalog.digests.is_empty())

// The catalog is empty if nothing has been committed in this folder. A view `to_change` has a
// digest of every page: if the store has none yet, they're taken from the pages as they are now.
pub fn view(home: Home, to_change: Bool = false) -> View {
  claim if succeeds {
    any read_journal(from) returned pending {
      identical(from, home) and if pending is some(change) { result.shows(change) }
    }
  }

  claim if succeeds and to_change { result.catalog.has_digests() }

  var seen = view_through(home, read_journal(home))
  if to_change and seen.catalog.digests.is_empty() { seen.catalog.digests = seen.read_digests() }
  seen
}

// A page that's been cut off the file will be zeros once the file grows, which is damage too.
fn View.read_digests(self) -> List<u64> {
  List.filled_by(@catalog.page_count(), number => {
    catalog.digest(@unchecked_image(number) else Image(List.filled(page_bytes, u8(0))))
  })
}

spec fn View.shows(self, change: Change) -> Bool {
  identical(@journaled, change.images)
    and if change.catalog is some(new) {
      identical(@catalog.tubes, new.tubes)
        and (new.digests.is_empty() or @catalog.digests == new.digests)
    }
}

fn view_through(home: Home, pending: Change?) -> View {
  pages: io.File? = home.folder.open(home.pages) catch io.Error { reason: :missing, .. } { none }
  latest = if pending is some(change) { catalog_after(home, change) } else { read_catalog(home) }

  // If this passed for an empty store, the next load would overwrite its pages. One that's removed
  // while a command runs isn't an empty store either.
  if latest is none and (pages is not none or home.had_catalog) { fail Damaged.no_catalog }
  catalog = latest else Catalog {}
  if not catalog.lists_each_page_once() { fail Damaged.in_catalog }
  if not catalog.digests.is_empty() and catalog.digests.size != catalog.page_count() {
    fail Damaged.in_catalog
  }

  // A catalog from an older copy of the store would have the next change cut off the later pages.
  if pages is some(file) and file.size() / page_bytes > catalog.page_count() {
    fail Damaged.unlisted_pages
  }

  agreed = agreed_stamp(home, pages, pending)
  current = agreed else stamp.first(catalog)
  if not current.is_for(catalog) { fail Damaged.mixed_files }
  is_stamped = agreed is not none
  View { catalog, stamp: current, is_stamped, journaled: pending?.images else Map(), pages }
}

// Returns the stamp as of the last commit, or none if the store doesn't carry one yet.
fn agreed_stamp(home: Home, pages: io.File?, pending: Change?) -> Stamp? {
  saved = read_stamp(home)
  (size, carried) = if pages is some(file) { (file.size(), stamp_at_end(file)) } else { (0, none) }

  // While a change is applied, the stamp is cut off the pages file, but the earlier pages aren't.
  may_be_cut = pending is some(unfinished) and size / page_bytes >= unfinished.pages_before
  if saved is not none and carried is none and not may_be_cut { fail Damaged.unstamped_pages }

  (earlier, current) = if pending is some(change) {
    (change.stamps?.before, change.stamps?.after)
  } else {
    (carried, carried)
  }

  for found in [saved, carried] {
    if found is not none and found != earlier and found != current { fail Damaged.mixed_files }
  }

  current
}

fn catalog_after(home: Home, change: Change) -> Catalog? {
  // A catalog that the change replaces needn't be readable.
  saved = read_catalog(home) catch Damaged(damage) {
    if change.catalog is none { fail damage }
    none
  }

  if saved is some(found) {
    if change.is_older_than(found) { fail Damaged.old_journal }
    if change.stamps is some(stamps)
        and not (stamps.before.is_for(found) or stamps.after.is_for(found)) {
      fail Damaged.mixed_files
    }
  }

  change.catalog else saved
}

// Returns none if the page is cut off the file, or isn't the one that was last written there.
pub fn View.image(self, number: Size) -> Image? {
  claim if succeeds and result is some(image) and not @catalog.digests.is_empty() {
    @catalog.digests.get(number) == catalog.digest(image)
  }

  // It's the stored image, which is held back only if its digest is wrong.
  claim if succeeds {
    any View.unchecked_image(_, at) returned found {
      at == number and (result == found or (result is none and @rejects(number, found)))
    }
  }

  image = try @unchecked_image(number)
  if @catalog.owns(number, image) { image } else { none }
}

spec fn View.rejects(self, number: Size, found: Image?) -> Bool {
  found is some(image)
    and @catalog.has_digests()
    and @catalog.digests.get(number) != catalog.digest(image)
}

// Whether the page decodes, whoever wrote it, but has more or fewer readings than it's listed with.
pub fn View.is_miscounted(self, extent: Extent) -> Bool {
  image = @unchecked_image(extent.number) else return false
  page.decode(image, extent.number) is some(found) and found.slots() != extent.slots
}

fn View.unchecked_image(self, number: Size) -> Image? {
  // A page comes from the journal if it's there, and otherwise from where `apply` writes it.
  claim if @journaled.get(number) is some(image) {
    succeeds and result == image
  } else if succeeds and result is some(image) {
    any io.File.read_exact(_, at, _) returned found { at == number * 512 and found == image }
  }

  if @journaled.get(number) is some(image) { return image }
  some(pages) = @pages else return none
  Image(try pages.read_exact(number * page_bytes, page_bytes))
}
