// The store as of its last commit. A view reads through the journal and doesn't apply it, so a
// store can be read after a kill even if its disk is full. The caller has to hold the store's lock.
import io
import ./catalog { Catalog, Extent }
import ./change { Change }
import ./damage { Damaged }
import ./home { Home }
import ./page { Image, page_bytes }
import ./sealed_file { read_catalog, read_journal, read_stamp, stamp_at_end }
import ./stamp { Stamp }

part view_checks, view_older_stores

pub type View {
  pub readonly catalog: Catalog,
  pub readonly stamp: Stamp,
  is_stamped: Bool,  // false if the files don't carry that stamp yet
  journaled: Map<Size, Image>,
  pages: io.File?,
}
  claim @catalog.is_sound() and (@catalog.has_digests() or @catalog.digests.is_empty())

// The catalog is empty if nothing has been committed in this folder. A view `with_digests` has a
// digest of every page, as a draft needs, even if the store has none yet.
pub fn View.open(home: Home, with_digests: Bool = false) -> View {
  claim if succeeds {
    any read_journal(from) returned pending {
      identical(from, home) and if pending is some(change) { result.shows(change) }
    }
  }

  claim if succeeds and with_digests { result.catalog.has_digests() }

  var seen = View.through(home, read_journal(home))
  if with_digests and seen.catalog.predates_digests() { seen.fill_in_digests() }
  seen
}

// Fails unless the files belong together. `pending` is the change in the journal, if there is one.
fn View.through(home: Home, pending: Change?) -> View {
  pages: io.File? = home.folder.open(home.pages_name) catch io.Error { reason: :missing, .. } {
    none
  }

  catalog = checked_catalog(home, pages, pending)
  agreed = agreed_stamp(home, pages, pending)
  current = agreed else stamp.first(catalog)
  if not current.is_for(catalog) { fail Damaged.mixed_files }
  is_stamped = agreed is not none
  View { catalog, stamp: current, is_stamped, journaled: pending?.images else Map(), pages }
}

spec fn View.shows(self, change: Change) -> Bool {
  identical(@journaled, change.images)
    and if change.catalog is some(new) {
      identical(@catalog.tubes, new.tubes)
        and (new.digests.is_empty() or @catalog.digests == new.digests)
    }
}

// Returns none if the page is cut off the file, or isn't the one that was last written there.
pub fn View.image(self, number: Size) -> Image? {
  claim if succeeds and result is some(image) and not @catalog.digests.is_empty() {
    @catalog.digests.get(number) == catalog.digest(image)
  }

  // It's the stored image, which is held back only if its digest is wrong.
  claim if succeeds {
    any View.unchecked_image(_, at) returned found {
      at == number and (result == found or (result is none and @rejects(number, found)))
    }
  }

  claim if fails { View.unchecked_image(_, number) failed _ }

  image = try @unchecked_image(number)
  if @catalog.owns(number, image) { image } else { none }
}

spec fn View.rejects(self, number: Size, found: Image?) -> Bool {
  found is some(image)
    and @catalog.has_digests()
    and @catalog.digests.get(number) != catalog.digest(image)
}

fn View.unchecked_image(self, number: Size) -> Image? {
  // A page comes from the journal if it's there, and otherwise from where `apply` writes it.
  claim if @journaled.get(number) is some(image) {
    succeeds and result == image
  } else if succeeds and result is some(image) {
    any io.File.read_exact(_, at, _) returned found { at == number * 512 and found == image }
  }

  // Only the pages file can keep it from giving one.
  claim if succeeds and result is none {
    @pages is none or io.File.read_exact(_, number * 512, 512) returned none
  }

  claim if fails { io.File.read_exact(_, number * 512, 512) failed _ }

  if @journaled.get(number) is some(image) { return image }
  some(pages) = @pages else return none
  Image(try pages.read_exact(number * page_bytes, page_bytes))
}
