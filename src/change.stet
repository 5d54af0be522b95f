// One change to a store, as a draft makes it and the journal holds it.
import bytes { Bytes }
import ./catalog { Catalog }
import ./page { Image }
import ./stamp { Stamps }

pub data Change {
  pages_before: Size = 0,  // Every page from this number on is new, and is among the images.
  images: Map<Size, Image> = Map(),  // by page number

  // Each of these is none only in an earlier version's journal (see view_older_stores.stet).
  catalog: Catalog? = none,       // as the change leaves it
  readings_before: Size? = none,  // in all the tubes
  stamps: Stamps? = none,
}

pub Change is Bytes { is_saved = true }

// The change leaves a store with this catalog whole: every page listed once, and none unwritten.
// Each page that it writes gets that image's digest, and every other keeps its own. If it
// writes none, it changes nothing.
pub spec fn Change.follows(self, listed: Catalog) -> Bool {
  @catalog is some(next)
    and next.is_sound()
    and @pages_before == listed.listed()
    and @pages_before <= next.listed()
    and every number in @pages_before..next.listed() { @images.has(number) }
    and every number, _ in @images { number < next.listed() }
    and next.has_digests()
    and every number, image in @images { next.digests.get(number) == catalog.digest(image) }
    and every number, kept in listed.digests {
      @images.has(number) or next.digests.get(number) == kept
    }
    and (not @is_empty() or identical(next.tubes, listed.tubes))
}

pub fn Change.is_empty(self) -> Bool { @images.is_empty() }

pub fn Change.pages_after(self) -> Size { @catalog?.page_count() else @pages_before }

// A store only grows. So if its catalog has more than the change began with, and isn't the change's
// own, a later change has been made, which applying this one would undo.
pub fn Change.is_older_than(self, saved: Catalog) -> Bool {
  has_grown = saved.page_count() > @pages_before
    or (@readings_before is some(count) and saved.reading_count() > count)
  has_grown and @catalog != saved
}
