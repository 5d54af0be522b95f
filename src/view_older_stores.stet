// What a store from an earlier version needs. It's read as it is, and its next change brings it up
// to date. From the latest addition to the earliest, it may lack:
//
// - Digests. `Catalog.owns` then takes any page for the store's own, and `fill_in_digests` supplies
//   them for a change. A journal from that time has no catalog if the catalog didn't change.
// - Stamps. The store then goes by `stamp.first`, as a new one does, and `check_mendable` keeps a
//   rescan from trusting its catalog. A journal from that time is applied without writing a stamp.
// - A journal's `readings_before`. `Change.is_older_than` then goes by the count of pages alone.
//
// It may also have a tube whose name a load now refuses (see `catalog.is_invisible`).
part of view

// Takes each page as it is now. One that's been cut off the file will be zeros once the file grows,
// which is damage too.
fn View.fill_in_digests(edit self) {
  @catalog.digests = List.filled_by(@catalog.page_count(), number => {
    catalog.digest(@unchecked_image(number) else Image(List.filled(page_bytes, u8(0))))
  })
}

// Fails if a page that seems damaged may be right, so that a rescan mustn't replace it. With no
// stamp to vouch for the catalog, that may be an older one, from before the page grew.
pub fn View.check_mendable(self, extent: Extent) {
  if @is_stamped { return }
  image = @unchecked_image(extent.number) else return
  if page.decode(image, extent.number) is some(found) and found.slots() != extent.slots {
    fail Damaged.mixed_files
  }
}
