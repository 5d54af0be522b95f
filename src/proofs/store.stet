part of store

// Replacing a page by pages that differ in one slot changes just that slot's position.
proof fn replacing_corrects(
  was: Snapshot,
  now: Snapshot,
  tube: TubeName,
  index: Int,
  pages: [Page],
  slot: Int,
  new: Reading,
) {
  require was.is_intact(tube),
    0 <= index < was.pages(tube).size,
    0 <= slot < was.pages(tube)[index].size
  require pages.flat_map(each => each.readings()) == was.pages(tube)[index].with_item_at(slot, new)
  require now.pages(tube)
    == was.pages(tube)[..index] + pages.map(each => each.readings()) + was.pages(tube)[index + 1..]

  spec position = catalog.slot_count(was.catalog.extents(tube)[..index]) + slot
  claim 0 <= position < was.readings(tube).size
  claim now.readings(tube) == was.readings(tube).with_item_at(position, new)

  snapshot.page_at(was, tube, index)
  readings_around(was.pages(tube)[..index], pages, was.pages(tube)[index + 1..])
}

proof fn readings_around(front: [List<Reading>], pages: [Page], back: [List<Reading>]) {
  claim (front + pages.map(each => each.readings()) + back).flat_map(each => each)
    == front.flat_map(each => each)
      + pages.flat_map(each => each.readings())
      + back.flat_map(each => each)
}

// `found` has the tube's pages from the one at `start` on.
proof fn pages_are_parts(stored: Snapshot, tube: TubeName, start: Int, found: [Stored]) {
  require stored.is_intact(tube),
    0 <= start,
    start + found.size <= stored.catalog.extents(tube).size
  require every index, each in found {
    each.span.extent == stored.catalog.extents(tube)[start + index]
      and each.span.first == catalog.slot_count(stored.catalog.extents(tube)[..start + index])
      and each.page.readings() == stored.page(each.span.extent.number)
  }

  claim every each in found { each.is_part_of(stored.readings(tube)) }

  prove every index, each in found { each.is_part_of(stored.readings(tube)) } by {
    snapshot.page_at(stored, tube, start + index)
  }
}
