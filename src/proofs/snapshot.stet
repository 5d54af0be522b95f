part of snapshot

// A page's readings come after as many as the catalog counts in the pages before it.
pub proof fn page_at(store: Snapshot, tube: TubeName, index: Int) {
  spec extents = store.catalog.extents(tube)
  spec pages = store.pages(tube)

  require store.is_intact(tube), 0 <= index < store.catalog.extents(tube).size

  claim pages[..index].flat_map(each => each).size == catalog.slot_count(extents[..index])
  claim store.readings(tube)
    == pages[..index].flat_map(each => each)
      + pages[index]
      + pages[index + 1..].flat_map(each => each)
}

pub proof fn sizes_add_up<T>(pages: [List<T>], extents: [Extent]) {
  require pages.size == extents.size,
    every index, extent in extents { pages[index].size == extent.slots }
  claim pages.flat_map(each => each).size == catalog.slot_count(extents)

  if pages.size > 0 {
    sizes_add_up(pages[..pages.size - 1], extents[..pages.size - 1])
  }
}

pub proof fn same_readings(a: Snapshot, b: Snapshot, tube: TubeName) {
  require a.has_same(b, tube)
  claim a.is_intact(tube) == b.is_intact(tube) and a.readings(tube) == b.readings(tube)
  claim if a.is_intact(tube) {
    a.readings(tube).size == catalog.slot_count(a.catalog.extents(tube))
  }

  if a.is_intact(tube) { sizes_add_up(a.pages(tube), a.catalog.extents(tube)) }
}

pub proof fn known_after(front: [List<Reading?>], pages: [Page]) {
  claim (front + pages.map(each => all_known(each.readings()))).flat_map(each => each)
    == front.flat_map(each => each) + all_known(pages.flat_map(each => each.readings()))

  if pages.last() is some(last) { known_after(front, pages[..pages.size - 1]) }
}

pub proof fn same_known(a: Snapshot, b: Snapshot, tube: TubeName) {
  require a.has_same(b, tube)
  claim a.known_by_page(tube) == b.known_by_page(tube)
}
