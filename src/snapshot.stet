// What a store's files mean. Only claims use this.
import ./catalog { Catalog, Extent, TubeName }
import ./change { Change }
import ./page { Image, Page }
import ./reading { Reading }

part proofs/snapshot

// A store whose pages are those of `file`, by number, with `written` in place of some of them.
pub spec data Snapshot { catalog: Catalog, file: List<Image>, written: Map<Size, Image> }

pub spec fn before(catalog: Catalog, file: [Image]) -> Snapshot {
  Snapshot { catalog, file, written: Map() }
}

pub spec fn after(catalog: Catalog, file: [Image], change: Change) -> Snapshot {
  Snapshot { catalog: change.catalog else catalog, file, written: change.images }
}

// A tube's readings, by position. A tube that isn't there has none.
pub spec fn Snapshot.readings(self, tube: TubeName) -> [Reading] {
  @pages(tube).flat_map(each => each)
}

pub spec fn Snapshot.pages(self, tube: TubeName) -> [List<Reading>] {
  @catalog.extents(tube).map(extent => @page(extent.number))
}

// A page that's damaged has no readings.
pub spec fn Snapshot.page(self, number: Size) -> List<Reading> {
  if (@written.get(number) else @file.get(number)) is some(image) {
    readings_in(image, number)
  } else {
    []
  }
}

pub spec fn readings_in(image: Image, number: Size) -> List<Reading> {
  opaque

  if page.decode(image, number) is some(found) { found.readings() } else { [] }
}

// Each of the tube's pages has as many readings as the catalog says.
pub spec fn Snapshot.is_intact(self, tube: TubeName) -> Bool {
  every extent in @catalog.extents(tube) { @page(extent.number).size == extent.slots }
}

// A tube's readings by position, whether or not it's intact. Those of a damaged page are none.
pub spec fn Snapshot.known(self, tube: TubeName) -> [Reading?] {
  @known_by_page(tube).flat_map(each => each)
}

pub spec fn Snapshot.known_by_page(self, tube: TubeName) -> [List<Reading?>] {
  @catalog.extents(tube).map(extent => known_in(@page(extent.number), extent.slots))
}

// The tube's last page is sound and has the readings of this one, if one is given.
pub spec fn Snapshot.ends_with(self, tube: TubeName, last: Page?) -> Bool {
  if last is some(final) { @known_by_page(tube).last() == all_known(final.readings()) }
}

// What's known of a page that reads as `found`, and should have `slots` readings.
pub spec fn known_in(found: [Reading], slots: u16) -> List<Reading?> {
  opaque

  claim result.size == slots and if found.size == slots { result == all_known(found) }

  if found.size == slots { all_known(found) } else { range_list(0, slots).map(_ => none) }
}

pub spec fn all_known(readings: [Reading]) -> List<Reading?> {
  opaque

  claim result.size == readings.size and every slot, each in readings { result[slot] == each }

  readings.map(each => some(each))
}

// The tube is intact, and has just these readings.
pub spec fn Snapshot.holds(self, tube: TubeName, readings: [Reading]) -> Bool {
  @is_intact(tube) and @readings(tube) == readings
}

// Every tube but this one has the pages that it had, with the same readings in them.
pub spec fn Snapshot.differs_only_in(self, earlier: Snapshot, tube: TubeName) -> Bool {
  every other: TubeName { other == tube or @has_same(earlier, other) }
}

pub spec fn Snapshot.has_same(self, earlier: Snapshot, tube: TubeName) -> Bool {
  @catalog.extents(tube) == earlier.catalog.extents(tube) and @pages(tube) == earlier.pages(tube)
}
