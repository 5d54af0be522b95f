// What a store's files mean. Only claims use this.
import ./catalog { Catalog, Extent, TubeName }
import ./journal { Change }
import ./page { Image }
import ./reading { Reading }

part proofs/snapshot

// A store whose pages are those of `file`, by number, with `written` in place of some of them.
pub spec data Snapshot { catalog: Catalog, file: List<Image>, written: Map<Size, Image> }

pub spec fn before(catalog: Catalog, file: [Image]) -> Snapshot {
  Snapshot { catalog, file, written: Map() }
}

pub spec fn after(catalog: Catalog, file: [Image], change: Change) -> Snapshot {
  Snapshot { catalog: change.catalog else catalog, file, written: change.images }
}

// A tube's readings, by position. A tube that isn't there has none.
pub spec fn Snapshot.readings(self, tube: TubeName) -> [Reading] {
  @pages(tube).flat_map(each => each)
}

pub spec fn Snapshot.pages(self, tube: TubeName) -> [List<Reading>] {
  @catalog.extents(tube).map(extent => @page(extent.number))
}

// A page that's damaged has no readings.
pub spec fn Snapshot.page(self, number: Size) -> List<Reading> {
  if (@written.get(number) else @file.get(number)) is some(image) {
    readings_in(image, number)
  } else {
    []
  }
}

pub spec fn readings_in(image: Image, number: Size) -> List<Reading> {
  opaque

  if page.decode(image, number) is some(found) { found.readings() } else { [] }
}

// Each of the tube's pages has as many readings as the catalog says.
pub spec fn Snapshot.is_intact(self, tube: TubeName) -> Bool {
  every extent in @catalog.extents(tube) { @page(extent.number).size == extent.slots }
}

// The tube is intact, and has just these readings.
pub spec fn Snapshot.holds(self, tube: TubeName, readings: [Reading]) -> Bool {
  @is_intact(tube) and @readings(tube) == readings
}

// Every tube but this one has the pages that it had, with the same readings in them.
pub spec fn Snapshot.differs_only_in(self, earlier: Snapshot, tube: TubeName) -> Bool {
  every other: TubeName { other == tube or @has_same(earlier, other) }
}

pub spec fn Snapshot.has_same(self, earlier: Snapshot, tube: TubeName) -> Bool {
  @catalog.extents(tube) == earlier.catalog.extents(tube) and @pages(tube) == earlier.pages(tube)
}
