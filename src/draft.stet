// Puts a change to a store together in memory: which pages to write, and the catalog after it.
import ./catalog { Catalog, Extent, TubeName }
import ./change { Change }
import ./page { Image, Page }
import ./paging
import ./reading { Reading }
import ./snapshot { Snapshot, all_known }
import ./stamp { Stamp, Stamps }

part proofs/draft

pub type Draft {
  pub readonly catalog: Catalog,
  pub readonly images: Map<Size, Image> = Map(),
  pub readonly before: ProofOnly<Catalog>,  // the catalog that it began with
}
  claim @catalog.is_sound() and @catalog.has_digests()
  claim @before.digests.size <= @catalog.digests.size
  claim if @images.is_empty() { identical(@catalog.tubes, @before.tubes) }

  // Every new page is written. A page that's written has that image's digest, and any other has its
  // own.
  claim every number in @before.digests.size..@catalog.digests.size { @images.has(number) }
  claim every number, image in @images { @catalog.digests.get(number) == catalog.digest(image) }
  claim every number, kept in @before.digests {
    @images.has(number) or @catalog.digests.get(number) == kept
  }

pub fn Draft.new(before: Catalog) -> Draft {
  proved require before.is_sound(), before.has_digests()

  Draft { catalog: before, before: proof_only(before) }
}

// The store as it would be if this draft were committed.
pub spec fn Draft.over(self, file: [Image]) -> Snapshot {
  Snapshot { catalog: @catalog, file, written: @images }
}

// The tube has these pages in place of those from `first` up to `end`, and the rest in their order.
pub spec fn Draft.splices(
  self,
  earlier: Draft,
  tube: TubeName,
  first: Int,
  end: Int,
  pages: [Page],
) -> Bool {
  require 0 <= first <= end <= earlier.catalog.extents(tube).size

  every file: List<Image> {
    was = earlier.over(file).pages(tube)
    @over(file).pages(tube) == was[..first] + pages.map(each => each.readings()) + was[end..]
      and (not earlier.over(file).is_intact(tube) or @over(file).is_intact(tube))
  }
}

// The same, by position, for a tube that may have damaged pages.
pub spec fn Draft.splices_known(
  self,
  earlier: Draft,
  tube: TubeName,
  first: Int,
  end: Int,
  pages: [Page],
) -> Bool {
  require 0 <= first <= end <= earlier.catalog.extents(tube).size

  every file: List<Image> {
    was = earlier.over(file).known_by_page(tube)
    @over(file).known_by_page(tube)
      == was[..first] + pages.map(each => all_known(each.readings())) + was[end..]
  }
}

// Every other tube has the pages that it had, and none of them has been written since.
pub spec fn Draft.changes_only(self, earlier: Draft, tube: TubeName) -> Bool {
  identical(@before, earlier.before) and every other: TubeName {
    if other != tube {
      @catalog.extents(other) == earlier.catalog.extents(other)
        and every extent in @catalog.extents(other) {
          @images.get(extent.number) == earlier.images.get(extent.number)
        }
    }
  }
}

// Adds pages to the end of a tube, which may be new. `last` is its last page, if it has one.
pub fn Draft.append(edit self, tube: TubeName, last: Page?, pages: [Page]) {
  require pages.size > 0
  proved require all_fit(pages), last is none or @catalog.extents(tube).size > 0
  claim @changes_only(old self, tube)
  claim every file: List<Image> {
    was = (old self).over(file)
    if was.is_intact(tube) and (last is none or was.pages(tube).last() == last?.readings()) {
      @over(file).holds(tube, was.readings(tube) + pages.flat_map(each => each.readings()))
    }
  }

  claim every file: List<Image> {
    was = (old self).over(file)
    if was.ends_with(tube, last) {
      @over(file).known(tube)
        == was.known(tube) + all_known(pages.flat_map(each => each.readings()))
    }
  }

  count = @catalog.tubes.get(tube)?.size else 0

  // A tube that's loaded a little at a time shouldn't take a page for each load.
  if last is some(partial) and paging.join(partial, pages[0]) is some(joined) {
    @overwrite(tube, count - 1, joined)
    @insert_pages(tube, count, pages[1..])
    spec written = [joined] + pages[1..]
    spec added = pages.flat_map(each => each.readings())
    prove @splices(old self, tube, count - 1, count, written)
    prove pages == [pages[0]] + pages[1..]
    prove written.flat_map(each => each.readings()) == partial.readings() + added
    prove all_known(partial.readings() + added) == all_known(partial.readings()) + all_known(added)
    prove every file: List<Image> {
      was = (old self).over(file)
      if was.pages(tube).last() == partial.readings() {
        @over(file).readings(tube) == was.readings(tube) + pages.flat_map(each => each.readings())
      }
    } by {
      inserting_appends([], written.map(each => each.readings()), written)
      joining_appends(
        (old self).over(file).pages(tube),
        @over(file).pages(tube),
        written.map(each => each.readings()),
        added,
      )
    }

    prove every file: List<Image> {
      was = (old self).over(file)
      if was.known_by_page(tube).last() == all_known(partial.readings()) {
        @over(file).known(tube)
          == was.known(tube) + all_known(pages.flat_map(each => each.readings()))
      }
    } by {
      snapshot.known_after([], written)
      joining_appends(
        (old self).over(file).known_by_page(tube),
        @over(file).known_by_page(tube),
        written.map(each => all_known(each.readings())),
        all_known(added),
      )
    }
  } else {
    @insert_pages(tube, count, pages)
    prove every file: List<Image> {
      @over(file).readings(tube)
        == (old self).over(file).readings(tube) + pages.flat_map(each => each.readings())
    } by {
      inserting_appends((old self).over(file).pages(tube), @over(file).pages(tube), pages)
    }

    prove every file: List<Image> {
      @over(file).known(tube)
        == (old self).over(file).known(tube) + all_known(pages.flat_map(each => each.readings()))
    } by {
      snapshot.known_after((old self).over(file).known_by_page(tube), pages)
    }
  }
}

pub spec fn all_fit(pages: [Page]) -> Bool {
  every each in pages { each.fits() }
}

// The first of the pages overwrites the tube's page at `index`, and the rest are new ones after it.
pub fn Draft.replace_page(edit self, tube: TubeName, index: Size, pages: [Page]) {
  proved require index < @catalog.extents(tube).size, pages.size > 0, all_fit(pages)
  claim @changes_only(old self, tube)
  claim @splices(old self, tube, index, index + 1, pages)
  claim @splices_known(old self, tube, index, index + 1, pages)
  claim @catalog.extents(tube).size == (old @catalog).extents(tube).size + pages.size - 1

  @overwrite(tube, index, pages[0])
  @insert_pages(tube, index + 1, pages[1..])
}

fn Draft.insert_pages(edit self, tube: TubeName, index: Size, pages: [Page]) {
  proved require index <= @catalog.extents(tube).size, all_fit(pages)
  claim @changes_only(old self, tube)
  claim @splices(old self, tube, index, index, pages)
  claim @splices_known(old self, tube, index, index, pages)
  claim @catalog.extents(tube).size == (old @catalog).extents(tube).size + pages.size

  for offset, new in pages {
    invariant @splices(old self, tube, index, index, pages[..offset])
    invariant @splices_known(old self, tube, index, index, pages[..offset])

    @insert(tube, index + offset, new)
  }
}

fn Draft.overwrite(edit self, tube: TubeName, index: Size, new: Page) {
  proved require index < @catalog.extents(tube).size, new.fits()
  claim @changes_only(old self, tube)
  claim @catalog.extents(tube).size == (old @catalog).extents(tube).size
  claim @splices(old self, tube, index, index + 1, [new])
  claim @splices_known(old self, tube, index, index + 1, [new])

  number = @catalog.tubes[tube][index].number
  extent = write(edit @images, number, new)
  @catalog.tubes[tube][index] = extent
  @catalog.digests[number] = catalog.digest(@images[number])
}

fn Draft.insert(edit self, tube: TubeName, index: Size, new: Page) {
  proved require index <= @catalog.extents(tube).size, new.fits()
  claim @changes_only(old self, tube)
  claim @catalog.extents(tube).size == (old @catalog).extents(tube).size + 1
  claim @splices(old self, tube, index, index, [new])
  claim @splices_known(old self, tube, index, index, [new])

  number = @catalog.digests.size
  extent = write(edit @images, number, new)
  @catalog.tubes.get_or_insert(tube, []).insert(index, extent)
  @catalog.digests.push(catalog.digest(@images[number]))
}

fn write(edit images: Map<Size, Image>, number: Size, contents: Page) -> Extent {
  proved require contents.fits()
  claim never panics
  claim result.number == number and result.slots == contents.slots()
  claim images.get(number) is some(image)
    and snapshot.readings_in(image, number) == contents.readings()
  claim every other: Size {
    other == number or images.get(other) == (old images).get(other)
  }

  image = contents.encode(number)
  if page.decode(image, number) != contents { panic("a page doesn't read back from its image") }
  images[number] = image
  Extent { number, slots: u16(contents.slots()) }
}

// `before` is the catalog that the draft began with, and `stamp` is the store's from then.
pub fn Draft.into_change(take self, before: Catalog, stamp: Stamp) -> Change {
  proved require identical(@before, before), before.has_digests()
  claim result.follows(before)
  claim result.images == old @images
  claim every tube: TubeName {
    (result.catalog else before).extents(tube) == (old @catalog).extents(tube)
  }

  Change {
    pages_before: before.page_count(),
    readings_before: before.reading_count(),
    stamps: Stamps { before: stamp, after: stamp.next(@images, @catalog) },
    catalog: take @catalog,
    images: take @images,
  }
}
