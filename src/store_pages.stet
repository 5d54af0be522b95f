// Reads one page. These functions differ only in what they do if it's damaged: fail, add it to a
// list, or return none. They all fail if the disk can't read it.
part of store

fn read_page(view: View, tube: TubeName, span: Span) -> Page {
  claim if succeeds { was_found(result, span.extent) }
  claim if fails {
    was_unreadable(span.extent) or was_found_damaged(span.extent)
  }

  read_page_or_none(view, span.extent)
    else fail DamagedPages { pages: [DamagedPage { tube, span }] }
}

// For a request that names every damaged page. It gives no readings if there's one, so from then on
// this only checks each page, and returns none.
fn read_page_or_note_damage(
  view: View,
  tube: TubeName,
  span: Span,
  edit damaged: List<DamagedPage>,
) -> Page? {
  claim if succeeds { (result is none) == not damaged.is_empty() }
  claim if succeeds and result is some(found) { was_found(found, span.extent) }
  claim if fails { was_unreadable(span.extent) }
  claim damaged == old damaged
    or (damaged == old damaged + [DamagedPage { tube, span }] and was_found_damaged(span.extent))

  found = read_page_or_none(view, span.extent)
  if found is none { damaged.push(DamagedPage { tube, span }) }
  if damaged.is_empty() { found } else { none }
}

fn read_page_or_none(view: View, extent: Extent) -> Page? {
  claim if succeeds and result is some(found) { was_found(found, extent) }
  claim if succeeds and result is none { was_found_damaged(extent) }
  claim if fails { was_unreadable(extent) }

  found = try page.decode(try view.image(extent.number), extent.number)
  if found.slots() == extent.slots { found } else { none }
}

// The view gave an image with this page's readings, and they're as many as the catalog says.
spec fn was_found(found: Page, extent: Extent) -> Bool {
  found.fits()
    and found.slots() == extent.slots
    and any View.image(_, number) returned some(image) {
      number == extent.number and snapshot.readings_in(image, number) == found.readings()
    }
}

// The view gave no image for the page, or one that doesn't have its readings.
spec fn was_found_damaged(extent: Extent) -> Bool {
  View.image(_, extent.number) returned none
    or any View.image(_, number) returned some(image) {
      number == extent.number
        and (extent.slots == 0 or snapshot.readings_in(image, number).size != extent.slots)
    }
}

spec fn was_unreadable(extent: Extent) -> Bool { View.image(_, extent.number) failed _ }
