// Finds where each tube is thinnest, and ranks the tubes by it.
part of store

// A tube's lowest reading, at the first position that has it. It's missing only if they all are.
pub data Thinnest { tube: TubeName, reading: Reading, position: Size }

// Lists the tubes from the thinnest on, or just those with a reading that's less than `below`.
pub fn thinnest(folder: Path, below: Int? = none) -> List<Thinnest> {
  _lock = lock(folder, shared: true)
  view = existing_view(folder)
  rank(view.catalog.tubes.keys().map(tube => read_thinnest(view, tube)), below)
}

fn read_thinnest(view: View, tube: TubeName) -> Thinnest {
  var found = Thinnest { tube, reading: :missing, position: 0 }
  for span in spans_of(view, tube) {
    stored = read_page(view, span.extent)
    slot = stored.thinnest_slot()
    if stored.get(slot).is_thinner_than(found.reading) {
      found.reading = stored.get(slot)
      found.position = span.first + slot
    }
  }

  found
}

// The sort is stable, so tubes that tie stay in the catalog's order.
fn rank(lines: [Thinnest], below: Int?) -> List<Thinnest> {
  var listed = lines.filter(line => line.is_listed(below))
  listed.sort_with((a, b) => a.reading.is_thinner_than(b.reading))
  listed
}

fn Thinnest.is_listed(self, below: Int?) -> Bool {
  if below is some(limit) { @reading.is_below(limit) } else { true }
}
