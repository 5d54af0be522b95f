// The engine: an array of readings for each tube, in a folder of files. Each call locks the store
// for as long as it runs, and no longer, so a caller can wait on a pipe without holding others up.
import io
import ./catalog { Catalog, Extent, Span, TubeName }
import ./journal { Change, Damaged, View }
import ./page { Page }
import ./paging
import ./reading { Reading }

pub type Refusal =
  | no_store
  | no_tube(TubeName)
  | no_position(tube: TubeName, position: Int, count: Size)
  | not_next(tube: TubeName, position: Int, next: Int)

pub Refusal is Shown {
  fn text(self) -> Text {
    match self {
      :no_store => "there's no store in that folder"
      :no_tube(tube) => "there's no tube {tube}"
      :no_position(tube, position, count) =>
        "tube {tube} has positions 0 to {count - 1}, and no {position}"
      :not_next(tube, position, next) =>
        "the next position of tube {tube} is {next}, not {position}"
    }
  }
}

// Pages of readings for one tube, which begin at position `first`.
pub data Run { first: Size, pages: List<Page> } where pages.size > 0

// Adds each run to the end of its tube, all or nothing. It creates the store and any new tubes.
pub fn load(folder: Path, take runs: Map<TubeName, Run>) {
  io.make_folders(folder)
  _lock = lock(folder, shared: false)
  journal.recover(folder)
  var draft = Draft.new(journal.view(folder))
  for tube, run in take runs { draft.append(tube, run) }
  journal.commit(folder, draft.into_change())
}

// `numbers` are those of the pages that were written.
pub data Corrected { was: Reading, action: paging.Action, numbers: List<Size> }

pub fn correct(folder: Path, tube: TubeName, position: Size, new: Reading) -> Corrected {
  _lock = lock(folder, shared: false)
  journal.recover(folder)
  view = existing_view(folder)
  spans = spans_of(view, tube)
  index = locate(spans, tube, position)
  original = read_page(view, spans[index].extent)
  slot = position - spans[index].first
  correction = paging.correct(original, slot, new)

  var draft = Draft.new(view)
  draft.replace_page(tube, index, correction.pages)
  change = draft.into_change()
  journal.commit(folder, change)
  Corrected { was: original.get(slot), action: correction.action, numbers: change.images.keys() }
}

pub fn tubes(folder: Path) -> Catalog {
  _lock = lock(folder, shared: true)
  existing_view(folder).catalog
}

pub data Stored { span: Span, page: Page }

// Returns a tube's pages in order. It reads only those that have a position from `first` to `last`,
// which is the tube's end if it's none.
pub fn fetch(folder: Path, tube: TubeName, first: Size = 0, last: Size? = none) -> List<Stored> {
  require first <= (last else first)

  _lock = lock(folder, shared: true)
  view = existing_view(folder)
  spans = spans_of(view, tube)
  start = locate(spans, tube, first)
  end = if last is some(position) { locate(spans, tube, position) + 1 } else { spans.size }
  read_spans(view, spans[start..end])
}

pub fn fetch_all(folder: Path) -> Map<TubeName, List<Stored>> {
  _lock = lock(folder, shared: true)
  view = existing_view(folder)
  var found = Map<TubeName, List<Stored>>()
  for tube, extents in view.catalog.tubes { found[tube] = read_spans(view, catalog.spans(extents)) }
  found
}

fn lock(folder: Path, shared: Bool) -> io.Lock {
  io.lock("{folder}/", shared: shared) catch io.Error { reason: :missing, .. } {
    fail Refusal.no_store
  }
}

fn existing_view(folder: Path) -> View {
  view = journal.view(folder)
  if view.catalog.tubes.is_empty() { fail Refusal.no_store }
  view
}

fn spans_of(view: View, tube: TubeName) -> List<Span> {
  catalog.spans(view.catalog.tubes.get(tube) else fail Refusal.no_tube(tube))
}

// Returns the index of the span that has this position.
fn locate(spans: [Span], tube: TubeName, position: Size) -> Size {
  spans.find_where(span => span.first <= position < span.end())
    else fail Refusal.no_position(tube, position, spans.sum(span => Int(span.extent.slots)))
}

fn read_spans(view: View, spans: [Span]) -> List<Stored> {
  spans.map(span => Stored { span, page: read_page(view, span.extent) })
}

fn read_page(view: View, extent: Extent) -> Page {
  found =
    page.decode(view.image(extent.number), extent.number) else fail Damaged.in_page(extent.number)
  if found.slots() != extent.slots { fail Damaged.in_page(extent.number) }
  found
}

// A change that's being put together in memory.
type Draft {
  before: View,
  catalog: Catalog,
  page_count: Size,
  images: Map<Size, page.Image> = Map(),
}

fn Draft.new(take before: View) -> Draft {
  Draft { catalog: before.catalog, page_count: before.catalog.page_count(), before }
}

fn Draft.append(edit self, tube: TubeName, take run: Run) {
  extents = copy @catalog.tubes.get_or_insert(tube, [])
  next = catalog.reading_count(extents)
  if run.first != next { fail Refusal.not_next(tube, run.first, next) }

  // A tube that's loaded a little at a time shouldn't take a page for each load.
  if extents.last() is some(last)
      and paging.join(read_page(@before, last), run.pages[0]) is some(joined) {
    run.pages[0] = joined
    @replace_page(tube, extents.size - 1, run.pages)
  } else {
    @insert_pages(tube, extents.size, run.pages)
  }
}

// The first of the pages overwrites the tube's page at `index`, and the rest are new ones after it.
fn Draft.replace_page(edit self, tube: TubeName, index: Size, pages: [Page]) {
  extent = @write(@catalog.tubes[tube][index].number, pages[0])
  @catalog.tubes[tube][index] = extent
  @insert_pages(tube, index + 1, pages[1..])
}

fn Draft.insert_pages(edit self, tube: TubeName, index: Size, pages: [Page]) {
  for offset, new in pages {
    extent = @write(@page_count, new)
    @page_count += 1
    @catalog.tubes[tube].insert(index + offset, extent)
  }
}

fn Draft.write(edit self, number: Size, contents: Page) -> Extent {
  image = contents.encode(number)
  if page.decode(image, number) != contents { panic("a page doesn't read back from its image") }
  @images[number] = image
  Extent { number, slots: u16(contents.slots()) }
}

fn Draft.into_change(take self) -> Change {
  Change {
    pages_before: @before.catalog.page_count(),
    images: take @images,
    catalog: if @catalog == @before.catalog { none } else { @catalog },
    readings_before: @before.catalog.reading_count(),
  }
}
