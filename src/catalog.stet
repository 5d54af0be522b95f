// Says which pages hold each tube's readings.
import bytes { Bytes }

// A name is printed as it is, in CSV and on terminals.
pub type TubeName = Text where is_tube_name(it), "isn't a tube's name"

fn is_tube_name(name: Str) -> Bool {
  for c in name.chars {
    if c is ',' | '"' | '\t' | '\n' or c.is_unsafe_to_print() { return false }
  }

  not name.is_empty() and name == name.trim()
}

// A page's number in the file, and how many readings it has.
pub data Extent { number: Size, slots: u16 }

// Each tube's extents are in the order of their readings.
pub data Catalog { tubes: Map<TubeName, List<Extent>> = Map() }

pub Catalog is Bytes { is_saved = true }

// An extent, and the position along its tube of its first reading.
pub data Span { first: Size, extent: Extent }

pub fn Span.end(self) -> Int { @first + @extent.slots }

// No page is ever freed, so this is also the number of the next new page.
pub fn Catalog.page_count(self) -> Size {
  var count: Size = 0
  for _, extents in @tubes { count += extents.size }
  count
}

pub fn Catalog.reading_count(self) -> Size {
  var count: Size = 0
  for _, extents in @tubes { count += reading_count(extents) }
  count
}

pub fn reading_count(extents: [Extent]) -> Size { extents.sum(extent => Int(extent.slots)) }

pub fn spans(extents: [Extent]) -> List<Span> {
  var found = List<Span>()
  var first: Size = 0
  for extent in extents {
    found.push(Span { first, extent })
    first += extent.slots
  }

  found
}

expect TubeName.of(each("R12-T7", "E-101 Ø 7")) is not none
expect TubeName.of(each("", " T1", "a,b", "a\"b", "a\nb", "a\rb", "\u{1b}[2J")) is none

test "each span begins where the one before it ends" {
  extents = [Extent { number: 4, slots: 30 }, Extent { number: 1, slots: 5 }]
  expect spans(extents).map(span => (span.first, span.end())) == [(0, 30), (30, 35)]
  expect reading_count(extents) == 35
}
