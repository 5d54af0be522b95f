// Says which pages hold each tube's readings, and what was last written to each.
import bytes { Bytes }
import crc
import ./page { Image }

// A name is printed as it is, in CSV and on terminals.
pub type TubeName = Text where is_tube_name(it), "isn't a tube's name"

fn is_tube_name(name: Str) -> Bool {
  for c in name.chars {
    if c is ',' | '"' | '\t' | '\n' or c.is_unsafe_to_print() { return false }
  }

  not name.is_empty() and name == name.trim()
}

// These would make two names look alike, so a load refuses them. TubeName has to allow them, since
// an older store may have one.
pub table is_invisible(c: Char) -> Bool {
  '\u{a0}' or '\u{ad}' or '\u{1680}' => true
  '\u{2000}'..='\u{200f}'            => true
  '\u{2028}'..='\u{202f}'            => true
  '\u{205f}'..='\u{206f}'            => true
  '\u{3000}' or '\u{feff}'           => true
  else                               => false
}

pub spec fn is_visible(name: Str) -> Bool {
  every c in name.char_list() { not is_invisible(c) }
}

// A page's number in the file, and how many readings it has.
pub data Extent { number: Size, slots: u16 }

// Each tube's extents are in the order of their readings.
pub data Catalog {
  tubes: Map<TubeName, List<Extent>> = Map(),
  digests: List<u64> = [],  // by page number, or empty in a store from before digests
}

pub Catalog is Bytes { is_saved = true }

// A page's own checksum passes in any copy of any store. This tells its image from all the others.
pub fn digest(image: Image) -> u64 { crc.crc64(0, image) }

pub spec fn Catalog.has_digests(self) -> Bool { @digests.size == @listed() }

pub fn Catalog.predates_digests(self) -> Bool { @digests.is_empty() }

// With no digests, there's nothing to go by.
pub fn Catalog.owns(self, number: Size, image: Image) -> Bool {
  @predates_digests() or @digests.get(number) == digest(image)
}

// An extent, and the position along its tube of its first reading.
pub data Span { first: Size, extent: Extent }

pub fn Span.end(self) -> Int { @first + @extent.slots }

pub fn Span.positions(self) -> Text { "{@first}-{@end() - 1}" }

// No page is ever freed, so this is also the number of the next new page.
pub fn Catalog.page_count(self) -> Size {
  claim result == @listed()

  var count: Size = 0
  for _, extents in @tubes { count += extents.size }
  count
}

pub spec fn Catalog.listed(self) -> Int { @tubes.values().sum(extents => extents.size) }

// A tube that isn't there has no extents.
pub spec fn Catalog.extents(self, tube: TubeName) -> [Extent] { @tubes.get(tube) else [] }

// No page is listed twice, in one tube or in two, and none has the number of a new page.
pub spec fn Catalog.is_sound(self) -> Bool {
  every tube: TubeName {
    every index, extent in @extents(tube) {
      extent.number < @listed() and every other: TubeName {
        every at, each in @extents(other) {
          if each.number == extent.number { other == tube and at == index }
        }
      }
    }
  }
}

// Tests a catalog that has been read from disk.
pub fn Catalog.lists_each_page_once(self) -> Bool {
  claim result == @is_sound()

  var is_listed = List.filled(@page_count(), false)
  spec var owners = SpecMap<Size, (TubeName, Int)>()
  for tube, extents in @tubes {
    invariant is_listed.size == @listed()
    invariant every number, flag in is_listed { flag == owners.has(number) }
    invariant every done: TubeName {
      if not _rest.has(done) {
        every at, each in @extents(done) {
          each.number < @listed() and owners.get(each.number) == (done, at)
        }
      }
    }

    invariant every number, owner in owners {
      not _rest.has(owner.0) and @extents(owner.0).get(owner.1)?.number == number
    }

    spec earlier = owners
    for index, extent in extents {
      invariant is_listed.size == @listed()
      invariant every number, flag in is_listed { flag == owners.has(number) }
      invariant every number, owner in earlier { owners.get(number) == owner }
      invariant every at in 0..index {
        extents[at].number < @listed() and owners.get(extents[at].number) == (tube, at)
      }

      invariant every number, owner in owners {
        earlier.has(number)
          or (owner.0 == tube and 0 <= owner.1 < index and extents[owner.1].number == number)
      }

      if is_listed.get(extent.number) != false { return false }
      is_listed[extent.number] = true
      spec owners = owners.with_entry(extent.number, (tube, index))
    }
  }

  true
}

pub fn Catalog.reading_count(self) -> Size {
  var count: Size = 0
  for _, extents in @tubes { count += reading_count(extents) }
  count
}

pub fn reading_count(extents: [Extent]) -> Size { extents.sum(extent => Int(extent.slots)) }

pub spec fn slot_count(extents: [Extent]) -> Int { extents.sum(extent => Int(extent.slots)) }

// The spans begin at position 0, and each begins where the one before it ends.
pub spec fn is_unbroken(spans: [Span]) -> Bool {
  every index, span in spans {
    span.first == if index == 0 { 0 } else { spans[index - 1].end() }
  }
}

pub fn spans(extents: [Extent]) -> List<Span> {
  claim result.size == extents.size and is_unbroken(result)
  claim every index, span in result {
    span.extent == extents[index] and span.first == slot_count(extents[..index])
  }

  var found = List<Span>()
  var first: Size = 0
  for extent in extents {
    found.push(Span { first, extent })
    first += extent.slots
  }

  found
}

expect TubeName.of(each("R12-T7", "E-101 Ø 7")) is not none
expect TubeName.of(each("", " T1", "a,b", "a\"b", "a\nb", "a\rb", "\u{1b}[2J")) is none

test "each span begins where the one before it ends" {
  extents = [Extent { number: 4, slots: 30 }, Extent { number: 1, slots: 5 }]
  expect spans(extents).map(span => (span.first, span.end())) == [(0, 30), (30, 35)]
  expect reading_count(extents) == 35
}

test "each page has to be listed just once" {
  (a, b, is_sound) =
    each(([0, 2], 1, true), ([0, 0], 1, false), ([0, 1], 1, false), ([0, 3], 1, false))
  listed = Catalog {
    tubes: Map.of_pairs([
      (TubeName("A"), a.map(number => Extent { number, slots: 1 })),
      (TubeName("B"), List.filled(1, Extent { number: b, slots: 1 })),
    ]),
  }

  expect listed.lists_each_page_once() == is_sound
}
