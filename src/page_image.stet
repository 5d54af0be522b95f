// A page as it's stored, in 512 bytes. Numbers are little-endian.
//
//   4 bytes  CRC-32C of the page's number in the file (8 bytes), and then of all that follows
//   2        how many readings it has
//   8        the base
//   1        the width
//   1        how many outliers it has
//   1        how many gaps it has
//   …        a field for each reading, padded to a whole byte
//   10 each  the outliers, as a slot (2) and a value (8)
//   4 each   the gaps, as a first slot (2) and a count (2)
//   …        zeros
part of page

const checksum_bytes = 4

pub type Image = List<u8> where it.size == page_bytes

pub fn Page.encode(self, number: Size) -> Image {
  require @fits()
  claim never panics

  // The image is the page's contents, which are as many bytes as it counts, and then zeros.
  claim result[checksum_bytes..@used_bytes()] == contents(self)
  claim every byte in result[@used_bytes()..] { byte == 0 }
  claim decode(result, number) == self

  gaps = @gaps()
  var body = List<u8>()
  put_header(edit body, @header(gaps))
  body.append(bits.to_bytes(@fields, layout.field_bytes(@slots(), @layout.width)))
  put_outliers(edit body, @outliers)
  put_gaps(edit body, gaps)
  prove body == contents(self) and checksum_bytes + body.size == @used_bytes()

  body.grow_to(page_bytes - checksum_bytes, 0)
  concat([checksum(number, body).le_bytes(), body])
}

// Returns none if the image is damaged, or belongs elsewhere in the file.
pub fn decode(image: Image, number: Size) -> Page? {
  claim never panics
  claim if result is some(page) { page.fits() }

  body = image[checksum_bytes..]
  if image.load_le32(0) != checksum(number, body) { return none }
  decode_body(body) catch cursor.Error(_) { none }
}

fn checksum(number: Size, body: [u8]) -> u32 {
  crc.crc32c(crc.crc32c(0, u64(number).le_bytes()), body)
}

// What's between a page's checksum and its zeros.
spec fn contents(page: Page) -> [u8] {
  require page.fits()

  header_image(page.header(page.gaps()))
    + bits.bytes_of(page.fields, layout.field_bytes(page.slots(), page.layout.width))
    + page.outliers.entry_list().flat_map(outlier_image)
    + page.gaps().flat_map(gap_image)
}

// A smallest page is written in no more bytes than any other page that has the same readings.
pub proof fn smallest_is_written_shortest(page: Page, other: Page) {
  require page.fits() and other.fits() and page.readings() == other.readings()
  require is_smallest(page, page.readings())
  claim contents(page).size <= contents(other).size

  takes_what_it_needs(other)

  // Each page is written in as many bytes as it counts.
  size_of_contents(page)
  size_of_contents(other)
}

fn decode_body(body: [u8]) -> Page? {
  claim if succeeds and result is some(page) { page.used_bytes() <= checksum_bytes + body.size }
  claim every page: Page {
    if page.fits() and body.starts_with(contents(page)) { succeeds and result == page }
  }

  prove every page: Page {
    if page.fits() and body.starts_with(contents(page)) { has_parts(body, page) }
  } by {
    parts_at(page, body)
  }

  var input = cursor.new(body)
  header = try read_header(edit input)
  Header { slots, layout: chosen, outlier_count, gap_count } = header
  if not (1 <= slots <= max_slots) { return none }
  fields = bits.from_bytes(input.bytes(layout.field_bytes(slots, chosen.width)))
  if is_out_of_range(chosen, fields, slots) { return none }
  outliers = try read_outliers(edit input, outlier_count, slots)
  is_missing = try read_gaps(edit input, gap_count, slots)
  Page { layout: chosen, fields, outliers, is_missing }
}

// True if a field stands for a number that's too large for a reading. No page is written so.
fn is_out_of_range(chosen: Layout, fields: [u64], slots: Size) -> Bool {
  require slots * chosen.width <= 64 * fields.size
  claim if not result {
    every slot in 0..slots {
      chosen.base + bits.get(fields, chosen.width, slot) <= Int.max_value()
    }
  }

  room = i128(Int.max_value()) - chosen.base
  if bits.largest(chosen.width) <= room { return false }
  any slot in 0..slots { bits.get(fields, chosen.width, slot) > room }
}

// Each part below has a spec function that gives its bytes. Its writer appends those, and if they
// come next, its reader returns what was written and moves past them.

spec fn le16(number: Int) -> [u8] { [u8.wrap(number), u8.wrap(number >> 8)] }
spec fn le64(number: Int) -> [u8] { u64.wrap(number).le_bytes() }

fn put_int(edit out: List<u8>, number: Int) {
  claim out == old out + le64(number)

  out.put_le64(u64.wrap(number))
}

fn read_int(edit input: cursor.Cursor) -> Int {
  claim if succeeds { input.rest == (old input.rest)[8..] }
  claim every number: Int {
    if (old input.rest).starts_with(le64(number)) { succeeds and result == number }
  }

  Int.wrap(input.le64())
}

data Header { slots: u16, layout: Layout, outlier_count: u8, gap_count: u8 }

fn Page.header(self, gaps: [Gap]) -> Header {
  Header {
    slots: u16(@slots()),
    layout: @layout,
    outlier_count: u8(@outliers.size),
    gap_count: u8(gaps.size),
  }
}

spec fn header_image(header: Header) -> [u8] {
  le16(header.slots)
    + le64(header.layout.base)
    + [u8(header.layout.width), header.outlier_count, header.gap_count]
}

fn put_header(edit out: List<u8>, header: Header) {
  claim out == old out + header_image(header)

  out.put_le16(header.slots)
  put_int(edit out, header.layout.base)
  out.extend([u8(header.layout.width), header.outlier_count, header.gap_count])
}

fn read_header(edit input: cursor.Cursor) -> Header? {
  claim if succeeds and result is not none { input.rest == (old input.rest)[13..] }
  claim every header: Header {
    if (old input.rest).starts_with(header_image(header)) { succeeds and result == header }
  }

  slots = input.le16()
  base = read_int(edit input)
  width = try bits.Width.of(input.u8())
  Header { slots, layout: Layout { base, width }, outlier_count: input.u8(), gap_count: input.u8() }
}

spec fn outlier_image(outlier: MapEntry<Int, Int>) -> [u8] {
  le16(outlier.key) + le64(outlier.value)
}

fn put_outliers(edit out: List<u8>, outliers: Map<Int, Int>) {
  claim out == old out + outliers.entry_list().flat_map(outlier_image)
  claim out.size == old out.size + 10 * outliers.size
  proved require every slot, _ in outliers { 0 <= slot < max_slots }

  for slot, value in outliers {
    out.put_le16(u16(slot))
    put_int(edit out, value)
  }
}

fn read_outliers(edit input: cursor.Cursor, count: u8, slots: u16) -> Map<Int, Int>? {
  claim if succeeds and result is some(found) {
    input.rest == (old input.rest)[10 * count..]
      and found.size <= count
      and every slot, _ in found { 0 <= slot < slots }
  }

  claim every outliers: Map<Int, Int> {
    if comes_next(outliers, old input.rest, count, slots) {
      succeeds and result is some(found) and found.entry_list() == outliers.entry_list()
    }
  }

  var found = Map<Int, Int>()
  for done in 0..count {
    invariant found.size <= done and input.rest == (old input.rest)[10 * done..]
    invariant every outliers: Map<Int, Int> {
      if comes_next(outliers, old input.rest, count, slots) {
        found.entry_list() == outliers.entry_list()[..done]
      }
    }

    prove every outliers: Map<Int, Int> {
      if comes_next(outliers, old input.rest, count, slots) {
        input.rest.starts_with(outlier_image(outliers.entry_list()[done]))
      }
    } by {
      outlier_at(outliers.entry_list(), old input.rest, done)
    }

    (slot, value) = read_outlier(edit input)
    if slot >= slots { return none }
    found[slot] = value
  }

  found
}

fn read_outlier(edit input: cursor.Cursor) -> (u16, Int) {
  claim if succeeds { input.rest == (old input.rest)[10..] }
  claim every outlier: MapEntry<Int, Int> {
    if 0 <= outlier.key < 65536 and (old input.rest).starts_with(outlier_image(outlier)) {
      succeeds and result.0 == outlier.key and result.1 == outlier.value
    }
  }

  (input.le16(), read_int(edit input))
}

spec fn comes_next(outliers: Map<Int, Int>, rest: [u8], count: Int, slots: Int) -> Bool {
  outliers.size == count
    and rest.starts_with(outliers.entry_list().flat_map(outlier_image))
    and every slot, _ in outliers { 0 <= slot < slots }
}

spec fn gap_image(gap: Gap) -> [u8] { le16(gap.first) + le16(gap.count) }

fn put_gaps(edit out: List<u8>, gaps: [Gap]) {
  proved require every gap in gaps { gap.first + gap.count <= max_slots }
  claim out == old out + gaps.flat_map(gap_image)
  claim out.size == old out.size + 4 * gaps.size

  for gap in gaps {
    out.put_le16(u16(gap.first))
    out.put_le16(u16(gap.count))
  }
}

// Returns whether each slot is missing.
fn read_gaps(edit input: cursor.Cursor, count: u8, slots: u16) -> List<Bool>? {
  claim if succeeds and result is some(found) {
    4 * count <= old input.rest.size and found.size == slots and run_count(found) <= count
  }

  claim every gaps: List<Gap> {
    if gaps_come_next(gaps, old input.rest, count, slots) {
      succeeds
        and result is some(found)
        and every slot, is_missing in found { is_missing == is_in_gap(gaps, slot) }
    }
  }

  var is_missing = List.filled(slots, false)
  for done in 0..count {
    invariant is_missing.size == slots and run_count(is_missing) <= done
    invariant input.rest == (old input.rest)[4 * done..]
    invariant every gaps: List<Gap> {
      if gaps_come_next(gaps, old input.rest, count, slots) {
        every slot in 0..slots { is_missing[slot] == is_in_gap(gaps[..done], slot) }
      }
    }

    prove every gaps: List<Gap> {
      if gaps_come_next(gaps, old input.rest, count, slots) {
        input.rest.starts_with(gap_image(gaps[done]))
      }
    } by {
      gap_at(gaps, old input.rest, done)
    }

    gap = read_gap(edit input)
    end = gap.first + gap.count
    if end > slots { return none }
    spec before = is_missing
    is_missing[gap.first..end].fill(true)
    proof one_more_run(before, is_missing, gap.first, end)
  }

  is_missing
}

fn read_gap(edit input: cursor.Cursor) -> Gap {
  claim if succeeds { input.rest == (old input.rest)[4..] }
  claim every gap: Gap {
    if gap.first + gap.count < 65536 and (old input.rest).starts_with(gap_image(gap)) {
      succeeds and result == gap
    }
  }

  Gap { first: input.le16(), count: input.le16() }
}

spec fn gaps_come_next(gaps: [Gap], rest: [u8], count: Int, slots: Int) -> Bool {
  gaps.size == count
    and rest.starts_with(gaps.flat_map(gap_image))
    and every gap in gaps { gap.first + gap.count <= slots }
}
