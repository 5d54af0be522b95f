// A page as it's stored, in 512 bytes. Numbers are little-endian.
//
//   4 bytes  CRC-32C of the page's number in the file (8 bytes), and then of all that follows
//   2        how many readings it has
//   8        the base
//   1        the width
//   1        how many outliers it has
//   1        how many gaps it has
//   …        a field for each reading, padded to a whole byte
//   10 each  the outliers, as a slot (2) and a value (8)
//   4 each   the gaps, as a first slot (2) and a count (2)
//   …        zeros
part of page

const checksum_bytes = 4

pub type Image = List<u8> where it.size == page_bytes

pub fn Page.encode(self, number: Size) -> Image {
  require @fits()

  gaps = @gaps()
  var body = List<u8>()
  body.put_le16(u16(@slots()))
  body.put_le_i64(@layout.base)
  body.extend([u8(@layout.width), u8(@outliers.size), u8(gaps.size)])

  body.append(bits.to_bytes(@fields, layout.field_bytes(@slots(), @layout.width)))

  for slot, value in @outliers {
    body.put_le16(u16(slot))
    body.put_le_i64(value)
  }

  for gap in gaps {
    body.put_le16(u16(gap.first))
    body.put_le16(u16(gap.count))
  }

  body.grow_to(page_bytes - checksum_bytes, 0)
  concat([checksum(number, body).le_bytes(), body])
}

// Returns none if the image is damaged, or belongs elsewhere in the file.
pub fn decode(image: Image, number: Size) -> Page? {
  claim if result is some(page) { page.fits() }

  body = image[checksum_bytes..]
  if image.load_le32(0) != checksum(number, body) { return none }
  decode_body(body) catch cursor.Error(_) { none }
}

fn checksum(number: Size, body: [u8]) -> u32 {
  crc.crc32c(crc.crc32c(0, u64(number).le_bytes()), body)
}

fn decode_body(body: [u8]) -> Page? {
  claim if succeeds and result is some(page) { page.used_bytes() <= checksum_bytes + body.size }

  var input = cursor.new(body)
  slots = Int(input.le16())
  if not (1 <= slots <= max_slots) { return none }
  base = Int.wrap(input.le64())
  width = try bits.Width.of(input.u8())
  (outlier_count, gap_count) = (input.u8(), input.u8())
  packed = input.bytes(layout.field_bytes(slots, width))
  fields = bits.from_bytes(packed)
  if is_out_of_range(Layout { base, width }, fields, slots) { return none }

  var outliers = Map<Int, Int>()
  for done in 0..outlier_count {
    invariant outliers.size <= done
      and input.remaining() == body.size - 13 - packed.size - 10 * done

    slot = Int(input.le16())
    if slot >= slots { return none }
    outliers[slot] = Int.wrap(input.le64())
  }

  var is_missing = List.filled(slots, false)
  proof no_runs(is_missing)
  for done in 0..gap_count {
    invariant is_missing.size == slots and run_count(is_missing) <= done
    invariant input.remaining() == body.size - 13 - packed.size - 10 * outlier_count - 4 * done

    first = Int(input.le16())
    end = first + input.le16()
    if end > slots { return none }
    spec before = is_missing
    is_missing[first..end].fill(true)
    proof one_more_run(before, is_missing, first, end)
  }

  Page { layout: Layout { base, width }, fields, outliers, is_missing }
}

// True if a field stands for a number that's too large for a reading. No page is written so.
fn is_out_of_range(chosen: Layout, fields: [u64], slots: Size) -> Bool {
  require slots * chosen.width <= 64 * fields.size
  claim if not result {
    every slot in 0..slots {
      chosen.base + bits.get(fields, chosen.width, slot) <= Int.max_value()
    }
  }

  room = i128(Int.max_value()) - chosen.base
  if bits.largest(chosen.width) <= room { return false }
  any slot in 0..slots { bits.get(fields, chosen.width, slot) > room }
}
