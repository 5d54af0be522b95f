// Chooses the base and the width that make a page smallest.
import ./bits { Width }

part proofs/layout

// An outlier is stored as a 2-byte slot and an 8-byte value.
pub const outlier_bytes = 10

// A page packs each value as its difference from `base`, in `width` bits. A value whose difference
// is negative, or needs more bits, is an outlier.
pub data Layout { base: Int, width: Width }

pub fn Layout.covers(self, value: Int) -> Bool {
  claim result == (@base <= value < @base + (1 << @width))

  0 <= i128(value) - @base <= bits.largest(@width)
}

// A difference can need all 64 bits with no sign. So it's taken modulo 2^64, as is the sum in
// `value`, which undoes it exactly.
pub fn Layout.field(self, value: Int) -> u64 {
  claim @value(result) == value
  claim if @covers(value) { result == value - @base and result <= bits.largest(@width) }

  u64.wrap(value -% @base)
}

pub fn Layout.value(self, field: u64) -> Int { @base +% Int.wrap(field) }

// Every slot has a field, even if its reading is an exception, so that no correction moves another.
pub fn field_bytes(slots: Size, width: Width) -> Int { (slots * width + 7) / 8 }

pub spec fn Layout.covered(self, values: [Int]) -> Int {
  values.count(value => @base <= value < @base + (1 << @width))
}

// What the fields and the outliers take in this layout.
pub spec fn Layout.bytes(self, values: [Int], slots: Int) -> Int {
  (slots * @width + 7) / 8 + 10 * (values.size - @covered(values))
}

// Returns the layout in which the fields and the outliers take the fewest bytes, and the narrowest
// if several do. `values` leaves out the missing readings, which cost the same in any layout.
pub fn smallest(values: [Int], slots: Size) -> Layout {
  claim every other: Layout { result.bytes(values, slots) <= other.bytes(values, slots) }

  sorted = values.sorted()
  var best = Layout { base: 0, width: 0 }, best_bytes = outlier_bytes * sorted.size
  for width in 0..bits.max_width + 1 {
    invariant best_bytes >= best.bytes(sorted, slots)
    invariant every other: Layout {
      if other.width < width { best_bytes <= other.bytes(sorted, slots) }
    }

    if field_bytes(slots, width) >= best_bytes { break }
    (layout, covered) = fullest(sorted, width)
    bytes = field_bytes(slots, width) + outlier_bytes * (sorted.size - covered)
    if bytes < best_bytes { (best, best_bytes) = (layout, bytes) }
  }

  best
}

// Returns the layout of this width that covers the most values, and how many it covers. A window
// slides over the values, and grows whenever a layout can cover one more than any did before.
fn fullest(sorted: [Int], width: Width) -> (Layout, Size) {
  proved require sorted.sorted((a, b) => a < b)
  claim result.0.width == width and result.0.covered(sorted) >= result.1
  claim every other: Layout {
    if other.width == width { other.covered(sorted) <= result.1 }
  }

  var best = Layout { base: 0, width }
  var covered: Size = 0
  for last, value in sorted {
    invariant every other: Layout {
      if other.width == width { other.covered(sorted[..last]) <= covered }
    }

    prove every other: Layout {
      if other.width == width {
        other.covered(sorted[..last + 1])
          <= covered + Int(value < sorted[last - covered] + (1 << width))
      }
    } by {
      window_step(other, sorted, last, covered)
    }

    candidate = Layout { base: sorted[last - covered], width }
    if candidate.covers(value) {
      proof covers_between(candidate, sorted, last - covered, last + 1)
      best = candidate
      covered += 1
    }
  }

  (best, covered)
}
