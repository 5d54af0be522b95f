// A page holds consecutive readings as a base, packed differences and exceptions. An exception is
// either an outlier, which is kept whole, or a gap, which is a run of missing readings.
import crc
import cursor
import ./bits
import ./layout { Layout }
import ./reading { Reading }

part page_image, proofs/page

pub const page_bytes = 512
const header_bytes = 17
const gap_bytes = 4

// Equal readings take no room at all, so this is what limits the work of repacking one page.
pub const max_slots = 4096

pub data Gap { first: Size, count: Size }

// The field of a slot that has an exception is 0, and means nothing.
pub type Page {
  pub readonly layout: Layout,
  fields: List<u64>,
  pub readonly outliers: Map<Int, Int>,  // from slot to value
  is_missing: List<Bool>,
}
  claim 1 <= @is_missing.size <= max_slots
  claim @is_missing.size * @layout.width <= 64 * @fields.size
  claim every slot, _ in @outliers { 0 <= slot < @is_missing.size }
  claim bits.fit_in(@fields, (@is_missing.size * @layout.width + 7) / 8)
  claim every slot in 0..@is_missing.size {
    @layout.base + bits.get(@fields, @layout.width, slot) <= Int.max_value()
  }

// Packs the readings in their smallest layout, which may still be too large to fit.
pub fn pack(readings: [Reading]) -> Page {
  require 1 <= readings.size <= max_slots
  claim result.slots() == readings.size
  claim every slot, each in readings { result.get(slot) == each }
  claim result.used_bytes() == bytes_in(result.layout, readings)
  claim is_smallest(result, readings)

  smallest = layout.smallest(readings.filter_map(each => each.value()), readings.size)
  var page = blank(smallest, readings.size)
  for slot, each in readings {
    invariant page.slots() == readings.size and page.layout == smallest
    invariant every later in slot..readings.size { not page.outliers.has(later) }
    invariant page.outliers.size == readings[..slot].count(done => is_outlier(smallest, done))

    page.set(slot, each)
  }

  proof outliers_are_the_uncovered(smallest, readings)
  prove page.is_missing == readings.map(each => each is :missing)
  prove every other: Layout { bytes_in(smallest, readings) <= bytes_in(other, readings) } by {
    outliers_are_the_uncovered(other, readings)
  }

  page
}

// No base and width would hold these readings in fewer bytes than the page does.
pub spec fn is_smallest(page: Page, readings: [Reading]) -> Bool {
  every other: Layout { page.used_bytes() <= bytes_in(other, readings) }
}

// The bytes that a page needs to hold these readings in this layout.
pub spec fn bytes_in(chosen: Layout, readings: [Reading]) -> Int {
  outliers = readings.count(each => is_outlier(chosen, each))
  gaps = run_count(readings.map(each => each is :missing))
  17 + (readings.size * chosen.width + 7) / 8 + 10 * outliers + 4 * gaps
}

spec fn is_outlier(chosen: Layout, each: Reading) -> Bool {
  each is :measured(value) and not (chosen.base <= value < chosen.base + (1 << chosen.width))
}

// The number of runs of true flags.
spec fn run_count(flags: [Bool]) -> Int {
  claim 0 <= result <= flags.size

  last = flags.last() else return 0
  before = flags[..flags.size - 1]
  run_count(before) + Int(last and before.last() != true)
}

fn blank(chosen: Layout, slots: Size) -> Page {
  require 1 <= slots <= max_slots

  Page {
    layout: chosen,
    fields: bits.zeros(slots, chosen.width),
    outliers: Map(),
    is_missing: List.filled(slots, true),
  }
}

pub fn Page.slots(self) -> Size { @is_missing.size }

pub fn Page.get(self, slot: Size) -> Reading {
  require slot < @slots()

  if @is_missing[slot] { return :missing }
  if @outliers.get(slot) is some(value) { return :measured(value) }
  :measured(@layout.value(bits.get(@fields, @layout.width, slot)))
}

pub fn Page.readings(self) -> List<Reading> {
  claim result.size == @slots() and every slot, each in result { each == @get(slot) }

  List.filled_by(@slots(), slot => @get(slot))
}

// Returns the first slot that has the lowest reading, or slot 0 if they're all missing.
pub fn Page.thinnest_slot(self) -> Size {
  claim result < @slots() and reading.is_thinnest(@get(result), result, @readings())

  var found: Size = 0
  var thinnest = Reading.missing
  for slot in 0..@slots() {
    invariant found < @slots() and reading.is_thinnest(thinnest, found, @readings()[..slot])

    each = @get(slot)
    if each.is_thinner_than(thinnest) { (found, thinnest) = (slot, each) }
  }

  found
}

// Changes one reading and keeps the layout, after which the page may no longer fit.
pub fn Page.set(edit self, slot: Size, new: Reading) {
  require slot < @slots()
  claim @slots() == (old self).slots() and @layout == old @layout
  claim @get(slot) == new
  claim every other in 0..@slots() { other == slot or @get(other) == (old self).get(other) }

  @is_missing[slot] = new is :missing
  _ = @outliers.swap_remove(slot)
  var field = u64(0)
  if new is :measured(value) {
    if @layout.covers(value) { field = @layout.field(value) } else { @outliers[slot] = value }
  }

  bits.put(edit @fields, @layout.width, slot, field)
}

pub fn Page.is_exception(self, slot: Size) -> Bool { @is_missing[slot] or @outliers.has(slot) }

spec fn is_in_gap(gaps: [Gap], slot: Int) -> Bool {
  any gap in gaps { gap.first <= slot < gap.first + gap.count }
}

pub fn Page.gaps(self) -> List<Gap> {
  claim result.size == run_count(@is_missing)
  claim every gap in result { gap.first + gap.count <= @slots() }
  claim every slot, is_missing in @is_missing { is_missing == is_in_gap(result, slot) }

  var gaps = List<Gap>()
  for slot, is_missing in @is_missing {
    invariant every gap in gaps { gap.first + gap.count <= slot }
    invariant (slot > 0 and @is_missing[slot - 1])
      == (gaps.last() is some(gap) and gap.first + gap.count == slot)

    if not is_missing { continue }
    if edit gaps.last() is some(gap) and gap.first + gap.count == slot {
      gap.count += 1
    } else {
      gaps.push(Gap { first: slot, count: 1 })
    }
  }

  gaps
}

pub fn Page.used_bytes(self) -> Int {
  header_bytes
    + layout.field_bytes(@slots(), @layout.width)
    + layout.outlier_bytes * @outliers.size
    + gap_bytes * @gaps().size
}

pub fn Page.fits(self) -> Bool { @used_bytes() <= page_bytes }
