// Decides where pages begin and end: how loaded readings are cut into pages, and what a correction
// or a rescan does to the page that it falls in.
import ./layout { Layout }
import ./page { Page, bytes_in, is_smallest, max_slots, pack, page_bytes }
import ./reading { Reading }

part proofs/paging

// A load leaves room for four more outliers, so that a page's first corrections don't split it.
const load_bytes = page_bytes - 40

// This many readings always fit, even at 64 bits each.
const fewest_slots = 32

// Doubles a count of the first readings for as long as they pack into `room` bytes. The result may
// be more than there are. More readings never pack smaller, so a page with that room holds fewer
// than twice the result, and no trial is longer than that.
fn doubled_count(readings: [Reading], room: Int) -> Int {
  require 1 <= readings.size <= max_slots, room >= load_bytes
  claim fewest_slots <= result < 2 * max_slots
  claim pack(readings.first_items(result)).used_bytes() <= room

  var count = fewest_slots
  proof page.few_readings_are_small(readings.first_items(count))
  while count < readings.size and pack(readings.first_items(2 * count)).used_bytes() <= room {
    count *= 2
  }

  count
}

// Returns a page that's filled from the start of the readings. It may not hold them all.
fn first_page(readings: [Reading]) -> Page {
  require readings.size > 0
  claim result.fits()
  claim is_smallest(result, result.readings())
  claim result.slots() <= readings.size and result.readings() == readings[..result.slots()]

  // Search between the doubled count and twice that, to within a 32nd.
  offered = readings.first_items(max_slots)
  count = doubled_count(offered, load_bytes)
  if count >= offered.size { return pack(offered) }

  step = count / 32
  steps = 31.partition_point(
    tried => has_spare_room(pack(offered.first_items(count + (tried + 1) * step)))
  )
  pack(offered.first_items(count + steps * step))
}

fn has_spare_room(loaded: Page) -> Bool { loaded.used_bytes() <= load_bytes }

pub fn paginate(readings: [Reading]) -> List<Page> {
  claim never panics
  claim terminates
  claim result.flat_map(each => each.readings()) == readings
  claim every each in result { each.fits() and is_smallest(each, each.readings()) }

  var pages = List<Page>(), done = 0
  while done < readings.size {
    next = first_page(readings[done..])
    done += next.slots()
    pages.push(next)
  }

  pages
}

// Returns one page with the readings of both, or none if a load wouldn't fill a page that far.
pub fn join(first: Page, second: Page) -> Page? {
  claim never panics
  claim if result is some(both) { both.readings() == first.readings() + second.readings() }
  claim if result is some(both) { both.fits() and is_smallest(both, both.readings()) }

  if first.slots() + second.slots() > max_slots { return none }
  joined = pack(first.readings() + second.readings())
  if has_spare_room(joined) { joined } else { none }
}

pub table Action    | description: Str {
  overwrote_bits    | "overwrote bits"
  added_exception   | "added an exception"
  changed_exception | "changed an exception"
  removed_exception | "removed an exception"
  repacked          | "repacked the page"
  split             | "split the page"
}

// `pages` take the corrected page's place. There are two after a split, and otherwise one.
pub data Correction { action: Action, pages: List<Page> }

// Corrects a reading in the cheapest way that fits: in the page's own layout, in its smallest, or
// in two pages.
pub fn correct(original: Page, slot: Size, new: Reading) -> Correction {
  require slot < original.slots()
  proved require original.fits()
  claim never panics
  claim terminates
  claim 1 <= result.pages.size <= 2 and every each in result.pages { each.fits() }
  claim result.pages.flat_map(each => each.readings())
    == original.readings().with_item_at(slot, new)

  // The page is split just when no layout would hold it.
  claim (result.pages.size == 2) == every other: Layout {
    bytes_in(other, original.readings().with_item_at(slot, new)) > 512
  }

  claim (result.action is :split) == (result.pages.size == 2)
  claim if result.action is :repacked | :split {
    every each in result.pages { is_smallest(each, each.readings()) }
  } else {
    result.pages[0].layout == original.layout
  }

  var edited = original
  edited.set(slot, new)
  if edited.fits() {
    action = in_place_action(original.is_exception(slot), edited.is_exception(slot))
    return Correction { action, pages: [edited] }
  }

  readings = edited.readings()
  repacked = pack(readings)
  if repacked.fits() { return Correction { action: :repacked, pages: [repacked] } }

  proof page.few_readings_are_small(readings)
  proof page.takes_what_it_needs(original)
  proof page.correction_adds_little(original.layout, original.readings(), slot, new)
  prove readings == original.readings().with_item_at(slot, new)

  // The page fitted, so in its own layout it's now at most an outlier and a gap too large.
  prove bytes_in(original.layout, readings) <= page_bytes + 14
  middle = split_point(readings)
  Correction { action: :split, pages: [pack(readings[..middle]), pack(readings[middle..])] }
}

table in_place_action(was_exception: Bool, is_exception: Bool) -> Action {
  false | false => :overwrote_bits
  false | true  => :added_exception
  true  | true  => :changed_exception
  true  | false => :removed_exception
}

// Returns the slot at which the two halves take about as many bytes as each other. Halving the
// count wouldn't do, because a half that had all of the exceptions might still not fit.
fn split_point(readings: [Reading]) -> Size {
  require 2 <= readings.size <= max_slots
  claim 0 < result < readings.size

  // Both halves fit if, in some layout, the whole is only one correction too large.
  claim every chosen: Layout {
    if bytes_in(chosen, readings) <= page_bytes + 14 {
      pack(readings[..result]).fits() and pack(readings[result..]).fits()
    }
  }

  middle = 1 + (readings.size - 2).partition_point(last => is_left_smaller(readings, last + 1))
  prove every chosen: Layout {
    if bytes_in(chosen, readings) <= page_bytes + 14 {
      pack(readings[..middle]).fits() and pack(readings[middle..]).fits()
    }
  } by {
    halves_fit(chosen, readings, middle)
  }

  middle
}

fn is_left_smaller(readings: [Reading], middle: Size) -> Bool {
  require 0 < middle < readings.size <= max_slots

  pack(readings[..middle]).used_bytes() < pack(readings[middle..]).used_bytes()
}

// Packs a rescanned page's readings, any number of which may have changed. They stay in one page if
// they fit, and otherwise each page is filled in turn, which takes the fewest.
pub fn repack(readings: [Reading]) -> List<Page> {
  require 1 <= readings.size <= max_slots
  claim never panics
  claim terminates
  claim result.size > 0 and result.flat_map(each => each.readings()) == readings
  claim every each in result { each.fits() and is_smallest(each, each.readings()) }

  // The page is split just when no layout would hold it.
  claim (result.size > 1) == every other: Layout { bytes_in(other, readings) > 512 }

  whole = pack(readings)
  if whole.fits() { return [whole] }

  var pages = List<Page>(), done = 0
  while done < readings.size {
    next = fullest_page(readings[done..])
    done += next.slots()
    pages.push(next)
  }

  proof page.takes_what_it_needs(pages[0])
  pages
}

// Returns a page with as many of the first readings as fit. Unlike `first_page`, it leaves no room.
fn fullest_page(readings: [Reading]) -> Page {
  require 1 <= readings.size <= max_slots
  claim result.fits()
  claim is_smallest(result, result.readings())
  claim result.slots() <= readings.size and result.readings() == readings[..result.slots()]

  count = doubled_count(readings, page_bytes)
  if count >= readings.size { return pack(readings) }

  untried = min(count, readings.size - count) - 1
  more = untried.partition_point(tried => pack(readings[..count + tried + 1]).fits())
  pack(readings[..count + more])
}
