// A list of readings that's kept packed in memory, and can still be read by index.
import ./page { Page }
import ./reading { Reading }

// Every page but the last has this many readings. None is ever stored, so they needn't fit.
const page_slots = 1024

pub type Column { pages: List<Page> = [], packed: Size = 0, unpacked: List<Reading> = [] }
  claim @pages.size == (@packed + page_slots - 1) / page_slots
  claim every index, each in @pages {
    each.slots() == min(page_slots, @packed - index * page_slots)
  }

pub fn Column.new() -> Column { Column {} }

pub fn Column.size(self) -> Int { @packed + @unpacked.size }

pub fn Column.get(self, index: Int) -> Reading {
  require 0 <= index < @size()

  if index >= @packed { return @unpacked[index - @packed] }
  @pages[index / page_slots].get(index % page_slots)
}

pub spec fn Column.readings(self) -> [Reading] { range_list(0, @size()).map(index => @get(index)) }

pub fn Column.push(edit self, new: Reading) {
  claim @readings() == (old self).readings() + [new]

  @unpacked.push(new)
}

// Packs what has been pushed, along with the last page if that isn't full.
pub fn Column.pack(edit self) {
  claim @readings() == (old self).readings()

  if @unpacked.is_empty() { return }
  (size, full) = (@size(), @packed / page_slots)
  rest = List.filled_by(size.ceil_div(page_slots) - full, index => @page_at(full + index))
  @pages.truncate(full)
  @pages.append(rest)
  @packed = size
  @unpacked = []
}

fn Column.page_at(self, index: Size) -> Page {
  require index * page_slots < @size()
  claim result.slots() == min(page_slots, @size() - index * page_slots)
  claim every slot in 0..result.slots() { result.get(slot) == @get(index * page_slots + slot) }

  first = index * page_slots
  page.pack(List.filled_by(min(page_slots, @size() - first), slot => @get(first + slot)))
}
