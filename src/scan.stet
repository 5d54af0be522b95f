// One tube's rows from a rescan's survey. Their positions go up, but may start anywhere and skip.
import ./column { Column }
import ./reading { Reading }

pub type Scan {
  readings: Column,
  skipped: Column,  // how many positions before each row have none, which packs better than its own
  pub readonly end: Int = 0,  // the position after the last row's
  positions: ProofOnly<List<Int>> = proof_only([]),
}
  claim @readings.size() == @positions.size and @skipped.size() == @positions.size
  claim every index, position in @positions {
    index <= position < @end and @skipped.readings()[index].value() == position - index
  }

  claim every later, position in @positions {
    every index in 0..later { @positions[index] < position }
  }

  claim @end == (@positions.last() else -1) + 1

pub fn Scan.new() -> Scan {
  claim result.end == 0 and every position: Int { result.row(position) is none }

  Scan { readings: Column(), skipped: Column() }
}

// The reading of the row for this position, or none if there's no such row.
pub spec fn Scan.row(self, position: Int) -> Reading? {
  opaque

  claim if result is not none { 0 <= position < @end }

  if @positions.find(position) is some(index) { @readings.readings()[index] } else { none }
}

pub fn Scan.add(edit self, position: Size, new: Reading) {
  proved require position >= @end
  claim @end == position + 1 and @row(position) == new
  claim every other: Int { other == position or @row(other) == (old self).row(other) }

  @skipped.push(:measured(position - @readings.size()))
  @readings.push(new)
  @end = position + 1
  @positions = proof_only(@positions + [position])
}

pub fn Scan.pack(edit self) {
  claim @end == old @end and every position: Int { @row(position) == (old self).row(position) }

  @skipped.pack()
  @readings.pack()
}

// Returns the row, if there is one, for each of `count` positions from `first` on.
pub fn Scan.rows(self, first: Size, count: Size) -> List<Reading?> {
  claim result.size == count and every slot, each in result { each == @row(first + slot) }

  var found = List<Reading?>(), next = @count_before(first)
  for slot in 0..count {
    // `next` is the first row that isn't before this position.
    invariant @is_count_before(next, first + slot)
    invariant found.size == slot and every done, each in found { each == @row(first + done) }

    row = @row_at(next, first + slot)
    if row is not none { next += 1 }
    found.push(row)
  }

  found
}

// Returns the readings from position `first` on, as far as the first position that has no row.
pub fn Scan.unbroken_from(self, first: Size) -> List<Reading> {
  claim every slot, each in result { @row(first + slot) == each }
  claim @row(first + result.size) is none

  start = @count_before(first)
  var found = List<Reading>()
  while @row_at(start + found.size, first + found.size) is some(new) { found.push(new) }

  found
}

// Returns the row for a position, given how many rows come before it.
fn Scan.row_at(self, index: Int, position: Int) -> Reading? {
  proved require @is_count_before(index, position)
  claim result == @row(position)
  claim @is_count_before(index + Int(result is not none), position + 1)

  is_there = index < @readings.size() and @position(index) == position
  if is_there { @readings.get(index) } else { none }
}

spec fn Scan.is_count_before(self, count: Int, position: Int) -> Bool {
  0 <= count <= @positions.size
    and every index, each in @positions { (index < count) == (each < position) }
}

fn Scan.count_before(self, position: Size) -> Int {
  claim @is_count_before(result, position)

  @readings.size().partition_point(index => @position(index) < position)
}

fn Scan.position(self, index: Int) -> Int {
  require 0 <= index < @readings.size()
  claim result == @positions[index]

  index + (@skipped.get(index).value() else panic("a count is never missing"))
}
