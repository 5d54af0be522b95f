// What a rescan's rows do to the readings of one page, and how each row is counted. A stored
// reading is none if its page is damaged, and a row is none where the rescan skips that position.
import ./reading { Reading }

// What a position holds after a rescan, or none if that isn't known.
pub fn one(stored: Reading?, row: Reading?, keep_measured: Bool) -> Reading? {
  // A measurement is always entered, and none is lost if I asked to keep them.
  claim if row is some(:measured(_)) { result == row }
  claim if keep_measured and stored is some(:measured(_)) { result is some(:measured(_)) }

  if row is none or (keep_measured and row == Reading.missing) { stored } else { row }
}

// Returns a page's readings after a rescan, or none if one would have to come from a damaged page.
pub fn all(stored: [Reading?], rows: [Reading?], keep_measured: Bool) -> List<Reading>? {
  require stored.size == rows.size
  claim (result is none) == any slot, row in rows { one(stored[slot], row, keep_measured) is none }
  claim if result is some(merged) {
    merged.size == rows.size
      and every slot, each in merged { one(stored[slot], rows[slot], keep_measured) == each }
  }

  var merged = List<Reading>()
  for slot, row in rows { merged.push(try one(stored[slot], row, keep_measured)) }
  merged
}

// These are the report's columns, in order.
pub type Outcome = same | changed | filled | lost | added | mended

fn outcome(stored: Reading?, now: Reading) -> Outcome {
  match (stored, now) {
    (none, _) => :mended
    (some(:measured(was)), :measured(value)) => if was == value { :same } else { :changed }
    (some(:measured(_)), :missing) => :lost
    (some(:missing), :measured(_)) => :filled
    (some(:missing), :missing) => :same
  }
}

// How many of a tube's rows had each outcome.
pub type Tally { counts: [Int; 6] }

pub fn Tally.new() -> Tally { Tally { counts: [0; 6] } }

pub fn Tally.count(self, of: Outcome) -> Int { @counts[Int(of)] }

pub fn Tally.total(self) -> Int { @counts.sum() }

pub fn Tally.add(edit self, to: Outcome, count: Size) { @counts[Int(to)] += count }

// Counts the rows on a page whose readings are now `merged`.
pub fn Tally.add_page(edit self, stored: [Reading?], rows: [Reading?], merged: [Reading]) {
  for slot, row in rows {
    if row is not none { @add(outcome(stored[slot], merged[slot]), 1) }
  }
}
