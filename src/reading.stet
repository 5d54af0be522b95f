// What's known about one point of a tube.

pub type Reading = measured(Int) | missing

pub Reading is Shown {
  fn text(self) -> Text {
    match self {
      :measured(value) => "{value}"
      :missing => "missing"
    }
  }
}

pub fn Reading.value(self) -> Int? {
  match self {
    :measured(value) => value
    :missing => none
  }
}

// A missing reading says nothing about the wall, so it ranks after every number.
pub fn Reading.is_thinner_than(self, other: Reading) -> Bool {
  match other {
    :measured(limit) => @is_below(limit)
    :missing => self is :measured(_)
  }
}

pub fn Reading.is_below(self, limit: Int) -> Bool { self is :measured(value) and value < limit }

// `shown` is the lowest number among the readings, and `position` is the first that has it. If
// they have no number, it's missing, at position 0.
pub spec fn is_thinnest(shown: Reading, position: Int, readings: [Reading]) -> Bool {
  match shown {
    :measured(lowest) => readings.get(position) == shown and every at, each in readings {
      if each is :measured(value) { lowest < value or (lowest == value and position <= at) }
    }
    :missing => position == 0 and every each in readings { each is :missing }
  }
}

pub Reading is FromText {
  misfit = "has to be a 64-bit whole number, or the word missing"

  // Returns none for a number that couldn't be stored exactly, such as 2.5 or 2^63.
  fn read(text: Str) -> Reading? {
    if text == "missing" { :missing } else { :measured(try text.to_int()) }
  }
}

expect Reading.read("0") == :measured(0) and Reading.read("missing") == :missing

expect Reading.read(each("", " ", "-", "2.5", "1e3", "9223372036854775808", "-9223372036854775809"))
  is none

test "a reading is read back from its text" (reading: Reading) {
  expect Reading.read("{reading}") == reading
}
