// Readings, surveys and a store for the tests of several modules.
import codec
import ./home { Home }
import ./reading { Reading }
import ./survey

// The store in the folder s.
pub fn s() -> Home { home.open("s", :creating) }

// A healthy wall, whose readings take 3 bits.
pub fn wall(count: Size) -> List<Reading> { List.filled_by(count, i => :measured(2100 + i % 8)) }

// Readings from the whole range, which take 64 bits.
pub fn noise(count: Size) -> List<Reading> {
  List.filled_by(count, i => :measured((i + 1) *% 0x61c8_8646_80b5_83eb))
}

// Generated lists are short, so a tube is generated as stretches, which can fill several pages.
pub type Stretch = healthy(u8) | flat(Int, u8) | noisy(u8) | gap(u8) | patchy(u8) | single(Int)

pub fn expand(stretches: [Stretch]) -> List<Reading> {
  stretches.flat_map(stretch => match stretch {
    :healthy(count) => wall(4 * Int(count))
    :flat(value, count) => List.filled(count, Reading.measured(value))
    :noisy(count) => noise(count)
    :gap(count) => List.filled(count, Reading.missing)
    :patchy(count) => [Reading.missing, Reading.measured(0)].repeat(count)
    :single(value) => List.filled(1, Reading.measured(value))
  })
}

// A survey of rows that are written with spaces between them.
pub fn survey_of(rows: Str) -> Text { "{survey.header}\n{rows.replace(" ", "\n")}\n" }

// A survey of one tube, from position `first` on.
pub fn tube_survey(tube: Str, first: Size, readings: [Reading]) -> Text {
  survey_of(List.filled_by(readings.size, i => "{tube},{first + i},{readings[i]}").join(" "))
}

// A survey of a healthy wall, with positions from `first` up to `end`.
pub fn wall_survey(tube: Str, first: Size, end: Size) -> Text {
  tube_survey(tube, first, wall(end - first))
}

pub fn from_hex(text: Str) -> List<u8> { codec.from_hex(text) else panic("it isn't hex") }
