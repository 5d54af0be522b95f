// Reads a survey, which is CSV with a row for each reading, and packs it into pages as it goes.
import csv
import io
import streams
import system
import ./catalog { TubeName, is_visible }
import ./draft { all_fit }
import ./page { Page }
import ./paging
import ./reading { Reading }
import ./scan { Scan }
import ./store { Run }

part survey_reader

pub const header = "tube,position,reading"
const default_batch_rows = 1_000_000
const byte_order_mark = "\u{feff}"

pub type Problem =
  | cut_off
  | not_csv(csv.ErrorKind)
  | wrong_header
  | bad_tube
  | invisible(Char)
  | bad_position
  | bad_reading
  | out_of_order(expected: Int)
  | not_rising(previous: Int)
  | no_readings

pub data Invalid { line: Int, problem: Problem }

pub Invalid is Shown {
  fn text(self) -> Text {
    reason = match @problem {
      :cut_off => "this line has no line break, so the survey may be cut off"
      :not_csv(kind) => "{kind.message()}"
      :wrong_header => "the header has to be {header}"
      :bad_tube => "a tube's name can't be empty, begin or end with a space, or have a comma, a quote or a control character"
      :invisible(c) =>
        "a tube's name can't have the invisible character U+{Int(c).hex(4).upper_ascii()}"
      :bad_position => "a position has to be a whole number, counted from 0"
      :bad_reading => "a reading has to be a 64-bit whole number, or the word missing"
      :out_of_order(expected) => "this tube's next position is {expected}"
      :not_rising(previous) => "this tube's next position has to be above {previous}"
      :no_readings => return "the input has no readings"
    }

    "line {@line}: {reason}"
  }
}

// Reads a survey for a load.
pub fn read_runs(
  source: fn() -> List<u8>? fails io.Error,
  batch_rows: Int = default_batch_rows,
) -> Map<TubeName, Run> {
  claim if succeeds {
    every tube, _ in result { is_visible(tube) }
  }

  read<PartialRun>(source, batch_rows)
}

// Reads a survey for a rescan.
pub fn read_scans(
  source: fn() -> List<u8>? fails io.Error,
  batch_rows: Int = default_batch_rows,
) -> Map<TubeName, Scan> {
  read<Scan>(source, batch_rows)
}

// Readings are packed after every `batch_rows` rows, so a large survey is never in memory unpacked.
fn read<T: TubeRows>(
  source: fn() -> List<u8>? fails io.Error,
  batch_rows: Int,
) -> Map<TubeName, T.Finished> {
  require batch_rows > 0
  claim if succeeds {
    every tube, _ in result { is_visible(tube) }
  }

  var reader = Reader<T> {}, count = 0
  each_row(source, (tube, position, new) => {
    reader.add(tube, position, new)
    count += 1
    if count % batch_rows == 0 { reader.pack() }
  })

  reader.finish()
}

// Passes each row's tube, position and reading to `add`, and fails at the first mistake. `source`
// gives the survey's bytes, a chunk at a time.
fn each_row(source: fn() -> List<u8>? fails io.Error, add: fn(Text, Size, Reading) fails Problem) {
  var lines = streams.LineReader.new(system.no_limit)
  var parser = Parser { rows: csv.line_reader(',') }
  while lines.next(() => source()) catch streams.LineTooLong(_) { panic("lines have no limit") } {
    // What's left of a row may still parse, as 21 does of 2110.
    if not lines.line_with_ending().ends_with("\n") {
      fail Invalid { line: lines.number, problem: :cut_off }
    }

    var line = lines.line()
    if lines.number == 1 { line = line.strip_prefix(byte_order_mark) else line }
    parser.add_line(line, add)
  }

  if not parser.has_readings {
    fail Invalid { line: parser.rows.line, problem: :no_readings }
  }
}

type Parser { rows: csv.LineReader, has_header: Bool = false, has_readings: Bool = false }

fn Parser.add_line(edit self, line: [u8], add: fn(Text, Size, Reading) fails Problem) {
  @accept(@rows.add_line(line), add)

  // No cell may have a line break, so a quote that's still open is a mistake.
  if @rows.is_mid_row() { @accept(@rows.end(), add) }
}

fn Parser.accept(edit self, parsed: csv.LineResult, add: fn(Text, Size, Reading) fails Problem) {
  match parsed {
    :need_input => {}
    :invalid(kind) => fail Invalid { line: @rows.error_line(), problem: :not_csv(kind) }
    :row => @add_row(add) catch problem { fail Invalid { line: @rows.line, problem } }
  }
}

fn Parser.add_row(edit self, add: fn(Text, Size, Reading) fails Problem) {
  if not @has_header {
    if not @rows.row.join(",").equals_no_case_ascii(header) { fail Problem.wrong_header }
    @has_header = true
    return
  }

  [tube, position_cell, reading_cell] = @rows.row else fail Problem.not_csv(:wrong_cell_count)
  (position, new) = parse_point(position_cell, reading_cell) catch problem {
    // An invisible character is reported first, but looking for one in every row would be slower.
    check_visible(tube)
    fail problem
  }

  add(tube, position, new)
  @has_readings = true
}

fn parse_point(position_cell: Str, reading_cell: Str) -> (Size, Reading) {
  number = position_cell.parse_digits(10) else fail Problem.bad_position
  position = Size.of(number) else fail Problem.bad_position
  new = if reading_cell.is_empty() {
    :missing
  } else {
    Reading.read(reading_cell) else fail Problem.bad_reading
  }

  (position, new)
}

fn check_visible(tube: Str) {
  claim succeeds == is_visible(tube)

  for c in tube.chars {
    if catalog.is_invisible(c) { fail Problem.invisible(c) }
  }
}

fn parse_name(tube: Text) -> TubeName {
  claim if succeeds { result == tube and is_visible(result) }

  check_visible(tube)
  TubeName.of(tube) else fail Problem.bad_tube
}
