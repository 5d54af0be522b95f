// Reads a survey, which is CSV with a row for each reading, and packs it into pages as it goes.
import csv
import io
import streams
import system
import ./catalog { TubeName, is_visible }
import ./draft { all_fit }
import ./page { Page }
import ./paging
import ./reading { Reading }
import ./scan { Scan }
import ./store { Run }

pub const header = "tube,position,reading"
const byte_order_mark = "\u{feff}"

pub type Problem =
  | cut_off
  | not_csv(csv.ErrorKind)
  | wrong_header
  | bad_tube
  | invisible(Char)
  | bad_position
  | bad_reading
  | out_of_order(expected: Int)
  | not_rising(previous: Int)
  | no_readings

pub data Invalid { line: Int, problem: Problem }

pub Invalid is Shown {
  fn text(self) -> Text {
    reason = match @problem {
      :cut_off => "this line has no line break, so the survey may be cut off"
      :not_csv(kind) => "{kind.message()}"
      :wrong_header => "the header has to be {header}"
      :bad_tube => "a tube's name can't be empty, begin or end with a space, or have a comma, a quote or a control character"
      :invisible(c) =>
        "a tube's name can't have the invisible character U+{Int(c).hex(4).upper_ascii()}"
      :bad_position => "a position has to be a whole number, counted from 0"
      :bad_reading => "a reading has to be a 64-bit whole number, or the word missing"
      :out_of_order(expected) => "this tube's next position is {expected}"
      :not_rising(previous) => "this tube's next position has to be above {previous}"
      :no_readings => return "the input has no readings"
    }

    "line {@line}: {reason}"
  }
}

// Passes each row's tube, position and reading to `add`, and fails at the first mistake. `source`
// gives the survey's bytes, a chunk at a time.
fn each_row(source: fn() -> List<u8>? fails io.Error, add: fn(Text, Size, Reading) fails Problem) {
  var lines = streams.LineReader.new(system.no_limit)
  var parser = Parser { rows: csv.line_reader(',') }
  while lines.next(() => source()) catch streams.LineTooLong(_) { panic("lines have no limit") } {
    // What's left of a row may still parse, as 21 does of 2110.
    if not lines.line_with_ending().ends_with("\n") {
      fail Invalid { line: lines.number, problem: :cut_off }
    }

    var line = lines.line()
    if lines.number == 1 { line = line.strip_prefix(byte_order_mark) else line }
    parser.add_line(line, add)
  }

  if not parser.has_readings {
    fail Invalid { line: parser.rows.line, problem: :no_readings }
  }
}

type Parser { rows: csv.LineReader, has_header: Bool = false, has_readings: Bool = false }

fn Parser.add_line(edit self, line: [u8], add: fn(Text, Size, Reading) fails Problem) {
  @accept(@rows.add_line(line), add)

  // No cell may have a line break, so a quote that's still open is a mistake.
  if @rows.is_mid_row() { @accept(@rows.end(), add) }
}

fn Parser.accept(edit self, parsed: csv.LineResult, add: fn(Text, Size, Reading) fails Problem) {
  match parsed {
    :need_input => {}
    :invalid(kind) => fail Invalid { line: @rows.error_line(), problem: :not_csv(kind) }
    :row => @add_row(add) catch problem { fail Invalid { line: @rows.line, problem } }
  }
}

fn Parser.add_row(edit self, add: fn(Text, Size, Reading) fails Problem) {
  if not @has_header {
    if not @rows.row.join(",").equals_no_case_ascii(header) { fail Problem.wrong_header }
    @has_header = true
    return
  }

  [tube, position_cell, reading_cell] = @rows.row else fail Problem.not_csv(:wrong_cell_count)
  (position, new) = parse_point(position_cell, reading_cell) catch problem {
    // An invisible character is reported first, but looking for one in every row would be slower.
    check_visible(tube)
    fail problem
  }

  add(tube, position, new)
  @has_readings = true
}

fn parse_point(position_cell: Str, reading_cell: Str) -> (Size, Reading) {
  number = position_cell.parse_digits(10) else fail Problem.bad_position
  position = Size.of(number) else fail Problem.bad_position
  new = if reading_cell.is_empty() {
    :missing
  } else {
    Reading.read(reading_cell) else fail Problem.bad_reading
  }

  (position, new)
}

fn check_visible(tube: Str) {
  claim succeeds == is_visible(tube)

  for c in tube.chars {
    if catalog.is_invisible(c) { fail Problem.invisible(c) }
  }
}

fn parse_name(tube: Text) -> TubeName {
  claim if succeeds { result == tube and is_visible(result) }

  check_visible(tube)
  TubeName.of(tube) else fail Problem.bad_tube
}

// Reads a survey for a load. Readings are packed after every `batch_rows` rows, so a large survey
// is never in memory unpacked.
pub fn read(
  source: fn() -> List<u8>? fails io.Error,
  batch_rows: Int = 1_000_000,
) -> Map<TubeName, Run> {
  require batch_rows > 0
  claim if succeeds {
    every tube, _ in result { is_visible(tube) }
  }

  var reader = Reader {}, count = 0
  each_row(source, (tube, position, new) => {
    reader.add(tube, position, new)
    count += 1
    if count % batch_rows == 0 { reader.pack() }
  })

  reader.into_runs()
}

type Reader { tubes: Map<Text, Partial> = Map() }
  claim every tube, _ in @tubes { is_visible(tube) }

// A tube's readings so far, whether or not they're packed yet.
spec fn Reader.readings(self, tube: Text) -> [Reading] {
  if @tubes.get(tube) is some(partial) { partial.readings() } else { [] }
}

// The position of a tube's first row.
spec fn Reader.first(self, tube: Text) -> Size? { @tubes.get(tube)?.first }

spec fn Reader.has_same(self, earlier: Reader, tube: Text) -> Bool {
  @first(tube) == earlier.first(tube) and @readings(tube) == earlier.readings(tube)
}

fn Reader.into_runs(take self) -> Map<TubeName, Run> {
  claim every tube: TubeName {
    if result.get(tube) is some(run) {
      run.first == (old self).first(tube) and run.readings() == (old self).readings(tube)
    } else {
      not (old @tubes).has(tube)
    }
  }

  @pack()
  var runs = Map<TubeName, Run>()
  spec packed = @tubes
  tubes = (take @tubes).into_list()
  for index, (tube, partial) in take tubes {
    invariant every done: TubeName {
      if packed.position(done) is some(at) and at < index {
        runs.get(done) is some(run)
          and run.first == packed[done].first
          and run.readings() == packed[done].readings()
      } else {
        not runs.has(done)
      }
    }

    runs[tube] = Run(partial.first, partial.pages)
  }

  runs
}

fn Reader.pack(edit self) {
  claim every tube: Text { @has_same(old self, tube) }
  claim every _, partial in @tubes { partial.unpacked.is_empty() }

  for _, edit partial in @tubes { partial.pack() }
}

fn Reader.add(edit self, tube: Text, position: Size, new: Reading) {
  claim if succeeds {
    @readings(tube) == (old self).readings(tube) + [new]
      and @first(tube) == position - (old self).readings(tube).size
      and @first(tube) == ((old self).first(tube) else position)
  }

  claim every other: Text { other == tube or @has_same(old self, other) }

  if edit @tubes.get(tube) is some(partial) {
    partial.add(position, new)
  } else {
    @tubes[parse_name(tube)] = Partial { first: position, next: position + 1, unpacked: [new] }
  }
}

// One tube's readings so far, from position `first`.
type Partial { first: Size, next: Int, pages: List<Page> = [], unpacked: List<Reading> }
  claim all_fit(@pages)
  claim @next == @first + (@pages.flat_map(each => each.readings()) + @unpacked).size

spec fn Partial.readings(self) -> [Reading] { @pages.flat_map(each => each.readings()) + @unpacked }

fn Partial.add(edit self, position: Size, new: Reading) {
  claim succeeds == (position == (old @first) + (old self).readings().size)
  claim @first == old @first
  claim if succeeds { @readings() == (old self).readings() + [new] }

  // A row that was dropped or repeated would otherwise shift the rest of the tube.
  if position != @next { fail Problem.out_of_order(@next) }
  @next += 1
  @unpacked.push(new)
}

// The last page may have room left, so it's packed again with the new readings.
fn Partial.pack(edit self) {
  claim @first == old @first and @readings() == (old self).readings() and @unpacked.is_empty()

  if @unpacked.is_empty() { return }
  var readings = @pages.pop()?.readings() else []
  readings.append(replace(edit @unpacked, []))
  @pages.append(paging.paginate(readings))
}

// Reads a survey for a rescan, and packs it in batches as `read` does.
pub fn read_scans(
  source: fn() -> List<u8>? fails io.Error,
  batch_rows: Int = 1_000_000,
) -> Map<TubeName, Scan> {
  require batch_rows > 0

  var scans = Map<Text, Scan>(), count = 0
  each_row(source, (tube, position, new) => {
    add_to_scan(edit scans, tube, position, new)
    count += 1
    if count % batch_rows == 0 { pack_scans(edit scans) }
  })

  by_name(scans)
}

spec fn row_in(scans: Map<Text, Scan>, tube: Text, position: Int) -> Reading? {
  if scans.get(tube) is some(scan) { scan.row(position) } else { none }
}

fn pack_scans(edit scans: Map<Text, Scan>) {
  claim every tube: Text {
    every position: Int {
      row_in(scans, tube, position) == row_in(old scans, tube, position)
    }
  }

  for _, edit scan in scans { scan.pack() }
}

// The keys are plain text at first, so that a name isn't checked again for each of its rows.
fn by_name(take scans: Map<Text, Scan>) -> Map<TubeName, Scan> {
  claim every tube: TubeName { identical(result.get(tube), (old scans).get(tube)) }

  var named = Map<TubeName, Scan>()
  spec all = scans
  pending = scans.into_list()
  for index, (tube, scan) in take pending {
    invariant every done: TubeName {
      if all.position(done) is some(at) and at < index {
        identical(named.get(done), all.get(done))
      } else {
        not named.has(done)
      }
    }

    named[tube] = scan
  }

  named
}

fn add_to_scan(edit scans: Map<Text, Scan>, tube: Text, position: Size, new: Reading) {
  claim if succeeds {
    row_in(scans, tube, position) == new and row_in(old scans, tube, position) is none
  }

  claim every other: Text {
    every at: Int {
      (other == tube and at == position) or row_in(scans, other, at) == row_in(old scans, other, at)
    }
  }

  edit scan = scans.get_or_insert_by(tube, () => Scan())
  if scan.end == 0 { _ = parse_name(tube) }
  if position < scan.end { fail Problem.not_rising(scan.end - 1) }
  scan.add(position, new)
}
