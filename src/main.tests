// These tests run the real main on a simulated machine.
import file_details
import server/scenarios { CommandResult, main_host, read_file_bytes, run_command, write_file }
import ./samples { survey_of, tube_survey, wall_survey }

const sample =
  survey_of("A,0,2110 A,1,missing A,2,0 A,3,2112 B,0,-9223372036854775808 B,1,9223372036854775807")

pub fn with_empty_machine(scene: fn()) { scenarios.run(main, autostart: false, () => scene()) }

// Runs a test's commands on a machine whose store, s, has the sample.
pub fn with_sample_store(scene: fn()) {
  with_empty_machine(() => {
    write_file("sample.csv", sample)
    expect output_of("load s sample.csv") == "loaded 6 readings into 2 tubes\n"
    scene()
  })
}

pub fn output_of(command: Str, input: Str = "") -> Text {
  ended = run_command(command, input: input)
  expect ended.stderr == "" and ended.exit_code == 0
  ended.stdout
}

pub fn failure(exit_code: Int, message: Str) -> CommandResult {
  CommandResult { exit_code, stderr: "thickness: {message}\n" }
}

test "a profile has what was loaded" with scenarios {
  with_sample_store(() => {
    expect output_of("profile s A") == survey_of("A,0,2110 A,1,missing A,2,0 A,3,2112")
    expect output_of("profile s A --from 1 --to 2") == survey_of("A,1,missing A,2,0")
    expect output_of("profile s B") == survey_of("B,0,-9223372036854775808 B,1,9223372036854775807")
  })
}

test "a load with a mistake stores nothing" with scenarios {
  with_sample_store(() => {
    expect run_command("load s", input: survey_of("C,0,5 C,2,5"))
      == failure(1, "line 3: this tube's next position is 1")
    expect run_command("load s", input: survey_of("C,0,5 A,0,5"))
      == failure(1, "the next position of tube A is 4, not 0")
    expect run_command("profile s C") == failure(1, "there's no tube C")
  })
}

test "each failure has its message and exit code" with scenarios {
  with_sample_store(() => {
    expect run_command("profile t A") == failure(1, "there's no store in that folder")
    expect run_command("profile s A --to 4") == failure(1, "tube A has positions 0 to 3, and no 4")
    expect run_command("profile s A --from 2 --to 1").exit_code == 2
    expect run_command("load s x.csv") == failure(3, "\"x.csv\": no such file or folder")

    damage_page(0)
    expect run_command("profile s A") == damaged(0, "A", "0-3")
  })
}

test "a correction says what it did" with scenarios {
  with_sample_store(() => {
    expect output_of("correct s A 0 2111") == "A at 0: 2110 -> 2111, overwrote bits (page 0)\n"
    expect output_of("correct s A 1 0") == "A at 1: missing -> 0, removed an exception (page 0)\n"
    expect output_of("correct s A 2 missing")
      == "A at 2: 0 -> missing, added an exception (page 0)\n"
    expect output_of("correct s A 3 -7") == "A at 3: 2112 -> -7, added an exception (page 0)\n"
    expect output_of("profile s A") == survey_of("A,0,2111 A,1,0 A,2,missing A,3,-7")
  })
}

test "a correction that's refused changes nothing" with scenarios {
  with_sample_store(() => {
    before = read_file_bytes("s/pages")
    expect run_command("correct s A 4 1") == failure(1, "tube A has positions 0 to 3, and no 4")
    expect run_command("correct s C 0 1") == failure(1, "there's no tube C")
    expect run_command("correct t A 0 1") == failure(1, "there's no store in that folder")
    for bad in ["2.5", "''", "9223372036854775808"] {
      expect run_command("correct s A 0 {bad}").exit_code == 2
    }

    expect read_file_bytes("s/pages") == before
  })
}

test "the tubes are listed, and each page's packing is shown" with scenarios {
  with_sample_store(() => {
    expect output_of("tubes s").lines()
      == ["tube  readings  pages", "A     4         1", "B     2         1"]
    expect output_of("pages s") == """
      tube  positions  page  base                  width  outliers  gaps  missing  bytes
      A     0-3        0     0                     12     0         1     1        27/512
      B     0-1        1     -9223372036854775808  0      1         0     0        27/512

      """
    expect output_of("pages s A") == """
      tube  positions  page  base  width  outliers  gaps  missing  bytes
      A     0-3        0     0     12     0         1     1        27/512

      """
  })
}

// Adds a tube, F, whose one page is full of outliers, so that there's no room for one at
// position 49.
pub fn add_full_tube(count: Size) {
  readings = samples.noise(45) + List.filled(count - 45, Reading.measured(2100))
  _ = output_of("load s", tube_survey("F", 0, readings))
  for position in 45..49 { _ = output_of("correct s F {position} 2101") }
}

// These commands show all of the sample store, and of a tube F that's added to it.
pub const sample_reads: List<Text> = ["pages s", "profile s A", "profile s B", "profile s F"]
pub const more_rows = survey_of("A,4,2109 F,0,missing")

// A short tube's page has room for a bit for each reading, and a longer one's doesn't.
pub const repacking_count = 80
pub const splitting_count = 400

test "a full page is repacked if that makes room, and otherwise split" with scenarios {
  (count, action) = each(
    (repacking_count, "repacked the page (page 2)"),
    (splitting_count, "split the page (page 2 and page 3)"),
  )
  with_sample_store(() => {
    add_full_tube(count)
    expect output_of("correct s F 49 900") == "F at 49: 2100 -> 900, {action}\n"
  })
}

pub fn bytes_of(path: Str) -> List<u8> { read_file_bytes(path) else panic("{path} is missing") }

pub const mixed_files = "the store's files aren't all from the same copy of it"
pub const unstamped_pages = "the store's pages file is missing, or doesn't end with a stamp"

test "a profile is trimmed to its range, on either side of a page's end" with scenarios {
  with_empty_machine(() => {
    whole = wall_survey("A", 0, 3000)
    _ = output_of("load s", whole)
    rows = whole.lines()
    edges = [0, 1, 1183, 1184, 2367, 2368, 2999]
    for index, from in edges {
      expect output_of("profile s A --from {from}").lines()[1..] == rows[1 + from..]
      for to in edges[index..] {
        expect output_of("profile s A --from {from} --to {to}").lines()[1..]
          == rows[1 + from..2 + to]
      }
    }
  })
}

fn cut_off_at(line: Int) -> CommandResult {
  failure(1, "line {line}: this line has no line break, so the survey may be cut off")
}

test "a survey that's cut off in its last row stores nothing" with scenarios {
  cut = each(
    "{survey.header}\nA,0,2110\nA,1,21",
    "{survey.header}\nA,0,2110\nA,1,",
    "{survey.header}\nA,0,2110\nA,1,2110",
    "{survey.header}\r\nA,0,2110\r\nA,1,2110\r",
  )
  with_empty_machine(() => {
    write_file("cut.csv", cut)
    expect run_command("load s cut.csv") == cut_off_at(3)
    expect run_command("load s", input: cut) == cut_off_at(3)

    whole = "\u{feff}{survey.header}\r\nA,0,2110\r\nA,1,\r\nRöhre 7,0,-3\r\n"
    expect output_of("load s", whole) == "loaded 3 readings into 2 tubes\n"
    expect output_of("profile s A") == survey_of("A,0,2110 A,1,missing")
  })
}

type Spelling = plain | quoted | crlf | blank_line_after
data Row { is_tube_a: Bool, reading: Reading, spelling: Spelling }

fn Row.tube(self) -> Str {
  if @is_tube_a { "A" } else { "Rö" }
}

fn Row.line(self, position: Int) -> Text {
  match @spelling {
    :plain => "{@tube()},{position},{@reading}\n"
    :quoted => "\"{@tube()}\",{position},\"{@reading}\"\n"
    :crlf => "{@tube()},{position},{@reading}\r\n"
    :blank_line_after => "{@tube()},{position},{@reading}\n\r\n"
  }
}

// Expects a load into a new store to store just these rows.
fn expect_loaded(ended: CommandResult, folder: Str, rows: [Row]) {
  expect ended.exit_code == 0 and ended.stdout.starts_with("loaded {rows.size} reading")
  for tube, own in rows.group_by(row => "{row.tube()}") {
    expect output_of("profile {folder} {tube}") == tube_survey(tube, 0, own.map(row => row.reading))
  }
}

test "wherever a survey is cut off, a load stores nothing or its first rows exactly" (
  rows: [Row; 3],
  has_byte_order_mark: Bool,
  is_piped: Bool,
) with scenarios {
  var whole = "{if has_byte_order_mark { "\u{feff}" } else { "" }}{survey.header}\n"
  var starts = List<Int>()
  for index, row in rows {
    starts.push(whole.size)
    whole.add(row.line(rows[..index].count(earlier => earlier.tube() == row.tube())))
  }

  with_empty_machine(() => {
    for size in reverse 0..=whole.size {
      (cut, folder) = (whole.bytes[..size], "s{size}")
      write_file("cut.csv", cut)
      ended = run_command("load {folder} {if is_piped { "-" } else { "cut.csv" }}", input: cut)
      begun = rows[..starts.count(start => start < size)]
      if read_file_bytes("{folder}/pages") is not none { expect_loaded(ended, folder, begun) }

      if size > 0 and not cut.ends_with("\n") {
        expect ended == cut_off_at(1 + cut.count(byte => byte == '\n'))
      } else if begun.is_empty() {
        expect ended == failure(1, "the input has no readings")
      } else {
        expect read_file_bytes("{folder}/pages") is not none
      }
    }
  })
}

test "a character that can't be seen doesn't make a second tube" with scenarios {
  (rows, line, code) = each(
    ("A,2,2111\nA\u{a0},0,900\n", 3, "U+00A0"),
    ("R\u{200b}1\u{a0}T2,0,900\nA,2,21", 2, "U+200B"),
  )
  with_empty_machine(() => {
    _ = output_of("load s", survey_of("A,0,2110 A,1,"))
    expect run_command("load s", input: "{survey.header}\n{rows}")
      == failure(1, "line {line}: a tube's name can't have the invisible character {code}")
    expect output_of("tubes s").lines()[1..] == ["A     2         1"]
    expect output_of("profile s A") == survey_of("A,0,2110 A,1,missing")
  })
}

pub const rescan_header = "tube  same  changed  filled  lost  added  mended"

test "a rescan replaces and adds readings, and counts each row once" with scenarios {
  first =
    survey_of("T2,0,2110 T2,1,missing T2,2,2112 T2,3,940 T2,4,2111 T2,5,missing T1,0,2100 T1,1,0")
  again =
    survey_of("T1,1,missing T2,0,2110 T2,1,0 T1,2,2098 T2,3, T2,4,1990 T1,3,missing T2,5,missing")
  with_empty_machine(() => {
    write_file("again.csv", again)
    expect output_of("load s", first) == "loaded 8 readings into 2 tubes\n"
    expect output_of("rescan s again.csv --dry-run") == """
      {rescan_header}
      T2    2     1        1       1     0      0
      T1    0     0        0       1     2      0
      would rescan 8 readings in 2 tubes

      """
    expect output_of("rescan s again.csv --keep-measured") == """
      {rescan_header}
      T2    3     1        1       0     0      0
      T1    1     0        0       0     2      0
      rescanned 8 readings in 2 tubes

      """
    expect run_command("rescan s", input: survey_of("T2,2,1 T1,4,2097 T1,6,2096"))
      == failure(1, "tube T1 would have a hole, as position 5 has no row")
    expect run_command("rescan s", input: survey_of("T2,2,1 T1,0,2 T2,2,3"))
      == failure(1, "line 4: this tube's next position has to be above 2")
    expect run_command("rescan s", input: survey_of("T2,2,1 T3,0,2"))
      == failure(1, "there's no tube T3")
    expect output_of("rescan s", survey_of("T2,0,missing T2,6,2109")) == """
      {rescan_header}
      T2    0     0        0       1     1      0
      rescanned 2 readings in 1 tube

      """
    expect output_of("profile s T2")
      == survey_of("T2,0,missing T2,1,0 T2,2,2112 T2,3,940 T2,4,1990 T2,5,missing T2,6,2109")
    expect output_of("profile s T1") == survey_of("T1,0,2100 T1,1,0 T1,2,2098 T1,3,missing")
  })
}

pub fn store_files(folder: Str = "s") -> List<List<u8>?> {
  ["pages", "catalog", "stamp", "journal"].map(name => read_file_bytes("{folder}/{name}"))
}

test "a rescan that's refused changes and creates nothing" with scenarios {
  (folder, rows, message) = each(
    ("t", "A,0,1", "there's no store in that folder"),
    ("s", "A,0,1 C,0,1", "there's no tube C"),
    ("s", "A,0,1 B,3,1", "tube B would have a hole, as position 2 has no row"),
    ("s", "A,4,1 A,72057594037927936,1", "tube A would have a hole, as position 5 has no row"),
    ("t", "A,1,1 A,0,1", "line 3: this tube's next position has to be above 1"),
    ("s", "C,0,1 A,9,1 A,9,1", "line 4: this tube's next position has to be above 9"),
  )
  with_sample_store(() => {
    before = store_files()
    for command in ["rescan {folder}", "rescan {folder} --dry-run"] {
      expect run_command(command, input: survey_of(rows)) == failure(1, message)
    }

    expect store_files() == before and read_file_bytes("t/pages") is none
  })
}

pub fn damage_page(number: Size) {
  var pages = bytes_of("s/pages")
  pages[512 * number + 17] ^= 1
  write_file("s/pages", pages)
}

pub const thinnest_header = "tube  thinnest  position"

test "the thinnest tubes come first, as their readings are now" with scenarios {
  rows = [
    "R2-C14,0,2110 R2-C14,1,1480 R2-C14,2,2112 R2-C14,3,1480",
    "R1-C3,0,2108 R1-C3,1,2109 R1-C3,2,2107 R1-C3,3,2111",
    "R10-C101,0,2113 R10-C101,1,2110 R10-C101,2,2111 R10-C101,3,940",
    "R1-C1,0,1480 R1-C1,1,2110 R1-C1,2,2109",
  ]
  with_empty_machine(() => {
    write_file("survey.csv", survey_of(rows.join(" ")))
    expect output_of("load s survey.csv") == "loaded 15 readings into 4 tubes\n"
    expect output_of("thinnest s") == """
      tube      thinnest  position
      R10-C101  940       3
      R2-C14    1480      1
      R1-C1     1480      0
      R1-C3     2107      2

      """
    expect output_of("thinnest s --below 1480") == """
      tube      thinnest  position
      R10-C101  940       3

      """
    expect output_of("thinnest s --below -5") == "{thinnest_header}\n"
    expect output_of("rescan s", survey_of("R10-C101,3,2112 R2-C14,1,2111")) == """
      tube      same  changed  filled  lost  added  mended
      R2-C14    0     1        0       0     0      0
      R10-C101  0     1        0       0     0      0
      rescanned 2 readings in 2 tubes

      """
    expect output_of("thinnest s --below 2108") == """
      tube    thinnest  position
      R2-C14  1480      3
      R1-C1   1480      0
      R1-C3   2107      2

      """
    expect run_command("thinnest nowhere") == failure(1, "there's no store in that folder")
  })
}

test "a limit is any number that a reading can be, and nothing else" with scenarios {
  with_sample_store(() => {
    expect output_of("thinnest s --below -9223372036854775808") == "{thinnest_header}\n"
    for limit in ["-9223372036854775807", "0"] {
      expect output_of("thinnest s --below {limit}").lines()[1..]
        == ["B     -9223372036854775808  0"]
    }

    for limit in ["+1", "007", "9223372036854775807"] {
      expect output_of("thinnest s --below {limit}").lines()[1..]
        == ["B     -9223372036854775808  0", "A     0                     2"]
    }

    too_large: List<Text> = ["9223372036854775808", "-9223372036854775809"]
    for bad in ["1.5", "missing", "", "''", "1e3", "1,480", "1_480", "0x10"] + too_large {
      ended = run_command("thinnest s --below {bad}")
      expect ended.exit_code == 2 and ended.stdout == "" and ended.stderr.contains("--below")
    }
  })
}

test "a missing reading is never thin, and a tube with no other comes last" with scenarios {
  with_empty_machine(() => {
    _ = output_of("load s", survey_of("D,0, D,1, C,0, C,1,9223372036854775807 B,0,2110 B,1, A,0,"))
    expect output_of("thinnest s") == """
      tube  thinnest             position
      B     2110                 0
      C     9223372036854775807  1
      D     missing              0
      A     missing              0

      """
    expect run_command("thinnest s --below 9223372036854775807")
      == list_with_warnings("B     2110      0\n", ["D", "A"])
  })
}

// Overwrites the first page of the store s, as a restore that's cut off would.
pub fn put_back_first_page(pages: [u8]) {
  write_file("s/pages", pages[..512] + bytes_of("s/pages")[512..])
}

fn list_with_warnings(lines: Str, unmeasured: [Text]) -> CommandResult {
  CommandResult {
    stdout: "{thinnest_header}\n{lines}",
    stderr: unmeasured.map(tube => "thickness: tube {tube} has no measured reading\n").join(""),
  }
}

test "with a limit, each tube that has no measured reading is named" with scenarios {
  with_empty_machine(() => {
    first = survey_of("R1,0,2110 R1,1,missing R4,0,missing R4,1, R3,0,940 R2,0,missing")
    expect output_of("load s", first) == "loaded 6 readings into 4 tubes\n"
    expect run_command("thinnest s --below 1500")
      == list_with_warnings("R3    940       0\n", ["R4", "R2"])
    expect run_command("thinnest s --below -5") == list_with_warnings("", ["R4", "R2"])
    expect output_of("thinnest s").lines()[1..]
      == ["R3    940       0", "R1    2110      0", "R4    missing   0", "R2    missing   0"]

    expect output_of("rescan s", survey_of("R4,1,0 R3,0,missing R2,0,2105")) == """
      {rescan_header}
      R4    0     0        1       0     0      0
      R3    0     0        0       1     0      0
      R2    0     0        1       0     0      0
      rescanned 3 readings in 3 tubes

      """
    expect run_command("thinnest s --below 1500")
      == list_with_warnings("R4    0         1\n", ["R3"])

    expect output_of("load s", survey_of("R3,1,1499 R5,0,")) == "loaded 2 readings into 2 tubes\n"
    expect run_command("thinnest s --below 1500")
      == list_with_warnings("R4    0         1\nR3    1499      1\n", ["R5"])
  })
}

test "a tube that's neither listed nor named has been measured, and is thick enough" (
  tubes: [[i8?; 2]; 4],
  limit: i8,
) with scenarios {
  var rows = List<Text>(), unmeasured = List<Text>(), thin = List<Text>()
  for number, readings in tubes {
    tube = "T{tubes.size - number}"
    for position, each in readings {
      rows.push("{tube},{position},{each.map(n => "{n}") else ""}")
    }

    if readings.all(each => each is none) { unmeasured.push(tube) }
    if readings.any(each => each is some(n) and n < limit) { thin.push(tube) }
  }

  with_empty_machine(() => {
    _ = output_of("load s", survey_of(rows.join(" ")))
    ended = run_command("thinnest s --below {limit}")
    expect ended.exit_code == 0 and ended.stderr == list_with_warnings("", unmeasured).stderr
    expect ended.stdout.lines()[1..].map(line => "{line.cut(' ').0}").sorted() == thin.sorted()
  })
}

pub fn damaged(page: Int, tube: Str, positions: Str) -> CommandResult {
  failure(3, "page {page} of the store is damaged: tube {tube}, positions {positions}")
}

pub fn move(from: Path, to: Path) {
  main_host().run_function(() => io.rename(from, to) catch e { panic("{e}") })
}

test "a store's files may be links to others in its folder" with scenarios {
  with_sample_store(() => {
    for name in ["pages", "catalog", "stamp"] {
      move("s/{name}", "s/{name}.1")
      main_host().run_function(() => {
        file_details.make_symlink_below(io.Folder.open_to_edit("s"), name, "./{name}.1") catch e {
          panic("{e}")
        }
      })
    }

    _ = output_of("load s", survey_of("C,0,5"))
    for name in ["pages", "catalog", "stamp"] { move("s/{name}.1", "s/{name}") }
    expect output_of("profile s C") == survey_of("C,0,5")
  })
}
