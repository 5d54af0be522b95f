// These tests run the real main on a simulated machine. So do those in tests/commands/, which has a
// file for each subject, and shares these helpers.
import file_details
import server/scenarios { CommandResult, main_host, read_file_bytes, run_command, write_file }
import ./samples { survey_of, tube_survey }

pub fn with_empty_machine(scene: fn()) { scenarios.run(main, autostart: false, () => scene()) }

pub fn output_of(command: Str, input: Str = "") -> Text {
  ended = run_command(command, input: input)
  expect ended.stderr == "" and ended.exit_code == 0
  ended.stdout
}

const sample =
  survey_of("A,0,2110 A,1,missing A,2,0 A,3,2112 B,0,-9223372036854775808 B,1,9223372036854775807")

// Runs a test's commands on a machine whose store, s, has the sample.
pub fn with_sample_store(scene: fn()) {
  with_empty_machine(() => {
    write_file("sample.csv", sample)
    expect output_of("load s sample.csv") == "loaded 6 readings into 2 tubes\n"
    scene()
  })
}

// These lengthen the sample's tube A, and add a tube F.
pub const more_rows = survey_of("A,4,2109 F,0,missing")

// These commands show all of the sample store, and of a tube F that's added to it.
pub const sample_reads: List<Text> = ["pages s", "profile s A", "profile s B", "profile s F"]

// Adds a tube, F, whose one page is full of outliers, so that there's no room for one at
// position 49.
pub fn add_full_tube(count: Size) {
  readings = samples.noise(45) + List.filled(count - 45, Reading.measured(2100))
  _ = output_of("load s", tube_survey("F", 0, readings))
  for position in 45..49 { _ = output_of("correct s F {position} 2101") }
}

// A short tube's page has room for a bit for each reading, and a longer one's doesn't.
pub const repacking_count = 80
pub const splitting_count = 400

pub const rescan_header = "tube  same  changed  filled  lost  added  mended"
pub const thinnest_header = "tube  thinnest  position"

pub const mixed_files = "the store's files aren't all from the same copy of it"
pub const unstamped_pages = "the store's pages file is missing, or doesn't end with a stamp"

pub fn failure(exit_code: Int, message: Str) -> CommandResult {
  CommandResult { exit_code, stderr: "thickness: {message}\n" }
}

pub fn damaged(page: Int, tube: Str, positions: Str) -> CommandResult {
  failure(3, "page {page} of the store is damaged: tube {tube}, positions {positions}")
}

pub fn bytes_of(path: Str) -> List<u8> { read_file_bytes(path) else panic("{path} is missing") }

pub fn store_files(folder: Str = "s") -> List<List<u8>?> {
  ["pages", "catalog", "stamp", "journal"].map(name => read_file_bytes("{folder}/{name}"))
}

pub fn damage_page(number: Size) {
  var pages = bytes_of("s/pages")
  pages[512 * number + 17] ^= 1
  write_file("s/pages", pages)
}

// Overwrites the first page of the store s, as a restore that's cut off would.
pub fn put_back_first_page(pages: [u8]) {
  write_file("s/pages", pages[..512] + bytes_of("s/pages")[512..])
}

pub fn move(from: Path, to: Path) {
  main_host().run_function(() => io.rename(from, to) catch e { panic("{e}") })
}

test "a survey is loaded, corrected and shown" with scenarios {
  with_empty_machine(() => {
    rows =
      "R7,0,2110 R7,1,2113 R2,0,2105 R7,2,missing R7,3, R2,1,2105 R7,4,2111 R7,5,2112 R2,2,2105"
    write_file("survey.csv", survey_of(rows))
    expect output_of("load s survey.csv") == "loaded 9 readings into 2 tubes\n"
    expect output_of("correct s R7 1 2112") == "R7 at 1: 2113 -> 2112, overwrote bits (page 0)\n"
    expect output_of("correct s R7 2 0") == "R7 at 2: missing -> 0, changed an exception (page 0)\n"
    expect output_of("correct s R2 2 missing")
      == "R2 at 2: 2105 -> missing, added an exception (page 1)\n"
    expect run_command("correct s R7 6 2110")
      == failure(1, "tube R7 has positions 0 to 5, and no 6")
    expect output_of("profile s R7 --from 1 --to 4")
      == survey_of("R7,1,2112 R7,2,0 R7,3,missing R7,4,2111")
    expect output_of("pages s") == """
      tube  positions  page  base  width  outliers  gaps  missing  bytes
      R7    0-5        0     2110  2      1         1     1        33/512
      R2    0-2        1     2105  0      0         1     1        21/512

      """
    expect output_of("tubes s") == "tube  readings  pages\nR7    6         1\nR2    3         1\n"
  })
}

test "each failure has its message and exit code" with scenarios {
  with_sample_store(() => {
    expect run_command("profile t A") == failure(1, "there's no store in that folder")
    expect run_command("profile s A --to 4") == failure(1, "tube A has positions 0 to 3, and no 4")
    expect run_command("profile s A --from 2 --to 1").exit_code == 2
    expect run_command("load s x.csv") == failure(3, "\"x.csv\": no such file or folder")

    damage_page(0)
    expect run_command("profile s A") == damaged(0, "A", "0-3")
  })
}

test "a store's files may be links to others in its folder" with scenarios {
  with_sample_store(() => {
    for name in ["pages", "catalog", "stamp"] {
      move("s/{name}", "s/{name}.1")
      main_host().run_function(() => {
        file_details.make_symlink_below(io.Folder.open_to_edit("s"), name, "./{name}.1") catch e {
          panic("{e}")
        }
      })
    }

    _ = output_of("load s", survey_of("C,0,5"))
    for name in ["pages", "catalog", "stamp"] { move("s/{name}.1", "s/{name}") }
    expect output_of("profile s C") == survey_of("C,0,5")
  })
}
