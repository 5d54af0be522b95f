// The surveys that a load refuses.
import server/scenarios { CommandResult, read_file_bytes, run_command, write_file }
import /src/main { failure, output_of, with_empty_machine, with_sample_store }
import /src/reading { Reading }
import /src/samples { survey_of, tube_survey }
import /src/survey

test "a load with a mistake stores nothing" with scenarios {
  with_sample_store(() => {
    expect run_command("load s", input: survey_of("C,0,5 C,2,5"))
      == failure(1, "line 3: this tube's next position is 1")
    expect run_command("load s", input: survey_of("C,0,5 A,0,5"))
      == failure(1, "the next position of tube A is 4, not 0")
    expect run_command("profile s C") == failure(1, "there's no tube C")
  })
}

test "a character that can't be seen doesn't make a second tube" with scenarios {
  (rows, line, code) = each(
    ("A,2,2111\nA\u{a0},0,900\n", 3, "U+00A0"),
    ("R\u{200b}1\u{a0}T2,0,900\nA,2,21", 2, "U+200B"),
  )
  with_empty_machine(() => {
    _ = output_of("load s", survey_of("A,0,2110 A,1,"))
    expect run_command("load s", input: "{survey.header}\n{rows}")
      == failure(1, "line {line}: a tube's name can't have the invisible character {code}")
    expect output_of("tubes s").lines()[1..] == ["A     2         1"]
    expect output_of("profile s A") == survey_of("A,0,2110 A,1,missing")
  })
}

fn cut_off_at(line: Int) -> CommandResult {
  failure(1, "line {line}: this line has no line break, so the survey may be cut off")
}

test "a survey that's cut off in its last row stores nothing" with scenarios {
  cut = each(
    "{survey.header}\nA,0,2110\nA,1,21",
    "{survey.header}\nA,0,2110\nA,1,",
    "{survey.header}\nA,0,2110\nA,1,2110",
    "{survey.header}\r\nA,0,2110\r\nA,1,2110\r",
  )
  with_empty_machine(() => {
    write_file("cut.csv", cut)
    expect run_command("load s cut.csv") == cut_off_at(3)
    expect run_command("load s", input: cut) == cut_off_at(3)

    whole = "\u{feff}{survey.header}\r\nA,0,2110\r\nA,1,\r\nRöhre 7,0,-3\r\n"
    expect output_of("load s", whole) == "loaded 3 readings into 2 tubes\n"
    expect output_of("profile s A") == survey_of("A,0,2110 A,1,missing")
  })
}

type Spelling = plain | quoted | crlf | blank_line_after

data Row { is_tube_a: Bool, reading: Reading, spelling: Spelling }

fn Row.tube(self) -> Str {
  if @is_tube_a { "A" } else { "Rö" }
}

fn Row.line(self, position: Int) -> Text {
  match @spelling {
    :plain => "{@tube()},{position},{@reading}\n"
    :quoted => "\"{@tube()}\",{position},\"{@reading}\"\n"
    :crlf => "{@tube()},{position},{@reading}\r\n"
    :blank_line_after => "{@tube()},{position},{@reading}\n\r\n"
  }
}

// Expects a load into a new store to store just these rows.
fn expect_loaded(ended: CommandResult, folder: Str, rows: [Row]) {
  expect ended.exit_code == 0 and ended.stdout.starts_with("loaded {rows.size} reading")
  for tube, own in rows.group_by(row => "{row.tube()}") {
    expect output_of("profile {folder} {tube}") == tube_survey(tube, 0, own.map(row => row.reading))
  }
}

test "wherever a survey is cut off, a load stores nothing or its first rows exactly" (
  rows: [Row; 3],
  has_byte_order_mark: Bool,
  is_piped: Bool,
) with scenarios {
  var whole = "{if has_byte_order_mark { "\u{feff}" } else { "" }}{survey.header}\n"
  var starts = List<Int>()
  for index, row in rows {
    starts.push(whole.size)
    whole.add(row.line(rows[..index].count(earlier => earlier.tube() == row.tube())))
  }

  with_empty_machine(() => {
    for size in reverse 0..=whole.size {
      (cut, folder) = (whole.bytes[..size], "s{size}")
      write_file("cut.csv", cut)
      ended = run_command("load {folder} {if is_piped { "-" } else { "cut.csv" }}", input: cut)
      begun = rows[..starts.count(start => start < size)]
      if read_file_bytes("{folder}/pages") is not none { expect_loaded(ended, folder, begun) }

      if size > 0 and not cut.ends_with("\n") {
        expect ended == cut_off_at(1 + cut.count(byte => byte == '\n'))
      } else if begun.is_empty() {
        expect ended == failure(1, "the input has no readings")
      } else {
        expect read_file_bytes("{folder}/pages") is not none
      }
    }
  })
}
