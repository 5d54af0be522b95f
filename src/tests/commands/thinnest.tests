// The list of thinnest tubes, and its warnings.
import server/scenarios { CommandResult, run_command, write_file }
import /src/main {
  failure, output_of, rescan_header, thinnest_header, with_empty_machine, with_sample_store,
}
import /src/samples { survey_of }

test "the thinnest tubes come first, as their readings are now" with scenarios {
  rows = [
    "R2-C14,0,2110 R2-C14,1,1480 R2-C14,2,2112 R2-C14,3,1480",
    "R1-C3,0,2108 R1-C3,1,2109 R1-C3,2,2107 R1-C3,3,2111",
    "R10-C101,0,2113 R10-C101,1,2110 R10-C101,2,2111 R10-C101,3,940",
    "R1-C1,0,1480 R1-C1,1,2110 R1-C1,2,2109",
  ]
  with_empty_machine(() => {
    write_file("survey.csv", survey_of(rows.join(" ")))
    expect output_of("load s survey.csv") == "loaded 15 readings into 4 tubes\n"
    expect output_of("thinnest s") == """
      tube      thinnest  position
      R10-C101  940       3
      R2-C14    1480      1
      R1-C1     1480      0
      R1-C3     2107      2

      """
    expect output_of("thinnest s --below 1480") == """
      tube      thinnest  position
      R10-C101  940       3

      """
    expect output_of("thinnest s --below -5") == "{thinnest_header}\n"
    expect output_of("rescan s", survey_of("R10-C101,3,2112 R2-C14,1,2111")) == """
      tube      same  changed  filled  lost  added  mended
      R2-C14    0     1        0       0     0      0
      R10-C101  0     1        0       0     0      0
      rescanned 2 readings in 2 tubes

      """
    expect output_of("thinnest s --below 2108") == """
      tube    thinnest  position
      R2-C14  1480      3
      R1-C1   1480      0
      R1-C3   2107      2

      """
    expect run_command("thinnest nowhere") == failure(1, "there's no store in that folder")
  })
}

test "a limit is any number that a reading can be, and nothing else" with scenarios {
  with_sample_store(() => {
    expect output_of("thinnest s --below -9223372036854775808") == "{thinnest_header}\n"
    for limit in ["-9223372036854775807", "0"] {
      expect output_of("thinnest s --below {limit}").lines()[1..]
        == ["B     -9223372036854775808  0"]
    }

    for limit in ["+1", "007", "9223372036854775807"] {
      expect output_of("thinnest s --below {limit}").lines()[1..]
        == ["B     -9223372036854775808  0", "A     0                     2"]
    }

    too_large: List<Text> = ["9223372036854775808", "-9223372036854775809"]
    for bad in ["1.5", "missing", "", "''", "1e3", "1,480", "1_480", "0x10"] + too_large {
      ended = run_command("thinnest s --below {bad}")
      expect ended.exit_code == 2 and ended.stdout == "" and ended.stderr.contains("--below")
    }
  })
}

fn list_with_warnings(lines: Str, unmeasured: [Text]) -> CommandResult {
  CommandResult {
    stdout: "{thinnest_header}\n{lines}",
    stderr: unmeasured.map(tube => "thickness: tube {tube} has no measured reading\n").join(""),
  }
}

test "a missing reading is never thin, and a tube with no other comes last" with scenarios {
  with_empty_machine(() => {
    _ = output_of("load s", survey_of("D,0, D,1, C,0, C,1,9223372036854775807 B,0,2110 B,1, A,0,"))
    expect output_of("thinnest s") == """
      tube  thinnest             position
      B     2110                 0
      C     9223372036854775807  1
      D     missing              0
      A     missing              0

      """
    expect run_command("thinnest s --below 9223372036854775807")
      == list_with_warnings("B     2110      0\n", ["D", "A"])
  })
}

test "with a limit, each tube that has no measured reading is named" with scenarios {
  with_empty_machine(() => {
    first = survey_of("R1,0,2110 R1,1,missing R4,0,missing R4,1, R3,0,940 R2,0,missing")
    expect output_of("load s", first) == "loaded 6 readings into 4 tubes\n"
    expect run_command("thinnest s --below 1500")
      == list_with_warnings("R3    940       0\n", ["R4", "R2"])
    expect run_command("thinnest s --below -5") == list_with_warnings("", ["R4", "R2"])
    expect output_of("thinnest s").lines()[1..]
      == ["R3    940       0", "R1    2110      0", "R4    missing   0", "R2    missing   0"]

    expect output_of("rescan s", survey_of("R4,1,0 R3,0,missing R2,0,2105")) == """
      {rescan_header}
      R4    0     0        1       0     0      0
      R3    0     0        0       1     0      0
      R2    0     0        1       0     0      0
      rescanned 3 readings in 3 tubes

      """
    expect run_command("thinnest s --below 1500")
      == list_with_warnings("R4    0         1\n", ["R3"])

    expect output_of("load s", survey_of("R3,1,1499 R5,0,")) == "loaded 2 readings into 2 tubes\n"
    expect run_command("thinnest s --below 1500")
      == list_with_warnings("R4    0         1\nR3    1499      1\n", ["R5"])
  })
}

test "a tube that's neither listed nor named has been measured, and is thick enough" (
  tubes: [[i8?; 2]; 4],
  limit: i8,
) with scenarios {
  var rows = List<Text>(), unmeasured = List<Text>(), thin = List<Text>()
  for number, readings in tubes {
    tube = "T{tubes.size - number}"
    for position, each in readings {
      rows.push("{tube},{position},{each.map(n => "{n}") else ""}")
    }

    if readings.all(each => each is none) { unmeasured.push(tube) }
    if readings.any(each => each is some(n) and n < limit) { thin.push(tube) }
  }

  with_empty_machine(() => {
    _ = output_of("load s", survey_of(rows.join(" ")))
    ended = run_command("thinnest s --below {limit}")
    expect ended.exit_code == 0 and ended.stderr == list_with_warnings("", unmeasured).stderr
    expect ended.stdout.lines()[1..].map(line => "{line.cut(' ').0}").sorted() == thin.sorted()
  })
}
