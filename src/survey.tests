import ./samples { Stretch }

fn read_survey(text: [u8], batch_rows: Int = 1000) -> Map<TubeName, Run> {
  var at: Size = 0
  read_runs(() => streams.next_from(text, edit at), batch_rows)
}

fn readings_of(run: Run) -> List<Reading> { run.pages.flat_map(each => each.readings()) }

test "tubes may be mixed, cells quoted, and a missing reading left empty" {
  runs = read_survey("Tube,Position,Reading\nA,0,0\n\"B\",7,-5\n\nA,1,\nA,2,missing\n")
  expect runs["A"].first == 0 and readings_of(runs["A"]) == [:measured(0), :missing, :missing]
  expect runs["B"].first == 7 and readings_of(runs["B"]) == [:measured(-5)]
}

test "a mistake is refused with its line" {
  (row, problem) = each(
    ("A,1", Problem.not_csv(:wrong_cell_count)),
    ("A,1,2,100", Problem.not_csv(:wrong_cell_count)),
    ("A,1,\"2\n1\"", Problem.not_csv(:unclosed_quote)),
    (",0,5", Problem.bad_tube),
    ("A,-1,5", Problem.bad_position),
    ("B,9223372036854775807,5", Problem.bad_position),
    ("A,1,2.5", Problem.bad_reading),
    ("A,0,5", Problem.out_of_order(1)),
    ("A,2,5", Problem.out_of_order(1)),
  )
  expect read_survey("{header}\nA,0,5\n{row}\n") fails Invalid { line: 3, problem }
}

test "a survey needs its header, and a reading" {
  expect read_survey("A,0,5\n") fails Invalid { line: 1, problem: :wrong_header }
  expect read_survey(each("", "{header}\n")) fails Invalid { problem: :no_readings, .. }
}

test "a last line with no line break is cut off, whatever else is wrong with it" {
  last = each("A,1,5", "A,1,5\r", "\r", " ", "A", "A,1,\"5", "A,7,5", ",0,5", "A,1,x")
  expect read_survey("{header}\nA,0,5\n\n{last}") fails Invalid { line: 4, problem: :cut_off }
  expect read_survey(last) fails Invalid { line: 1, problem: :cut_off }
}

test "a mistake before the cut is reported first" {
  expect read_survey("{header}\nA,0,x\nA,1,21") fails Invalid { line: 2, problem: :bad_reading }
  expect read_survey("{header}\nA,0,\"5\n1") fails Invalid {
    line: 2,
    problem: :not_csv(:unclosed_quote),
  }
}

test "a survey that arrives a byte at a time isn't cut off" {
  var rest = "\u{feff}{header}\r\nÖ,0,2110\r\n".bytes.reversed()
  runs = read_runs(() => rest.pop().map(byte => List.filled(1, byte)))
  expect readings_of(runs["Ö"]) == [:measured(2110)]
}

test "a byte order mark may come before the header, even twice" {
  marks = "\u{feff}".repeat(each(1, 2))
  expect read_survey("{marks}{header}\nA,0,5\n").keys() == ["A"]
}

fn refusal_of(row: Str) -> Text? {
  _ = read_survey("{header}\nA,0,5\n{row}\n") catch failure { return "{failure}" }
  none
}

fn invisible_on_line_3(code: Int) -> Text {
  "line 3: a tube's name can't have the invisible character U+{code.hex(4).upper_ascii()}"
}

fn is_listed(code: Int) -> Bool {
  code is 0xa0 | 0xad | 0x1680 | 0x2000..=0x200f | 0x2028..=0x202f | 0x205f..=0x206f | 0x3000
    | 0xfeff
}

test "each listed character is refused anywhere in a name, and any other is judged as before" {
  for code in 0..0x11000 {
    c = Char.of(u32(code)) else continue
    if is_listed(code) {
      for name in ["{c}", "{c}A", "A{c}", "Ö{c}7", "\"A{c}\""] {
        expect refusal_of("{name},0,5") == invisible_on_line_3(code)
      }
    } else {
      expect (refusal_of("Ö{c}7,0,5") is none) == (TubeName.of("Ö{c}7") is not none)
    }
  }
}

test "the first invisible character is reported, ahead of the row's other mistakes" {
  row = each(
    "R\u{200e}1\u{a0},0,5",
    " A\u{200e},0,5",
    "A\t\u{200e},0,5",
    "A\u{200e},x,5",
    "A\u{200e},0,x",
  )
  expect refusal_of(row) == invisible_on_line_3(0x200e)
}

test "a name may have plain spaces inside it, and letters of any alphabet" {
  expect refusal_of("{each("Röhre 7", "А", "Труба 1", "管 7", "أنبوب", "𐐀")},0,5") is none
}

test "batches lose no reading" (a: [Stretch; 2], b: [Stretch; 2], batch: u8) {
  tubes = [a, b].map(stretches => samples.wall(1) + samples.expand(stretches))
  var text = "{header}\n"
  for position in 0..max(tubes[0].size, tubes[1].size) {
    for number, readings in tubes {
      if readings.get(position) is some(new) { text.add("T{number},{position},{new}\n") }
    }
  }

  expect read_survey(text, Int(batch) + 20).values().map(run => readings_of(run)) == tubes
}

fn read_rescan(text: [u8], batch_rows: Int = 1000) -> Map<TubeName, Scan> {
  var at: Size = 0
  read_scans(() => streams.next_from(text, edit at), batch_rows)
}

test "a rescan's positions may start anywhere and skip" {
  far = 1 << 56
  scans = read_rescan("{header}\nA,2,0\nB,0,-5\nA,3,\nB,{far},1\nA,5,7\n", each(1..7))
  expect scans["A"].rows(1, 6) == [none, :measured(0), :missing, none, :measured(7), none]
  expect scans["B"].rows(0, 2) == [:measured(-5), none]
  expect scans["B"].unbroken_from(far) == [:measured(1)]
}

test "a rescan's repeat or step back is refused with its line" {
  expect read_rescan("{header}\nA,0,5\nA,4,5\nB,9,5\nA,{each(0..5)},5\n") fails Invalid {
    line: 5,
    problem: :not_rising(4),
  }
}

test "a rescan has a load's other refusals" {
  row = each("A,1", "A,1,\"2", ",0,5", " B,3,5", "A,-1,5", "A,1,2.5", "A\u{a0},0,5", "A\u{a0},x,5")
  text = each("{header}\nA,0,5\n{row}\n", "{header}\nA,0,5", "A,0,5\n", "{header}\n", "")
  _ = read_survey(text) catch Invalid(refusal) {
    expect read_rescan(text) fails Invalid { line: refusal.line, problem: refusal.problem }
    return
  }

  panic("a load refuses each of these")
}
