import ./samples { Stretch }

fn read_survey(text: Str, batch_lines: Int = 1000) -> Map<TubeName, Run> {
  var reader = Reader.new(batch_lines)
  for line in text.lines() { reader.add_line(line) }
  reader.into_runs()
}

fn readings_of(run: Run) -> List<Reading> { run.pages.flat_map(each => each.readings()) }

test "tubes may be mixed, cells quoted, and a missing reading left empty" {
  runs = read_survey("Tube,Position,Reading\nA,0,0\n\"B\",7,-5\n\nA,1,\nA,2,missing\n")
  expect runs["A"].first == 0 and readings_of(runs["A"]) == [:measured(0), :missing, :missing]
  expect runs["B"].first == 7 and readings_of(runs["B"]) == [:measured(-5)]
}

test "a mistake is refused with its line" {
  (row, problem) = each(
    ("A,1", Problem.not_csv(:wrong_cell_count)),
    ("A,1,2,100", Problem.not_csv(:wrong_cell_count)),
    ("A,1,\"2\n1\"", Problem.not_csv(:unclosed_quote)),
    (",0,5", Problem.bad_tube),
    ("A,-1,5", Problem.bad_position),
    ("B,9223372036854775807,5", Problem.bad_position),
    ("A,1,2.5", Problem.bad_reading),
    ("A,0,5", Problem.out_of_order(1)),
    ("A,2,5", Problem.out_of_order(1)),
  )
  expect read_survey("{header}\nA,0,5\n{row}\n") fails Invalid { line: 3, problem }
}

test "a survey needs its header, and a reading" {
  expect read_survey("A,0,5\n") fails Invalid { line: 1, problem: :wrong_header }
  expect read_survey(each("", header)) fails Invalid { problem: :no_readings, .. }
}

test "batches lose no reading" (a: [Stretch; 2], b: [Stretch; 2], batch: u8) {
  tubes = [a, b].map(stretches => samples.wall(1) + samples.expand(stretches))
  var text = "{header}\n"
  for position in 0..max(tubes[0].size, tubes[1].size) {
    for number, readings in tubes {
      if readings.get(position) is some(new) { text.add("T{number},{position},{new}\n") }
    }
  }

  expect read_survey(text, Int(batch) + 20).values().map(run => readings_of(run)) == tubes
}
