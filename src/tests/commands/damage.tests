// What the commands do about a damaged page, and how a rescan mends it.
import server/scenarios { CommandResult, run_command }
import /src/main {
  add_full_tube, bytes_of, damage_page, damaged, failure, output_of, put_back_first_page,
  splitting_count, store_files, with_empty_machine, with_sample_store,
}
import /src/samples { survey_of, wall_survey }

test "a damaged page is reported with its tube and all of its positions" with scenarios {
  with_sample_store(() => {
    _ = output_of("load s", wall_survey("C", 0, 3000))
    damage_page(3)
    damage_page(4)
    (middle, last) = (damaged(3, "C", "1184-2367"), damaged(4, "C", "2368-2999"))
    for command in ["profile s C", "profile s C --from 1500 --to 1500", "correct s C 1500 1"] {
      expect run_command(command) == middle
    }

    expect run_command("load s", input: wall_survey("C", 3000, 3001)) == last
    for command in ["pages s", "pages s C", "thinnest s", "thinnest s --below 1500"] {
      expect run_command(command) == CommandResult { ..middle, stderr: middle.stderr + last.stderr }
    }
  })
}

test "whichever pages are damaged, pages and thinnest name them all, in the order of the list" (
  is_damaged: [Bool; 6],
) with scenarios {
  with_sample_store(() => {
    // The split puts page 5 ahead of pages 3 and 4.
    add_full_tube(splitting_count)
    _ = output_of("load s", survey_of("U,0, V,0,5"))
    _ = output_of("correct s F 49 900")

    var all = "", in_f = ""
    for row in output_of("pages s").lines()[1..] {
      [tube, positions, cell, ..] = row.words().list() else panic("a row is too short")
      number = cell.to_int() else panic("{cell} isn't a page's number")
      if not is_damaged[number] { continue }
      damage_page(number)
      all.add(damaged(number, tube, positions).stderr)
      if tube == "F" { in_f.add(damaged(number, tube, positions).stderr) }
    }

    for (command, stderr) in [
      ("pages s", all),
      ("thinnest s --below 1", all),
      ("pages s F", in_f),
    ] {
      ended = run_command(command)
      if stderr.is_empty() {
        expect ended.exit_code == 0
      } else {
        expect ended == CommandResult { exit_code: 3, stderr }
      }
    }
  })
}

test "a damaged page stops the list of thinnest tubes, whatever the limit" with scenarios {
  with_sample_store(() => {
    _ = output_of("load s", wall_survey("C", 0, 3000))
    damage_page(4)
    for command in ["thinnest s", "thinnest s --below 1"] {
      expect run_command(command) == damaged(4, "C", "2368-2999")
    }
  })
}

test "a page from an older copy or another store is damaged, and can be mended" with scenarios {
  with_empty_machine(() => {
    _ = output_of("load s", survey_of("A,0,2110 B,0,2110"))
    _ = output_of("load t", survey_of("Z,0,77"))
    foreign = bytes_of(each("s/pages", "t/pages"))
    _ = output_of("correct s A 0 940")
    put_back_first_page(foreign)
    for command in ["profile s A", "thinnest s --below 1500", "pages s", "correct s A 0 1"] {
      expect run_command(command) == damaged(0, "A", "0-0")
    }

    expect output_of("profile s B") == survey_of("B,0,2110")
    expect output_of("rescan s", survey_of("A,0,940")).lines()[1]
      == "A     0     0        0       0     0      1"
    expect output_of("profile s A") == survey_of("A,0,940")
  })
}

test "a rescan of all of a damaged page mends it, and other damage doesn't stop it" with scenarios {
  with_sample_store(() => {
    damage_page(0)
    damage_page(1)
    expect output_of("rescan s", survey_of("B,0,5 B,1, B,2,7")).lines()[1..]
      == ["B     0     0        0       0     1      2", "rescanned 3 readings in 1 tube"]
    expect output_of("profile s B") == survey_of("B,0,5 B,1,missing B,2,7")
    expect run_command("profile s A") == damaged(0, "A", "0-3")
  })
}

fn unmended(tube: Str, positions: Str) -> CommandResult {
  advice = "to mend it, give a row for each, and no missing one with --keep-measured"
  failure(3, "tube {tube} has a damaged page at positions {positions}: {advice}")
}

test "a rescan that needs a damaged page says what to scan, and stores nothing" with scenarios {
  (option, rows, positions) = each(
    ("", wall_survey("C", 0, 2367), "1184-2367"),
    ("", wall_survey("C", 1185, 2368), "1184-2367"),
    ("--keep-measured", wall_survey("C", 1184, 2367) + "C,2367,\n", "1184-2367"),
    ("", wall_survey("C", 3000, 3001), "2368-2999"),
  )
  with_sample_store(() => {
    _ = output_of("load s", wall_survey("C", 0, 3000))
    damage_page(3)
    damage_page(4)
    before = store_files()
    for command in ["rescan s {option}", "rescan s {option} --dry-run"] {
      expect run_command(command, input: "{rows}A,0,1\n") == unmended("C", positions)
      expect run_command(command, input: "{rows}D,0,1\n") == failure(1, "there's no tube D")
    }

    expect store_files() == before
  })
}
