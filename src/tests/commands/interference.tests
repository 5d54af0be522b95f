// What happens while a command runs: another command, a store that's moved, or a survey that
// changes.
import io
import sim
import server/scenarios {
  CommandResult, check_concurrent, main_host, run_command, start_command, write_file,
}
import /src/main {
  bytes_of, damaged, failure, mixed_files, more_rows, move, output_of, sample_reads, store_files,
  with_empty_machine, with_sample_store,
}
import /src/reading { Reading }
import /src/samples { survey_of, tube_survey }

table Concurrent   | arguments: Str {
  load             | "load s more.csv"
  correct          | "correct s A 0 2111"
  correct_neighbor | "correct s A 1 900"
  rescan           | "rescan s again.csv"
  dry_run          | "rescan s again.csv --dry-run"
  profile          | "profile s A"
  pages            | "pages s"
  thinnest         | "thinnest s"
}

test "two commands at once act as if one ran after the other" (
  first: Concurrent,
  second: Concurrent,
) with scenarios {
  with_sample_store(() => {
    write_file("more.csv", more_rows)
    write_file("again.csv", survey_of("A,0,2111 A,4,900 B,1,missing"))
    check_concurrent(first.arguments, second.arguments, reads: sample_reads)
  })
}

// Moves the store s to s.old, and t into its place.
fn swap_stores() {
  move("s", "s.old")
  move("t", "s")
}

test "a rescan doesn't wreck a store that's moved into its folder's place" with scenarios {
  with_sample_store(() => {
    _ = output_of("load t", survey_of("X,0,1700 Y,0,1700"))
    other = store_files("t")

    // By this operation, it has locked its store.
    (ended, _) = sim.pause_at_file_operation(
      24,
      1m,
      () => run_command("rescan s", input: survey_of("A,4,5")),
      _ => swap_stores(),
    )

    expect store_files("s") == other and ended.exit_code == 0
    expect output_of("profile s.old A --from 4") == survey_of("A,4,5")
  })
}

test "a survey that's slow to arrive goes into the store that it was meant for" with scenarios {
  with_sample_store(() => {
    _ = output_of("load t sample.csv")
    other = store_files("t")
    running = start_command(each("load s", "rescan s"))
    scenarios.wait(1s)
    swap_stores()
    running.type_text(survey_of("A,4,5"))
    running.close_input()

    expect running.wait_for_exit(1m) == 0 and store_files("s") == other
    expect output_of("profile s.old A --from 4") == survey_of("A,4,5")
  })
}

// By the first of these file operations a command has opened its store, and it never reaches the
// last.
const first_after_opening = 10
const last_operation = 90

table Changing | arguments: Str {
  load         | "load s a.csv"
  correct      | "correct s A 0 900"
  rescan       | "rescan s a.csv"
}

type Replacing = moved_in | loaded_anew | moved_over

fn replace_store(how: Replacing) {
  match how {
    :moved_in => swap_stores()
    :loaded_anew => {
      move("s", "s.old")
      _ = output_of("load s other.csv")
    }
    :moved_over => {
      main_host().run_function(() => io.remove_tree("s") catch e { panic("{e}") })
      move("t", "s")
    }
  }
}

test "whenever a store is replaced, a change is whole in one store, and leaves the other alone"
    with scenarios {
  (command, how) = (each(Changing.all), each(Replacing.all))
  with_sample_store(() => {
    write_file("a.csv", survey_of("A,4,5"))
    write_file("other.csv", survey_of("B,0,17 A,0,17 A,1,17 A,2,17 A,3,17"))
    _ = output_of("load t other.csv")
    other = store_files("t")

    // The same change to a copy of the store shows what it should leave.
    _ = output_of("load copy sample.csv")
    _ = output_of(command.arguments.replace(" s ", " copy "))

    // Until a command has opened its store, it can't tell that another was ever there.
    operation = each(first_after_opening..=last_operation)
    (ended, replaced) = sim.pause_at_file_operation(
      operation,
      1m,
      () => run_command(command.arguments),
      _ => replace_store(how),
    )

    if operation == last_operation { expect replaced is none }
    if replaced is none { return }
    expect store_files("s") == other
    if how is :moved_over {
      expect ended.exit_code is 0 | 3
    } else {
      expect (ended.exit_code, store_files("s.old")) == (0, store_files("copy"))
    }
  })
}

test "an older pages file that's copied in during a rescan is never shown" with scenarios {
  with_empty_machine(() => {
    _ = output_of("load s", survey_of("A,0,2110 B,0,2100"))
    older = bytes_of("s/pages")
    _ = output_of("correct s A 0 940")
    (ended, _) = sim.pause_at_file_operation(
      each(1..=last_operation),
      1m,
      () => run_command("rescan s", input: survey_of("B,0,2110")),
      _ => write_file("s/pages", older),
    )

    shown = run_command("profile s A")
    if shown == damaged(0, "A", "0-0") {
      // If the copy came after the rescan had written B's page, it replaced that too.
      expect ended.exit_code == 0
      expect run_command("profile s B") == CommandResult { stdout: survey_of("B,0,2110") }
        or run_command("profile s B") == damaged(1, "B", "0-0")
      _ = output_of("rescan s", survey_of("A,0,940 B,0,2110"))
      expect output_of("thinnest s").lines()[1..] == ["A     940       0", "B     2110      0"]
    } else {
      expect shown == failure(3, mixed_files) or shown.stdout == survey_of("A,0,940")
    }
  })
}

// A survey that takes several reads.
fn flat_survey(reading: Int) -> Text {
  tube_survey("A", 4, List.filled(600, Reading.measured(reading)))
}

const survey_changed = "the survey changed while it was being read, so nothing is stored"

type Rewriting = overwritten | appended | cut_short | garbled

fn rewritten(how: Rewriting) -> Text {
  match how {
    :overwritten => flat_survey(2009)
    :appended => flat_survey(1993) + "A,604,900\n"
    :cut_short => flat_survey(1993).first_bytes(4200)
    :garbled => flat_survey(1993).replace(",1993", ",19x3")
  }
}

// How a command ended, and its store's files after that.
type Outcome = (CommandResult, List<List<u8>?>)

// Runs the command on a new copy of the sample store, with a survey that stays as it is.
fn undisturbed_outcome(command: Str, folder: Str, text: Str) -> Outcome {
  _ = output_of("load {folder} sample.csv")
  write_file("a.csv", text)
  (run_command("{command} {folder} a.csv"), store_files(folder))
}

test "whenever a survey changes, a command takes all of one version, or says so and takes none"
    with scenarios {
  (command, how) = (each("load", "rescan", "rescan --dry-run"), each(Rewriting.all))
  with_sample_store(() => {
    var outcomes = List<Outcome>()
    for operation in 1..=last_operation {
      folder = "s{operation}"
      _ = output_of("load {folder} sample.csv")
      write_file("a.csv", flat_survey(1993))
      (ended, _) = sim.pause_at_file_operation(
        operation,
        1m,
        () => run_command("{command} {folder} a.csv"),
        _ => write_file("a.csv", rewritten(how)),
      )

      outcomes.push((ended, store_files(folder)))
    }

    // The change comes before the survey is opened, while it's read, or after that.
    outcomes.dedup()
    expect outcomes == [
      undisturbed_outcome(command, "new", rewritten(how)),
      (failure(3, survey_changed), store_files()),
      undisturbed_outcome(command, "old", flat_survey(1993)),
    ]
    expect outcomes[2].0.exit_code == 0
  })
}
