// The command that drives the store.
import cli
import io
import system
import ./catalog { TubeName }
import ./journal
import ./reading { Reading }
import ./report
import ./store
import ./survey

// Keeps wall thickness readings tightly packed, in the folder STORE.
type Command =
  | load(store: cli.File, file: cli.FileOrDash?)  // add readings from CSV: tube,position,reading
  // change one reading
  | correct(store: cli.File, tube: TubeName, position: Size, reading: Reading)
  // replace readings with those in CSV, as one change
  | rescan(store: cli.File, file: cli.FileOrDash?, Rescan)
  | profile(store: cli.File, tube: TubeName, Positions)  // print a tube's readings as CSV
  | pages(store: cli.File, tube: TubeName?)              // show how each page is packed
  | tubes(store: cli.File)                               // list the tubes
  | thinnest(store: cli.File, Limit)                     // list the tubes by their lowest readings

data Rescan {
  keep_measured: Bool,  // let a missing row leave the stored reading as it is
  dry_run: Bool,        // print the report, but change nothing
}

data Positions {
  from: Size = 0,  // the first position to print
  to: Size?,       // the last position to print
} where from <= (to else from), "--from is after --to"

data Limit {
  below: Int?,  // list only the tubes that have a reading less than LIMIT
}

Command is cli.Cli
Limit is cli.Cli { below as "--below LIMIT" }

// No command changes a file except through the journal.
claim never uses files except [
  files.read,
  io.lock,
  io.make_folders,
  journal.commit,
  journal.recover,
]

// A command locks the store before it looks at it, and does so exclusively before it changes it.
claim before journal.view(folder) { store.lock(folder, _) returned _ }
claim before journal.recover(folder) { store.lock(folder, false) returned _ }

// It makes one change at most, from one look at that store, after any earlier change is finished.
claim before journal.recover(_) { journal.view never called }

claim before journal.commit(folder, _) {
  journal.recover(folder) returned _
    and journal.view(folder) returned _
    and journal.view.calls.size == 1
    and journal.commit never called
}

// No change leaves the catalog and the pages out of step.
claim before journal.commit(_, change) {
  any journal.view returned view { change.follows(view.catalog) }
}

// No tube is loaded under a name with a character that can't be seen.
claim before store.load(_, runs) {
  every tube, _ in runs { catalog.is_visible(tube) }
}

fn run(command: Command) {
  match command {
    :load(folder, file) => load(folder.path(), file?.path())
    :correct(folder, tube, position, new) => {
      corrected = store.correct(folder.path(), tube, position, new)
      Console.print("{tube} at {position}: {report.corrected(corrected, new)}")
    }
    :rescan(folder, file, options) => rescan(folder.path(), file?.path(), options)
    :profile(folder, tube, range) => {
      pages = store.fetch(folder.path(), tube, range.from, range.to)
      report.print_profile(tube, pages, range.from, range.to)
    }
    :pages(folder, some(tube)) =>
      report.print_packing(Map.of_pairs([(tube, store.fetch(folder.path(), tube))]))
    :pages(folder, none) => report.print_packing(store.fetch_all(folder.path()))
    :tubes(folder) => report.print_tubes(store.tubes(folder.path()))
    :thinnest(folder, limit) => report.print_thinnest(store.thinnest(folder.path(), limit.below))
  }
}

// All of the input is read before the store is locked, since it may be piped from that same store.
fn load(folder: Path, file: Path?) {
  var input = io.reader_or_stdin(file)
  runs = survey.read(() => input.next())
  summary = report.loaded(runs)
  store.load(folder, runs)
  Console.print(summary)
}

fn rescan(folder: Path, file: Path?, options: Rescan) {
  // Only the journal changes a file here, and never in a dry run.
  claim never uses files except [files.read, io.lock, journal.commit, journal.recover]
  claim if options.dry_run { journal.commit never called and journal.recover never called }

  var input = io.reader_or_stdin(file)
  scans = survey.read_scans(() => input.next())
  tallies = if options.dry_run {
    store.preview_rescan(folder, scans, options.keep_measured)
  } else {
    store.rescan(folder, scans, options.keep_measured)
  }

  report.print_rescan(tallies, options.dry_run)
}

fn main() -> u8 {
  command = cli.read<Command>("thickness") catch e { return cli.report(e) }
  run(command) catch failure {
    exit_code: u8 = match failure {
      store.Refusal(_) | survey.Invalid(_) => 1
      io.Error(_) | journal.Damaged(_) | journal.Unfinished(_) => 3
    }

    return io.report(exit_code, "thickness: {system.unquoted_line("{failure}")}")
  }

  0
}
