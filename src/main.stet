// The command that drives the store.
import cli
import io
import ./catalog { TubeName }
import ./damage { Damaged, DamagedPages }
import ./home { Home }
import ./journal
import ./reading { Reading }
import ./report
import ./store
import ./survey
import ./survey_file
import ./view { View }

// Keeps wall thickness readings tightly packed, in the folder STORE.
type Command =
  | load(store: cli.File, file: cli.FileOrDash?)  // add readings from CSV: tube,position,reading
  // change one reading
  | correct(store: cli.File, tube: TubeName, position: Size, reading: Reading)
  // replace readings with those in CSV, as one change
  | rescan(store: cli.File, file: cli.FileOrDash?, Rescan)
  | profile(store: cli.File, tube: TubeName, Positions)  // print a tube's readings as CSV
  | pages(store: cli.File, tube: TubeName?)              // show how each page is packed
  | tubes(store: cli.File)                               // list the tubes
  | thinnest(store: cli.File, Limit)                     // list the tubes by their lowest readings

data Rescan {
  keep_measured: Bool,  // let a missing row leave the stored reading as it is
  dry_run: Bool,        // print the report, but change nothing
}

data Positions {
  from: Size = 0,  // the first position to print
  to: Size?,       // the last position to print
} where from <= (to else from), "--from is after --to"

data Limit {
  below: Int?,  // list only the tubes that have a reading less than LIMIT
}

Command is cli.Cli
Limit is cli.Cli { below as "--below LIMIT" }

// No command changes a file except through the journal.
claim never uses files except [
  files.read,
  home.open,
  io.Folder.lock,
  journal.commit,
  journal.recover,
]

// A command opens one folder, so all that it locks, reads and changes is the same store.
claim before Home.new(_, _) { Home.new never called }

// A command locks the store before it looks at it, and does so exclusively before it changes it.
claim before View.open(at) {
  any io.Folder.lock(locked, _, _) returned _ { identical(locked, at.folder) }
}

claim before journal.recover(at) {
  any io.Folder.lock(locked, _, shared) returned _ { identical(locked, at.folder) and not shared }
}

// It makes one change at most, from one look at that store, after any earlier change is finished.
claim before journal.recover(_) { View.open never called }

claim before journal.commit(at, _) {
  any journal.recover(recovered) returned _ { identical(recovered, at) }
    and any View.open(viewed) returned _ { identical(viewed, at) }
    and View.open.calls.size == 1
    and journal.commit never called
}

// No change leaves the catalog and the pages out of step.
claim before journal.commit(_, change) {
  any View.open returned view { change.follows(view.catalog) }
}

// No tube is loaded under a name with a character that can't be seen.
claim before store.load(_, runs) {
  every tube, _ in runs { catalog.is_visible(tube) }
}

fn run(command: Command) {
  match command {
    :load(folder, file) => load(folder.path(), file?.path())
    :correct(folder, tube, position, new) => {
      corrected = store.correct(home.open(folder.path(), :changing), tube, position, new)
      Console.print("{tube} at {position}: {report.corrected(corrected, new)}")
    }
    :rescan(folder, file, options) => rescan(folder.path(), file?.path(), options)
    :profile(folder, tube, range) => {
      pages = store.fetch(home.open(folder.path(), :reading), tube, range.from, range.to)
      report.print_profile(tube, pages, range.from, range.to)
    }
    :pages(folder, tube) =>
      report.print_packing(store.fetch_all(home.open(folder.path(), :reading), tube))
    :tubes(folder) => report.print_tubes(store.tubes(home.open(folder.path(), :reading)))
    :thinnest(folder, limit) =>
      report.print_thinnest(store.thinnest(home.open(folder.path(), :reading), limit.below))
  }
}

// The store is locked only once the survey is read, since that may be piped from the same store.
fn load(folder: Path, file: Path?) {
  (opened, runs) = home.open_with_input(folder, :creating, () => {
    survey_file.read(file, source => survey.read_runs(source))
  })

  summary = report.loaded(runs)
  store.load(opened, runs)
  Console.print(summary)
}

fn rescan(folder: Path, file: Path?, options: Rescan) {
  // Only the journal changes a file here, and never in a dry run. No folder is made.
  claim never uses files except [
    files.read,
    home.open,
    io.Folder.lock,
    journal.commit,
    journal.recover,
  ]
  claim io.Folder.open_or_create never called
  claim if options.dry_run { journal.commit never called and journal.recover never called }

  purpose: home.Purpose = if options.dry_run { :reading } else { :changing }
  (opened, scans) = home.open_with_input(folder, purpose, () => {
    survey_file.read(file, source => survey.read_scans(source))
  })

  tallies = if options.dry_run {
    store.preview_rescan(opened, scans, options.keep_measured)
  } else {
    store.rescan(opened, scans, options.keep_measured)
  }

  report.print_rescan(tallies, options.dry_run)
}

fn main() -> u8 {
  command = cli.read<Command>("thickness") catch e { return cli.report(e) }
  run(command) catch failure {
    if failure is DamagedPages(found) {
      for each in found.pages { report.print_problem("{each}") }
    } else {
      report.print_problem("{failure}")
    }

    return match failure {
      home.NoStore(_) | store.Refusal(_) | survey.Invalid(_) => 1
      Damaged(_) | DamagedPages(_) | store.Unmended(_) => 3
      io.Error(_) | journal.Unfinished(_) | survey_file.Changed(_) => 3
    }
  }

  0
}
