// The only way to a survey's bytes, which sees to it that its file doesn't change meanwhile.
import io

pub data Changed {}

pub Changed is Shown {
  fn text(self) -> Text {
    "the survey changed while it was being read, so nothing is stored"
  }
}

// Has `parse` read the file at `path`, or else standard input, a chunk at a time.
pub fn read<T: Owned, E>(
  path: Path?,
  parse: fn(fn() -> List<u8>? fails io.Error) -> T fails E | io.Error,
) -> T {
  opened = if path is some(named) { some(io.open(named)) } else { io.open_stdin() }
  some(file) = opened else {
    var piped = io.stdin()
    return parse(() => piped.next())
  }

  before = file.stat()
  var input = file.reader()
  parsed = parse(() => input.next()) catch failure {
    // What seems to be a mistake may be where two versions meet.
    check_unchanged(file, before)
    fail failure
  }

  check_unchanged(file, before)
  parsed
}

// A named pipe's time changes whenever it's written.
fn check_unchanged(file: io.File, before: io.Stat) {
  if before.kind is not :file { return }
  now = file.stat()
  if now.size != before.size or now.modified != before.modified { fail Changed {} }
}
