// An input, which takes many reads. If another program writes to it meanwhile, then what was read
// may be part of it or a mixture of two versions, and mustn't be used.
import io

// `file` is none for standard input that has to be read in order.
pub type Source { pub readonly file: io.File?, at_start: io.Stat? }

// Passes `parse` a file, or standard input if there's no path. If the file changes before `parse`
// has ended, this fails with :changed, whatever `parse` made of it.
pub inline fn read_unchanged<T: Owned, E>(
  path: Path?,
  parse: fn(Source) -> T fails E | io.Error,
) -> T {
  source = Source.open(path)
  contents = parse(source) catch failure {
    source.check_unchanged()
    fail failure
  }

  source.check_unchanged()
  contents
}

fn Source.open(path: Path?) -> Source {
  file = if path is some(named) { some(io.open(named)) } else { io.open_stdin() }
  at_start = stat_of(file)
  Source { file, at_start }
}

// Only a regular file has one, since a pipe is meant to be written while it's read.
fn stat_of(file: io.File?) -> io.Stat? {
  stat = (try file).stat()
  if stat.kind is :file { stat } else { none }
}

pub fn Source.reader(self) -> io.Reader {
  if @file is some(file) { file.reader() } else { io.stdin() }
}

fn Source.check_unchanged(self) {
  if @file is some(file) and stat_of(@file) != @at_start { fail file.error(:changed) }
}
