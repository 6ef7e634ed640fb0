// Reads the lines of a load, and makes sure that they're all from one version of its file.
import io

pub data Changed { name: Text }

// Reads standard input if there's no path. Each line includes its line ending.
pub fn each_line<E>(path: Path?, handle: fn([u8]) fails E) {
  file = if path is some(named) { some(io.open(named)) } else { io.open_stdin() }
  before = version_of(file)
  var reader = if file is some(opened) { opened.reader() } else { io.stdin() }
  {
    while reader.read_until('\n') is some(line) { handle(concat([line, "\n"])) }
  } catch e {
    // A change can make a sound file look malformed, so it's the one to report.
    if version_of(file) != before { fail Changed { name: reader.name } }
    fail e
  }

  if version_of(file) != before { fail Changed { name: reader.name } }
}

// Returns none for a pipe or a terminal. Standard input that has no `file` may still come from one,
// if that's partly read or open for writing too.
fn version_of(file: read io.File?) -> io.Stat? {
  found = if file is some(opened) { opened.stat() } else { try io.stat("/dev/stdin") }
  if found.kind is :file { found } else { none }
}
