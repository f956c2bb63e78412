// Whether a file can be replaced whole or not at all.
import io

type Abandoned {}

// Starts a save and abandons it, so this changes nothing. It fails if the file couldn't be replaced
// whole, as in a missing or read-only folder.
pub fn check(path: Path) {
  claim io.save_with never returned _

  io.save_with(path, _ => { fail Abandoned {} }) catch Abandoned(_) {}
}

// Returns true for a name such as /dev/fd/3, which leads to an ordinary file, but which `io.save`
// would overwrite in place. Any other fault is left for the save itself to report.
pub fn would_overwrite(path: Path) -> Bool {
  if io.stat(path)?.kind != :file { return false }

  // `io.save_with` never writes in place, and calls such a name invalid.
  check(path) catch e { return e.reason == :invalid }
  false
}
