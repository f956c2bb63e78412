// Whether a file can be replaced whole or not at all.
import io

type Abandoned {}

// Starts a save and abandons it, so this changes nothing. It fails for a missing or read-only
// folder. It fails with `invalid` for a name such as /dev/fd/3, which looks like an ordinary file,
// but which `io.save` would overwrite in place.
pub fn check(path: Path) {
  claim io.save_with never returned _

  io.save_with(path, _ => { fail Abandoned {} }) catch Abandoned(_) {}
}
