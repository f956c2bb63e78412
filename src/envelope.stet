// The text file that a race's result is saved in, for friends to open afterward.
import io

// Fails unless the path leads to an ordinary file, or to nothing yet.
fn check_place(path: Path) {
  match io.stat(path)?.kind {
    none | some(:file) => {}
    some(:folder) => fail io.error(path, :is_folder)
    else => fail io.error(path, :not_file)
  }
}

// Replaces the envelope, whole or not at all.
pub fn seal(path: Path, result_text: Str) {
  check_place(path)
  io.save(path, result_text)
}
