// The text file that a race's result is saved in, for friends to open afterward.
import error
import io
import ./race { Race }
import ./replacing
import ./report { Card }
import ./streams

// What the race prints without --envelope and --no-spoilers.
pub fn text(race: Race, card: Card) -> Text {
  "{report.printout(race, Card { ..card, sealed_in: none }, no_spoilers: false)}\n"
}

// Fails unless the path leads to an ordinary file that this run has no other use for, or to
// nothing yet.
fn check_place(path: Path, sound: Path) {
  match io.stat(path)?.kind {
    none | some(:file) => {}
    some(:folder) => fail io.error(path, :is_folder)
    else => fail io.error(path, :not_file)
  }

  if io.is_same_file(path, sound) {
    fail error.other("{path}: the sound goes there, so choose another file for --envelope")
  }

  // Unlike the sound, an envelope is kept from both streams, whichever one gets the printout.
  if streams.meets_stdout(path) or streams.meets_stderr(path) {
    fail error.other("{path}: what's printed goes there, so choose another file for --envelope")
  }
}

// Finds out before the sound is written whether the envelope could be saved, and changes nothing.
pub fn check(path: Path, sound: Path) {
  claim io.save_with never returned _

  check_place(path, sound)
  replacing.check(path)
}

// Replaces the envelope, whole or not at all, once the sound has been written.
pub fn seal(path: Path, sound: Path, result_text: Str) {
  // Two names for a new file can only be seen to be one now that the sound has made it.
  check_place(path, sound)
  io.save(path, result_text)
}
