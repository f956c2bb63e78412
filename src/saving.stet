// Saves a race's sound and then any envelope, and words the error if that fails.
import cli
import system
import ./envelope
import ./outlet { Destination }
import ./race { Race }
import ./report { Card }

// Each case holds the reason. Which case it is decides what the error goes on to say.
pub type Failure =
  | refused(LogLine)        // A file can't go where it was sent, so nothing was written.
  | sound_lost(LogLine)     // The sound wasn't all written.
  | envelope_lost(LogLine)  // The sound was written, but its envelope wasn't saved.

// Makes all the checks that it can before it writes anything.
pub fn save(sound: [u8], to: Destination, envelope_file: cli.File?, race: Race, card: Card) {
  clash = to.clash() catch e { fail Failure.sound_lost("{e}") }
  if clash is some(reason) { fail Failure.refused(reason) }
  outlet = to.outlet() catch e { fail Failure.sound_lost("{e}") }
  if envelope_file is some(file) {
    envelope.check(file.path(), to.path) catch e { fail Failure.refused("{e}") }
  }

  outlet.check() catch e { fail Failure.sound_lost("{e}") }
  outlet.write(sound) catch e { fail Failure.sound_lost("{e}") }
  if envelope_file is some(file) {
    envelope.seal(file.path(), to.path, envelope.text(race, card)) catch e {
      fail Failure.envelope_lost("{e}")
    }
  }
}

// Any old envelope now tells another race than the sound.
pub const stale_warning: LogLine =
  "The sound is new, but its envelope wasn't saved. Don't send an old one with it."

// There will be no printout, so this is all that's left to run the race again by.
pub fn lost_race(race: Race, number: Int) -> LogLine {
  system.unquoted_line("That was {report.title(race, number)}.")
}

pub fn Failure.explain(self, race: Race, number: Int) {
  match self {
    :refused(reason) | :sound_lost(reason) | :envelope_lost(reason) => Log.line("derby: {reason}")
  }

  if self is :envelope_lost(_) { Log.line(stale_warning) }
  if self is not :refused(_) { Log.line(lost_race(race, number)) }
}
