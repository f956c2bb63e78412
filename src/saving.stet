// Saves a race's sound and then any envelope, and words the error if that fails.
import cli
import system
import ./envelope
import ./outlet { Destination }
import ./race { Race }
import ./report

// What has gone wrong, which decides what an error says after its first line.
pub type Mishap =
  | refused        // The files weren't tried, since one of them can't go where it was sent.
  | sound_lost     // The sound wasn't all written.
  | envelope_lost  // The sound was written, but its envelope wasn't saved.

pub data Failure { mishap: Mishap, reason: LogLine }

fn attempt<T, E: Shown>(mishap: Mishap, step: fn() -> T fails E) -> T {
  step() catch e { fail Failure { mishap, reason: "{e}" } }
}

// Makes all the checks that it can before it writes anything. The envelope's text is asked for only
// once the sound is out, since the chances in it take a while to work out.
pub fn save(sound: [u8], to: Destination, envelope_file: cli.File?, result_text: fn() -> Text) {
  if attempt(:sound_lost, () => to.clash()) is some(reason) {
    fail Failure { mishap: :refused, reason }
  }

  found = attempt(:sound_lost, () => to.outlet())
  if envelope_file is some(file) {
    attempt(:refused, () => envelope.check(file.path(), to.path))
  }

  attempt(:sound_lost, () => found.check())

  attempt(:sound_lost, () => found.write(sound))
  if envelope_file is some(file) {
    attempt(:envelope_lost, () => envelope.seal(file.path(), to.path, result_text()))
  }
}

// Any old envelope now tells another race than the sound.
pub const stale_warning: LogLine =
  "The sound is new, but its envelope wasn't saved. Don't send an old one with it."

// There will be no printout, so this is all that's left to run the race again by.
pub fn lost_race(race: Race, number: Int) -> LogLine {
  system.unquoted_line("That was {report.title(race, number)}.")
}

pub fn Failure.explain(self, race: Race, number: Int) {
  Log.line("derby: {@reason}")
  if @mishap == :envelope_lost { Log.line(stale_warning) }
  if @mishap != :refused { Log.line(lost_race(race, number)) }
}
