// The command itself. main_terms.stet defines the terms that its claims use.
part main_terms

import cli
import file_changes
import io
import ./cubes { Cubes }
import ./envelope
import ./form { Form }
import ./hotel
import ./knock
import ./luck
import ./melt
import ./outlet { Destination, Outlet }
import ./race { Race }
import ./report { Card }
import ./saving
import ./soundtrack
import ./wav

type Seed = Int where it >= 0, "can't be negative"

// Races two ice cubes through a hotel, one in each ear, and saves the sound as a WAV file.
data Options {
  left: Text,  // the name of the cube in the left ear
  right: Text,  // the name of the cube in the right ear
  out: cli.File?,  // where to save the sound, in place of derby.wav
  tempo: melt.Tempo = 140,  // beats a minute at the start, from 60 to 200
  corridors: hotel.HotelSize = 15,  // the hotel's size, from 8 to 24
  seed: Seed?,  // run the race with this number again, given its size and form
  form: Form?,  // the floors that each cube is best on, as in tile+stairs,boards
  no_spoilers: Bool,  // don't print the result, so that you can bet too
  envelope: cli.File?,  // save the result as this text file, to open afterward
}

Options is cli.Cli {
  left as "LEFT",
  right as "RIGHT",
  out as "-o --out",
  tempo as "-t --tempo",
  corridors as "-c --corridors",
  seed as "-s --seed",
  form as "--form FLOORS",
  envelope as "--envelope FILE"
}

fn main() -> u8 {
  // Unless it stops at the command line, a run delivers one race, and prints or saves no more.
  claim race.from_seed.calls.size <= 1 and deliver.calls.size <= 1
  claim if cli.report called { deliver never called } else { deliver returned result }
  claim before deliver(_, _, _, _, _) { io.printed() == [] }
  claim never uses Stdout except [deliver, cli.read, cli.report]
  claim never uses Log except [deliver, cli.report]
  claim never uses files except [deliver]

  options = cli.read<Options>("derby") catch e { return cli.report(e) }
  cubes = Cubes(options.left, options.right) catch problem {
    return cli.report(cli.invalid("derby", problem.message))
  }

  number = options.seed else Random.below(1_000_000)
  derby = race.from_seed(options.corridors, number, options.form)
  sound = record(derby, number, cubes, options.tempo)
  prove is_the_sound(sound)  // Saying so once saves proving it for each way to write.

  deliver(sound, derby, number, cubes, options)
}

// Returns the race as a WAV file.
fn record(derby: Race, number: Seed, cubes: Cubes, tempo: melt.Tempo) -> List<u8> {
  var grain = luck.for_grain(number)
  knocks = soundtrack.knocks(derby, cubes, tempo, edit grain)
  wav.encode(knock.render(knocks), soundtrack.length(derby.size(), tempo, derby.form))
}

// Saves the sound and any envelope, and then prints the race. Returns the exit status.
fn deliver(sound: [u8], derby: Race, number: Seed, cubes: Cubes, options: Options) -> u8 {
  claim if result == 0 {
    has_streamed_if_asked(options)
      and has_sealed_if_asked(derby, number, cubes, options)
      and has_printed(derby, number, cubes, options)
  }

  claim if envelope.check failed _ or has_failed_late() { result == 1 and is_nothing_printed() }
  claim if has_failed_late() { has_given_the_race(derby, number) }
  claim if envelope.seal failed _ { has_warned_of_old_envelope() }
  claim io.save_with never returned _  // It only tries a file's place.

  destination = Destination(options.out)
  card = Card { number, cubes, saved_as: destination.name, sealed_in: options.envelope?.text() }
  saving.save(sound, destination, options.envelope, derby, card) catch failure {
    failure.explain(derby, number)
    return 1
  }

  printout = report.printout(derby, card, options.no_spoilers)
  if not destination.is_standard_output() {
    Console.print(printout)
  } else if Stderr.write("{printout}\n") is :failed(_) {
    return 1  // The printout was lost, and there's nowhere left to say so.
  }

  0
}

// The claims from here on are about the whole program, and hold at every moment of a run.

// The race depends on nothing but the hotel's size, its number and any form, so not on names or
// tempo.
claim before race.from_seed(size, number, form) {
  asked() is some(options)
    and size == options.corridors
    and form == options.form
    and if options.seed is some(chosen) {
      number == chosen
    } else {
      Random.below(1_000_000) returned number
    }
}

// It's played at the tempo that was asked for, with each name's tune in the ear it was given for.
claim before soundtrack.knocks(_, cubes, tempo, _) {
  asked() is some(options)
    and cubes == Cubes(options.left, options.right)
    and tempo == options.tempo
}

// That's the race that's delivered, under those names and as the options ask.
claim before deliver(_, derby, number, cubes, options) {
  asked() == options
    and cubes == Cubes(options.left, options.right)
    and any race.from_seed(_, seed, _) returned ran { ran == derby and seed == number }
}

// What's written is the sound of that race and then any envelope, and nothing else changes a file.
claim before io.save(place, saved) {
  if is_sound_written() { is_the_envelope(place, saved) } else { is_the_sound(saved) }
}

claim before io.File.add(_, piped) { is_the_sound(piped) }
claim before io.write_stdout(sent) { is_the_sound(sent) }

claim never uses files except [
  io.is_same_file,
  io.stat,
  io.save,
  io.save_with,
  file_changes.create,
  io.File.add,
]

// Only a pipe is written bit by bit, so a file is still replaced whole or not at all.
claim before file_changes.create(opened, _) {
  any io.stat(seen) returned some(stat) { seen == opened and stat.kind == :pipe }
}

// Nothing is printed until the sound has all been written.
claim before Console.print(_) {
  io.save returned _ or io.File.add returned _ or cli.report called
}

claim before Stderr.write(_) { io.write_stdout returned _ or cli.report called }
