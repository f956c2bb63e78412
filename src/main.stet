import cli
import file_changes
import io
import random
import ./cubes { Cubes }
import ./envelope
import ./form { Form }
import ./hotel
import ./knock
import ./melt
import ./outlet { Destination }
import ./race
import ./report
import ./saving
import ./soundtrack
import ./wav

type Seed = Int where it >= 0, "can't be negative"

// Races two ice cubes through a hotel, one in each ear, and saves the sound as a WAV file.
data Options {
  left: Text,  // the name of the cube in the left ear
  right: Text,  // the name of the cube in the right ear
  out: cli.File?,  // where to save the sound, in place of derby.wav
  tempo: melt.Tempo = 140,  // beats a minute at the start, from 60 to 200
  corridors: hotel.HotelSize = 15,  // the hotel's size, from 8 to 24
  seed: Seed?,  // run the race with this number again, given its size and form
  form: Form?,  // the floors that each cube is best on, as in tile+stairs,boards
  no_spoilers: Bool,  // don't print the result, so that you can bet too
  envelope: cli.File?,  // save the result as this text file, to open afterward
}

Options is cli.Cli {
  left as "LEFT",
  right as "RIGHT",
  out as "-o --out",
  tempo as "-t --tempo",
  corridors as "-c --corridors",
  seed as "-s --seed",
  form as "--form FLOORS",
  envelope as "--envelope FILE"
}

// These bytes are the WAV file of the race that was run, in which its winner is heard to win, and
// long enough before the end. How many there are depends on the size, the tempo and the form alone.
spec fn is_the_sound(bytes: [u8]) -> Bool {
  any race.from_seed(size, _, form) returned derby {
    any soundtrack.knocks(played, _, tempo, _) returned knocks {
      latest_ring = soundtrack.latest_ring(size, tempo, form)
      played == derby
        and soundtrack.is_won_in(knocks, derby.winner())
        and bytes == wav.encode(knock.render(knocks), soundtrack.length(size, tempo, form))
        and bytes.size == 44 + 4 * soundtrack.length(size, tempo, form)
        and soundtrack.rings_by(knocks, derby.winner(), latest_ring)
        and soundtrack.is_played_early(latest_ring, bytes.size - 44)
    }
  }
}

// All of the sound has been written.
spec fn is_sound_written() -> Bool {
  (any io.save(_, saved) returned _ { is_the_sound(saved) })
    or io.File.add returned _
    or io.write_stdout returned _
}

// These bytes are what the race that was run prints without --envelope and --no-spoilers, from the
// line that identifies it to the one that names its winner.
spec fn is_the_result(bytes: [u8], options: Options) -> Bool {
  any race.from_seed(size, seed, form) returned derby {
    racers = Cubes(options.left, options.right)
    card = report.Card { number: seed, cubes: racers, saved_as: Destination(options.out).name }
    usual = report.printout(derby, card, no_spoilers: false)
    bytes == usual.bytes + ['\n']
      and report.identifies(usual, size, seed, report.form_clause(form))
      and report.announces(usual, racers, derby.winner(), derby.finish.gap)
  }
}

// The printout, which is on standard error if the sound went to standard output.
spec fn printed() -> [u8]? {
  if io.write_stdout called {
    some(Stderr.write.calls.flat_map(call => call.args.bytes))
  } else {
    io.printed()
  }
}

fn main() -> u8 {
  // The race depends on nothing but the hotel's size, its number and any form, so not on names or
  // tempo.
  claim race.from_seed.calls.size <= 1
  claim before race.from_seed(size, seed, form) {
    any cli.read<Options>(_, _, _, _, _) returned options {
      size == options.corridors
        and form == options.form
        and if options.seed is some(chosen) {
          seed == chosen
        } else {
          Random.below(1_000_000) returned seed
        }
    }
  }

  // The first line gives all of those, so it's all that's needed to run the race again.
  claim if result == 0 and cli.report never called {
    any race.from_seed(size, seed, form) returned _ {
      printed() is some(out) and report.identifies(out, size, seed, report.form_clause(form))
    }
  }

  // It's played at the tempo that was asked for, with each name's tune in the ear it was given for.
  claim before soundtrack.knocks(_, named, tempo, _) {
    any cli.read<Options>(_, _, _, _, _) returned options {
      named == Cubes(options.left, options.right) and tempo == options.tempo
    }
  }

  // What's written is the sound of that race and then any envelope, and nothing else changes a
  // file.
  claim never uses files except [
    io.is_same_file,
    io.stat,
    io.save,
    io.save_with,
    file_changes.create,
    io.File.add,
  ]
  claim io.save_with never returned _  // It only tries a file's place.
  claim before io.save(place, saved) {
    if is_sound_written() {
      any cli.read<Options>(_, _, _, _, _) returned options {
        options.envelope is some(file) and place == file.path() and is_the_result(saved, options)
      }
    } else {
      is_the_sound(saved)
    }
  }

  claim before io.File.add(_, piped) { is_the_sound(piped) }
  claim before io.write_stdout(sent) { is_the_sound(sent) }

  // A run that succeeds has saved the envelope that was asked for.
  claim if result == 0 and cli.report never called {
    any cli.read<Options>(_, _, _, _, _) returned options {
      if options.envelope is some(file) {
        any io.save(place, saved) returned _ {
          place == file.path() and is_the_result(saved, options)
        }
      }
    }
  }

  // There is no printout if the envelope can't be saved.
  claim if envelope.check failed _ or envelope.seal failed _ {
    result == 1 and Console.print never called and Stderr.write never called
  }

  // If the sound or its envelope fails, there's no printout, and the error ends with the race.
  claim not (outlet.Outlet.check failed _ or outlet.Outlet.write failed _ or envelope.seal failed _)
    or any race.from_seed(_, seed, _) returned derby {
      result == 1
        and Console.print never called
        and Stderr.write never called
        and Log.line.calls.size >= 2
        and Log.line.calls[Log.line.calls.size - 1].args.s == saving.lost_race(derby, seed)
    }

  // An envelope that fails after the sound gives a warning, as the error's second line.
  claim if envelope.seal failed _ {
    Log.line.calls.size == 3 and Log.line.calls[1].args.s == saving.stale_warning
  }

  // Only a pipe is written bit by bit, so a file is still replaced whole or not at all.
  claim before file_changes.create(opened, _) {
    any io.stat(seen) returned some(stat) { seen == opened and stat.kind == :pipe }
  }

  // When it's asked for on standard output, that gets one write of the sound and nothing else.
  claim if result == 0 and cli.report never called {
    any cli.read<Options>(_, _, _, _, _) returned options {
      if options.out is some(file)
          and (file.text() == "/dev/stdout" or file.text() == "/dev/fd/1") {
        any io.write_stdout(sent) returned _ { io.printed() == sent }
      }
    }
  }

  // Nothing is printed until it's all written, and then the last line names that race's winner.
  claim before Console.print(_) {
    io.save returned _ or io.File.add returned _ or cli.report called
  }

  claim before Stderr.write(_) { io.write_stdout returned _ or cli.report called }
  claim if result == 0 and cli.report never called {
    any cli.read<Options>(_, _, _, _, _) returned options {
      any race.from_seed(_, _, _) returned derby {
        options.no_spoilers
          or (printed() is some(out)
            and out.size > 0
            and report.announces(
              out[..out.size - 1],
              Cubes(options.left, options.right),
              derby.winner(),
              derby.finish.gap,
            ))
      }
    }
  }

  // The printout is all that's printed there. So it's what an envelope is said to hold, and with
  // --no-spoilers it's what `report.hides_the_result` is about.
  claim if result == 0 and cli.report never called {
    any cli.read<Options>(_, _, _, _, _) returned options {
      any race.from_seed(_, seed, _) returned derby {
        card = report.Card {
          number: seed,
          cubes: Cubes(options.left, options.right),
          saved_as: Destination(options.out).name,
          sealed_in: options.envelope?.text(),
        }

        text = report.printout(derby, card, options.no_spoilers)
        printed() is some(out) and out == text.bytes + ['\n']
      }
    }
  }

  options = cli.read<Options>("derby") catch e { return cli.report(e) }
  racers = Cubes(options.left, options.right) catch problem {
    return cli.report(cli.invalid("derby", problem.message))
  }

  seed = options.seed else Random.below(1_000_000)
  derby = race.from_seed(options.corridors, seed, options.form)
  var grain = random.stream(seed, 1)
  knocks = soundtrack.knocks(derby, racers, options.tempo, edit grain)
  length = soundtrack.length(options.corridors, options.tempo, options.form)
  sound = wav.encode(knock.render(knocks), length)
  prove is_the_sound(sound)  // Saying so once saves proving it for each way to write.

  destination = Destination(options.out)
  card = report.Card { number: seed, cubes: racers, saved_as: destination.name }
  saving.save(sound, destination, options.envelope, () => {
    "{report.printout(derby, card, no_spoilers: false)}\n"
  }) catch failure {
    failure.explain(derby, seed)
    return 1
  }

  sealed = report.Card { ..card, sealed_in: options.envelope?.text() }
  printout = report.printout(derby, sealed, options.no_spoilers)
  if not destination.is_standard_output() {
    Console.print(printout)
  } else if Stderr.write("{printout}\n") is :failed(_) {
    return 1  // The printout was lost, and there's nowhere left to say so.
  }

  // Either stream got the same text. Saying so keeps the proofs of its first and last lines short.
  prove printed() is some(out) and out == printout.bytes + ['\n']

  // It's the printout of the race that was run.
  prove any race.from_seed(_, number, _) returned ran {
    number == seed and printout == report.printout(ran, sealed, options.no_spoilers)
  }

  prove report.identifies(
    printout.bytes + ['\n'],
    options.corridors,
    seed,
    report.form_clause(options.form),
  )
  0
}
