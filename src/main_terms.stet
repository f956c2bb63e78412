// The terms that the claims in main.stet use. Each is about the calls that the run has made so far.
part of main

// The options that were read from the command line.
spec fn asked() -> Options? {
  if last cli.read<Options>(_, _, _, _, _) returned options { some(options) } else { none }
}

// When the sound is asked for on standard output, that gets one write of it and nothing else.
spec fn has_streamed_if_asked(options: Options) -> Bool {
  if options.out is some(file) and (file.text() == "/dev/stdout" or file.text() == "/dev/fd/1") {
    any io.write_stdout(sent) returned _ { io.printed() == sent }
  }
}

spec fn has_sealed_if_asked(derby: Race, number: Int, cubes: Cubes, options: Options) -> Bool {
  if options.envelope is not none {
    any io.save(place, saved) returned _ { seals(place, saved, derby, number, cubes, options) }
  }
}

// The place is the envelope's, and the bytes are what the race prints without --envelope and
// --no-spoilers.
spec fn seals(
  place: Path,
  bytes: [u8],
  derby: Race,
  number: Int,
  cubes: Cubes,
  options: Options,
) -> Bool {
  card = Card { number, cubes, saved_as: Destination(options.out).name }
  options.envelope is some(file)
    and place == file.path()
    and bytes == report.printout(derby, card, no_spoilers: false).bytes + ['\n']
}

// The printout is all that's printed. So by the claims of `report.printout`, the first line is all
// that's needed to run the race again, and the last names its winner. With --no-spoilers, it's what
// `report.hides_the_result` is about.
spec fn has_printed(derby: Race, number: Int, cubes: Cubes, options: Options) -> Bool {
  saved_as = Destination(options.out).name
  card = Card { number, cubes, saved_as, sealed_in: options.envelope?.text() }
  printed() == report.printout(derby, card, options.no_spoilers).bytes + ['\n']
}

// What's been printed, which is on standard error if the sound went to standard output.
spec fn printed() -> [u8]? {
  if io.write_stdout called {
    some(Stderr.write.calls.flat_map(call => call.args.bytes))
  } else {
    io.printed()
  }
}

// This is the envelope of the race that was run.
spec fn is_the_envelope(place: Path, bytes: [u8]) -> Bool {
  asked() is some(options) and any race.from_seed(_, number, _) returned derby {
    seals(place, bytes, derby, number, Cubes(options.left, options.right), options)
  }
}

// These bytes are the WAV file of the race that was run, in which its winner is heard to win, and
// long enough before the end. How many there are depends on the size, the tempo and the form alone.
spec fn is_the_sound(bytes: [u8]) -> Bool {
  any race.from_seed(size, _, form) returned derby {
    any soundtrack.knocks(played, _, tempo, _) returned knocks {
      latest_ring = soundtrack.latest_ring(size, tempo, form)
      played == derby
        and soundtrack.is_won_in(knocks, derby.winner())
        and bytes == wav.encode(knock.render(knocks), soundtrack.length(size, tempo, form))
        and bytes.size == 44 + 4 * soundtrack.length(size, tempo, form)
        and soundtrack.rings_by(knocks, derby.winner(), latest_ring)
        and soundtrack.is_played_early(latest_ring, bytes.size - 44)
    }
  }
}

// All of the sound has been written.
spec fn is_sound_written() -> Bool {
  (any io.save(_, saved) returned _ { is_the_sound(saved) })
    or io.File.add returned _
    or io.write_stdout returned _
}

// The sound couldn't be written, or its envelope failed after it.
spec fn has_failed_late() -> Bool {
  Outlet.check failed _ or Outlet.write failed _ or envelope.seal failed _
}

spec fn is_nothing_printed() -> Bool { Console.print never called and Stderr.write never called }

// The error ends with this race, after a line that says what went wrong.
spec fn has_given_the_race(derby: Race, number: Int) -> Bool {
  Log.line.calls.size >= 2
    and Log.line.calls[Log.line.calls.size - 1].args.s == saving.lost_race(derby, number)
}

// The warning is the second of the error's three lines.
spec fn has_warned_of_old_envelope() -> Bool {
  Log.line.calls.size == 3 and Log.line.calls[1].args.s == saving.stale_warning
}
