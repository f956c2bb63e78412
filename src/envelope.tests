// What the command seals in an envelope, and the envelopes that it refuses.
import server/scenarios { read_file, read_file_bytes, run_command, write_file }
import ./main { with_tool }
import ./reruns { options_from }

// printouts.tests pins what both of these races print without an envelope.
test "an envelope holds the usual printout, which gains a line and no more" with scenarios {
  race = each("-s 1 -c 8", "-s 194 -c 15 --form tile+boards,carpet+stairs")
  with_tool(() => {
    usual = run_command("Chip Berg {race}").stdout
    sound = read_file_bytes("derby.wav")
    result = run_command("Chip Berg {race} --envelope result.txt")
    expect result.exit_code == 0 and result.stderr == ""
    expect result.stdout == usual.replace("derby.wav\n", "derby.wav\nSealed in result.txt\n")
    expect read_file("result.txt") == usual
    expect read_file_bytes("derby.wav") == sound
  })
}

test "with --no-spoilers, the result is only in the envelope" with scenarios {
  (race, name, card) = each(
    (
      "-s 7 -c 24 -t 200 -o bet.wav",
      "bet.txt",
      """
        Ice Cube Corridor Derby, race 7, 24 corridors
        Left ear:  Chip
        Right ear: Berg
        Saved as bet.wav
        Sealed in bet.txt
        """,
    ),
    (
      "-s 7 -c 15 --form boards,stairs",
      "Café night/round 1.txt",
      """
        Ice Cube Corridor Derby, race 7, 15 corridors, form boards,stairs
        Left ear:  Chip, best on boards
        Right ear: Berg, best on stairs
        Chances:   Chip 62%
        Saved as derby.wav
        Sealed in Café night/round 1.txt
        """,
    ),
    (
      "-s 0 -c 10 -o 'Café night.wav'",
      "a\nBerg wins by a drip, in the right ear!",
      """
        Ice Cube Corridor Derby, race 0, 10 corridors
        Left ear:  Chip
        Right ear: Berg
        Saved as Café night.wav
        Sealed in a\\x0aBerg wins by a drip, in the right ear!
        """,
    ),
  )

  with_tool(() => {
    write_file("Café night/round 1.txt", "last week's result\n")
    result = run_command("Chip Berg {race} --no-spoilers --envelope '{name}'")
    expect result.exit_code == 0 and result.stderr == ""
    expect result.stdout == "{card}\n\nFor the result, open the envelope.\n"
    expect read_file(name) == run_command("Chip Berg {race}").stdout
  })
}

test "the envelope tells this run's race when no number was chosen" with scenarios {
  options = "-c 8 {each("", "--form tile,boards")} --no-spoilers --envelope bet.txt"
  with_tool(() => {
    heading = run_command("Chip Berg -t 200 {options}").stdout.lines()[0]
    sound = read_file_bytes("derby.wav")
    expect read_file("bet.txt") == run_command("Chip Berg -t 200 {options_from(heading)}").stdout
    expect read_file_bytes("derby.wav") == sound
  })
}

test "if the envelope can't be saved, there's no printout and the old sound is kept"
    with scenarios {
  (name, reason) =
    each(("missing/result.txt", "no such file or folder"), ("results", "it's a folder"))

  with_tool(() => {
    write_file("results/old.txt", "kept\n")
    write_file("derby.wav", "an older race")
    result = run_command("Chip Berg -s 1 -c 8 --envelope {name}")
    expect result.exit_code == 1 and result.stdout == ""
    expect result.stderr == "derby: \"{name}\": {reason}\n"
    expect read_file("results/old.txt") == "kept\n"
    expect read_file("derby.wav") == "an older race"
  })
}

test "an envelope can't take the place of an old sound" with scenarios {
  with_tool(() => {
    write_file("derby.wav", "an older race")
    result = run_command("Chip Berg -s 1 -c 8 --envelope derby.wav")
    expect result.exit_code == 1 and result.stdout == ""
    expect result.stderr
      == "derby: \"derby.wav\": the sound goes there, so choose another file for --envelope\n"
    expect read_file("derby.wav") == "an older race"
  })
}
