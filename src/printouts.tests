// What the command prints, with whole printouts pinned.
import server/scenarios { read_file_bytes, run_command }
import ./main { with_tool }
import ./race

// race.tests pins many more numbers. This one also pins how main uses them, and the defaults.
test "race 1 is the race that it always has been" with scenarios {
  with_tool(() => {
    expect run_command("Chip Berg -s 1").stdout == """
      Ice Cube Corridor Derby, race 1, 15 corridors
      Left ear:  Chip
      Right ear: Berg
      Saved as derby.wav

      Spa (tile)                Berg by a drip
      West Wing (carpet)        Berg by a puddle
      Piano Bar (boards)        Berg by a puddle
      Service Stairs (stairs)   Chip by a drip
      Lobby (tile)              Chip by a drip
      Lounge (carpet)           Berg by a drip
        ~ The ice machine rumbles, and the last 9 corridors change order. ~
      East Wing (carpet)        Berg by a puddle
      Pool Deck (tile)          Chip by a drip
      Cellar Steps (stairs)     Chip by a splash
        ~ The ice machine rumbles, and the last 6 corridors change order. ~
      Fire Escape (stairs)      Chip by a splash
      Gallery (boards)          Berg by a drip
      Bridal Suite (carpet)     Chip by a drip
        ~ The ice machine rumbles, and the last 3 corridors change order. ~
      Kitchen (tile)            Berg by a drip
      Ballroom (boards)         Berg by a splash
      Billiard Room (boards)    Berg by a puddle

      Berg wins by a drip, in the right ear!

      """
  })
}

test "race 1 is another race in the smallest hotel" with scenarios {
  with_tool(() => {
    expect run_command("Chip Berg -s 1 -c 8").stdout == """
      Ice Cube Corridor Derby, race 1, 8 corridors
      Left ear:  Chip
      Right ear: Berg
      Saved as derby.wav

      Kitchen (tile)            Berg by a drip
      West Wing (carpet)        Chip by a drip
      Billiard Room (boards)    Berg by a drip
      Service Stairs (stairs)   Berg by a puddle
      Lobby (tile)              Berg by a puddle
      East Wing (carpet)        Berg by a puddle
        ~ The ice machine rumbles, and the last 2 corridors change order. ~
      Fire Escape (stairs)      Berg by a puddle
      Ballroom (boards)         Chip by a drip

      Chip wins by a drip, in the left ear!

      """
  })
}

test "the last line names the winner and its ear" with scenarios {
  seed = each(0..4)
  expected = match race.from_seed(8, seed).winner() {
    :left => ("Chip wins", "left ear!")
    :right => ("Berg wins", "right ear!")
  }

  with_tool(() => {
    output = run_command("Chip Berg -c 8 -t 200 -s {seed}").stdout
    last = output.lines().last() else panic("nothing was printed")
    expect last.starts_with(expected.0) and last.ends_with(expected.1)
  })
}

test "names are printed trimmed, with their accents and inner spaces" with scenarios {
  with_tool(() => {
    result = run_command("' Glaçon ' 'Old Frosty' --seed 60 --corridors 8 --tempo 60")
    expect result.exit_code == 0
    expect result.stdout == """
      Ice Cube Corridor Derby, race 60, 8 corridors
      Left ear:  Glaçon
      Right ear: Old Frosty
      Saved as derby.wav

      Lobby (tile)              Glaçon by a drip
      West Wing (carpet)        Old Frosty by a drip
      Ballroom (boards)         Old Frosty by a puddle
      Service Stairs (stairs)   Old Frosty by a splash
      Kitchen (tile)            Old Frosty by a splash
      East Wing (carpet)        Old Frosty by a drip
        ~ The ice machine rumbles, and the last 2 corridors change order. ~
      Fire Escape (stairs)      Old Frosty by a drip
      Billiard Room (boards)    Old Frosty by a splash

      Glaçon wins by a drip, in the left ear!

      """
  })
}

test "names keep their case" with scenarios {
  with_tool(() => {
    expect run_command("IŞIK Işık -s 1 -c 8 --no-spoilers").stdout == """
      Ice Cube Corridor Derby, race 1, 8 corridors
      Left ear:  IŞIK
      Right ear: Işık
      Saved as derby.wav

      For the result, run this again with --seed 1 in place of --no-spoilers.

      """
  })
}

test "a file's name is shown on one line, and saved as given" with scenarios {
  (seed, size, name, shown) = each(
    (
      1,
      8,
      "a\nBerg wins by a drip, in the right ear!",
      `a\x0aBerg wins by a drip, in the right ear!`,
    ),
    (2, 9, "a\u{1b}[2J.wav", `a\x1b[2J.wav`),
    (0, 10, "Café night.wav", "Café night.wav"),
  )

  with_tool(() => {
    result = run_command("Chip Berg -s {seed} -c {size} --no-spoilers -o '{name}'")
    expect result.exit_code == 0
    expect result.stdout == """
      Ice Cube Corridor Derby, race {seed}, {size} corridors
      Left ear:  Chip
      Right ear: Berg
      Saved as {shown}

      For the result, run this again with --seed {seed} in place of --no-spoilers.

      """
    expect read_file_bytes(name) is some(sound) and sound.starts_with("RIFF")
  })
}

test "on form, the leader at the last doorway can be upset" with scenarios {
  with_tool(() => {
    expect run_command("Chip Berg -s 2 -c 8 --form tile+boards,carpet+stairs").stdout == """
      Ice Cube Corridor Derby, race 2, 8 corridors, form tile+boards,carpet+stairs
      Left ear:  Chip, best on tile and boards
      Right ear: Berg, best on carpet and stairs
      Chances:   Berg 67%
      Saved as derby.wav

      Lobby (tile)              Chip by a drip (Berg 67%)
      West Wing (carpet)        Berg by a drip (Berg 67%)
      Ballroom (boards)         Chip by a drip (Berg 67%)
      Fire Escape (stairs)      Berg by a drip (Berg 67%)
      Kitchen (tile)            Chip by a drip (Berg 67%)
      East Wing (carpet)        Berg by a drip (Berg 67%)
        ~ The ice machine rumbles, and the last 2 corridors change order. ~
      Service Stairs (stairs)   Berg by a splash (Berg 67%)
      Billiard Room (boards)    Berg by a drip (Berg 67%)

      Chip wins by a drip, in the left ear!

      """
  })
}

test "on form, the leader at the last doorway can hold on" with scenarios {
  with_tool(() => {
    expect run_command("Chip Berg -s 0 -c 8 --form tile+boards,carpet+stairs").stdout == """
      Ice Cube Corridor Derby, race 0, 8 corridors, form tile+boards,carpet+stairs
      Left ear:  Chip, best on tile and boards
      Right ear: Berg, best on carpet and stairs
      Chances:   Berg 67%
      Saved as derby.wav

      Kitchen (tile)            Chip by a drip (Berg 67%)
      West Wing (carpet)        Berg by a drip (Berg 67%)
      Ballroom (boards)         Chip by a drip (Berg 67%)
      Service Stairs (stairs)   Berg by a drip (Berg 67%)
      Lobby (tile)              Chip by a drip (Berg 67%)
      East Wing (carpet)        Berg by a drip (Berg 67%)
        ~ The ice machine rumbles, and the last 2 corridors change order. ~
      Fire Escape (stairs)      Berg by a splash (Berg 67%)
      Billiard Room (boards)    Berg by a drip (Berg 67%)

      Berg wins by a drip, in the right ear!

      """
  })
}

test "a leader that has used up its floors is the outsider" with scenarios {
  with_tool(() => {
    expect run_command("Chip Berg -s 194 -c 15 --form tile+boards,carpet+stairs").stdout == """
      Ice Cube Corridor Derby, race 194, 15 corridors, form tile+boards,carpet+stairs
      Left ear:  Chip, best on tile and boards
      Right ear: Berg, best on carpet and stairs
      Chances:   Chip 66%
      Saved as derby.wav

      Pool Deck (tile)          Chip by a drip (Chip 66%)
      West Wing (carpet)        Berg by a drip (Chip 66%)
      Billiard Room (boards)    Chip by a drip (Chip 66%)
      Fire Escape (stairs)      Berg by a drip (Chip 66%)
      Lobby (tile)              Chip by a drip (Chip 66%)
      Bridal Suite (carpet)     Berg by a drip (Chip 66%)
        ~ The ice machine rumbles, and the last 9 corridors change order. ~
      Service Stairs (stairs)   Berg by a splash (Chip 68%)
      Cellar Steps (stairs)     Berg by a puddle (Chip 73%)
      East Wing (carpet)        Berg by a puddle (Chip 88%)
        ~ The ice machine rumbles, and the last 6 corridors change order. ~
      Lounge (carpet)           Berg by a puddle (Chip 100%)
      Gallery (boards)          Berg by a splash (Chip 100%)
      Piano Bar (boards)        Berg by a drip (Chip 100%)
        ~ The ice machine rumbles, and the last 3 corridors change order. ~
      Ballroom (boards)         Chip by a drip (Chip 100%)
      Kitchen (tile)            Chip by a splash (Chip 100%)
      Spa (tile)                Chip by a puddle (Chip 100%)

      Chip wins by a puddle, in the left ear!

      """
  })
}

test "the chances follow a race through four rumbles" with scenarios {
  with_tool(() => {
    expect run_command("Chip Berg -s 8 -c 18 --form stairs+boards,carpet+tile").stdout == """
      Ice Cube Corridor Derby, race 8, 18 corridors, form boards+stairs,tile+carpet
      Left ear:  Chip, best on boards and stairs
      Right ear: Berg, best on tile and carpet
      Chances:   Berg 65%
      Saved as derby.wav

      Spa (tile)                Berg by a drip (Berg 65%)
      Lounge (carpet)           Berg by a splash (Berg 65%)
      Piano Bar (boards)        Berg by a drip (Berg 65%)
      Fire Escape (stairs)      Chip by a drip (Berg 65%)
      Pool Deck (tile)          Berg by a drip (Berg 65%)
      Library (carpet)          Berg by a splash (Berg 65%)
        ~ The ice machine rumbles, and the last 12 corridors change order. ~
      West Wing (carpet)        Berg by a puddle (Berg 60%)
      Laundry (tile)            Berg by a puddle (Chip 57%)
      Kitchen (tile)            Berg by a puddle (Chip 76%)
        ~ The ice machine rumbles, and the last 9 corridors change order. ~
      East Wing (carpet)        Berg by a puddle (Chip 86%)
      Lobby (tile)              Berg by a puddle (Chip 98%)
      Gallery (boards)          Berg by a splash (Chip 98%)
        ~ The ice machine rumbles, and the last 6 corridors change order. ~
      Bridal Suite (carpet)     Berg by a puddle (Chip 100%)
      Billiard Room (boards)    Berg by a splash (Chip 100%)
      Service Stairs (stairs)   Berg by a drip (Chip 100%)
        ~ The ice machine rumbles, and the last 3 corridors change order. ~
      Ballroom (boards)         Chip by a drip (Chip 100%)
      Cellar Steps (stairs)     Chip by a splash (Chip 100%)
      Grand Staircase (stairs)  Chip by a puddle (Chip 100%)

      Chip wins by a puddle, in the left ear!

      """
  })
}

test "if --form is given twice, the last counts" with scenarios {
  with_tool(() => {
    result = run_command("Chip Berg -s 9 --form tile,carpet --form boards,stairs")
    expect result.exit_code == 0
    expect result.stdout == """
      Ice Cube Corridor Derby, race 9, 15 corridors, form boards,stairs
      Left ear:  Chip, best on boards
      Right ear: Berg, best on stairs
      Chances:   Chip 62%
      Saved as derby.wav

      Pool Deck (tile)          Berg by a drip (Chip 59%)
      Bridal Suite (carpet)     Berg by a splash (Chip 53%)
      Piano Bar (boards)        Berg by a drip (Chip 53%)
      Fire Escape (stairs)      Berg by a splash (Chip 53%)
      Kitchen (tile)            Berg by a drip (Chip 58%)
      West Wing (carpet)        Berg by a splash (Berg 51%)
        ~ The ice machine rumbles, and the last 9 corridors change order. ~
      Spa (tile)                Berg by a drip (Chip 57%)
      Service Stairs (stairs)   Berg by a splash (Chip 61%)
      Lounge (carpet)           Berg by a puddle (Chip 53%)
        ~ The ice machine rumbles, and the last 6 corridors change order. ~
      Cellar Steps (stairs)     Berg by a puddle (Chip 66%)
      Lobby (tile)              Berg by a splash (Chip 83%)
      Gallery (boards)          Berg by a drip (Chip 83%)
        ~ The ice machine rumbles, and the last 3 corridors change order. ~
      East Wing (carpet)        Chip by a drip (Chip 100%)
      Billiard Room (boards)    Chip by a splash (Chip 100%)
      Ballroom (boards)         Chip by a puddle (Chip 100%)

      Chip wins by a puddle, in the left ear!

      """
  })
}

test "--no-spoilers saves the same race, and prints nothing about how it went" with scenarios {
  with_tool(() => {
    expect run_command("Chip Berg -c 8 -t 200 -s 3 --no-spoilers -o bet.wav").stdout == """
      Ice Cube Corridor Derby, race 3, 8 corridors
      Left ear:  Chip
      Right ear: Berg
      Saved as bet.wav

      For the result, run this again with --seed 3 in place of --no-spoilers.

      """
    expect run_command("Chip Berg -c 8 -t 200 -s 3").stdout.contains(" wins by ")
    expect read_file_bytes("bet.wav") == read_file_bytes("derby.wav")
  })
}

test "--no-spoilers gives the hotel's size too" with scenarios {
  with_tool(() => {
    expect run_command("Chip Berg -s 7 -c 24 -t 200 --no-spoilers -o bet.wav").stdout == """
      Ice Cube Corridor Derby, race 7, 24 corridors
      Left ear:  Chip
      Right ear: Berg
      Saved as bet.wav

      For the result, run this again with --seed 7 in place of --no-spoilers.

      """
  })
}

test "--no-spoilers gives the form and the opening chances" with scenarios {
  (seed, size, typed, form, left, right, odds) = each(
    (7, 15, "boards,stairs", "boards,stairs", "boards", "stairs", "Chip 62%"),
    (1, 8, "tile,boards", "tile,boards", "tile", "boards", "Berg 63%"),
    (3, 24, "stairs+tile,boards", "tile+stairs,boards", "tile and stairs", "boards", "Chip 80%"),
    (2, 13, "boards,stairs", "boards,stairs", "boards", "stairs", "evens"),
  )

  with_tool(() => {
    result = run_command("Chip Berg -s {seed} -c {size} --form {typed} --no-spoilers")
    expect result.exit_code == 0
    expect result.stdout == """
      Ice Cube Corridor Derby, race {seed}, {size} corridors, form {form}
      Left ear:  Chip, best on {left}
      Right ear: Berg, best on {right}
      Chances:   {odds}
      Saved as derby.wav

      For the result, run this again with --seed {seed} in place of --no-spoilers.

      """
  })
}
