// These tests run the real main on a simulated machine.
import random
import server/scenarios { read_file, read_file_bytes, run_command, write_file }
import ./sample_forms

fn with_tool(scene: fn()) { scenarios.run(main, autostart: false, scene) }

// Reads a race back from a printout's first line or an error's last, as the options that run it.
fn options_from(line: Str) -> Text {
  title = line.cut_text("race ").1 else panic("the line doesn't give a race")
  match title.trim_suffix(".").replace(" corridors", "").split_text(", ").list()[..] {
    [number, size] => "-s {number} -c {size}"
    [number, size, form] => "-s {number} -c {size} --{form}"
    else => panic("the race doesn't have two or three parts")
  }
}

// Returns the complaint about a wrong command line, which has to save nothing.
fn refusal(arguments: Str) -> Text {
  result = run_command(arguments)
  expect result.exit_code == 2 and result.stdout == ""
  expect read_file_bytes("derby.wav") is none
  result.stderr
}

test "numbers outside their range are refused" with scenarios {
  with_tool(() => {
    expect refusal("Chip Berg --corridors 7").contains("from 8 to 24")
    expect refusal("Chip Berg --corridors 25").contains("from 8 to 24")
    expect refusal("Chip Berg --tempo 59").contains("from 60 to 200")
    expect refusal("Chip Berg --tempo 201").contains("from 60 to 200")
    expect refusal("Chip Berg --seed -1").contains("can't be negative")
  })
}

test "a dash isn't taken for standard output" with scenarios {
  with_tool(() => { expect refusal("Chip Berg -s 1 -c 8 -o -").contains("--out") })
}

test "a race needs two different names" with scenarios {
  with_tool(() => {
    expect refusal("Chip").contains("RIGHT")
    expect refusal("Chip ''").contains("can't be blank")
    expect refusal("Chip chip").contains("different names")
    expect refusal("Chip '\u{200b} \u{2800}'").contains("can't be blank")
    expect refusal("'Ice Cube' 'ICE\u{a0}CU\u{200b}BE'").contains("different names")
  })
}

test "case goes by Unicode's default rules, and not by Turkish ones" with scenarios {
  with_tool(() => { expect run_command("IŞIK Işık -s 1 -c 8").exit_code == 0 })
}

test "the last line names the winner and its ear" with scenarios {
  seed = each(0..4)
  expected = match race.from_seed(8, seed).winner() {
    :left => ("Chip wins", "left ear!")
    :right => ("Berg wins", "right ear!")
  }

  with_tool(() => {
    output = run_command("Chip Berg -c 8 -t 200 -s {seed}").stdout
    last = output.lines().last() else panic("nothing was printed")
    expect last.starts_with(expected.0) and last.ends_with(expected.1)
  })
}

test "no result is printed if the sound can't be saved" with scenarios {
  with_tool(() => {
    result = run_command("Chip Berg -c 8 -t 200 -o missing/derby.wav")
    expect result.exit_code == 1 and result.stdout == ""
    expect result.stderr.contains(`"missing/derby.wav": no such file or folder`)
  })
}

test "--no-spoilers saves the same race, and prints nothing about how it went" with scenarios {
  with_tool(() => {
    expect run_command("Chip Berg -c 8 -t 200 -s 3 --no-spoilers -o bet.wav").stdout == """
      Ice Cube Corridor Derby, race 3, 8 corridors
      Left ear:  Chip
      Right ear: Berg
      Saved as bet.wav

      For the result, run this again with --seed 3 in place of --no-spoilers.

      """
    expect run_command("Chip Berg -c 8 -t 200 -s 3").stdout.contains(" wins by ")
    expect read_file_bytes("bet.wav") == read_file_bytes("derby.wav")
  })
}

// race.tests pins many more numbers. This one also pins how main uses them, and the defaults.
test "race 1 is the race that it always has been" with scenarios {
  with_tool(() => {
    expect run_command("Chip Berg -s 1").stdout == """
      Ice Cube Corridor Derby, race 1, 15 corridors
      Left ear:  Chip
      Right ear: Berg
      Saved as derby.wav

      Spa (tile)                Berg by a drip
      West Wing (carpet)        Berg by a puddle
      Piano Bar (boards)        Berg by a puddle
      Service Stairs (stairs)   Chip by a drip
      Lobby (tile)              Chip by a drip
      Lounge (carpet)           Berg by a drip
        ~ The ice machine rumbles, and the last 9 corridors change order. ~
      East Wing (carpet)        Berg by a puddle
      Pool Deck (tile)          Chip by a drip
      Cellar Steps (stairs)     Chip by a splash
        ~ The ice machine rumbles, and the last 6 corridors change order. ~
      Fire Escape (stairs)      Chip by a splash
      Gallery (boards)          Berg by a drip
      Bridal Suite (carpet)     Chip by a drip
        ~ The ice machine rumbles, and the last 3 corridors change order. ~
      Kitchen (tile)            Berg by a drip
      Ballroom (boards)         Berg by a splash
      Billiard Room (boards)    Berg by a puddle

      Berg wins by a drip, in the right ear!

      """
  })
}

test "race 1 is another race in the smallest hotel" with scenarios {
  with_tool(() => {
    expect run_command("Chip Berg -s 1 -c 8").stdout == """
      Ice Cube Corridor Derby, race 1, 8 corridors
      Left ear:  Chip
      Right ear: Berg
      Saved as derby.wav

      Kitchen (tile)            Berg by a drip
      West Wing (carpet)        Chip by a drip
      Billiard Room (boards)    Berg by a drip
      Service Stairs (stairs)   Berg by a puddle
      Lobby (tile)              Berg by a puddle
      East Wing (carpet)        Berg by a puddle
        ~ The ice machine rumbles, and the last 2 corridors change order. ~
      Fire Escape (stairs)      Berg by a puddle
      Ballroom (boards)         Chip by a drip

      Chip wins by a drip, in the left ear!

      """
  })
}

test "names keep their case" with scenarios {
  with_tool(() => {
    expect run_command("IŞIK Işık -s 1 -c 8 --no-spoilers").stdout == """
      Ice Cube Corridor Derby, race 1, 8 corridors
      Left ear:  IŞIK
      Right ear: Işık
      Saved as derby.wav

      For the result, run this again with --seed 1 in place of --no-spoilers.

      """
  })
}

test "names are printed trimmed, with their accents and inner spaces" with scenarios {
  with_tool(() => {
    result = run_command("' Glaçon ' 'Old Frosty' --seed 60 --corridors 8 --tempo 60")
    expect result.exit_code == 0
    expect result.stdout == """
      Ice Cube Corridor Derby, race 60, 8 corridors
      Left ear:  Glaçon
      Right ear: Old Frosty
      Saved as derby.wav

      Lobby (tile)              Glaçon by a drip
      West Wing (carpet)        Old Frosty by a drip
      Ballroom (boards)         Old Frosty by a puddle
      Service Stairs (stairs)   Old Frosty by a splash
      Kitchen (tile)            Old Frosty by a splash
      East Wing (carpet)        Old Frosty by a drip
        ~ The ice machine rumbles, and the last 2 corridors change order. ~
      Fire Escape (stairs)      Old Frosty by a drip
      Billiard Room (boards)    Old Frosty by a splash

      Glaçon wins by a drip, in the left ear!

      """
  })
}

// Returns the commentary with each cube's name replaced by its ear.
fn result_by_ear(left: Str, right: Str, options: Str) -> Text {
  output = run_command("{left} {right} {options}").stdout
  commentary = output.cut_text("\n\n").1 else panic("no result was printed")
  commentary.replace(left, "LEFT").replace(right, "RIGHT")
}

test "names and tempo have no effect on the route or the result" with scenarios {
  race = "-c 8 -s {each("0", "1", "2", "3 --form tile,boards")}"
  with_tool(() => {
    usual = result_by_ear("Chip", "Berg", "{race} -t 200")
    expect result_by_ear("Berg", "Chip", "{race} -t 200") == usual
    expect result_by_ear("Glaçon", "Z", "{race} -t 200") == usual
    expect result_by_ear("Chip", "Berg", "{race} -t 171") == usual
  })
}

test "two races with one number and different winners have different headings" with scenarios {
  (option, size, winner) = each(("-c 8", 8, "Chip"), ("", 15, "Berg"))
  with_tool(() => {
    printout = run_command("Chip Berg -s 1 {option}").stdout
    expect printout.starts_with("Ice Cube Corridor Derby, race 1, {size} corridors\n")
    expect printout.contains("\n{winner} wins by ")
  })
}

test "--no-spoilers gives the hotel's size too" with scenarios {
  with_tool(() => {
    expect run_command("Chip Berg -s 7 -c 24 -t 200 --no-spoilers -o bet.wav").stdout == """
      Ice Cube Corridor Derby, race 7, 24 corridors
      Left ear:  Chip
      Right ear: Berg
      Saved as bet.wav

      For the result, run this again with --seed 7 in place of --no-spoilers.

      """
  })
}

test "the first line is all that's needed to run a race again" with scenarios {
  options = each("", "-c 8", "-c 24") + each("", " --no-spoilers")
  with_tool(() => {
    heading = run_command("Chip Berg -t 200 {options}").stdout.lines()[0]
    sound = read_file_bytes("derby.wav") else panic("nothing was saved")
    expect sound.starts_with("RIFF")
    again = run_command("Chip Berg -t 200 {options_from(heading)} -o again.wav")
    expect again.exit_code == 0 and again.stdout.lines()[0] == heading
    expect read_file_bytes("again.wav") == sound
  })
}

test "a file's name is shown on one line, and saved as given" with scenarios {
  (seed, size, name, shown) = each(
    (
      1,
      8,
      "a\nBerg wins by a drip, in the right ear!",
      `a\x0aBerg wins by a drip, in the right ear!`,
    ),
    (2, 9, "a\u{1b}[2J.wav", `a\x1b[2J.wav`),
    (0, 10, "Café night.wav", "Café night.wav"),
  )

  with_tool(() => {
    result = run_command("Chip Berg -s {seed} -c {size} --no-spoilers -o '{name}'")
    expect result.exit_code == 0
    expect result.stdout == """
      Ice Cube Corridor Derby, race {seed}, {size} corridors
      Left ear:  Chip
      Right ear: Berg
      Saved as {shown}

      For the result, run this again with --seed {seed} in place of --no-spoilers.

      """
    expect read_file_bytes(name) is some(sound) and sound.starts_with("RIFF")
  })
}

test "a wrong form is refused, and nothing is saved" with scenarios {
  option =
    each("--form tile+boards,boards", "--form tile+carpet+boards,stairs", "--form ''", "--form")

  with_tool(() => {
    expect refusal("Chip Berg {option}").lines()[0].contains("--form")
  })
}

test "the first line is all that's needed to run a race on form again" with scenarios {
  with_tool(() => {
    first = run_command("Chip Berg -c 8 -t 200 --form stairs+tile,boards").stdout
    sound = read_file_bytes("derby.wav")
    again = run_command("Chip Berg -t 200 {options_from(first.lines()[0])} -o again.wav").stdout
    expect again == first.replace("derby.wav", "again.wav")
    expect read_file_bytes("again.wav") == sound
    expect first.lines()[1] == "Left ear:  Chip, best on tile and stairs"
    expect first.lines()[2] == "Right ear: Berg, best on boards"
  })
}

test "if --form is given twice, the last counts" with scenarios {
  with_tool(() => {
    result = run_command("Chip Berg -s 9 --form tile,carpet --form boards,stairs")
    expect result.exit_code == 0
    expect result.stdout == """
      Ice Cube Corridor Derby, race 9, 15 corridors, form boards,stairs
      Left ear:  Chip, best on boards
      Right ear: Berg, best on stairs
      Chances:   Chip 62%
      Saved as derby.wav

      Pool Deck (tile)          Berg by a drip (Chip 59%)
      Bridal Suite (carpet)     Berg by a splash (Chip 53%)
      Piano Bar (boards)        Berg by a drip (Chip 53%)
      Fire Escape (stairs)      Berg by a splash (Chip 53%)
      Kitchen (tile)            Berg by a drip (Chip 58%)
      West Wing (carpet)        Berg by a splash (Berg 51%)
        ~ The ice machine rumbles, and the last 9 corridors change order. ~
      Spa (tile)                Berg by a drip (Chip 57%)
      Service Stairs (stairs)   Berg by a splash (Chip 61%)
      Lounge (carpet)           Berg by a puddle (Chip 53%)
        ~ The ice machine rumbles, and the last 6 corridors change order. ~
      Cellar Steps (stairs)     Berg by a puddle (Chip 66%)
      Lobby (tile)              Berg by a splash (Chip 83%)
      Gallery (boards)          Berg by a drip (Chip 83%)
        ~ The ice machine rumbles, and the last 3 corridors change order. ~
      East Wing (carpet)        Chip by a drip (Chip 100%)
      Billiard Room (boards)    Chip by a splash (Chip 100%)
      Ballroom (boards)         Chip by a puddle (Chip 100%)

      Chip wins by a puddle, in the left ear!

      """
  })
}

test "on form, the leader at the last doorway can be upset" with scenarios {
  with_tool(() => {
    expect run_command("Chip Berg -s 2 -c 8 --form tile+boards,carpet+stairs").stdout == """
      Ice Cube Corridor Derby, race 2, 8 corridors, form tile+boards,carpet+stairs
      Left ear:  Chip, best on tile and boards
      Right ear: Berg, best on carpet and stairs
      Chances:   Berg 67%
      Saved as derby.wav

      Lobby (tile)              Chip by a drip (Berg 67%)
      West Wing (carpet)        Berg by a drip (Berg 67%)
      Ballroom (boards)         Chip by a drip (Berg 67%)
      Fire Escape (stairs)      Berg by a drip (Berg 67%)
      Kitchen (tile)            Chip by a drip (Berg 67%)
      East Wing (carpet)        Berg by a drip (Berg 67%)
        ~ The ice machine rumbles, and the last 2 corridors change order. ~
      Service Stairs (stairs)   Berg by a splash (Berg 67%)
      Billiard Room (boards)    Berg by a drip (Berg 67%)

      Chip wins by a drip, in the left ear!

      """
  })
}

test "on form, the leader at the last doorway can hold on" with scenarios {
  with_tool(() => {
    expect run_command("Chip Berg -s 0 -c 8 --form tile+boards,carpet+stairs").stdout == """
      Ice Cube Corridor Derby, race 0, 8 corridors, form tile+boards,carpet+stairs
      Left ear:  Chip, best on tile and boards
      Right ear: Berg, best on carpet and stairs
      Chances:   Berg 67%
      Saved as derby.wav

      Kitchen (tile)            Chip by a drip (Berg 67%)
      West Wing (carpet)        Berg by a drip (Berg 67%)
      Ballroom (boards)         Chip by a drip (Berg 67%)
      Service Stairs (stairs)   Berg by a drip (Berg 67%)
      Lobby (tile)              Chip by a drip (Berg 67%)
      East Wing (carpet)        Berg by a drip (Berg 67%)
        ~ The ice machine rumbles, and the last 2 corridors change order. ~
      Fire Escape (stairs)      Berg by a splash (Berg 67%)
      Billiard Room (boards)    Berg by a drip (Berg 67%)

      Berg wins by a drip, in the right ear!

      """
  })
}

test "a leader that has used up its floors is the outsider" with scenarios {
  with_tool(() => {
    expect run_command("Chip Berg -s 194 -c 15 --form tile+boards,carpet+stairs").stdout == """
      Ice Cube Corridor Derby, race 194, 15 corridors, form tile+boards,carpet+stairs
      Left ear:  Chip, best on tile and boards
      Right ear: Berg, best on carpet and stairs
      Chances:   Chip 66%
      Saved as derby.wav

      Pool Deck (tile)          Chip by a drip (Chip 66%)
      West Wing (carpet)        Berg by a drip (Chip 66%)
      Billiard Room (boards)    Chip by a drip (Chip 66%)
      Fire Escape (stairs)      Berg by a drip (Chip 66%)
      Lobby (tile)              Chip by a drip (Chip 66%)
      Bridal Suite (carpet)     Berg by a drip (Chip 66%)
        ~ The ice machine rumbles, and the last 9 corridors change order. ~
      Service Stairs (stairs)   Berg by a splash (Chip 68%)
      Cellar Steps (stairs)     Berg by a puddle (Chip 73%)
      East Wing (carpet)        Berg by a puddle (Chip 88%)
        ~ The ice machine rumbles, and the last 6 corridors change order. ~
      Lounge (carpet)           Berg by a puddle (Chip 100%)
      Gallery (boards)          Berg by a splash (Chip 100%)
      Piano Bar (boards)        Berg by a drip (Chip 100%)
        ~ The ice machine rumbles, and the last 3 corridors change order. ~
      Ballroom (boards)         Chip by a drip (Chip 100%)
      Kitchen (tile)            Chip by a splash (Chip 100%)
      Spa (tile)                Chip by a puddle (Chip 100%)

      Chip wins by a puddle, in the left ear!

      """
  })
}

test "the chances follow a race through four rumbles" with scenarios {
  with_tool(() => {
    expect run_command("Chip Berg -s 8 -c 18 --form stairs+boards,carpet+tile").stdout == """
      Ice Cube Corridor Derby, race 8, 18 corridors, form boards+stairs,tile+carpet
      Left ear:  Chip, best on boards and stairs
      Right ear: Berg, best on tile and carpet
      Chances:   Berg 65%
      Saved as derby.wav

      Spa (tile)                Berg by a drip (Berg 65%)
      Lounge (carpet)           Berg by a splash (Berg 65%)
      Piano Bar (boards)        Berg by a drip (Berg 65%)
      Fire Escape (stairs)      Chip by a drip (Berg 65%)
      Pool Deck (tile)          Berg by a drip (Berg 65%)
      Library (carpet)          Berg by a splash (Berg 65%)
        ~ The ice machine rumbles, and the last 12 corridors change order. ~
      West Wing (carpet)        Berg by a puddle (Berg 60%)
      Laundry (tile)            Berg by a puddle (Chip 57%)
      Kitchen (tile)            Berg by a puddle (Chip 76%)
        ~ The ice machine rumbles, and the last 9 corridors change order. ~
      East Wing (carpet)        Berg by a puddle (Chip 86%)
      Lobby (tile)              Berg by a puddle (Chip 98%)
      Gallery (boards)          Berg by a splash (Chip 98%)
        ~ The ice machine rumbles, and the last 6 corridors change order. ~
      Bridal Suite (carpet)     Berg by a puddle (Chip 100%)
      Billiard Room (boards)    Berg by a splash (Chip 100%)
      Service Stairs (stairs)   Berg by a drip (Chip 100%)
        ~ The ice machine rumbles, and the last 3 corridors change order. ~
      Ballroom (boards)         Chip by a drip (Chip 100%)
      Cellar Steps (stairs)     Chip by a splash (Chip 100%)
      Grand Staircase (stairs)  Chip by a puddle (Chip 100%)

      Chip wins by a puddle, in the left ear!

      """
  })
}

test "--no-spoilers gives the form and the opening chances" with scenarios {
  (seed, size, typed, form, left, right, odds) = each(
    (7, 15, "boards,stairs", "boards,stairs", "boards", "stairs", "Chip 62%"),
    (1, 8, "tile,boards", "tile,boards", "tile", "boards", "Berg 63%"),
    (3, 24, "stairs+tile,boards", "tile+stairs,boards", "tile and stairs", "boards", "Chip 80%"),
    (2, 13, "boards,stairs", "boards,stairs", "boards", "stairs", "evens"),
  )

  with_tool(() => {
    result = run_command("Chip Berg -s {seed} -c {size} --form {typed} --no-spoilers")
    expect result.exit_code == 0
    expect result.stdout == """
      Ice Cube Corridor Derby, race {seed}, {size} corridors, form {form}
      Left ear:  Chip, best on {left}
      Right ear: Berg, best on {right}
      Chances:   {odds}
      Saved as derby.wav

      For the result, run this again with --seed {seed} in place of --no-spoilers.

      """
  })
}

// The tests above pin what both of these races print without an envelope.
test "an envelope holds the usual printout, which gains a line and no more" with scenarios {
  race = each("-s 1 -c 8", "-s 194 -c 15 --form tile+boards,carpet+stairs")
  with_tool(() => {
    usual = run_command("Chip Berg {race}").stdout
    sound = read_file_bytes("derby.wav")
    result = run_command("Chip Berg {race} --envelope result.txt")
    expect result.exit_code == 0 and result.stderr == ""
    expect result.stdout == usual.replace("derby.wav\n", "derby.wav\nSealed in result.txt\n")
    expect read_file("result.txt") == usual
    expect read_file_bytes("derby.wav") == sound
  })
}

test "with --no-spoilers, the result is only in the envelope" with scenarios {
  (race, name, card) = each(
    (
      "-s 7 -c 24 -t 200 -o bet.wav",
      "bet.txt",
      """
        Ice Cube Corridor Derby, race 7, 24 corridors
        Left ear:  Chip
        Right ear: Berg
        Saved as bet.wav
        Sealed in bet.txt
        """,
    ),
    (
      "-s 7 -c 15 --form boards,stairs",
      "Café night/round 1.txt",
      """
        Ice Cube Corridor Derby, race 7, 15 corridors, form boards,stairs
        Left ear:  Chip, best on boards
        Right ear: Berg, best on stairs
        Chances:   Chip 62%
        Saved as derby.wav
        Sealed in Café night/round 1.txt
        """,
    ),
    (
      "-s 0 -c 10 -o 'Café night.wav'",
      "a\nBerg wins by a drip, in the right ear!",
      """
        Ice Cube Corridor Derby, race 0, 10 corridors
        Left ear:  Chip
        Right ear: Berg
        Saved as Café night.wav
        Sealed in a\\x0aBerg wins by a drip, in the right ear!
        """,
    ),
  )

  with_tool(() => {
    write_file("Café night/round 1.txt", "last week's result\n")
    result = run_command("Chip Berg {race} --no-spoilers --envelope '{name}'")
    expect result.exit_code == 0 and result.stderr == ""
    expect result.stdout == "{card}\n\nFor the result, open the envelope.\n"
    expect read_file(name) == run_command("Chip Berg {race}").stdout
  })
}

test "the envelope tells this run's race when no number was chosen" with scenarios {
  options = "-c 8 {each("", "--form tile,boards")} --no-spoilers --envelope bet.txt"
  with_tool(() => {
    heading = run_command("Chip Berg -t 200 {options}").stdout.lines()[0]
    sound = read_file_bytes("derby.wav")
    expect read_file("bet.txt") == run_command("Chip Berg -t 200 {options_from(heading)}").stdout
    expect read_file_bytes("derby.wav") == sound
  })
}

test "if the envelope can't be saved, there's no printout and the old sound is kept"
    with scenarios {
  (name, reason) =
    each(("missing/result.txt", "no such file or folder"), ("results", "it's a folder"))

  with_tool(() => {
    write_file("results/old.txt", "kept\n")
    write_file("derby.wav", "an older race")
    result = run_command("Chip Berg -s 1 -c 8 --envelope {name}")
    expect result.exit_code == 1 and result.stdout == ""
    expect result.stderr == "derby: \"{name}\": {reason}\n"
    expect read_file("results/old.txt") == "kept\n"
    expect read_file("derby.wav") == "an older race"
  })
}

test "an old envelope is kept if the sound can't be saved" with scenarios {
  with_tool(() => {
    write_file("bet.txt", "last week's result\n")
    result = run_command("Chip Berg -c 8 -t 200 -o missing/bet.wav --envelope bet.txt")
    expect result.exit_code == 1 and result.stdout == ""
    expect read_file("bet.txt") == "last week's result\n"
  })
}

test "an envelope can't take the place of an old sound" with scenarios {
  with_tool(() => {
    write_file("derby.wav", "an older race")
    result = run_command("Chip Berg -s 1 -c 8 --envelope derby.wav")
    expect result.exit_code == 1 and result.stdout == ""
    expect result.stderr
      == "derby: \"derby.wav\": the sound goes there, so choose another file for --envelope\n"
    expect read_file("derby.wav") == "an older race"
  })
}

test "a folder in the sound's place loses the race, and no old file" with scenarios {
  with_tool(() => {
    write_file("races/old.txt", "kept\n")
    write_file("bet.txt", "last week's result\n")
    result = run_command("Chip Berg -s 4711 -c 8 -o races --envelope bet.txt")
    expect result.exit_code == 1 and result.stdout == ""
    expect result.stderr == "derby: \"races\": it's a folder\nThat was race 4711, 8 corridors.\n"
    expect read_file("races/old.txt") == "kept\n"
    expect read_file("bet.txt") == "last week's result\n"
  })
}

test "a dash isn't taken for an envelope, and nothing is saved" with scenarios {
  with_tool(() => {
    expect refusal("Chip Berg -s 1 -c 8 --envelope -").lines()[0].contains("--envelope")
    expect read_file_bytes("-") is none
  })
}

// Returns the second at which the winner rings the bucket.
fn ring_of(derby: race.Race, tempo: melt.Tempo) -> F64 {
  var grain = random.new(0)
  heard = soundtrack.knocks(derby, Cubes("Chip", "Berg"), tempo, edit grain)
  heard.filter(knock => knock.surface == :bucket).min_by(knock => knock.at)?.at
    else panic("the bucket doesn't ring")
}

// The printout can come as soon as the last byte is in the pipe, which holds up to 1 MiB.
test "a player is two seconds past the ring before the rest of the sound fits in a pipe"
    with scenarios {
  set_time_limit(120s)
  (size, tempo) = each((8, 60), (8, 200), (15, 140), (24, 200))
  form = each(none, some(sample_forms.named("tile+boards,carpet+stairs")))
  seed = each(0..3)
  with_tool(() => {
    option = if form is some(chosen) { "--form {chosen}" } else { "" }
    expect run_command("Chip Berg -s {seed} -c {size} -t {tempo} {option}").exit_code == 0
    sound = read_file_bytes("derby.wav") else panic("nothing was saved")
    played = F64(sound.size - 44 - (1 << 20)) / 176_400.0
    expect played >= ring_of(race.from_seed(size, seed, form), tempo) + 2.0
  })
}

test "two races with different winners have WAVs of one size" with scenarios {
  race = "Chip Berg -c 8 --form tile+boards,carpet+stairs"
  with_tool(() => {
    expect run_command("{race} -s 2").stdout.contains("\nChip wins by ")
    if_chip_wins = saved_size()
    expect run_command("{race} -s 0").stdout.contains("\nBerg wins by ")
    expect saved_size() == if_chip_wins
  })
}

fn saved_size() -> Size {
  read_file_bytes("derby.wav")?.size else panic("nothing was saved")
}

test "a WAV's size depends on nothing but the hotel's size, the tempo and the form" with scenarios {
  set_time_limit(120s)
  options = each("-c 8 -t 60", "-c 15", "-c 24 -t 200")
    + each("", " --form boards,stairs", " --form tile+carpet,boards+stairs")

  with_tool(() => {
    var sizes = Set<Size>()
    for seed, names in ["Chip Berg", "Berg Chip", "Glaçon Z", "A B --no-spoilers --envelope e"] {
      expect run_command("{names} -s {seed} {options}").exit_code == 0
      sizes.add(saved_size())
    }

    expect sizes.size == 1
  })
}

const stale_warning =
  "The sound is new, but its envelope wasn't saved. Don't send an old one with it."

// Runs a race over the files of an older one, on a disk that fails after this many syncs. The sound
// takes two, and then the envelope takes two more.
fn run_on_failing_disk(syncs: Int, race: Str) -> scenarios.CommandResult {
  write_file("bet.wav", "an older race")
  write_file("bet.txt", "an older result")
  scenarios.set_disk_fault(:error_after(syncs), optional: true, checks_next_run: false)
  run_command("Chip Berg -c 8 -t 200 {race} -o bet.wav --envelope bet.txt")
}

test "wherever the disk fails, there's a warning just if the envelope is lost after the sound"
    with scenarios {
  syncs = each(0..=4)
  with_tool(() => {
    result = run_on_failing_disk(syncs, "-s 2")
    errors = result.stderr.lines()
    expect (result.exit_code == 0) == (syncs == 4)
    expect result.stderr.starts_with(`derby: "bet.txt"`) == (syncs is 2 | 3)
    expect errors.find(stale_warning) == if syncs is 2 | 3 { some(1) } else { none }
  })
}

test "an error from saving ends with the race that was lost" with scenarios {
  shared_name = "the sound goes there, so choose another file for --envelope\n{stale_warning}"
  (options, complaint, lost) = each(
    ("-s 1 -o bet --envelope ./bet", `"./bet": ` + shared_name, "1, 8 corridors"),
    (
      "-s 424242 --no-spoilers -o bet --envelope bet",
      `"bet": ` + shared_name,
      "424242, 8 corridors",
    ),
    (
      "-s 5 --form stairs,boards+tile -o bet --envelope bet",
      `"bet": ` + shared_name,
      "5, 8 corridors, form stairs,tile+boards",
    ),
    (
      "-s 31337 -o missing/derby.wav",
      `"missing/derby.wav": no such file or folder`,
      "31337, 8 corridors",
    ),
  )

  with_tool(() => {
    result = run_command("Chip Berg -c 8 {options}")
    expect result.exit_code == 1 and result.stdout == ""
    expect result.stderr == "derby: {complaint}\nThat was race {lost}.\n"
  })
}

test "wherever the disk fails, the error's last line is enough to run that race again"
    with scenarios {
  syncs = each(0..4)
  (option, clause) = each(("", ""), ("--form stairs+tile,boards", ", form tile+stairs,boards"))
  with_tool(() => {
    result = run_on_failing_disk(syncs, option)
    expect result.exit_code == 1 and result.stdout == ""
    saved = read_file_bytes("bet.wav")
    lost = result.stderr.lines().last() else panic("there's no error")
    expect lost.starts_with("That was ") and lost.ends_with(", 8 corridors{clause}.")

    scenarios.set_disk_fault(:ok)
    heading = run_command("Chip Berg -t 200 {options_from(lost)}").stdout.lines()[0]
    expect "{heading}." == lost.replace("That was", "Ice Cube Corridor Derby,")
    expect syncs == 0 or read_file_bytes("derby.wav") == saved
  })
}

test "any name that the sound can't be saved under gives the race" with scenarios {
  name = each("folder", "folder/old.txt/bet.wav", "x".repeat(256), "x/".repeat(3000))
  with_tool(() => {
    write_file("folder/old.txt", "kept\n")
    result = run_command("Chip Berg -s 1 -c 8 -t 200 -o {name}")
    expect result.exit_code == 1 and result.stdout == ""
    expect result.stderr.starts_with("derby: ")
    expect result.stderr.cut('\n').1 == "That was race 1, 8 corridors.\n"
  })
}
