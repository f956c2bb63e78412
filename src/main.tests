// These tests run the real main on a simulated machine.
import server/scenarios { read_file_bytes, run_command }

fn with_tool(scene: fn()) { scenarios.run(main, autostart: false, scene) }

fn refusal(arguments: Str) -> Text {
  result = run_command(arguments)
  expect result.exit_code == 2 and result.stdout == ""
  result.stderr
}

test "numbers outside their range are refused" with scenarios {
  with_tool(() => {
    expect refusal("Chip Berg --corridors 7").contains("from 8 to 24")
    expect refusal("Chip Berg --corridors 25").contains("from 8 to 24")
    expect refusal("Chip Berg --tempo 59").contains("from 60 to 200")
    expect refusal("Chip Berg --tempo 201").contains("from 60 to 200")
    expect refusal("Chip Berg --seed -1").contains("can't be negative")
  })
}

test "a race needs two different names" with scenarios {
  with_tool(() => {
    expect refusal("Chip").contains("RIGHT")
    expect refusal("Chip ''").contains("can't be blank")
    expect refusal("Chip chip").contains("different names")
  })
}

test "the last line names the winner and its ear" with scenarios {
  seed = each(0..4)
  expected = match race.from_seed(8, seed).winner() {
    :left => ("Chip wins", "left ear!")
    :right => ("Berg wins", "right ear!")
  }

  with_tool(() => {
    output = run_command("Chip Berg -c 8 -t 200 -s {seed}").stdout
    last = output.lines().last() else panic("nothing was printed")
    expect last.starts_with(expected.0) and last.ends_with(expected.1)
  })
}

test "a race's number gives the same file again" with scenarios {
  with_tool(() => {
    card = run_command("Chip Berg -c 8 -t 200").stdout.lines()[0]
    seed = card.words().last() else panic("the card has no number")
    expect run_command("Chip Berg -c 8 -t 200 -s {seed} -o again.wav").exit_code == 0
    first = read_file_bytes("derby.wav") else panic("nothing was saved")
    expect first.starts_with("RIFF")
    expect read_file_bytes("again.wav") == first
  })
}

test "no result is printed if the sound can't be saved" with scenarios {
  with_tool(() => {
    result = run_command("Chip Berg -c 8 -t 200 -o missing/derby.wav")
    expect result.exit_code == 1 and result.stdout == ""
    expect result.stderr.contains("no such file or folder")
  })
}

test "--no-spoilers saves the same race, and prints nothing about how it went" with scenarios {
  with_tool(() => {
    expect run_command("Chip Berg -c 8 -t 200 -s 3 --no-spoilers -o bet.wav").stdout == """
      Ice Cube Corridor Derby, race 3
      Left ear:  Chip
      Right ear: Berg
      Saved as bet.wav

      For the result, run this again with --seed 3 in place of --no-spoilers.

      """
    expect run_command("Chip Berg -c 8 -t 200 -s 3").stdout.contains(" wins by ")
    expect read_file_bytes("bet.wav") == read_file_bytes("derby.wav")
  })
}
