// These tests run the real main on a simulated machine.
import server/scenarios { CommandResult, run_command }

fn with_tool(scene: fn()) { scenarios.run(main, autostart: false, scene) }

fn refusal(arguments: Str) -> Text {
  result = run_command(arguments)
  expect result.exit_code == 2 and result.stdout == ""
  result.stderr
}

test "numbers outside their range are refused" with scenarios {
  with_tool(() => {
    expect refusal("Chip Berg --corridors 7").contains("from 8 to 24")
    expect refusal("Chip Berg --corridors 25").contains("from 8 to 24")
    expect refusal("Chip Berg --seed -1").contains("can't be negative")
  })
}

test "a race needs two different names" with scenarios {
  with_tool(() => {
    expect refusal("Chip").contains("RIGHT")
    expect refusal("Chip ''").contains("can't be blank")
    expect refusal("Chip chip").contains("different names")
  })
}

test "the last line names the winner and its ear" (seed: u16) with scenarios {
  expected = match race.from_seed(8, seed).winner() {
    :left => ("Chip wins", "left ear!")
    :right => ("Berg wins", "right ear!")
  }

  with_tool(() => {
    output = run_command("Chip Berg -c 8 -s {seed}").stdout
    last = output.lines().last() else panic("nothing was printed")
    expect last.starts_with(expected.0) and last.ends_with(expected.1)
  })
}
