// These tests run the real main on a simulated machine.
import server/scenarios { CommandResult, run_command }

fn with_tool(scene: fn()) { scenarios.run(main, autostart: false, scene) }

fn refusal(arguments: Str) -> Text {
  result = run_command(arguments)
  expect result.exit_code == 2 and result.stdout == ""
  result.stderr
}

test "numbers outside their range are refused" with scenarios {
  with_tool(() => {
    expect refusal("--corridors 7").contains("from 8 to 24")
    expect refusal("--corridors 25").contains("from 8 to 24")
    expect refusal("--seed -1").contains("can't be negative")
  })
}
