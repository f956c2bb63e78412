// These tests run the real main on a simulated machine, and try its command line. So do others,
// each on one subject: printouts.tests, reruns.tests, sound_length.tests, envelope.tests and
// saving.tests.
import server/scenarios { read_file_bytes, run_command }

pub fn with_tool(scene: fn()) { scenarios.run(main, autostart: false, scene) }

// Returns the complaint about a wrong command line, which has to save nothing.
fn refusal(arguments: Str) -> Text {
  result = run_command(arguments)
  expect result.exit_code == 2 and result.stdout == ""
  expect read_file_bytes("derby.wav") is none
  result.stderr
}

test "--help shows the usage" with scenarios {
  with_tool(() => {
    result = run_command("--help")
    expect result.exit_code == 0 and result.stdout.contains("usage")
  })
}

test "a race needs two different names" with scenarios {
  with_tool(() => {
    expect refusal("Chip").contains("RIGHT")
    expect refusal("Chip ''").contains("can't be blank")
    expect refusal("Chip chip").contains("different names")
    expect refusal("Chip '\u{200b} \u{2800}'").contains("can't be blank")
    expect refusal("'Ice Cube' 'ICE\u{a0}CU\u{200b}BE'").contains("different names")
  })
}

test "case goes by Unicode's default rules, and not by Turkish ones" with scenarios {
  with_tool(() => { expect run_command("IŞIK Işık -s 1 -c 8").exit_code == 0 })
}

test "numbers outside their range are refused" with scenarios {
  with_tool(() => {
    expect refusal("Chip Berg --corridors 7").contains("from 8 to 24")
    expect refusal("Chip Berg --corridors 25").contains("from 8 to 24")
    expect refusal("Chip Berg --tempo 59").contains("from 60 to 200")
    expect refusal("Chip Berg --tempo 201").contains("from 60 to 200")
    expect refusal("Chip Berg --seed -1").contains("can't be negative")
  })
}

test "a wrong form is refused, and nothing is saved" with scenarios {
  option =
    each("--form tile+boards,boards", "--form tile+carpet+boards,stairs", "--form ''", "--form")

  with_tool(() => {
    expect refusal("Chip Berg {option}").lines()[0].contains("--form")
  })
}

test "a dash isn't taken for standard output" with scenarios {
  with_tool(() => { expect refusal("Chip Berg -s 1 -c 8 -o -").contains("--out") })
}

test "a dash isn't taken for an envelope, and nothing is saved" with scenarios {
  with_tool(() => {
    expect refusal("Chip Berg -s 1 -c 8 --envelope -").lines()[0].contains("--envelope")
    expect read_file_bytes("-") is none
  })
}
