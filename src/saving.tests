// What the command says, and what it leaves, when the sound or its envelope can't be saved.
import server/scenarios { read_file, read_file_bytes, run_command, write_file }
import ./main { with_tool }
import ./reruns { options_from }

test "no result is printed if the sound can't be saved" with scenarios {
  with_tool(() => {
    result = run_command("Chip Berg -c 8 -t 200 -o missing/derby.wav")
    expect result.exit_code == 1 and result.stdout == ""
    expect result.stderr.contains(`"missing/derby.wav": no such file or folder`)
  })
}

test "any name that the sound can't be saved under gives the race" with scenarios {
  name = each("folder", "folder/old.txt/bet.wav", "x".repeat(256), "x/".repeat(3000))
  with_tool(() => {
    write_file("folder/old.txt", "kept\n")
    result = run_command("Chip Berg -s 1 -c 8 -t 200 -o {name}")
    expect result.exit_code == 1 and result.stdout == ""
    expect result.stderr.starts_with("derby: ")
    expect result.stderr.cut('\n').1 == "That was race 1, 8 corridors.\n"
  })
}

test "an old envelope is kept if the sound can't be saved" with scenarios {
  with_tool(() => {
    write_file("bet.txt", "last week's result\n")
    result = run_command("Chip Berg -c 8 -t 200 -o missing/bet.wav --envelope bet.txt")
    expect result.exit_code == 1 and result.stdout == ""
    expect read_file("bet.txt") == "last week's result\n"
  })
}

test "a folder in the sound's place loses the race, and no old file" with scenarios {
  with_tool(() => {
    write_file("races/old.txt", "kept\n")
    write_file("bet.txt", "last week's result\n")
    result = run_command("Chip Berg -s 4711 -c 8 -o races --envelope bet.txt")
    expect result.exit_code == 1 and result.stdout == ""
    expect result.stderr == "derby: \"races\": it's a folder\nThat was race 4711, 8 corridors.\n"
    expect read_file("races/old.txt") == "kept\n"
    expect read_file("bet.txt") == "last week's result\n"
  })
}

const expected_warning =
  "The sound is new, but its envelope wasn't saved. Don't send an old one with it."

test "an error from saving ends with the race that was lost" with scenarios {
  shared_name = "the sound goes there, so choose another file for --envelope\n{expected_warning}"
  (options, complaint, lost) = each(
    ("-s 1 -o bet --envelope ./bet", `"./bet": ` + shared_name, "1, 8 corridors"),
    (
      "-s 424242 --no-spoilers -o bet --envelope bet",
      `"bet": ` + shared_name,
      "424242, 8 corridors",
    ),
    (
      "-s 5 --form stairs,boards+tile -o bet --envelope bet",
      `"bet": ` + shared_name,
      "5, 8 corridors, form stairs,tile+boards",
    ),
    (
      "-s 31337 -o missing/derby.wav",
      `"missing/derby.wav": no such file or folder`,
      "31337, 8 corridors",
    ),
  )

  with_tool(() => {
    result = run_command("Chip Berg -c 8 {options}")
    expect result.exit_code == 1 and result.stdout == ""
    expect result.stderr == "derby: {complaint}\nThat was race {lost}.\n"
  })
}

// Runs a race over the files of an older one, on a disk that fails after this many syncs. The sound
// takes two, and then the envelope takes two more.
fn run_on_failing_disk(syncs: Int, race: Str) -> scenarios.CommandResult {
  write_file("bet.wav", "an older race")
  write_file("bet.txt", "an older result")
  scenarios.set_disk_fault(:error_after(syncs), optional: true, checks_next_run: false)
  run_command("Chip Berg -c 8 -t 200 {race} -o bet.wav --envelope bet.txt")
}

test "wherever the disk fails, there's a warning just if the envelope is lost after the sound"
    with scenarios {
  syncs = each(0..=4)
  with_tool(() => {
    result = run_on_failing_disk(syncs, "-s 2")
    errors = result.stderr.lines()
    expect (result.exit_code == 0) == (syncs == 4)
    expect result.stderr.starts_with(`derby: "bet.txt"`) == (syncs is 2 | 3)
    expect errors.find(expected_warning) == if syncs is 2 | 3 { some(1) } else { none }
  })
}

test "wherever the disk fails, the error's last line is enough to run that race again"
    with scenarios {
  syncs = each(0..4)
  (option, clause) = each(("", ""), ("--form stairs+tile,boards", ", form tile+stairs,boards"))
  with_tool(() => {
    result = run_on_failing_disk(syncs, option)
    expect result.exit_code == 1 and result.stdout == ""
    saved = read_file_bytes("bet.wav")
    lost = result.stderr.lines().last() else panic("there's no error")
    expect lost.starts_with("That was ") and lost.ends_with(", 8 corridors{clause}.")

    scenarios.set_disk_fault(:ok)
    heading = run_command("Chip Berg -t 200 {options_from(lost)}").stdout.lines()[0]
    expect "{heading}." == lost.replace("That was", "Ice Cube Corridor Derby,")
    expect syncs == 0 or read_file_bytes("derby.wav") == saved
  })
}
