// What it takes to run a race again: its number, its size and any form, and nothing else.
import server/scenarios { read_file_bytes, run_command }
import ./main { with_tool }

// Reads a race back from a printout's first line or an error's last, as the options that run it.
pub fn options_from(line: Str) -> Text {
  title = line.cut_text("race ").1 else panic("the line doesn't give a race")
  match title.trim_suffix(".").replace(" corridors", "").split_text(", ").list()[..] {
    [number, size] => "-s {number} -c {size}"
    [number, size, form] => "-s {number} -c {size} --{form}"
    else => panic("the race doesn't have two or three parts")
  }
}

test "the first line is all that's needed to run a race again" with scenarios {
  options = each("", "-c 8", "-c 24") + each("", " --no-spoilers")
  with_tool(() => {
    heading = run_command("Chip Berg -t 200 {options}").stdout.lines()[0]
    sound = read_file_bytes("derby.wav") else panic("nothing was saved")
    expect sound.starts_with("RIFF")
    again = run_command("Chip Berg -t 200 {options_from(heading)} -o again.wav")
    expect again.exit_code == 0 and again.stdout.lines()[0] == heading
    expect read_file_bytes("again.wav") == sound
  })
}

test "the first line is all that's needed to run a race on form again" with scenarios {
  with_tool(() => {
    first = run_command("Chip Berg -c 8 -t 200 --form stairs+tile,boards").stdout
    sound = read_file_bytes("derby.wav")
    again = run_command("Chip Berg -t 200 {options_from(first.lines()[0])} -o again.wav").stdout
    expect again == first.replace("derby.wav", "again.wav")
    expect read_file_bytes("again.wav") == sound
    expect first.lines()[1] == "Left ear:  Chip, best on tile and stairs"
    expect first.lines()[2] == "Right ear: Berg, best on boards"
  })
}

test "two races with one number and different winners have different headings" with scenarios {
  (option, size, winner) = each(("-c 8", 8, "Chip"), ("", 15, "Berg"))
  with_tool(() => {
    printout = run_command("Chip Berg -s 1 {option}").stdout
    expect printout.starts_with("Ice Cube Corridor Derby, race 1, {size} corridors\n")
    expect printout.contains("\n{winner} wins by ")
  })
}

// Returns the commentary with each cube's name replaced by its ear.
fn result_by_ear(left: Str, right: Str, options: Str) -> Text {
  output = run_command("{left} {right} {options}").stdout
  commentary = output.cut_text("\n\n").1 else panic("no result was printed")
  commentary.replace(left, "LEFT").replace(right, "RIGHT")
}

test "names and tempo have no effect on the route or the result" with scenarios {
  race = "-c 8 -s {each("0", "1", "2", "3 --form tile,boards")}"
  with_tool(() => {
    usual = result_by_ear("Chip", "Berg", "{race} -t 200")
    expect result_by_ear("Berg", "Chip", "{race} -t 200") == usual
    expect result_by_ear("Glaçon", "Z", "{race} -t 200") == usual
    expect result_by_ear("Chip", "Berg", "{race} -t 171") == usual
  })
}
