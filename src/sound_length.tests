// How long the command's WAV is: long enough after the ring, and the same however the race goes.
import random
import server/scenarios { read_file_bytes, run_command }
import ./cubes { Cubes }
import ./main { with_tool }
import ./melt
import ./race
import ./sample_forms
import ./soundtrack

// Returns the second at which the winner rings the bucket.
fn ring_of(derby: race.Race, tempo: melt.Tempo) -> F64 {
  var grain = random.new(0)
  heard = soundtrack.knocks(derby, Cubes("Chip", "Berg"), tempo, edit grain)
  heard.filter(knock => knock.surface == :bucket).min_by(knock => knock.at)?.at
    else panic("the bucket doesn't ring")
}

// The printout can come as soon as the last byte is in the pipe, which holds up to 1 MiB.
test "a player is two seconds past the ring before the rest of the sound fits in a pipe"
    with scenarios {
  set_time_limit(120s)
  (size, tempo) = each((8, 60), (8, 200), (15, 140), (24, 200))
  form = each(none, some(sample_forms.named("tile+boards,carpet+stairs")))
  seed = each(0..3)
  with_tool(() => {
    option = if form is some(chosen) { "--form {chosen}" } else { "" }
    expect run_command("Chip Berg -s {seed} -c {size} -t {tempo} {option}").exit_code == 0
    sound = read_file_bytes("derby.wav") else panic("nothing was saved")
    played = F64(sound.size - 44 - (1 << 20)) / 176_400.0
    expect played >= ring_of(race.from_seed(size, seed, form), tempo) + 2.0
  })
}

fn saved_size() -> Size {
  read_file_bytes("derby.wav")?.size else panic("nothing was saved")
}

test "two races with different winners have WAVs of one size" with scenarios {
  race = "Chip Berg -c 8 --form tile+boards,carpet+stairs"
  with_tool(() => {
    expect run_command("{race} -s 2").stdout.contains("\nChip wins by ")
    if_chip_wins = saved_size()
    expect run_command("{race} -s 0").stdout.contains("\nBerg wins by ")
    expect saved_size() == if_chip_wins
  })
}

test "a WAV's size depends on nothing but the hotel's size, the tempo and the form" with scenarios {
  set_time_limit(120s)
  options = each("-c 8 -t 60", "-c 15", "-c 24 -t 200")
    + each("", " --form boards,stairs", " --form tile+carpet,boards+stairs")

  with_tool(() => {
    var sizes = Set<Size>()
    for seed, names in ["Chip Berg", "Berg Chip", "Glaçon Z", "A B --no-spoilers --envelope e"] {
      expect run_command("{names} -s {seed} {options}").exit_code == 0
      sizes.add(saved_size())
    }

    expect sizes.size == 1
  })
}
