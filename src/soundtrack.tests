import ./hotel { HotelSize }

fn racers() -> Cubes { Cubes("Chip", "Berg") }

test "each cube's part is played in its own ear alone" (size: HotelSize, seed: u32, ear: Ear) {
  derby = race.from_seed(size, seed)
  var rng = random.new(seed)
  pan = if ear == :left { 0.0 } else { 1.0 }
  heard = knocks(derby, racers(), 140, edit rng).filter(knock => knock.pan == pan)
  expect heard.map(knock => knock.surface)
    == score.part(derby, ear, racers().name(ear)).map(note => note.surface)
}

test "the same note is higher each time that a cube plays it" (
  size: HotelSize,
  seed: u32,
  ear: Ear,
) {
  derby = race.from_seed(size, seed)
  var rng = random.new(seed), last_pitch = 0.0
  heard = knocks(derby, racers(), 140, edit rng).filter(knock => knock.pan == pan_of(ear))
  for i, note in score.part(derby, ear, racers().name(ear)) {
    if note.interval != 1.0 { continue }
    expect heard[i].pitch >= last_pitch
    last_pitch = heard[i].pitch
  }

  expect last_pitch > 1.4 * starting_pitch(ear)
}
