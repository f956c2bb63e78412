import ./hotel { HotelSize }

test "each cube's part is played in its own ear alone" (size: HotelSize, seed: u32, ear: Ear) {
  derby = race.from_seed(size, seed)
  var rng = random.new(seed)
  pan = if ear == :left { 0.0 } else { 1.0 }
  heard = knocks(derby, 140, edit rng).filter(knock => knock.pan == pan)
  expect heard.map(knock => knock.surface) == score.part(derby, ear).map(note => note.surface)
}
