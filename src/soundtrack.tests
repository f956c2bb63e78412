import ./sample_forms

fn racers() -> Cubes { Cubes("Chip", "Berg") }

test "each cube's part is played in its own ear alone" (
  size: HotelSize,
  seed: u32,
  form: Form?,
  ear: Ear,
) {
  derby = race.from_seed(size, seed, form)
  var rng = random.new(seed)
  pan = if ear == :left { 0.0 } else { 1.0 }
  heard = knocks(derby, racers(), 140, edit rng).filter(knock => knock.pan == pan)
  expect heard.map(knock => knock.surface)
    == score.part(derby, ear, racers().name(ear)).map(note => note.surface)
}

// An accent is 1.8 times as strong as a light knock, and a low knock is a quarter lower.
test "grain and melting never blur an accent or a low knock" (
  size: HotelSize,
  seed: u32,
  form: Form?,
  ear: Ear,
) {
  derby = race.from_seed(size, seed, form)
  var rng = random.new(seed)
  heard = knocks(derby, racers(), 140, edit rng).filter(knock => knock.pan == pan_of(ear))
  notes = score.part(derby, ear, racers().name(ear))
  for i, note in notes { expect 0.89 < heard[i].force / note.force <= 1.0 }
  for i in 1..notes.size {
    step = heard[i].pitch / heard[i - 1].pitch
    expect 1.0 < step / (notes[i].interval / notes[i - 1].interval) < 1.1
  }
}

test "the same note is higher each time that a cube plays it" (
  size: HotelSize,
  seed: u32,
  form: Form?,
  ear: Ear,
) {
  derby = race.from_seed(size, seed, form)
  var rng = random.new(seed), last_pitch = 0.0
  heard = knocks(derby, racers(), 140, edit rng).filter(knock => knock.pan == pan_of(ear))
  for i, note in score.part(derby, ear, racers().name(ear)) {
    if note.interval != 1.0 { continue }
    expect heard[i].pitch >= last_pitch
    last_pitch = heard[i].pitch
  }

  expect last_pitch > 1.4 * starting_pitch(ear)
}

test "the winner's ear rings the bucket first and loudest, and has the last word" (
  size: HotelSize,
  tempo: Tempo,
  seed: u32,
  form: Form?,
) {
  derby = race.from_seed(size, seed, form)
  var rng = random.new(seed)
  heard = knocks(derby, racers(), tempo, edit rng).sorted_by(knock => knock.at)
  [first, second] = heard.filter(knock => knock.surface == :bucket)[..] else panic("not two rings")
  winning_pan = if derby.winner() == :left { 0.0 } else { 1.0 }
  expect first.pan == winning_pan and second.pan == 1.0 - winning_pan
  expect second.at - first.at > 0.1
  expect first.force > 3.0 * second.force
  expect heard.all(knock => knock.at <= second.at or knock.pan == winning_pan)
}

test "each reshuffle is heard as hundreds of cubes, and nothing else sounds like it" (
  size: HotelSize,
  tempo: Tempo,
  seed: u32,
  form: Form?,
) {
  derby = race.from_seed(size, seed, form)
  var rng = random.new(seed)
  heard = knocks(derby, racers(), tempo, edit rng)
  melt = Melt(tempo, score.last_tick(derby))
  starts = derby.legs.filter_map(leg => leg.rumble)
  for start in starts {
    (from, to) = (melt.seconds(start), melt.seconds(start + 32))
    during = heard.filter(knock => from <= knock.at < to)
    expect during.size == 400 and during.all(knock => knock.surface == :machine)
  }

  expect heard.count(knock => knock.surface == :machine) == 400 * starts.size
}

// The finish is moved up to the start, so that the rest of the race needn't be mixed.
test "the finish has died away before the sound ends" (size: HotelSize, seed: u32, form: Form?) {
  derby = race.from_seed(size, seed, form)
  tempo = each(60, 200)
  var rng = random.new(seed)
  ring = Melt(tempo, score.last_tick(derby)).seconds(derby.finish.at)
  finish = knocks(derby, racers(), tempo, edit rng)
    .filter(heard => heard.at >= ring)
    .map(heard => Knock { ..heard, at: heard.at - ring })
  expect knock.render(finish).size < knock.frames_in(seconds_after_the_ring)
}

// No race of eight corridors is slower than these, which are the first to take that long.
test "the sound lasts until 8.5 s after the ring of the slowest race" (tempo: Tempo) {
  for (seed, form) in [(60_409, none), (58, some(sample_forms.named("boards,stairs")))] {
    slowest = race.from_seed(8, seed, form)
    ring = Melt(tempo, score.last_tick(slowest)).seconds(slowest.finish.at)
    expect (F64(length(8, tempo, form)) / 44_100.0 - ring - 8.5).abs() < 0.001
  }
}
