import ./sample_forms

// Picks a race, and the grain of its knocks.
data Sample { size: HotelSize, seed: u32, form: Form? }

data Performance { derby: Race, cubes: Cubes, melt: Melt, knocks: List<Knock> }

fn Sample.play(self, tempo: Tempo = 140) -> Performance {
  derby = race.from_seed(@size, @seed, @form)
  cubes = Cubes("Chip", "Berg")
  var rng = random.new(@seed)
  played = knocks(derby, cubes, tempo, edit rng)
  Performance { derby, cubes, melt: Melt(tempo, score.last_tick(derby)), knocks: played }
}

// The knocks that are in this ear alone, and the notes of its cube.
fn Performance.in_ear(self, ear: Ear) -> (List<Knock>, List<score.Note>) {
  pan = if ear == :left { 0.0 } else { 1.0 }
  (@knocks.filter(knock => knock.pan == pan), score.part(@derby, ear, @cubes.name(ear)))
}

test "each cube's part is played in its own ear alone" (sample: Sample, ear: Ear) {
  (heard, notes) = sample.play().in_ear(ear)
  expect heard.map(knock => knock.surface) == notes.map(note => note.surface)
}

// An accent is 1.8 times as strong as a light knock, and a low knock is a quarter lower.
test "grain and melting never blur an accent or a low knock" (sample: Sample, ear: Ear) {
  (heard, notes) = sample.play().in_ear(ear)
  for i, note in notes { expect 0.89 < heard[i].force / note.force <= 1.0 }
  for i in 1..notes.size {
    step = heard[i].pitch / heard[i - 1].pitch
    expect 1.0 < step / (notes[i].interval / notes[i - 1].interval) < 1.1
  }
}

test "the same note is higher each time that a cube plays it" (sample: Sample, ear: Ear) {
  (heard, notes) = sample.play().in_ear(ear)
  var last_pitch = 0.0
  for i, note in notes {
    if note.interval != 1.0 { continue }
    expect heard[i].pitch >= last_pitch
    last_pitch = heard[i].pitch
  }

  expect last_pitch > 1.4 * starting_pitch(ear)
}

test "the winner's ear rings the bucket first and loudest, and has the last word" (
  sample: Sample,
  tempo: Tempo,
) {
  played = sample.play(tempo)
  heard = played.knocks.sorted_by(knock => knock.at)
  [first, second] = heard.filter(knock => knock.surface == :bucket)[..] else panic("not two rings")
  winning_pan = if played.derby.winner() == :left { 0.0 } else { 1.0 }
  expect first.pan == winning_pan and second.pan == 1.0 - winning_pan
  expect second.at - first.at > 0.1
  expect first.force > 3.0 * second.force
  expect heard.all(knock => knock.at <= second.at or knock.pan == winning_pan)
}

test "each reshuffle is heard as hundreds of cubes, and nothing else sounds like it" (
  sample: Sample,
  tempo: Tempo,
) {
  played = sample.play(tempo)
  starts = played.derby.legs.filter_map(leg => leg.rumble)
  for start in starts {
    (from, to) = (played.melt.seconds(start), played.melt.seconds(start + 32))
    during = played.knocks.filter(knock => from <= knock.at < to)
    expect during.size == 400 and during.all(knock => knock.surface == :machine)
  }

  expect played.knocks.count(knock => knock.surface == :machine) == 400 * starts.size
}

// The finish is moved up to the start, so that the rest of the race needn't be mixed.
test "the finish has died away before the sound ends" (sample: Sample) {
  played = sample.play(each(60, 200))
  ring = played.melt.seconds(played.derby.finish.at)
  finish = played.knocks
    .filter(heard => heard.at >= ring)
    .map(heard => Knock { ..heard, at: heard.at - ring })
  expect knock.render(finish).size < knock.frames_in(seconds_after_the_ring)
}

// No race of eight corridors is slower than these, which are the first to take that long.
test "the sound lasts until 8.5 s after the ring of the slowest race" (tempo: Tempo) {
  for (seed, form) in [(60_409, none), (58, some(sample_forms.named("boards,stairs")))] {
    slowest = race.from_seed(8, seed, form)
    ring = Melt(tempo, score.last_tick(slowest)).seconds(slowest.finish.at)
    expect (F64(length(8, tempo, form)) / 44_100.0 - ring - 8.5).abs() < 0.001
  }
}
