// Turns a race into knocks, with each cube in its own ear.
import random
import ./cubes { Cubes }
import ./knock { Knock }
import ./melt { Melt, Tempo }
import ./race { Ear, Race, rumble_ticks }
import ./score

// The cubes are a fifth apart, so that they can be told apart even on a loudspeaker.
table starting_pitch(ear: Ear) -> F64 {
  :left  => 880.0
  :right => 1320.0
}

table pan_of(ear: Ear) -> F64 {
  :left  => 0.0
  :right => 1.0
}

fn play(note: score.Note, ear: Ear, melt: Melt, edit rng: random.Rng) -> Knock {
  Knock {
    at: melt.seconds(note.tick),
    surface: note.surface,
    pitch: starting_pitch(ear) * note.interval / melt.size(note.tick),
    force: note.force * (0.9 + 0.1 * rng.float()),
    pan: pan_of(ear),
    face: rng.float(),
  }
}

const cubes_in_a_rumble = 400

// Fresh cubes of all sizes pour into the machine's bin, all around the listener. They swell to a
// flood and thin out to a trickle, so the corridor after it starts clean.
fn rumble(start: F64, end: F64, edit rng: random.Rng) -> List<Knock> {
  var pour = List<Knock>()
  for _ in 0..cubes_in_a_rumble {
    share = (rng.float() + rng.float()) / 2.0 * (0.6 + 0.4 * rng.float())
    pour.push(Knock {
      at: start + (end - start) * share,
      surface: :machine,
      pitch: 900.0 * 3.0.pow(rng.float()),
      force: 0.08 + 0.22 * rng.float(),
      pan: rng.float(),
      face: rng.float(),
    })
  }

  pour
}

// The generator only gives the knocks their grain. It has no say in the race.
pub fn knocks(race: Race, cubes: Cubes, tempo: Tempo, edit rng: random.Rng) -> List<Knock> {
  melt = Melt(tempo, score.last_tick(race))
  var all = List<Knock>()
  for ear in Ear.all {
    for note in score.part(race, ear, cubes.name(ear)) { all.push(play(note, ear, melt, edit rng)) }
  }

  for start in race.legs.filter_map(leg => leg.rumble) {
    all += rumble(melt.seconds(start), melt.seconds(start + rumble_ticks), edit rng)
  }

  all
}
