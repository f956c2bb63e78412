// Turns a race into knocks, with each cube in its own ear.
import random
import ./knock { Knock }
import ./race { Ear, Race }
import ./score

pub type Tempo = Int where 60 <= it <= 200, "has to be from 60 to 200"

// The cubes are a fifth apart, so that they can be told apart even on a loudspeaker.
table starting_pitch(ear: Ear) -> F64 {
  :left  => 880.0
  :right => 1320.0
}

table pan_of(ear: Ear) -> F64 {
  :left  => 0.0
  :right => 1.0
}

// The generator only gives the knocks their grain. It has no say in the race.
pub fn knocks(race: Race, tempo: Tempo, edit rng: random.Rng) -> List<Knock> {
  var all = List<Knock>()
  for ear in Ear.all {
    for note in score.part(race, ear) {
      all.push(Knock {
        at: F64(note.tick) * 60.0 / F64(tempo * 8),
        surface: note.surface,
        pitch: starting_pitch(ear) * note.interval,
        force: note.force * (0.9 + 0.1 * rng.float()),
        pan: pan_of(ear),
        face: rng.float(),
      })
    }
  }

  all
}
