// Turns a race into knocks, with each cube in its own ear.
import random
import ./cubes { Cubes }
import ./knock { Knock }
import ./melt { Melt, Tempo }
import ./race { Ear, Race }
import ./score

// The cubes are a fifth apart, so that they can be told apart even on a loudspeaker.
table starting_pitch(ear: Ear) -> F64 {
  :left  => 880.0
  :right => 1320.0
}

table pan_of(ear: Ear) -> F64 {
  :left  => 0.0
  :right => 1.0
}

// The generator only gives the knocks their grain. It has no say in the race.
pub fn knocks(race: Race, cubes: Cubes, tempo: Tempo, edit rng: random.Rng) -> List<Knock> {
  melt = Melt(tempo, score.last_tick(race))
  var all = List<Knock>()
  for ear in Ear.all {
    for note in score.part(race, ear, cubes.name(ear)) {
      size = melt.size(note.tick)
      all.push(Knock {
        at: melt.seconds(note.tick),
        surface: note.surface,
        pitch: starting_pitch(ear) * note.interval / size,
        force: note.force * (0.9 + 0.1 * rng.float()),
        pan: pan_of(ear),
        face: rng.float(),
      })
    }
  }

  all
}
