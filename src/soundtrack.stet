// Turns a race into knocks, with each cube in its own ear.
part soundtrack_terms

import random
import ./cubes { Cubes }
import ./knock { Knock }
import ./melt { Melt, Tempo, ticks_stay_apart }
import ./race { Ear, Race, rumble_ticks }
import ./score

// The cubes are a fifth apart, so that they can be told apart even on a loudspeaker.
table starting_pitch(ear: Ear) -> F64 {
  :left  => 880.0
  :right => 1320.0
}

table pan_of(ear: Ear) -> F64 {
  :left  => 0.0
  :right => 1.0
}

fn play(note: score.Note, ear: Ear, melt: Melt, edit rng: random.Rng) -> Knock {
  claim sounds(result, note, ear, melt)

  Knock {
    at: melt.seconds(note.tick),
    surface: note.surface,
    pitch: starting_pitch(ear) * note.interval / melt.size(note.tick),
    force: note.force * (0.9 + 0.1 * rng.float()),
    pan: pan_of(ear),
    face: rng.float(),
  }
}

fn perform(notes: [score.Note], ear: Ear, melt: Melt, edit rng: random.Rng) -> List<Knock> {
  claim performs(result, notes, ear, melt)

  var played = List<Knock>()
  for i, note in notes {
    invariant performs(played, notes[..i], ear, melt)

    played.push(play(note, ear, melt, edit rng))
  }

  played
}

const cubes_in_a_rumble = 400

// Fresh cubes of all sizes pour into the machine's bin, all around the listener. They swell to a
// flood and thin out to a trickle, so the corridor after it starts clean.
fn rumble(start: F64, end: F64, edit rng: random.Rng) -> List<Knock> {
  claim every knock in result { knock.surface == :machine }

  var pour = List<Knock>()
  for _ in 0..cubes_in_a_rumble {
    share = (rng.float() + rng.float()) / 2.0 * (0.6 + 0.4 * rng.float())
    pour.push(Knock {
      at: start + (end - start) * share,
      surface: :machine,
      pitch: 900.0 * 3.0.pow(rng.float()),
      force: 0.08 + 0.22 * rng.float(),
      pan: rng.float(),
      face: rng.float(),
    })
  }

  pour
}

// The generator only gives the knocks their grain. It has no say in the race.
pub fn knocks(race: Race, cubes: Cubes, tempo: Tempo, edit rng: random.Rng) -> List<Knock> {
  // Each cube's part is played note for note, in its own ear alone.
  claim is_mix(
    result,
    score.part(race, :left, cubes.name(:left)),
    score.part(race, :right, cubes.name(:right)),
    Melt(tempo, score.last_tick(race)),
  )

  // The winner is the cube that's heard to win.
  claim is_won_in(result, race.winner())

  melt = Melt(tempo, score.last_tick(race))
  left = score.part(race, :left, cubes.name(:left))
  right = score.part(race, :right, cubes.name(:right))
  var all = perform(left, :left, melt, edit rng)
  all += perform(right, :right, melt, edit rng)
  for start in race.legs.filter_map(leg => leg.rumble) {
    invariant is_mix(all, left, right, melt)

    all += rumble(melt.seconds(start), melt.seconds(start + rumble_ticks), edit rng)
  }

  proof winner_is_heard(
    all,
    left,
    right,
    melt,
    race.winner(),
    race.finish.tick(race.winner()),
    race.finish.tick(race.winner().other),
  )
  all
}
