// Turns a race into knocks, with each cube in its own ear.
part soundtrack_terms

import random
import ./cubes { Cubes }
import ./form { Form }
import ./hotel { HotelSize }
import ./knock { Knock }
import ./melt { Melt, Tempo, longer_is_slower, seconds_are_in_range, ticks_stay_apart }
import ./race { Ear, Leg, Race, latest_finish, rumble_ticks }
import ./score
import ./ticks

// The cubes are a fifth apart, so that they can be told apart even on a loudspeaker.
table starting_pitch(ear: Ear) -> F64 {
  :left  => 880.0
  :right => 1320.0
}

table pan_of(ear: Ear) -> F64 {
  :left  => 0.0
  :right => 1.0
}

fn play(note: score.Note, ear: Ear, melt: Melt, edit rng: random.Rng) -> Knock {
  claim sounds(result, note, ear, melt)

  Knock {
    at: melt.seconds(note.tick),
    surface: note.surface,
    pitch: starting_pitch(ear) * note.interval / melt.size(note.tick),
    force: note.force * (0.9 + 0.1 * rng.float()),
    pan: pan_of(ear),
    face: rng.float(),
  }
}

fn perform(notes: [score.Note], ear: Ear, melt: Melt, edit rng: random.Rng) -> List<Knock> {
  claim performs(result, notes, ear, melt)

  var played = List<Knock>()
  for note in notes { played.push(play(note, ear, melt, edit rng)) }

  played
}

const cubes_in_a_rumble = 400

// Fresh cubes of all sizes pour into the machine's bin, all around the listener. They swell to a
// flood and thin out to a trickle, so the corridor after it starts clean.
fn rumble(start: F64, end: F64, edit rng: random.Rng) -> List<Knock> {
  claim result.size >= 200
  claim every knock in result { is_poured(knock) }
  claim if 0.0 <= start <= end <= 1e5 {
    every knock in result { is_between(knock, start, end) }
  }

  var pour = List<Knock>()
  for count in 0..cubes_in_a_rumble {
    invariant pour.size == count
    invariant if 0.0 <= start <= end <= 1e5 {
      every knock in pour { is_between(knock, start, end) }
    }

    share = (rng.float() + rng.float()) / 2.0 * (0.6 + 0.4 * rng.float())
    at = start + (end - start) * share
    prove 0.0 <= share <= 1.000_000_000_001
    prove if 0.0 <= start <= end <= 1e5 { start - 1e-6 <= at <= end + 1e-6 }
    pour.push(Knock {
      at,
      surface: :machine,
      pitch: 900.0 * 3.0.pow(rng.float()),
      force: 0.08 + 0.22 * rng.float(),
      pan: rng.float(),
      face: rng.float(),
    })
  }

  pour
}

// The printout comes once a pipe has taken the last byte, and a pipe holds up to 1 MiB, or 5.94 s.
// This leaves two seconds for the ring to be heard, and half of one for a player's own buffer.
// Every knock has died away by then.
const seconds_after_the_ring = 8.5

// The second at which the slowest race that there could be is won.
pub fn latest_ring(size: HotelSize, tempo: Tempo, form: Form?) -> F64 {
  claim 0.0 <= result <= 1e5

  finish = latest_finish(size, is_on_form: form is not none)
  melt = Melt(tempo, finish + score.ending_ticks)
  melt.seconds(finish)
}

// How many frames the sound lasts, with the silence at its end. Every race takes as long as the
// slowest one could, since the file's size would otherwise tell how it goes.
pub fn length(size: HotelSize, tempo: Tempo, form: Form?) -> Size {
  claim is_played_early(latest_ring(size, tempo, form), 4 * result)

  knock.frames_in(latest_ring(size, tempo, form) + seconds_after_the_ring)
}

// The generator only gives the knocks their grain. It has no say in the race.
pub fn knocks(race: Race, cubes: Cubes, tempo: Tempo, edit rng: random.Rng) -> List<Knock> {
  // Each cube's part is played note for note, in its own ear alone.
  claim is_mix(
    result,
    score.part(race, :left, cubes.name(:left)),
    score.part(race, :right, cubes.name(:right)),
    Melt(tempo, score.last_tick(race)),
  )

  // The ice machine is heard at every reshuffle, and at no other time.
  claim rumbles_with(result, race.legs, Melt(tempo, score.last_tick(race)))

  // The winner is the cube that's heard to win.
  claim is_won_in(result, race.winner())

  // It wins by the time that the sound's length allows for.
  claim rings_by(result, race.winner(), latest_ring(race.size(), tempo, race.form))

  melt = Melt(tempo, score.last_tick(race))
  left = score.part(race, :left, cubes.name(:left))
  right = score.part(race, :right, cubes.name(:right))
  var all = perform(left, :left, melt, edit rng)
  all += perform(right, :right, melt, edit rng)
  for i, leg in race.legs {
    // The rumbles so far are those of the legs that are done.
    invariant rumbles_with(all, race.legs[..i], melt)

    start = leg.rumble else continue
    spec earlier = all
    pour = rumble(melt.seconds(start), melt.seconds(start + rumble_ticks), edit rng)
    all += pour
    proof seconds_are_in_range(melt, start)
    proof ticks_stay_apart(melt, start, start + ticks.rumble)
    proof one_more_rumble(earlier, pour, race.legs[..i], leg, melt)
  }

  proof winner_is_heard(
    all,
    left,
    right,
    melt,
    race.winner(),
    race.finish.tick(race.winner()),
    race.finish.tick(race.winner().other),
  )
  proof is_won_in_time(race, tempo)
  all
}
