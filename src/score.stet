// What each cube plays, tick by tick. The score knows nothing of seconds or hertz.
part score_terms

import random
import ./form { Form }
import ./hotel { Corridor, Floor }
import ./knock { Surface }
import ./race { Ear, Leg, Race, bar, beat, corridor_ticks, eighth }
import ./ticks

// `interval` multiplies the cube's own pitch.
pub data Note { tick: Int, surface: Surface, interval: F64 = 1.0, force: F64 }

table surface_of(floor: Floor) -> Surface {
  :tile   => :tile
  :carpet => :carpet
  :boards => :boards
  :stairs => :stairs
}

// Returns the knocks for one character of a rhythm, which lasts two ticks.
fn strokes(mark: u8, tick: Int, surface: Surface) -> List<Note> {
  accent = Note { tick, surface, force: 1.0 }
  match mark {
    'X' => [accent]
    'x' => [Note { ..accent, force: 0.55 }]
    'o' => [Note { ..accent, force: 0.75, interval: 0.75 }]
    'r' => [Note { ..accent, force: 0.6 }, Note { ..accent, force: 0.45, tick: tick + 1 }]
    '.' => []
    else => panic("a rhythm has an unknown mark")
  }
}

// On stairs the cube tumbles down an octave in each bar, like a fill around a drum kit.
fn slope(floor: Floor, ticks_into_bar: Int) -> F64 {
  claim floor == :stairs or result == 1.0

  if floor == :stairs { 2.0.pow(0.5 - F64(ticks_into_bar) / F64(bar)) } else { 1.0 }
}

fn corridor_notes(corridor: Corridor, entry: Int, is_halved: Bool) -> List<Note> {
  claim spans(result, entry, entry + ticks.corridor)
  claim plays(result, corridor, entry, ticks.corridor, is_halved)

  var notes = List<Note>()
  for bar_start in entry..entry + corridor_ticks by bar {
    invariant spans(notes, entry, bar_start)
    invariant plays(notes, corridor, entry, bar_start - entry, is_halved)

    for step, mark in corridor.rhythm.bytes {
      invariant spans(notes, entry, bar_start + 2 * step)
      invariant plays(notes, corridor, entry, bar_start + 2 * step - entry, is_halved)

      for note in strokes(mark, bar_start + 2 * step, surface_of(corridor.floor)) {
        interval = note.interval * slope(corridor.floor, note.tick - bar_start)
        force = if is_halved { note.force / 2.0 } else { note.force }
        notes.push(Note { ..note, interval, force })
      }
    }
  }

  notes
}

// The intervals of a cube's flourish, which take a tick each.
type Tune = [F64; 3]

// Any of these sound well together, even with the cubes a fifth apart.
const pentatonic_scale = [1.0, 9.0 / 8.0, 5.0 / 4.0, 3.0 / 2.0, 5.0 / 3.0]

// A name always gives the same tune.
fn tune_for(name: Str) -> Tune {
  var hash: u64 = 0
  for byte in name.bytes { hash = hash *% 31 +% u64(byte) }

  var rng = random.new(hash), scale = pentatonic_scale
  rng.shuffle(edit scale)
  [scale[0], scale[1], scale[2]]
}

// The leader clinks its tune boldly, and tops it with the octave. That fills an eighth note, which
// is the narrowest lead, so the other cube's softer answer never starts before it's finished.
fn flourish(tune: Tune, start: Int, is_leading: Bool) -> List<Note> {
  claim spans(result, start, start + ticks.flourish)
  claim result.size > 0 and result[0].tick == start
  claim every note in result { is_clink(note) }

  force = if is_leading { 1.0 } else { 0.6 }
  var notes = List<Note>()
  for i, interval in tune {
    notes.push(Note { tick: start + i, surface: :door_frame, interval, force })
  }

  if is_leading {
    notes.push(Note { tick: start + 3, surface: :door_frame, interval: 2.0, force })
  }

  notes
}

// Each cube clinks its tune alone, left and then right, and they count four together. The
// beat of silence before that gives wireless headphones time to wake.
fn introduction(tune: Tune, ear: Ear) -> List<Note> {
  claim spans(result, 0, ticks.introduction)
  claim every note in result { is_on_the_way(note) and not is_accent(note) }

  var notes = flourish(tune, if ear == :left { beat } else { 5 * eighth }, is_leading: true)
  for count in 0..4 {
    notes.push(Note { tick: bar + count * eighth, surface: :boards, force: 0.7 })
  }

  notes
}

// A cube that's held up in a doorway spins on the spot, which faintly keeps the pulse going.
fn skid(start: Int, end: Int) -> List<Note> {
  claim spans(result, start, end)
  claim every note in result { is_on_the_way(note) and not is_accent(note) }

  var notes = List<Note>()
  for tick in start..end by 2 { notes.push(Note { tick, surface: :tile, force: 0.15 }) }

  notes
}

// A cube plays half as hard on its rival's floor, so that it's heard whose floor it is.
fn leg_notes(leg: Leg, ear: Ear, tune: Tune, form: Form?) -> List<Note> {
  spec entry = entry_of(leg, ear)
  claim spans(result, entry, entry + ticks.leg)
  claim plays(result, leg.corridor, entry, ticks.corridor, is_on_rivals_floor(leg, ear, form))
  claim every note in result { is_on_the_way(note) }
  claim any note in result { note.tick == entry + ticks.corridor and is_clink(note) }

  claim every note in result {
    if is_accent(note) { is_inside(note.tick, leg, ear) }
  }

  doorway = leg.doorway()
  is_halved = form?.owner(leg.corridor.floor) == ear.other
  corridor_notes(leg.corridor, leg.entry.tick(ear), is_halved)
    + flourish(tune, doorway.tick(ear), is_leading: doorway.lead.leader == ear)
}

// A drum roll that swells from the last doorway to the bucket.
fn home_straight(start: Int, end: Int) -> List<Note> {
  claim spans(result, start, end)
  claim every note in result { is_on_the_way(note) and not is_accent(note) }

  List.filled_by(end - start, i => {
    Note { tick: start + i, surface: :tile, force: 0.2 + 0.5 * F64(i) / F64(end - start) }
  })
}

// The winner rings the empty bucket, bounces, and takes a bow. The other cube lands on top of it,
// which muffles the ring.
fn homecoming(tune: Tune, arrival: Int, is_winner: Bool) -> List<Note> {
  claim spans(result, arrival, arrival + ticks.homecoming)
  claim every note in result { not is_accent(note) }
  claim comes_home(result, arrival, is_winner)

  ring = Note { tick: arrival, surface: :bucket, force: 1.2 }
  if not is_winner { return [Note { ..ring, force: 0.3 }] }

  var notes: List<Note> = [ring]
  for (delay, force) in [(6, 0.45), (10, 0.3), (12, 0.2), (13, 0.1)] {
    notes.push(Note { tick: arrival + delay, surface: :tile, force })
  }

  for bow in 0..3 {
    invariant spans(notes, arrival, arrival + bar + bow * 6 - 2)

    notes += flourish(tune, arrival + bar + bow * 6, is_leading: true)
  }

  notes
}

// No note comes more than this many ticks after the winner's ring.
pub const ending_ticks = 2 * bar

pub fn last_tick(race: Race) -> Int { race.finish.at + ending_ticks }

// Returns all that one cube plays, in order.
pub fn part(race: Race, ear: Ear, name: Str) -> List<Note> {
  // The cube plays one note at a time, and each corridor's rhythm when it gets there.
  claim spans(result, 0, race.finish.at + ticks.ending)
  claim every leg in race.legs { runs(result, leg, ear, race.form) }

  // It doesn't play a corridor's rhythm at any other time.
  claim every note in result {
    if is_accent(note) {
      any leg in race.legs { is_inside(note.tick, leg, ear) }
    }
  }

  // It hits the bucket as it finishes, and rings it out only if it has won.
  claim comes_home(result, race.finish.tick(ear), is_winner: race.winner() == ear)

  tune = tune_for(name)
  var notes = introduction(tune, ear)
  spec var played_until = ticks.introduction
  for i, leg in race.legs {
    invariant played_until
      == if i == 0 { ticks.introduction } else { end_of(race.legs[i - 1], ear) }
    invariant every note in notes { is_on_the_way(note) }
    invariant played_until >= 0 and spans(notes, 0, played_until)
    invariant every j in 0..i { has_run(notes, race.legs[j], ear, race.form, played_until) }
    invariant every note in notes {
      if is_accent(note) {
        any done in race.legs { is_inside(note.tick, done, ear) }
      }
    }

    spec earlier = notes
    if i > 0 {
      notes += skid(race.legs[i - 1].free_at(ear), leg.entry.tick(ear))
    }

    prove played_until <= entry_of(leg, ear)
    prove if leg.rumble is some(start) { entry_of(leg, ear) + ticks.leg <= start }
    notes += leg_notes(leg, ear, tune, race.form)
    prove every j in 0..i {
      has_run(notes, race.legs[j], ear, race.form, end_of(leg, ear))
    } by {
      stays_run(earlier, notes, race.legs[j], ear, race.form, played_until)
    }

    spec played_until = end_of(leg, ear)
  }

  spec earlier = notes
  arrival = race.finish.tick(ear)
  notes += home_straight(race.legs[race.legs.size - 1].free_at(ear), arrival)
  notes += homecoming(tune, arrival, is_winner: race.winner() == ear)
  prove every leg in race.legs { runs(notes, leg, ear, race.form) } by {
    stays_run(earlier, notes, leg, ear, race.form, played_until)
  }

  notes
}
