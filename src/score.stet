// What each cube plays, tick by tick. The score knows nothing of seconds or hertz.
import random
import ./hotel { Corridor, Floor }
import ./knock { Surface }
import ./race { Ear, Leg, Race, bar, beat, corridor_ticks, eighth }

// `interval` multiplies the cube's own pitch.
pub data Note { tick: Int, surface: Surface, interval: F64 = 1.0, force: F64 }

table surface_of(floor: Floor) -> Surface {
  :tile   => :tile
  :carpet => :carpet
  :boards => :boards
  :stairs => :stairs
}

// Returns the knocks for one character of a rhythm, which lasts two ticks.
fn strokes(mark: u8, tick: Int, surface: Surface) -> List<Note> {
  accent = Note { tick, surface, force: 1.0 }
  match mark {
    'X' => [accent]
    'x' => [Note { ..accent, force: 0.55 }]
    'o' => [Note { ..accent, force: 0.75, interval: 0.75 }]
    'r' => [Note { ..accent, force: 0.6 }, Note { ..accent, force: 0.45, tick: tick + 1 }]
    '.' => []
    else => panic("a rhythm has an unknown mark")
  }
}

// On stairs the cube tumbles down an octave in each bar, like a fill around a drum kit.
fn slope(floor: Floor, ticks_into_bar: Int) -> F64 {
  if floor == :stairs { 2.0.pow(0.5 - F64(ticks_into_bar) / F64(bar)) } else { 1.0 }
}

fn corridor_notes(corridor: Corridor, entry: Int) -> List<Note> {
  var notes = List<Note>()
  for bar_start in entry..entry + corridor_ticks by bar {
    for step, mark in corridor.rhythm.bytes {
      for note in strokes(mark, bar_start + 2 * step, surface_of(corridor.floor)) {
        interval = note.interval * slope(corridor.floor, note.tick - bar_start)
        notes.push(Note { ..note, interval })
      }
    }
  }

  notes
}

// The intervals of a cube's flourish, which take a tick each.
type Tune = [F64; 3]

// Any of these sound well together, even with the cubes a fifth apart.
const pentatonic_scale = [1.0, 9.0 / 8.0, 5.0 / 4.0, 3.0 / 2.0, 5.0 / 3.0]

// A name always gives the same tune.
fn tune_for(name: Str) -> Tune {
  var hash: u64 = 0
  for byte in name.bytes { hash = hash *% 31 +% u64(byte) }

  var rng = random.new(hash), scale = pentatonic_scale
  rng.shuffle(edit scale)
  [scale[0], scale[1], scale[2]]
}

// The leader clinks its tune boldly, and tops it with the octave. That fills an eighth note, which
// is the narrowest lead, so the other cube's softer answer never starts before it's finished.
fn flourish(tune: Tune, start: Int, is_leading: Bool) -> List<Note> {
  force = if is_leading { 1.0 } else { 0.6 }
  var notes = List<Note>()
  for i, interval in tune {
    notes.push(Note { tick: start + i, surface: :door_frame, interval, force })
  }

  if is_leading {
    notes.push(Note { tick: start + 3, surface: :door_frame, interval: 2.0, force })
  }

  notes
}

// Each cube clinks its tune alone, left and then right, and they count four together. The
// beat of silence before that gives wireless headphones time to wake.
fn introduction(tune: Tune, ear: Ear) -> List<Note> {
  var notes = flourish(tune, if ear == :left { beat } else { 5 * eighth }, is_leading: true)
  for count in 0..4 {
    notes.push(Note { tick: bar + count * eighth, surface: :boards, force: 0.7 })
  }

  notes
}

// A cube that's held up in a doorway spins on the spot, which faintly keeps the pulse going.
fn skid(start: Int, end: Int) -> List<Note> {
  var notes = List<Note>()
  for tick in start..end by 2 { notes.push(Note { tick, surface: :tile, force: 0.15 }) }
  notes
}

fn leg_notes(leg: Leg, ear: Ear, tune: Tune) -> List<Note> {
  doorway = leg.doorway()
  corridor_notes(leg.corridor, leg.entry.tick(ear))
    + flourish(tune, doorway.tick(ear), is_leading: doorway.leader == ear)
}

// A drum roll that swells from the last doorway to the bucket.
fn home_straight(start: Int, end: Int) -> List<Note> {
  List.filled_by(end - start, i => {
    Note { tick: start + i, surface: :tile, force: 0.2 + 0.5 * F64(i) / F64(end - start) }
  })
}

// The winner rings the empty bucket, bounces, and takes a bow. The other cube lands on top of it,
// which muffles the ring.
fn homecoming(tune: Tune, arrival: Int, is_winner: Bool) -> List<Note> {
  ring = Note { tick: arrival, surface: :bucket, force: 1.2 }
  if not is_winner { return [Note { ..ring, force: 0.3 }] }

  var notes: List<Note> = [ring]
  for (delay, force) in [(6, 0.45), (10, 0.3), (12, 0.2), (13, 0.1)] {
    notes.push(Note { tick: arrival + delay, surface: :tile, force })
  }

  for bow in 0..3 {
    notes += flourish(tune, arrival + bar + bow * 6, is_leading: true)
  }

  notes
}

// No note comes later than this.
pub fn last_tick(race: Race) -> Int { race.finish.at + 2 * bar }

// Returns all that one cube plays, in order.
pub fn part(race: Race, ear: Ear, name: Str) -> List<Note> {
  tune = tune_for(name)
  var notes = introduction(tune, ear)
  for i, leg in race.legs {
    if i > 0 {
      notes += skid(race.legs[i - 1].free_at(ear), leg.entry.tick(ear))
    }

    notes += leg_notes(leg, ear, tune)
  }

  arrival = race.finish.tick(ear)
  notes += home_straight(race.legs[race.legs.size - 1].free_at(ear), arrival)
  notes + homecoming(tune, arrival, is_winner: race.winner() == ear)
}
