// What each cube plays, tick by tick. The score knows nothing of seconds or hertz.
import ./hotel { Corridor, Floor }
import ./knock { Surface }
import ./race { Ear, Race, bar, corridor_ticks }

// `interval` multiplies the cube's own pitch.
pub data Note { tick: Int, surface: Surface, interval: F64 = 1.0, force: F64 }

table surface_of(floor: Floor) -> Surface {
  :tile   => :tile
  :carpet => :carpet
  :boards => :boards
  :stairs => :stairs
}

// Returns the knocks for one character of a rhythm, which lasts two ticks.
fn strokes(mark: u8, tick: Int, surface: Surface) -> List<Note> {
  accent = Note { tick, surface, force: 1.0 }
  match mark {
    'X' => [accent]
    'x' => [Note { ..accent, force: 0.55 }]
    'o' => [Note { ..accent, force: 0.75, interval: 0.75 }]
    'r' => [Note { ..accent, force: 0.6 }, Note { ..accent, force: 0.45, tick: tick + 1 }]
    '.' => []
    else => panic("a rhythm has an unknown mark")
  }
}

// On stairs the cube tumbles down an octave in each bar, like a fill around a drum kit.
fn slope(floor: Floor, ticks_into_bar: Int) -> F64 {
  if floor == :stairs { 2.0.pow(0.5 - F64(ticks_into_bar) / F64(bar)) } else { 1.0 }
}

fn corridor_notes(corridor: Corridor, entry: Int) -> List<Note> {
  var notes = List<Note>()
  for bar_start in entry..entry + corridor_ticks by bar {
    for step, mark in corridor.rhythm.bytes {
      for note in strokes(mark, bar_start + 2 * step, surface_of(corridor.floor)) {
        interval = note.interval * slope(corridor.floor, note.tick - bar_start)
        notes.push(Note { ..note, interval })
      }
    }
  }

  notes
}

// Returns all that one cube plays, in order.
pub fn part(race: Race, ear: Ear) -> List<Note> {
  var notes = List<Note>()
  for leg in race.legs { notes += corridor_notes(leg.corridor, leg.entry.tick(ear)) }
  notes
}
