// The terms that the score's claims use. They take their lengths from ticks.stet, and spell out
// their other numbers, so that a slip in the code can't change them too.
part of score

// The notes come one at a time, from the tick `start` until just before `end`.
spec fn spans(notes: [Note], start: Int, end: Int) -> Bool {
  (every note in notes { start <= note.tick < end })
    and every i in 1..notes.size { notes[i - 1].tick < notes[i].tick }
}

// Whether a rhythm has a knock this many ticks into its corridor.
spec fn has_knock(corridor: Corridor, offset: Int) -> Bool {
  mark = corridor.rhythm.bytes.get(offset % ticks.bar / 2) else '.'
  mark == 'r' or (mark != '.' and offset % 2 == 0)
}

// The note is the knock that the rhythm has there: on its floor, as strong and as high or low.
spec fn is_as_written(note: Note, corridor: Corridor, offset: Int, is_halved: Bool) -> Bool {
  mark = corridor.rhythm.bytes.get(offset % ticks.bar / 2) else '.'
  has_knock(corridor, offset)
    and note.surface.name == corridor.floor.name
    and is_struck_as(note, mark, is_halved)
    and identical(
      note.interval,
      (if mark == 'o' { 0.75 } else { 1.0 }) * slope(corridor.floor, offset % ticks.bar),
    )
}

spec fn is_struck_as(note: Note, mark: u8, is_halved: Bool) -> Bool {
  match mark {
    'X' => note.force == if is_halved { 0.5 } else { 1.0 }
    'o' => if is_halved { 0.35 <= note.force <= 0.4 } else { 0.7 <= note.force <= 0.8 }
    else => if is_halved { 0.2 <= note.force <= 0.3 } else { 0.4 <= note.force <= 0.6 }
  }
}

spec fn is_on_rivals_floor(leg: Leg, ear: Ear, form: Form?) -> Bool {
  form is some(chosen) and chosen.owner(leg.corridor.floor) is some(owner) and owner != ear
}

// For `length` ticks from `entry`, the notes are the corridor's rhythm, with none added or missing.
spec fn plays(notes: [Note], corridor: Corridor, entry: Int, length: Int, is_halved: Bool) -> Bool {
  (every note in notes {
    if entry <= note.tick < entry + length {
      is_as_written(note, corridor, note.tick - entry, is_halved)
    }
  })
    and every tick in entry..entry + length {
      if has_knock(corridor, tick - entry) {
        any note in notes { note.tick == tick }
      }
    }
}

// Every rhythm has an accent on its floor, so notes without one can't be taken for a corridor.
spec fn is_accent(note: Note) -> Bool {
  note.surface is :tile | :carpet | :boards | :stairs and note.force > 0.8
}

const has_accents: Bool = Corridor.all.all(corridor => corridor.rhythm.has('X'))

pub proof fn every_rhythm_has_an_accent() { claim has_accents }

// When a cube enters a leg's corridor, and when it has left the doorway and any rumble is over.
spec fn entry_of(leg: Leg, ear: Ear) -> Int {
  leg.entry.at + if ear == leg.entry.lead.leader { 0 } else { leg.entry.lead.gap * ticks.eighth }
}

spec fn end_of(leg: Leg, ear: Ear) -> Int {
  if leg.rumble is some(start) { start + ticks.rumble } else { entry_of(leg, ear) + ticks.leg }
}

spec fn is_inside(tick: Int, leg: Leg, ear: Ear) -> Bool {
  entry_of(leg, ear) <= tick < entry_of(leg, ear) + ticks.corridor
}

// A clink is on a door frame, and is about as strong as a corridor's light knock, or stronger.
spec fn is_clink(note: Note) -> Bool { note.surface == :door_frame and 0.5 <= note.force <= 2.0 }

// The cube plays the leg's rhythm twice, clinks as it reaches the doorway, and is silent during any
// rumble.
spec fn runs(notes: [Note], leg: Leg, ear: Ear, form: Form?) -> Bool {
  entry = entry_of(leg, ear)
  plays(notes, leg.corridor, entry, ticks.corridor, is_on_rivals_floor(leg, ear, form))
    and (any note in notes { note.tick == entry + ticks.corridor and is_clink(note) })
    and if leg.rumble is some(start) {
      every note in notes { not (start <= note.tick < start + ticks.rumble) }
    }
}

// The note is on a floor or a door frame, and so can't be taken for the bucket or the ice machine.
spec fn is_on_the_way(note: Note) -> Bool { note.surface is not :bucket | :machine }

// The cube hits the bucket at the tick `arrival` and no other: hard if it has won, and else softly.
pub spec fn comes_home(notes: [Note], arrival: Int, is_winner: Bool) -> Bool {
  force = if is_winner { 1.2 } else { 0.3 }
  (any note in notes { note.surface == :bucket }) and every note in notes {
    is_on_the_way(note)
      or (note.surface == :bucket and note.tick == arrival and note.force == force)
  }
}

// The leg has been run, and was over by the tick `now`.
spec fn has_run(notes: [Note], leg: Leg, ear: Ear, form: Form?, now: Int) -> Bool {
  runs(notes, leg, ear, form)
    and entry_of(leg, ear) + ticks.corridor <= now
    and end_of(leg, ear) <= now
}

// Notes that come after a leg is over can't spoil it.
proof fn stays_run(earlier: [Note], notes: [Note], leg: Leg, ear: Ear, form: Form?, now: Int) {
  require has_run(earlier, leg, ear, form, now)
  require earlier.size <= notes.size and identical(notes[..earlier.size], earlier)
  require every i in earlier.size..notes.size { notes[i].tick >= now }
  claim runs(notes, leg, ear, form)
}
