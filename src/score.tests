import ./hotel { HotelSize }

fn between(notes: [Note], start: Int, end: Int) -> List<Note> {
  notes.filter(note => start <= note.tick < end)
}

// Writes down two bars as a listener would, with a ! for each tick that has a knock.
fn transcribe(notes: [Note], start: Int) -> Text {
  List
    .filled_by(64, i => if notes.any(note => note.tick == start + i) { "!" } else { "-" })
    .join("")
}

fn spelled_out(rhythm: Str) -> Text {
  rhythm
    .replace("X", "!-")
    .replace("x", "!-")
    .replace("o", "!-")
    .replace("r", "!!")
    .replace(".", "--")
}

test "a corridor plays its own rhythm on its own floor, wherever it lands" (
  size: HotelSize,
  seed: u32,
  form: Form?,
  ear: Ear,
) {
  derby = race.from_seed(size, seed, form)
  notes = part(derby, ear, "Chip")
  for leg in derby.legs {
    entry = leg.entry.tick(ear)
    heard = between(notes, entry, entry + 64)
    expect transcribe(heard, entry) == spelled_out(leg.corridor.rhythm).repeat(2)
    expect heard.all(note => note.surface.name == leg.corridor.floor.name)
  }
}

// Writes a bar down in the marks that the hotel uses, judging each knock against the others. It's
// low if it falls below the bar's line, which is level, or on stairs drops by an octave.
fn marks_heard(notes: [Note], start: Int, is_on_stairs: Bool) -> Text {
  heard = between(notes, start, start + 32)
  loudest = heard.map(note => note.force).max() else panic("a bar is silent")
  marks = List.filled_by(16, step => {
    line = if is_on_stairs { 2.0.pow(0.5 - F64(step) / 16.0) } else { 1.0 }
    match between(heard, start + 2 * step, start + 2 * step + 2)[..] {
      [] => "."
      [first, second] if second.force < first.force < 0.7 * loudest => "r"
      [note] if 0.7 < note.interval / line < 0.8 and 0.4 < note.force / loudest < 0.8 => "o"
      [note] if (note.interval / line - 1.0).abs() > 0.01 => "?"
      [note] if note.force == loudest => "X"
      [note] if 0.4 < note.force / loudest < 0.6 => "x"
      else => "?"
    }
  })

  marks.join("")
}

test "a corridor keeps its accents, and its light and low knocks, wherever it lands" (
  size: HotelSize,
  seed: u32,
  form: Form?,
  ear: Ear,
) {
  derby = race.from_seed(size, seed, form)
  notes = part(derby, ear, "Chip")
  for leg in derby.legs {
    for start in [leg.entry.tick(ear), leg.entry.tick(ear) + 32] {
      expect marks_heard(notes, start, leg.corridor.floor == :stairs) == leg.corridor.rhythm
    }
  }
}

test "on a cube's own floor its rival plays half as hard, but not its flourish" (
  size: HotelSize,
  seed: u32,
  form: Form,
  ear: Ear,
) {
  derby = race.from_seed(size, seed, form)
  notes = part(derby, ear, "Chip")
  for leg in derby.legs {
    share = if form.owner(leg.corridor.floor) == ear.other { 0.5 } else { 1.0 }
    expected = leg_notes(leg, ear, tune_for("Chip"), form: none).map(note => {
      if note.surface == :door_frame { note } else { Note { ..note, force: share * note.force } }
    })

    expect between(notes, leg.entry.tick(ear), leg.entry.tick(ear) + 72) == expected
  }
}

test "the service stairs tumble downward" {
  first_bar = between(corridor_notes(:service_stairs, 0, is_halved: false), 0, 32)
  expect first_bar.map(note => note.interval).reversed().is_sorted()
  expect first_bar[0].interval > 1.8 * first_bar[first_bar.size - 1].interval
}

// Finds a cube's flourishes by their sound alone. The first is its introduction.
fn flourishes(notes: [Note]) -> List<List<Note>> {
  var found = List<List<Note>>(), previous_tick = -2
  for note in notes {
    if note.surface != :door_frame { continue }
    if note.tick > previous_tick + 1 { found.push([]) }
    found[found.size - 1].push(note)
    previous_tick = note.tick
  }

  found
}

test "at each doorway the leader clinks first and louder, and adds the octave" (
  size: HotelSize,
  seed: u32,
  form: Form?,
) {
  derby = race.from_seed(size, seed, form)
  left = flourishes(part(derby, :left, "Chip"))
  right = flourishes(part(derby, :right, "Berg"))
  for i, leg in derby.legs {
    (ahead, behind) = match leg.entry.lead.leader {
      :left => (left[i + 1], right[i + 1])
      :right => (right[i + 1], left[i + 1])
    }

    expect ahead.size == 4 and behind.size == 3
    expect ahead[3].tick < behind[0].tick
    expect ahead[0].force > behind[0].force and ahead[3].interval == 2.0
  }
}

test "a cube never plays two notes at once" (size: HotelSize, seed: u32, form: Form?, ear: Ear) {
  notes = part(race.from_seed(size, seed, form), ear, "Chip")
  for i in 1..notes.size { expect notes[i - 1].tick < notes[i].tick }
}

test "a cube keeps the tune that its name gives it" (seed: u32, ear: Ear) {
  for clinks in flourishes(part(race.from_seed(8, seed), ear, "Chip")) {
    expect clinks[..3].map(note => note.interval) == tune_for("Chip")[..]
  }

  expect tune_for("Chip") != tune_for("Berg")
}
