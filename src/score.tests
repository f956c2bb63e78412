import ./hotel { HotelSize }

fn between(notes: [Note], start: Int, end: Int) -> List<Note> {
  notes.filter(note => start <= note.tick < end)
}

// Writes down two bars as a listener would, with a ! for each tick that has a knock.
fn transcribe(notes: [Note], start: Int) -> Text {
  List
    .filled_by(64, i => if notes.any(note => note.tick == start + i) { "!" } else { "-" })
    .join("")
}

fn spelled_out(rhythm: Str) -> Text {
  rhythm
    .replace("X", "!-")
    .replace("x", "!-")
    .replace("o", "!-")
    .replace("r", "!!")
    .replace(".", "--")
}

test "a corridor plays its own rhythm on its own floor, wherever it lands" (
  size: HotelSize,
  seed: u32,
  ear: Ear,
) {
  derby = race.from_seed(size, seed)
  notes = part(derby, ear)
  for leg in derby.legs {
    entry = leg.entry.tick(ear)
    heard = between(notes, entry, entry + 64)
    expect transcribe(heard, entry) == spelled_out(leg.corridor.rhythm).repeat(2)
    expect heard.all(note => note.surface.name == leg.corridor.floor.name)
  }
}

test "the service stairs tumble downward" {
  first_bar = between(corridor_notes(:service_stairs, 0), 0, 32)
  expect first_bar.map(note => note.interval).reversed().is_sorted()
  expect first_bar[0].interval > 1.8 * first_bar[first_bar.size - 1].interval
}
