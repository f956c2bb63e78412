// Keeps only when the knocks fall, since loudness alone is too little to tell two corridors apart.
fn timing(corridor: Corridor) -> Text { corridor.rhythm.replace("X", "x").replace("o", "x") }

test "every rhythm is one bar that starts with a knock" {
  rhythm = each(Corridor.all).rhythm
  expect rhythm.size == 16
  expect rhythm.bytes.all(mark => "Xxor.".has(mark))
  expect not rhythm.starts_with(".")
}

test "no two corridors share a rhythm, even if one comes in late" {
  for first in Corridor.all {
    looped = timing(first).repeat(2)
    expect Corridor.all.filter(other => looped.contains(timing(other))) == [first]
  }
}

test "the floors open in a cycle" (size: HotelSize, seed: u32) {
  var rng = random.new(seed)
  for place, corridor in opening_layout(size, edit rng) {
    expect corridor.floor == [Floor.tile, Floor.carpet, Floor.boards, Floor.stairs][place % 4]
  }
}
