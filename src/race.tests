test "both cubes run each corridor once" (size: hotel.HotelSize, seed: u32) {
  race = from_seed(size, seed)
  expect race.legs.size == size
  for corridor in race.layout { expect race.legs.count(leg => leg.corridor == corridor) == 1 }
}

const sample_size = 2000

fn sample() -> List<Race> { List.filled_by(sample_size, seed => from_seed(15, seed)) }

// Chance alone would stray from a half by about 22 races.
test "neither ear has the edge, and nor does the cube that starts first" {
  races = sample()
  expect 930 <= races.count(race => race.winner() == :left) <= 1070
  expect 930 <= races.count(race => race.winner() == race.legs[0].entry.leader) <= 1070
}

test "the leader at the last doorway is the favorite, but no certainty" {
  held_on = sample().count(race => race.winner() == race.legs[14].doorway().leader)
  expect sample_size * 55 / 100 <= held_on <= sample_size * 80 / 100
}
