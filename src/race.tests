import codec
import sha256

test "both cubes run each corridor once" (size: hotel.HotelSize, seed: u32) {
  race = from_seed(size, seed)
  expect race.legs.size == size
  for corridor in race.layout { expect race.legs.count(leg => leg.corridor == corridor) == 1 }
}

const sample_size = 2000

fn sample() -> List<Race> { List.filled_by(sample_size, seed => from_seed(15, seed)) }

// Chance alone would stray from a half by about 22 races.
test "neither ear has the edge, and nor does the cube that starts first" {
  races = sample()
  expect 930 <= races.count(race => race.winner() == :left) <= 1070
  expect 930 <= races.count(race => race.winner() == race.legs[0].entry.leader) <= 1070
}

// Counting wins would miss an edge of a few percent. This leaves only the toss for who starts.
test "if the other cube starts first, the race is its mirror image" (
  size: hotel.HotelSize,
  seed: u32,
) {
  var luck = random.new(seed), same_luck = random.new(seed)
  race = run(Corridor.all[..size], :left, edit luck)
  mirror = run(Corridor.all[..size], :right, edit same_luck)
  expect mirror.legs == race.legs.map(leg => Leg { ..leg, entry: swapped(leg.entry) })
  expect mirror.finish == swapped(race.finish)
}

fn swapped(standing: Standing) -> Standing {
  Standing { ..standing, leader: standing.leader.other }
}

// Chance alone would stray by about 110 times in these 60,000.
test "a drip is lost one time in three, a splash one in four and a puddle one in five" {
  (gap, expected) = each((1, 20_000), (2, 15_000), (3, 12_000))
  var rng = random.new(0), lost = 0
  for _ in 0..60_000 {
    if jostle(Standing { leader: :left, at: 0, gap }, edit rng).leader == :right { lost += 1 }
  }

  expect (lost - expected).abs() < 400
}

test "the leader at the last doorway is the favorite, but no certainty" {
  held_on = sample().count(race => race.winner() == race.legs[14].doorway().leader)
  expect sample_size * 55 / 100 <= held_on <= sample_size * 80 / 100
}

test "the first rumble comes after six corridors, and breaks the floors' cycle" (
  size: hotel.HotelSize,
  seed: u32,
) {
  race = from_seed(size, seed)
  expect race.legs.find_where(leg => leg.rumble is not none) == 5
  expect race.legs[..6].map(leg => leg.corridor) == race.layout[..6]
  expect race.legs[6].corridor.floor != race.layout[6].floor
}

test "the ice machine rumbles every three corridors, while two are left to swap" {
  (size, rumbles) = each((8, 1), (10, 1), (11, 2), (15, 3), (24, 6))
  expect from_seed(size, 1).legs.count(leg => leg.rumble is not none) == rumbles
}

test "a rumble changes the next corridor even if only one floor is left" (seed: u32) {
  var rng = random.new(seed), ahead: List<Corridor> = [:lobby, :spa]
  reshuffle(edit ahead, edit rng)
  expect ahead == [Corridor.spa, Corridor.lobby]
}

// Spells out all that a listener could notice of a race, in a form that no renaming would change.
fn chronicle(race: Race) -> Text {
  var text = ""
  for leg in race.legs {
    text.add("{leg.corridor.title} {leg.entry.tick(:left)} {leg.entry.tick(:right)}\n")
    if leg.rumble is some(start) { text.add("rumble {start}\n") }
  }

  text + "bucket {race.finish.tick(:left)} {race.finish.tick(:right)}\n"
}

// People keep a race's number to run it again, or to settle a bet. If this fails, their numbers now
// give other races, so look for a draw that was added or moved before you record a new digest.
test "a race's number gives the race that it always has, in a hotel of any size" {
  var text = ""
  for size in 8..=24 {
    for seed in List.filled_by(50, i => i) + [999_999, 1 << 32, Int.max_value()] {
      text.add(chronicle(from_seed(size, seed)))
    }
  }

  expect codec.hex(sha256.sha256(text))
    == "97459bffc547df39482bd5915ba7676f4892b8cdd94d59c4eff1be905c19d032"
}
