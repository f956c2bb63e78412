import codec
import sha256
import ./form { after_gain, upsets_in_six }
import ./route { is_rumble_due }
import ./sample_forms { named }

test "both cubes run each corridor once" (size: HotelSize, seed: u32) {
  race = from_seed(size, seed)
  expect race.legs.size == size
  for corridor in race.layout { expect race.legs.count(leg => leg.corridor == corridor) == 1 }
}

const sample_size = 2000

fn sample() -> List<Race> { List.filled_by(sample_size, seed => from_seed(15, seed)) }

// Chance alone would stray from a half by about 22 races.
test "neither ear has the edge, and nor does the cube that starts first" {
  races = sample()
  expect 930 <= races.count(race => race.winner() == :left) <= 1070
  expect 930 <= races.count(race => race.winner() == race.legs[0].entry.lead.leader) <= 1070
}

fn started_by(leader: Ear, size: HotelSize, seed: Int) -> Race {
  var rng = random.new(seed)
  (stages, leads) = plain.plan(Corridor.all[..size], leader, edit rng)
  run(Corridor.all[..size], stages, leads, form: none)
}

// Counting wins would miss an edge of a few percent. This leaves only the toss for who starts.
test "if the other cube starts first, the race is its mirror image" (size: HotelSize, seed: u32) {
  race = started_by(:left, size, seed)
  mirror = started_by(:right, size, seed)
  expect mirror.legs == race.legs.map(leg => Leg { ..leg, entry: leg.entry.swapped() })
  expect mirror.finish == race.finish.swapped()
}

test "the leader at the last doorway is the favorite, but no certainty" {
  held_on = sample().count(race => race.winner() == race.legs[14].doorway().lead.leader)
  expect sample_size * 55 / 100 <= held_on <= sample_size * 80 / 100
}

test "the first rumble comes after six corridors, and breaks the floors' cycle" (
  size: HotelSize,
  seed: u32,
) {
  race = from_seed(size, seed)
  expect race.legs.find_where(leg => leg.rumble is not none) == 5
  expect race.legs[..6].map(leg => leg.corridor) == race.layout[..6]
  expect race.legs[6].corridor.floor != race.layout[6].floor
}

test "the ice machine rumbles every three corridors, while two are left to swap" {
  (size, rumbles) = each((8, 1), (10, 1), (11, 2), (15, 3), (24, 6))
  expect from_seed(size, 1).legs.count(leg => leg.rumble is not none) == rumbles
}

// Spells out all that a listener could notice of a race, in a form that no renaming would change.
fn chronicle(race: Race) -> Text {
  var text = ""
  for leg in race.legs {
    text.add("{leg.corridor.title} {leg.entry.tick(:left)} {leg.entry.tick(:right)}\n")
    if leg.rumble is some(start) { text.add("rumble {start}\n") }
  }

  text + "bucket {race.finish.tick(:left)} {race.finish.tick(:right)}\n"
}

// People keep a race's number to run it again, or to settle a bet. If this fails, their numbers now
// give other races, so look for a draw that was added or moved before you record a new digest.
test "a race's number gives the race that it always has, in a hotel of any size" {
  var text = ""
  for size in 8..=24 {
    for seed in List.filled_by(50, i => i) + [999_999, 1 << 32, Int.max_value()] {
      text.add(chronicle(from_seed(size, seed)))
    }
  }

  expect codec.hex(sha256.sha256(text))
    == "97459bffc547df39482bd5915ba7676f4892b8cdd94d59c4eff1be905c19d032"
}

test "form changes neither the route nor the places of the rumbles" (
  size: HotelSize,
  seed: u32,
  form: Form,
) {
  expect corridors_and_rumbles(from_seed(size, seed, form))
    == corridors_and_rumbles(from_seed(size, seed))
}

fn corridors_and_rumbles(race: Race) -> List<(Corridor, Bool)> {
  race.legs.map(leg => (leg.corridor, leg.rumble is not none))
}

// The leads from the right cube's puddle to the left cube's, in ticks. A gain moves along by one.
const ladder = [-12, -8, -4, 4, 8, 12]

fn rung(standing: Standing) -> Int {
  ladder.find(standing.tick(:right) - standing.tick(:left)) else panic("that isn't a lead")
}

// Works out who gained going into each corridor, from the leads alone.
fn gains(race: Race) -> List<Ear> {
  expect race.legs[0].entry.lead.gap == 1
  var found: List<Ear> = [race.legs[0].entry.lead.leader]
  for i in 1..race.legs.size {
    (before, after) = (rung(race.legs[i - 1].entry), rung(race.legs[i].entry))
    expect after == min(before + 1, 5) or after == max(before - 1, 0)
    found.push(if after == min(before + 1, 5) { :left } else { :right })
  }

  found
}

test "on form, each corridor moves the lead a step, and a cube gains on its own floor" (
  size: HotelSize,
  seed: u32,
  form: Form,
) {
  race = from_seed(size, seed, form)
  for i, ear in gains(race) { expect form.owner(race.legs[i].corridor.floor) != ear.other }
}

// Chance alone would stray from a sixteenth by about 11 races.
test "on nobody's floor, each toss is fair and fresh" {
  var counts = Map<List<Ear>, Int>()
  for seed in 0..sample_size {
    found = gains(from_seed(8, seed, named("boards,stairs")))
    counts.increment([found[0], found[1], found[4], found[5]])
  }

  expect counts.size == 16
  for _, count in counts { expect (count - sample_size / 16).abs() < 40 }
}

// Over 1,000 of these races end with each lead, so chance alone would stray by about 0.01.
test "on form, the last drip is lost one time in three, a splash one in six and a puddle never" {
  races = List.filled_by(6000, seed => from_seed(10, seed, named("boards,stairs")))
  for (gap, share) in [(1, 1.0 / 3.0), (2, 1.0 / 6.0), (3, 0.0)] {
    ends = races
      .map(race => (race.legs[9].doorway().lead, race.finish.lead))
      .filter(end => end.0.gap == gap)
    upsets = ends.count(((last, finish)) => finish.leader != last.leader)
    expect ends.size > 1000 and (F64(upsets) / F64(ends.size) - share).abs() < 0.03
    expect gap < 3 or upsets == 0
    for (last, finish) in ends {
      expect finish.gap == if finish.leader == last.leader { gap } else { 1 }
    }
  }
}

// As above, a new digest would change the races that people have kept.
test "a race's number and form give the race that they always have" {
  var text = ""
  for i, form in sample_forms.all() {
    for size in 8..=24 {
      for seed in [i, 1000 * size + i, Int.max_value()] {
        text.add(chronicle(from_seed(size, seed, form)))
      }
    }
  }

  expect codec.hex(sha256.sha256(text))
    == "a260a73e4ad947cdccc1e816d14978b3b85b05d5979cdb3c526ccd3b8496903f"
}

// Every way that the cubes could go on from a doorway. Without form, 200 draws find all four.
fn ways_on(ready: Standing, is_on_form: Bool, is_last: Bool) -> List<Standing> {
  var rng = random.new(0)
  if not is_on_form {
    return List.filled_by(200, _ => go_on(ready, jostle(ready.lead, edit rng)))
  }

  if not is_last {
    return Ear.all.map(ear => go_on(ready, after_gain(ready.lead, ear)))
  }

  upset = go_on(ready, drip(ready.lead.leader.other))
  if upsets_in_six(ready.lead.gap) > 0 { [ready, upset] } else { [ready] }
}

test "the slowest way through a hotel ends just at the latest finish" {
  (size, is_on_form) = (each(8..=24), each(false, true))
  var standings = Set.of([Standing { lead: drip(:left), at: starting_tick }])
  for passed in 1..=size {
    standings = Set.of(standings.keys().flat_map(entry => {
      (_, ready) = pass_through(entry, is_rumble_due(passed, size - passed))
      ways_on(ready, is_on_form, is_last: passed == size)
    }))
  }

  expect standings.map(last => last.at + home_straight_ticks).max()
    == latest_finish(size, is_on_form)
}
