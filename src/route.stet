// A race's route: the order in which the corridors are run, and how the ice machine changes it.
import random
import ./hotel { Corridor, HotelSize }

pub data Stage {
  corridor: Corridor,
  has_rumble: Bool,       // whether the ice machine rumbles after it
  ahead: List<Corridor>,  // the corridors still to run, as they stand after any rumble
}

// The first rumble lets the floors' cycle come around and start again, and then one comes every
// few corridors, while there are still two to swap.
pub fn is_rumble_due(corridors_run: Int, corridors_ahead: Int) -> Bool {
  corridors_run >= 6 and corridors_run % 3 == 0 and corridors_ahead >= 2
}

// How many rumbles there have been in a hotel of this size, once so many corridors have been run.
pub fn rumbles_by(corridors_run: Int, size: Int) -> Int {
  max(min(corridors_run, size - 2) - 3, 0) / 3
}

// That count starts at nothing, and goes up just when a rumble is due.
pub proof fn counts_what_is_due(corridors_run: Size, size: HotelSize) {
  claim rumbles_by(0, size) == 0
  claim rumbles_by(corridors_run + 1, size) - rumbles_by(corridors_run, size)
    == if is_rumble_due(corridors_run + 1, size - corridors_run - 1) { 1 } else { 0 }
}

// Shuffles the corridors so that the change is heard at once: the next one is never the one that
// was expected, and it has another floor if there is one.
pub fn reshuffle(edit ahead: List<Corridor>, edit rng: random.Rng) {
  require ahead.size >= 2
  claim is_permutation(ahead, old ahead)
  claim ahead[0] != (old ahead)[0]
  claim ahead[0].floor != (old ahead)[0].floor
    or every corridor in ahead { corridor.floor == ahead[0].floor }

  expected = ahead[0]
  rng.shuffle(edit ahead)
  surprise = ahead.find_where(corridor => corridor.floor != expected.floor)
    else ahead.find_where(corridor => corridor != expected)
    else panic("a hotel has no corridor twice")
  ahead.swap(0, surprise)
}

// The stages are a whole route through a hotel that opens with this layout.
pub spec fn is_route(stages: [Stage], layout: [Corridor]) -> Bool {
  runs_each_once(stages, layout)
    and keeps_order(stages, layout)
    and rumbles_when_due(stages, stages.size)
}

// Each of the hotel's corridors is run once, and no other.
spec fn runs_each_once(stages: [Stage], layout: [Corridor]) -> Bool {
  (every corridor in layout { layout.count_of(corridor) == 1 })
    and is_permutation(stages.map(stage => stage.corridor), layout)
}

// The stages keep to the layout until a rumble, and then to the order that the rumble left.
pub spec fn keeps_order(stages: [Stage], layout: [Corridor]) -> Bool {
  (stages.size == 0 or follows(stages[0], layout))
    and every i in 1..stages.size { follows(stages[i], stages[i - 1].ahead) }
}

// A stage runs the first of the corridors that were ahead. The rest change order if there's a
// rumble, and only then.
spec fn follows(stage: Stage, before: [Corridor]) -> Bool {
  before.size > 0
    and stage.corridor == before[0]
    and (stage.ahead != before[1..]) == stage.has_rumble
}

// These are the first stages in a hotel of this size.
pub spec fn rumbles_when_due(stages: [Stage], size: Int) -> Bool {
  every i, stage in stages { stage.has_rumble == is_rumble_due(i + 1, size - i - 1) }
}
