// The race itself: who is where, and when. It's decided in full before any sound is made, and both
// the sound and the printed result are read from it.
//
// Time is counted in ticks, which are thirty-second notes. The cubes share that pulse, and a lead
// is a whole number of eighth notes, so their two parts always lock together.
import random
import ./hotel { Corridor }

pub const eighth = 4
pub const beat = 8
pub const bar = 32
pub const corridor_ticks = 2 * bar  // A corridor plays its rhythm twice.
pub const doorway_ticks = beat

pub table Ear | other: Ear {
  left        | :right
  right       | :left
}

// A lead, in eighth notes.
pub type Gap = Int where 1 <= it <= 3

// How the two cubes pass one point of the course. The leader gets there at the tick `at`.
pub data Standing { leader: Ear, at: Int, gap: Gap }

pub fn Standing.tick(self, ear: Ear) -> Int {
  if ear == @leader { @at } else { @at + @gap * eighth }
}

fn Standing.after(self, ticks: Int) -> Standing { Standing { ..self, at: @at + ticks } }

// Both cubes' run through one corridor, and the doorway at its far end.
pub data Leg { corridor: Corridor, entry: Standing }

pub fn Leg.doorway(self) -> Standing { @entry.after(corridor_ticks) }
pub fn Leg.exit(self) -> Standing { @doorway().after(doorway_ticks) }

pub data Race { layout: List<Corridor>, legs: List<Leg>, finish: Standing }

pub fn Race.winner(self) -> Ear {
  // The winner reaches the bucket at least an eighth note before the other cube.
  claim @finish.tick(result) + eighth <= @finish.tick(result.other)

  @finish.leader
}

// Decides how the cubes go on from a doorway. They change places or distance only because one of
// them skids there for a while, so no corridor's rhythm is ever stretched or cut short.
fn jostle(ready: Standing, edit rng: random.Rng) -> Standing {
  // Neither cube goes on before it's ready, and one of them isn't held up at all.
  claim every ear: Ear { result.tick(ear) >= ready.tick(ear) }
  claim result.tick(:left) == ready.tick(:left) or result.tick(:right) == ready.tick(:right)

  // The narrower a lead, the likelier it is to be lost.
  if rng.below(ready.gap + 1) == 0 {
    return Standing { leader: ready.leader.other, at: ready.tick(ready.leader.other), gap: 1 }
  }

  gap: Gap = 1 + rng.below(3)
  Standing { ..ready, at: ready.at + max(ready.gap - gap, 0) * eighth, gap }
}

// The start leaves a bar and a half free, for the cubes to introduce themselves.
const start = bar + bar / 2

// After the last doorway, the cubes take at least this long to reach the bucket.
const home_straight_ticks = bar / 2

pub fn run(layout: [Corridor], edit rng: random.Rng) -> Race {
  // Both cubes run each of the hotel's corridors once, and no other.
  claim result.layout == layout
  claim is_permutation(result.legs.map(leg => leg.corridor), layout)

  // Each cube is out of one corridor before it enters the next.
  claim every i in 1..result.legs.size {
    every ear: Ear {
      result.legs[i].entry.tick(ear) >= result.legs[i - 1].exit().tick(ear)
    }
  }

  leader: Ear = if rng.below(2) == 0 { :left } else { :right }
  var next = Standing { leader, at: start, gap: 1 }, legs = List<Leg>()
  for corridor in layout {
    leg = Leg { corridor, entry: next }
    next = jostle(leg.exit(), edit rng)
    legs.push(leg)
  }

  Race { layout, legs, finish: next.after(home_straight_ticks) }
}

pub fn from_seed(size: hotel.HotelSize, seed: Int) -> Race {
  var rng = random.new(seed)
  layout = hotel.opening_layout(size, edit rng)
  run(layout, edit rng)
}
