// How the cubes melt. They share the same warm hotel, so they shrink at the same rate, and the
// pulse that they share quickens as they do.
import ./race { beat }

pub type Tempo = Int where 60 <= it <= 200, "has to be from 60 to 200"

// The longest race has about a quarter of this many ticks.
pub type Tick = Int where 0 <= it <= 10_000

type Nanoseconds = Int where 1 <= it <= 1_000_000_000

// Even at the end of the quickest race, a tick lasts this many nanoseconds.
const shortest_tick = 26_000_000

// Each tick is shorter than the one before by `shortening`, until the tick `end`.
pub type Melt { first_tick: Nanoseconds, shortening: Nanoseconds, pub readonly end: Tick }
  where shortening * end < first_tick
  claim @first_tick - @shortening * @end >= shortest_tick

// By the end, a tick has lost two sevenths of its length, so the tempo is up by 40%.
pub fn Melt.new(tempo: Tempo, end: Tick) -> Melt {
  require end > 0
  claim result.end == end

  first_tick = 60_000_000_000 / (tempo * beat)
  Melt { first_tick, shortening: first_tick * 2 / 7 / end, end }
}

fn Melt.nanoseconds(self, tick: Tick) -> Int {
  require tick <= @end

  @first_tick * tick - @shortening * (tick * (tick - 1) / 2)
}

// The quickening never lets a later knock be heard before an earlier one.
pub proof fn keeps_order(melt: Melt, earlier: Tick, later: Tick) {
  require earlier < later <= melt.end
  claim melt.nanoseconds(later) - melt.nanoseconds(earlier) >= (later - earlier) * shortest_tick

  if earlier < later - 1 { keeps_order(melt, earlier, later - 1) }
}

// Every tick is shorter than the one before it.
pub proof fn only_quickens(melt: Melt, tick: Tick) {
  require 0 < tick < melt.end
  claim melt.nanoseconds(tick + 1) - melt.nanoseconds(tick)
    < melt.nanoseconds(tick) - melt.nanoseconds(tick - 1)
}

pub fn Melt.seconds(self, tick: Tick) -> F64 { F64(@nanoseconds(tick)) / 1e9 }

// In seconds too, a later tick comes later. The narrowest lead, of four ticks, is a tenth of one.
pub proof fn ticks_stay_apart(melt: Melt, earlier: Tick, later: Tick) {
  require earlier < later <= melt.end
  claim melt.seconds(earlier) < melt.seconds(later)
  claim if later - earlier >= 4 { melt.seconds(later) - melt.seconds(earlier) >= 0.1 }

  keeps_order(melt, earlier, later)
}

// A longer race quickens more gently, so none of its ticks comes any sooner.
pub proof fn longer_is_slower(tempo: Tempo, end: Tick, later_end: Tick, tick: Tick) {
  require 0 < end <= later_end and tick <= end
  claim Melt(tempo, end).seconds(tick) <= Melt(tempo, later_end).seconds(tick)

  short = Melt(tempo, end)
  long = Melt(tempo, later_end)
  prove long.shortening <= short.shortening
  prove short.nanoseconds(tick) <= long.nanoseconds(tick)
  if tick > 0 { keeps_order(short, 0, tick) }
  prove 0 <= short.nanoseconds(tick) and long.nanoseconds(tick) <= 10_000_000_000_000
}

// Proofs about seconds need a range, to bound their rounding.
pub proof fn seconds_are_in_range(melt: Melt, tick: Tick) {
  require tick <= melt.end
  claim 0.0 <= melt.seconds(tick) <= 1e5

  if tick > 0 { keeps_order(melt, 0, tick) }
}

// A cube's width, as a share of what it started with. Its pitch goes up as that goes down.
pub fn Melt.size(self, tick: Tick) -> F64 { 1.0 - 0.42 * F64(tick) / F64(@end) }

// A cube is smaller at every later tick, and is never gone.
pub proof fn only_shrinks(melt: Melt, earlier: Tick, later: Tick) {
  require earlier < later <= melt.end
  claim 0.5 < melt.size(later) < melt.size(earlier)
}

test "a race starts at its tempo, and ends 40% quicker" (tempo: Tempo) {
  melt = Melt(tempo, 1400)
  expect (melt.seconds(8) * F64(tempo) / 60.0 - 1.0).abs() < 0.01
  expect ((melt.seconds(1400) - melt.seconds(1392)) * F64(tempo) * 1.4 / 60.0 - 1.0).abs() < 0.01
}

test "a cube shrinks on every tick, and is never gone" {
  melt = Melt(140, 1400)
  expect melt.size(0) == 1.0 and melt.size(1400) > 0.5
  for tick in 0..1400 { expect melt.size(tick + 1) < melt.size(tick) }
}
