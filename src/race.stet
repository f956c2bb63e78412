// The race itself: who is where, and when. It's decided in full before any sound is made, and both
// the sound and the printed result are read from it.
//
// Time is counted in ticks, which are thirty-second notes. The cubes share that pulse, and a lead
// is a whole number of eighth notes, so their two parts always lock together.
part race_terms

import random
import ./form { Form, goes_by_form }
import ./hotel { Corridor, HotelSize }
import ./luck
import ./plain { is_jostled, jostle }
import ./route { Stage, is_route, rumbles_by }
import ./ticks

pub const eighth = 4
pub const beat = 8
pub const bar = 32
pub const corridor_ticks = 2 * bar  // A corridor plays its rhythm twice.
pub const doorway_ticks = beat
pub const rumble_ticks = bar

pub table Ear | other: Ear {
  left        | :right
  right       | :left
}

pub fn toss(edit rng: random.Rng) -> Ear {
  if rng.below(2) == 0 { :left } else { :right }
}

// A lead, in eighth notes.
pub type Gap = Int where 1 <= it <= 3

pub data Lead { leader: Ear, gap: Gap }

// A cube that starts first or takes the lead has it by the narrowest gap.
pub fn drip(leader: Ear) -> Lead { Lead { leader, gap: 1 } }

// How the two cubes pass one point of the course. The leader gets there at the tick `at`.
pub data Standing { lead: Lead, at: Int }

pub fn Standing.tick(self, ear: Ear) -> Int {
  // The claims about time rest on this, so it has its own: the leader is first, by its lead.
  claim (result == @at) == (ear == @lead.leader)
  claim ear == @lead.leader or result - @at == @lead.gap * ticks.eighth

  if ear == @lead.leader { @at } else { @at + @lead.gap * eighth }
}

fn Standing.after(self, delay: Int) -> Standing { Standing { ..self, at: @at + delay } }

// Both cubes' run through one corridor, and the doorway at its far end.
pub data Leg {
  corridor: Corridor,
  entry: Standing,
  rumble: Int?,           // when the ice machine starts, if it rumbles before the cubes go on
  ahead: List<Corridor>,  // the corridors still to run, as they stand after any rumble
}

pub fn Leg.doorway(self) -> Standing { @entry.after(corridor_ticks) }

// When a cube is through the doorway, and any rumble is over.
pub fn Leg.free_at(self, ear: Ear) -> Int {
  match @rumble {
    some(start) => start + rumble_ticks
    none => @doorway().tick(ear) + doorway_ticks
  }
}

// Only this module can make a race, so the sound and the commentary can rely on these rules.
pub type Race {
  pub readonly layout: List<Corridor>,
  pub readonly legs: List<Leg>,
  pub readonly finish: Standing,
  pub readonly form: Form?,
}
  // The hotel is of a size that can be asked for.
  claim 8 <= @legs.size <= 24

  // Both cubes run each corridor once, and the order changes just when a rumble is due.
  claim is_route(route_of(@legs), @layout)

  // The start, the legs, the rumbles and the finish come one after another.
  claim @legs.size > 0 and @legs[0].entry.at == starting_tick
  claim every i in 1..@legs.size { is_over_by(@legs[i - 1], @legs[i].entry) }
  claim @legs.size > 0 and is_over_by(@legs[@legs.size - 1], @finish)

  // No race is slower than `latest_finish` allows.
  claim @finish.at <= latest_finish(@legs.size, @form is not none)

  // On form, one cube gains a step going into each corridor, and then there may be an upset.
  claim if @form is some(form) {
    goes_by_form(leads_of(@legs, @finish), route_of(@legs), form)
  }

pub fn Race.size(self) -> HotelSize { @legs.size }

pub fn Race.winner(self) -> Ear {
  // The winner reaches the bucket at least an eighth note before the other cube.
  claim @finish.tick(result) + eighth <= @finish.tick(result.other)

  @finish.lead.leader
}

// The cubes go on from a doorway with this lead. They change places or distance only because one of
// them skids there for a while, so no corridor's rhythm is ever stretched or cut short.
fn go_on(ready: Standing, lead: Lead) -> Standing {
  claim result.lead == lead

  // Neither cube goes on before it's ready, and one of them isn't held up at all.
  claim every ear: Ear { result.tick(ear) >= ready.tick(ear) }
  claim result.tick(:left) == ready.tick(:left) or result.tick(:right) == ready.tick(:right)

  at = max(ready.tick(lead.leader), ready.tick(lead.leader.other) - lead.gap * eighth)
  Standing { lead, at }
}

// The start leaves a bar and a half free, for the cubes to introduce themselves.
const starting_tick = bar + bar / 2

// After the last doorway, the cubes take at least this long to reach the bucket.
const home_straight_ticks = bar / 2

// The latest tick at which any race in a hotel of this size can be won.
//
// Races differ only in the eighths that the lead loses to skids, and to waiting for the other cube
// before a rumble. On form, that comes to at most one for each doorway and each rumble. Without
// form, a puddle can be lost at every second doorway, and waited for at every rumble. `is_in_time`
// has the reasoning.
pub fn latest_finish(size: Int, is_on_form: Bool) -> Int {
  rumbles = rumbles_by(size, size)
  eighths_lost = if is_on_form { size + rumbles } else { (3 * size + 5 * rumbles + 1) / 2 }
  starting_tick
    + size * (corridor_ticks + doorway_ticks)
    + rumbles * rumble_ticks
    + eighths_lost * eighth
    + home_straight_ticks
}

// For cubes that enter a corridor like this, returns when any rumble after it starts, and how
// they stand when they're ready to go on.
fn pass_through(entry: Standing, rumbles: Bool) -> (Int?, Standing) {
  ready = entry.after(corridor_ticks + doorway_ticks)
  if not rumbles { return (none, ready) }
  both_out = ready.tick(ready.lead.leader.other)
  (both_out, Standing { ..ready, at: both_out + rumble_ticks })
}

// Works out when everything happens, from the route and from the lead going into each corridor and
// then the bucket.
fn run(layout: [Corridor], stages: [Stage], leads: [Lead], form: Form?) -> Race {
  require 8 <= stages.size <= 24 and leads.size == stages.size + 1
  proved require is_route(stages, layout)
  proved require if form is some(chosen) {
    goes_by_form(leads, stages, chosen)
  } else {
    is_jostled(leads)
  }

  claim result.layout == layout and result.form == form and route_of(result.legs) == stages

  var next = Standing { lead: leads[0], at: starting_tick }, legs = List<Leg>()
  for i, stage in stages {
    invariant legs.size == i and next.lead == leads[i]
    invariant every j in 0..i {
      stage_of(legs[j]) == stages[j] and legs[j].entry.lead == leads[j]
    }

    invariant starting_tick == if i == 0 { next.at } else { legs[0].entry.at }
    invariant if i > 0 { is_over_by(legs[i - 1], next) }
    invariant every j in 1..i { is_over_by(legs[j - 1], legs[j].entry) }
    invariant is_in_time(next, i, stages.size, is_on_form: form is not none)

    (rumble, ready) = pass_through(next, stage.has_rumble)
    legs.push(Leg { corridor: stage.corridor, entry: next, rumble, ahead: stage.ahead })
    next = go_on(ready, leads[i + 1])
  }

  Race { layout, legs, finish: next.after(home_straight_ticks), form }
}

pub fn from_seed(size: HotelSize, seed: Int, form: Form? = none) -> Race {
  // A hotel of a given size always has the same corridors.
  claim is_permutation(result.layout, Corridor.all[..size])
  claim result.form == form and result.size() == size

  var rng = luck.for_race(seed)
  layout = hotel.opening_layout(size, edit rng)
  leader = toss(edit rng)

  // Only the whole plain race gives the route, so it's planned even if form replaces its leads.
  (stages, jostled) = plain.plan(layout, leader, edit rng)
  var tosses = luck.for_form(seed)
  leads = if form is some(chosen) { chosen.draw_leads(stages, edit tosses) } else { jostled }
  run(layout, stages, leads, form)
}
