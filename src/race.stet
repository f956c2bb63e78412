// The race itself: who is where, and when. It's decided in full before any sound is made, and both
// the sound and the printed result are read from it.
//
// Time is counted in ticks, which are thirty-second notes. The cubes share that pulse, and a lead
// is a whole number of eighth notes, so their two parts always lock together.
import random
import ./form { Form, after_gain, upsets_in_six }
import ./hotel { Corridor, HotelSize }
import ./luck
import ./route { is_rumble_due, reshuffle, rumbles_by }

pub const eighth = 4
pub const beat = 8
pub const bar = 32
pub const corridor_ticks = 2 * bar  // A corridor plays its rhythm twice.
pub const doorway_ticks = beat
pub const rumble_ticks = bar

pub table Ear | other: Ear {
  left        | :right
  right       | :left
}

// A lead, in eighth notes.
pub type Gap = Int where 1 <= it <= 3

pub data Lead { leader: Ear, gap: Gap }

// A cube that starts first or takes the lead has it by the narrowest gap.
pub fn drip(leader: Ear) -> Lead { Lead { leader, gap: 1 } }

pub fn Lead.swapped(self) -> Lead { Lead { ..self, leader: @leader.other } }

// How the two cubes pass one point of the course. The leader gets there at the tick `at`.
pub data Standing { lead: Lead, at: Int }

pub fn Standing.tick(self, ear: Ear) -> Int {
  // The claims about time rest on this, so it has its own: the leader is first, by its lead.
  claim (result == @at) == (ear == @lead.leader)
  claim ear == @lead.leader or result - @at == 4 * @lead.gap

  if ear == @lead.leader { @at } else { @at + @lead.gap * eighth }
}

fn Standing.after(self, ticks: Int) -> Standing { Standing { ..self, at: @at + ticks } }

fn Standing.swapped(self) -> Standing { Standing { ..self, lead: @lead.swapped() } }

// Both cubes' run through one corridor, and the doorway at its far end.
pub data Leg {
  corridor: Corridor,
  entry: Standing,
  rumble: Int?,           // when the ice machine starts, if it rumbles before the cubes go on
  ahead: List<Corridor>,  // the corridors still to run, as they stand after any rumble
}

pub fn Leg.doorway(self) -> Standing { @entry.after(corridor_ticks) }

// When a cube is through the doorway, and any rumble is over.
pub fn Leg.free_at(self, ear: Ear) -> Int {
  match @rumble {
    some(start) => start + rumble_ticks
    none => @doorway().tick(ear) + doorway_ticks
  }
}

// Only this module can make a race, so the sound and the commentary can rely on these rules.
pub type Race {
  pub readonly layout: List<Corridor>,
  pub readonly legs: List<Leg>,
  pub readonly finish: Standing,
  pub readonly form: Form?,
}
  // The hotel is of a size that can be asked for.
  claim 8 <= @legs.size <= 24

  // Both cubes run each of the hotel's corridors once, and no other.
  claim every corridor in @layout { @layout.count_of(corridor) == 1 }
  claim is_permutation(@legs.map(leg => leg.corridor), @layout)

  // The route keeps to the layout until a rumble, and then to the order that the rumble left.
  claim @legs.size > 0 and follows(@legs[0], @layout)
  claim every i in 1..@legs.size { follows(@legs[i], @legs[i - 1].ahead) }

  // The start, the legs, the rumbles and the finish come one after another.
  claim @legs.size > 0 and @legs[0].entry.at == starting_tick
  claim every i in 1..@legs.size { is_over_by(@legs[i - 1], @legs[i].entry) }
  claim @legs.size > 0 and is_over_by(@legs[@legs.size - 1], @finish)

  // The ice machine rumbles when it's due, and no race is slower than `latest_finish` allows.
  claim rumbles_when_due(@legs, @legs.size)
  claim @finish.at <= latest_finish(@legs.size, @form is not none)

  // On form, one cube gains a step going into each corridor, and then there may be an upset.
  claim if @form is some(form) {
    @legs.size > 0
      and goes_by_form(@legs, form)
      and may_finish(@legs[@legs.size - 1].entry.lead, @finish.lead)
  }

pub fn Race.size(self) -> HotelSize { @legs.size }

pub fn Race.winner(self) -> Ear {
  // The winner reaches the bucket at least an eighth note before the other cube.
  claim @finish.tick(result) + eighth <= @finish.tick(result.other)

  @finish.lead.leader
}

// The cubes go on from a doorway with this lead. They change places or distance only because one of
// them skids there for a while, so no corridor's rhythm is ever stretched or cut short.
fn go_on(ready: Standing, lead: Lead) -> Standing {
  claim result.lead == lead

  // Neither cube goes on before it's ready, and one of them isn't held up at all.
  claim every ear: Ear { result.tick(ear) >= ready.tick(ear) }
  claim result.tick(:left) == ready.tick(:left) or result.tick(:right) == ready.tick(:right)

  at = max(ready.tick(lead.leader), ready.tick(lead.leader.other) - lead.gap * eighth)
  Standing { lead, at }
}

// Draws the lead after a doorway. The narrower one is, the likelier it is to be lost.
fn jostle(lead: Lead, edit rng: random.Rng) -> Lead {
  if rng.below(lead.gap + 2) == 0 { return drip(lead.leader.other) }
  Lead { ..lead, gap: 1 + rng.below(3) }
}

// A doorway favors neither ear: with the cubes swapped, the same luck gives the swapped outcome.
pub fn jostles_evenly(ready: Standing, rng: random.Rng) -> Bool {
  claim result

  var draws = rng, same_draws = rng
  mirror = ready.swapped()
  go_on(ready, jostle(ready.lead, edit draws))
    == go_on(mirror, jostle(mirror.lead, edit same_draws)).swapped()
}

// The start leaves a bar and a half free, for the cubes to introduce themselves.
const starting_tick = bar + bar / 2

// After the last doorway, the cubes take at least this long to reach the bucket.
const home_straight_ticks = bar / 2

// The latest tick at which any race in a hotel of this size can be won.
//
// Races differ only in the eighths that the lead loses to skids, and to waiting for the other cube
// before a rumble. On form, that comes to at most one for each doorway and each rumble. Without
// form, a puddle can be lost at every second doorway, and waited for at every rumble.
pub fn latest_finish(size: Int, is_on_form: Bool) -> Int {
  rumbles = rumbles_by(size, size)
  eighths_lost = if is_on_form { size + rumbles } else { (3 * size + 5 * rumbles + 1) / 2 }
  starting_tick
    + size * (corridor_ticks + doorway_ticks)
    + rumbles * rumble_ticks
    + eighths_lost * eighth
    + home_straight_ticks
}

// These are the first legs in a hotel of this size.
spec fn rumbles_when_due(legs: [Leg], size: Int) -> Bool {
  every i, leg in legs {
    (leg.rumble is not none) == is_rumble_due(i + 1, size - i - 1)
  }
}

// With this many corridors passed, the cubes can still make the `latest_finish`. A wide lead has
// more to lose, so it has to be earlier. On form, a wait for a wide lead at a rumble is made up for
// only over the next two doorways.
spec fn is_in_time(next: Standing, passed: Int, size: Int, is_on_form: Bool) -> Bool {
  rumbles = rumbles_by(passed, size)
  eighths_lost = if is_on_form {
    is_making_up = rumbles > 0 and next.lead.gap > passed - 3 * rumbles - 2
    passed + rumbles - (next.lead.gap - 1) + if is_making_up { 1 } else { 0 }
  } else {
    (3 * passed + 5 * rumbles + 1 - next.lead.gap * (next.lead.gap - 1) / 2) / 2
  }

  next.at <= 48 + 72 * passed + 32 * rumbles + 4 * eighths_lost
}

// A leg runs the first of the corridors that were ahead. The rest change order if there's a
// rumble, and only then.
spec fn follows(leg: Leg, before: [Corridor]) -> Bool {
  before.size > 0
    and leg.corridor == before[0]
    and (leg.ahead != before[1..]) == (leg.rumble is not none)
}

// Each cube is out of a corridor before it goes on. If there's a rumble, both are out before it
// starts and wait until it's over, so no corridor ever moves with a cube inside.
spec fn is_over_by(leg: Leg, next: Standing) -> Bool {
  every ear: Ear {
    out = leg.entry.tick(ear) + corridor_ticks + doorway_ticks
    match leg.rumble {
      some(rumble) => out <= rumble and rumble + rumble_ticks <= next.tick(ear)
      none => out <= next.tick(ear)
    }
  }
}

// For cubes that enter a corridor like this, returns when any rumble after it starts, and how
// they stand when they're ready to go on.
fn pass_through(entry: Standing, rumbles: Bool) -> (Int?, Standing) {
  ready = entry.after(corridor_ticks + doorway_ticks)
  if not rumbles { return (none, ready) }
  both_out = ready.tick(ready.lead.leader.other)
  (both_out, Standing { ..ready, at: both_out + rumble_ticks })
}

// `leader` is the cube that starts first.
fn run(layout: [Corridor], leader: Ear, edit rng: random.Rng) -> Race {
  require 8 <= layout.size <= 24
  proved require every corridor in layout { layout.count_of(corridor) == 1 }
  claim result.layout == layout and result.form is none

  var next = Standing { lead: drip(leader), at: starting_tick }
  var ahead = copy layout
  var legs = List<Leg>()
  while not ahead.is_empty() {
    invariant is_permutation(legs.map(leg => leg.corridor) + ahead, layout)
    invariant ahead == if legs.size == 0 { layout } else { legs[legs.size - 1].ahead }
    invariant starting_tick == if legs.size == 0 { next.at } else { legs[0].entry.at }
    invariant if legs.size > 0 {
      follows(legs[0], layout) and is_over_by(legs[legs.size - 1], next)
    }

    invariant every i in 1..legs.size { follows(legs[i], legs[i - 1].ahead) }
    invariant every i in 1..legs.size { is_over_by(legs[i - 1], legs[i].entry) }
    invariant legs.size + ahead.size == layout.size and rumbles_when_due(legs, layout.size)
    invariant is_in_time(next, legs.size, layout.size, is_on_form: false)

    corridor = ahead.remove(0)
    (rumble, ready) = pass_through(next, is_rumble_due(legs.size + 1, ahead.size))
    if rumble is not none { reshuffle(edit ahead, edit rng) }
    legs.push(Leg { corridor, entry: next, rumble, ahead })
    next = go_on(ready, jostle(next.lead, edit rng))
  }

  Race { layout, legs, finish: next.after(home_straight_ticks), form: none }
}

fn toss(edit rng: random.Rng) -> Ear {
  if rng.below(2) == 0 { :left } else { :right }
}

// The cube that gains a step going into a corridor.
fn gainer(form: Form, corridor: Corridor, edit rng: random.Rng) -> Ear {
  form.owner(corridor.floor) else toss(edit rng)
}

// How many steps a cube is ahead, which is negative if it's behind.
spec fn steps_ahead(lead: Lead, ear: Ear) -> Int {
  if lead.leader == ear { lead.gap } else { -lead.gap }
}

// A cube has gained a step, and not on its rival's floor. It goes straight from a drip behind to a
// drip ahead, and no further than a puddle.
spec fn is_gain(before: Lead, after: Lead, corridor: Corridor, form: Form) -> Bool {
  any ear: Ear {
    steps = steps_ahead(before, ear)
    form.owner(corridor.floor) != ear.other
      and steps_ahead(after, ear) == if steps == -1 { 1 } else { min(steps + 1, 3) }
  }
}

spec fn is_first_gain(lead: Lead, corridor: Corridor, form: Form) -> Bool {
  lead.gap == 1 and form.owner(corridor.floor) != lead.leader.other
}

spec fn goes_by_form(legs: [Leg], form: Form) -> Bool {
  (legs.size == 0 or is_first_gain(legs[0].entry.lead, legs[0].corridor, form))
    and every i in 1..legs.size {
      is_gain(legs[i - 1].entry.lead, legs[i].entry.lead, legs[i].corridor, form)
    }
}

// The last margin stands, or else it was less than a puddle and the other cube wins by a drip.
spec fn may_finish(last: Lead, finish: Lead) -> Bool {
  if finish.leader == last.leader {
    finish.gap == last.gap
  } else {
    last.gap < 3 and finish.gap == 1
  }
}

// The legs have the same corridors, and the same rumbles.
spec fn is_same_route(legs: [Leg], others: [Leg]) -> Bool {
  legs.size == others.size and every i in 0..legs.size {
    legs[i].corridor == others[i].corridor
      and legs[i].ahead == others[i].ahead
      and (legs[i].rumble is none) == (others[i].rumble is none)
  }
}

// Runs a race's route again, with the same rumbles, and lets the floors decide who leads.
fn run_on_form(plain: Race, form: Form, edit rng: random.Rng) -> Race {
  claim result.form == form and result.layout == plain.layout
  claim is_same_route(result.legs, plain.legs)

  leader = gainer(form, plain.legs[0].corridor, edit rng)
  var next = Standing { lead: drip(leader), at: starting_tick }, legs = List<Leg>()
  for i, leg in plain.legs {
    invariant is_same_route(legs, plain.legs[..i])
    invariant starting_tick == if i == 0 { next.at } else { legs[0].entry.at }
    invariant if i > 0 { is_over_by(legs[i - 1], next) }
    invariant every j in 1..i { is_over_by(legs[j - 1], legs[j].entry) }
    invariant is_in_time(next, i, plain.legs.size, is_on_form: true)
    invariant goes_by_form(legs, form)
    invariant if i == 0 {
      is_first_gain(next.lead, plain.legs[0].corridor, form)
    } else if i < plain.legs.size {
      is_gain(legs[i - 1].entry.lead, next.lead, plain.legs[i].corridor, form)
    } else {
      may_finish(legs[i - 1].entry.lead, next.lead)
    }

    (rumble, ready) = pass_through(next, leg.rumble is not none)
    legs.push(Leg { ..leg, entry: next, rumble })
    lead = if plain.legs.get(i + 1) is some(coming) {
      after_gain(next.lead, gainer(form, coming.corridor, edit rng))
    } else if rng.below(6) < upsets_in_six(next.lead.gap) {
      drip(next.lead.leader.other)
    } else {
      next.lead
    }

    next = go_on(ready, lead)
  }

  prove legs.map(leg => leg.corridor) == plain.legs.map(leg => leg.corridor)
  Race { layout: plain.layout, legs, finish: next.after(home_straight_ticks), form }
}

pub fn from_seed(size: HotelSize, seed: Int, form: Form? = none) -> Race {
  // A hotel of a given size always has the same corridors.
  claim is_permutation(result.layout, Corridor.all[..size])
  claim result.form == form and result.size() == size

  var rng = luck.for_race(seed)
  layout = hotel.opening_layout(size, edit rng)
  leader = toss(edit rng)
  plain = run(layout, leader, edit rng)
  chosen = form else return plain

  // Jostling and reshuffling draw on one stream, so only the whole plain race gives the route.
  var tosses = luck.for_form(seed)
  run_on_form(plain, chosen, edit tosses)
}

pub proof fn form_keeps_the_route(size: HotelSize, seed: Int, form: Form) {
  claim if from_seed(size, seed, form) returns on_form and from_seed(size, seed) returns plain {
    is_same_route(on_form.legs, plain.legs)
  }
}
