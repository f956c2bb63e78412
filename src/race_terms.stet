// The terms that the race's claims use, and the rules that compare two races.
part of race

spec fn stage_of(leg: Leg) -> Stage {
  Stage { corridor: leg.corridor, has_rumble: leg.rumble is not none, ahead: leg.ahead }
}

spec fn route_of(legs: [Leg]) -> [Stage] { legs.map(leg => stage_of(leg)) }

// The lead going into each corridor, and then the bucket.
spec fn leads_of(legs: [Leg], finish: Standing) -> [Lead] {
  legs.map(leg => leg.entry.lead) + [finish.lead]
}

// Each cube is out of a corridor before it goes on. If there's a rumble, both are out before it
// starts and wait until it's over, so no corridor ever moves with a cube inside.
spec fn is_over_by(leg: Leg, next: Standing) -> Bool {
  every ear: Ear {
    out = leg.entry.tick(ear) + corridor_ticks + doorway_ticks
    match leg.rumble {
      some(rumble) => out <= rumble and rumble + rumble_ticks <= next.tick(ear)
      none => out <= next.tick(ear)
    }
  }
}

// With this many corridors passed, the cubes can still make the `latest_finish`.
spec fn is_in_time(next: Standing, passed: Int, size: Int, is_on_form: Bool) -> Bool {
  rumbles = rumbles_by(passed, size)
  with_no_delay = ticks.introduction + passed * ticks.leg + rumbles * ticks.rumble
  eighths_lost = if is_on_form {
    most_lost_on_form(next.lead.gap, passed, rumbles)
  } else {
    most_lost_without_form(next.lead.gap, passed, rumbles)
  }

  next.at <= with_no_delay + eighths_lost * ticks.eighth
}

// The most eighths that a race on form can have lost so far, if its lead is now this wide.
spec fn most_lost_on_form(gap: Int, passed: Int, rumbles: Int) -> Int {
  // Each doorway and each rumble is allowed one. A doorway that widens the lead sets its own aside,
  // to be lost when the lead narrows again.
  allowed = passed + rumbles
  set_aside = gap - 1

  // Waiting for a wide lead at a rumble can overdraw that by one. The next doorway pays it back, or
  // the one after that, if the lead has grown to a puddle.
  last_rumble = 3 + 3 * rumbles
  may_be_overdrawn = rumbles > 0 and gap > passed - last_rumble + 1
  allowed - set_aside + if may_be_overdrawn { 1 } else { 0 }
}

// The same for a race without form, which is worked out in halves of an eighth.
spec fn most_lost_without_form(gap: Int, passed: Int, rumbles: Int) -> Int {
  // Each doorway is allowed three halves, and each rumble five. Waiting for a puddle takes six, but
  // rumbles are three doorways apart, which always leaves them a half to spare.
  allowed = 3 * passed + 5 * rumbles

  // The next doorway may lose the whole lead, so what that would cost beyond its three is set
  // aside.
  set_aside = max(2 * gap - 3, 0)
  (allowed - set_aside + 1) / 2
}

fn Standing.swapped(self) -> Standing {
  Standing { ..self, lead: Lead { ..@lead, leader: @lead.leader.other } }
}

// A doorway favors neither ear: with the cubes swapped, the same luck gives the swapped outcome.
pub fn jostles_evenly(ready: Standing, rng: random.Rng) -> Bool {
  claim result

  var draws = rng, same_draws = rng
  mirror = ready.swapped()
  go_on(ready, jostle(ready.lead, edit draws))
    == go_on(mirror, jostle(mirror.lead, edit same_draws)).swapped()
}

// Form changes neither the order of the corridors nor the places of the rumbles.
pub proof fn form_keeps_the_route(size: HotelSize, seed: Int, form: Form) {
  claim if from_seed(size, seed, form) returns on_form and from_seed(size, seed) returns without {
    route_of(on_form.legs) == route_of(without.legs)
  }
}
