// The terms of the claims about a race on form. They restate the rules without the code's help.
part of form

// These are the leads going into each corridor of the route, and then the bucket.
pub spec fn goes_by_form(leads: [Lead], stages: [Stage], form: Form) -> Bool {
  stages.size > 0
    and leads.size == stages.size + 1
    and gains_by_form(leads, stages, form)
    and may_finish(leads[stages.size - 1], leads[stages.size])
}

// One cube gains a step going into each of these stages.
spec fn gains_by_form(leads: [Lead], stages: [Stage], form: Form) -> Bool {
  leads.size >= stages.size
    and (stages.size == 0 or is_first_gain(leads[0], stages[0].corridor, form))
    and every i in 1..stages.size { is_gain(leads[i - 1], leads[i], stages[i].corridor, form) }
}

// How many steps a cube is ahead, which is negative if it's behind.
spec fn steps_ahead(lead: Lead, ear: Ear) -> Int {
  if lead.leader == ear { lead.gap } else { -lead.gap }
}

// A cube has gained a step, and not on its rival's floor. It goes straight from a drip behind to a
// drip ahead, and no further than a puddle.
spec fn is_gain(before: Lead, after: Lead, corridor: Corridor, form: Form) -> Bool {
  any ear: Ear {
    steps = steps_ahead(before, ear)
    form.owner(corridor.floor) != ear.other
      and steps_ahead(after, ear) == if steps == -1 { 1 } else { min(steps + 1, 3) }
  }
}

spec fn is_first_gain(lead: Lead, corridor: Corridor, form: Form) -> Bool {
  lead.gap == 1 and form.owner(corridor.floor) != lead.leader.other
}

// The last margin stands, or else it was less than a puddle and the other cube wins by a drip.
spec fn may_finish(last: Lead, finish: Lead) -> Bool {
  if finish.leader == last.leader {
    finish.gap == last.gap
  } else {
    last.gap < 3 and finish.gap == 1
  }
}
