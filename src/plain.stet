// How a race without form goes. Its route and its leads are drawn together, from one stream.
import random
import ./hotel { Corridor }
import ./race { Ear, Lead, drip }
import ./route { Stage, is_route, is_rumble_due, keeps_order, reshuffle, rumbles_when_due }

// Draws the lead after a doorway. The narrower one is, the likelier it is to be lost.
pub fn jostle(lead: Lead, edit rng: random.Rng) -> Lead {
  if rng.below(lead.gap + 2) == 0 { return drip(lead.leader.other) }
  Lead { ..lead, gap: 1 + rng.below(3) }
}

// Returns the route, and the lead going into each corridor and then the bucket. `leader` is the
// cube that starts first.
pub fn plan(layout: [Corridor], leader: Ear, edit rng: random.Rng) -> (List<Stage>, List<Lead>) {
  proved require every corridor in layout { layout.count_of(corridor) == 1 }
  claim is_route(result.0, layout) and result.0.size == layout.size
  claim result.1.size == layout.size + 1 and is_jostled(result.1)

  var ahead = copy layout, stages = List<Stage>(), leads: List<Lead> = [drip(leader)]
  while not ahead.is_empty() {
    invariant is_permutation(stages.map(stage => stage.corridor) + ahead, layout)
    invariant ahead == if stages.size == 0 { layout } else { stages[stages.size - 1].ahead }
    invariant keeps_order(stages, layout)
    invariant stages.size + ahead.size == layout.size and rumbles_when_due(stages, layout.size)

    corridor = ahead.remove(0)
    has_rumble = is_rumble_due(stages.size + 1, ahead.size)
    if has_rumble { reshuffle(edit ahead, edit rng) }
    stages.push(Stage { corridor, has_rumble, ahead })
    leads.push(jostle(leads[leads.size - 1], edit rng))
  }

  (stages, leads)
}

// Each new leader starts with a drip.
pub spec fn is_jostled(leads: [Lead]) -> Bool {
  leads.size > 0
    and leads[0].gap == 1
    and every i in 1..leads.size { leads[i].leader == leads[i - 1].leader or leads[i].gap == 1 }
}
