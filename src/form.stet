// The cubes' form: the floors that each is best on, and how leads change in a race on form. The
// race and its chances both go by these rules.
part form_terms

import random
import ./hotel { Corridor, Floor }
import ./race { Ear, Gap, Lead, drip, toss }
import ./route { Stage }

// `owners` has a place for each floor, so the cubes can't share one.
pub type Form { owners: [Ear?; 4] } where is_fair_share(owners)

// Each cube takes one floor or two.
fn is_fair_share(owners: [Ear?; 4]) -> Bool {
  Ear.all.all(ear => 1 <= owners.count(owner => owner == ear) <= 2)
}

// Returns the cube that's best on this floor, or none if it's nobody's.
pub fn Form.owner(self, floor: Floor) -> Ear? { @owners[Int(floor)] }

// Names a cube's floors in the order of the hotel's cycle, however they were typed.
pub fn Form.floor_names(self, ear: Ear, separator: Str) -> Text {
  Floor.all.filter(floor => @owner(floor) == ear).map(floor => floor.name).join(separator)
}

pub Form is Shown {
  fn text(self) -> Text { "{@floor_names(:left, "+")},{@floor_names(:right, "+")}" }
}

pub Form is FromText {
  misfit = "needs one or two of tile, carpet, boards and stairs for each cube, and none twice, as in tile+stairs,boards"

  fn read(text: Str) -> Form? {
    (left, some(right)) = text.cut(',') else return none
    var owners: [Ear?; 4] = [none; 4]
    for (ear, names) in [(Ear.left, left), (Ear.right, right)] {
      for name in names.split('+') {
        edit owner = owners[Int(try Floor.from_name(name))]
        if owner is not none { return none }
        owner = ear
      }
    }

    if is_fair_share(owners) { Form { owners } } else { none }
  }
}

// Returns the lead once this cube has gained a step. There's no lead before the first corridor.
pub fn after_gain(before: Lead?, gainer: Ear) -> Lead {
  lead = before else return drip(gainer)
  if gainer == lead.leader { return Lead { ..lead, gap: min(lead.gap + 1, 3) } }
  if lead.gap == 1 { drip(gainer) } else { Lead { ..lead, gap: lead.gap - 1 } }
}

// How many times in six a lead is lost after the last doorway.
pub table upsets_in_six(gap: Gap) -> Int {
  1 => 2
  2 => 1
  3 => 0
}

// The cube that gains a step going into a corridor.
fn Form.gainer(self, corridor: Corridor, edit rng: random.Rng) -> Ear {
  @owner(corridor.floor) else toss(edit rng)
}

// The lead at the bucket, given the one at the last doorway.
fn lead_at_bucket(last: Lead, edit rng: random.Rng) -> Lead {
  if rng.below(6) < upsets_in_six(last.gap) { drip(last.leader.other) } else { last }
}

// Returns the lead going into each corridor of the route, and then the bucket.
pub fn Form.draw_leads(self, stages: [Stage], edit rng: random.Rng) -> List<Lead> {
  require stages.size > 0
  claim goes_by_form(result, stages, self)

  var leads = List<Lead>()
  for i, stage in stages {
    invariant leads.size == i and gains_by_form(leads, stages[..i], self)

    leads.push(after_gain(leads.last(), @gainer(stage.corridor, edit rng)))
  }

  leads.push(lead_at_bucket(leads[leads.size - 1], edit rng))
  leads
}
