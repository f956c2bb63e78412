// Each cube's exact chance of winning a race on form, as a listener could work it out.
//
// This counts all the ways that the shuffles, the tosses and the finish could fall, which are
// equally likely, and leaves out those that don't fit what was heard. It's never given the race or
// its number, so it has nothing to give away.
import big { Integer }
import ./form { Form, after_gain, upsets_in_six }
import ./hotel { Corridor, Floor, HotelSize }
import ./race { Ear, Lead }
import ./route { is_rumble_due }

// The number of ways in which each cube wins. In the largest hotel, they can pass 2^170.
pub data Chances { left: Integer, right: Integer }

// One way that things could stand. The corridors ahead have the `settled` floors, in that order,
// and then the `loose` ones, which are counted by floor and are as likely to be in any order.
data Position { lead: Lead?, settled: List<Floor>, loose: [Int; 4] }

// For each position, the number of ways to reach any one order of its loose corridors.
type Ways = Map<Position, Integer>

// The positions that can follow another, each with how much it multiplies the ways by.
type Branches = List<(Position, Int)>

fn branch(ways: Ways, step: fn(Position) -> Branches) -> Ways {
  var after = Ways()
  for position, count in ways {
    for (next, factor) in take step(position) {
      edit total = after.get_or_insert(next, Integer.from_int(0))
      total = total.add(count.mul_int(factor))
    }
  }

  after
}

// A floor that could come next, how many corridors it could be, and the position without that one.
data Draw { floor: Floor, choices: Int, rest: Position }

fn Position.draws(self) -> List<Draw> {
  if @settled.first() is some(floor) {
    return [Draw { floor, choices: 1, rest: Position { ..self, settled: @settled[1..] } }]
  }

  var draws = List<Draw>()
  for floor in Floor.all {
    choices = @loose[Int(floor)]
    if choices == 0 { continue }
    var rest = self
    rest.loose[Int(floor)] -= 1
    draws.push(Draw { floor, choices, rest })
  }

  draws
}

// Passes a corridor that was heard to have this floor. The lead already takes it into account.
fn recall(position: Position, heard: Floor) -> Branches {
  position.draws().filter(draw => draw.floor == heard).map(draw => (draw.rest, draw.choices))
}

// Runs a corridor that's still to be heard. On its own floor, a cube gets both sides of the toss.
fn foresee(position: Position, form: Form) -> Branches {
  var branches = Branches()
  for draw in position.draws() {
    owner = form.owner(draw.floor)
    for gainer in Ear.all {
      if owner == gainer.other { continue }
      sides = if owner == gainer { 2 } else { 1 }
      lead = after_gain(position.lead, gainer)
      branches.push((Position { ..draw.rest, lead }, sides * draw.choices))
    }
  }

  branches
}

// A rumble goes only by the floor that was expected next. So this gathers all the orders that have
// the same one, and `shuffle` then deals each of them out afresh.
fn gather(position: Position) -> Branches {
  position.draws().map(draw => {
    var loose = draw.rest.loose, orders = draw.choices
    for count in 1..=loose.sum() { orders *= count }
    for floor in draw.rest.settled { loose[Int(floor)] += 1 }
    (Position { lead: position.lead, settled: [draw.floor], loose }, orders)
  })
}

// Moves a loose corridor with this floor in front of all the others.
fn Position.with_first(take self, floor: Floor) -> Position {
  @loose[Int(floor)] -= 1
  @settled.insert(0, floor)
  self
}

// This has to agree with `reshuffle` in route.stet. A fair shuffle begins with a run of the
// expected floor, which may be empty, and then has a surprise. The surprise is swapped to the
// front, so the run comes right after it. That makes the expected floor likelier than its share to
// come second.
fn shuffle(gathered: Position) -> Branches {
  expected = gathered.settled[0]
  var run = Position { ..gathered, settled: [] }, runs = 1, branches = Branches()
  run.loose[Int(expected)] += 1
  surprises = Floor.all.filter(floor => floor != expected and run.loose[Int(floor)] > 0)
  if surprises.is_empty() { return [(run, 1)] }

  loop {
    for floor in surprises {
      branches.push((run.with_first(floor), runs * run.loose[Int(floor)]))
    }

    if run.loose[Int(expected)] == 0 { return branches }
    runs *= run.loose[Int(expected)]
    run = run.with_first(expected)
  }
}

// The chances once corridors with these floors have been run, and have left this lead. Their order
// matters, since it hints at which floors the rumbles expected, and so at what's to come.
pub fn after(size: HotelSize, form: Form, heard: [Floor], lead: Lead?) -> Chances {
  cycle = Corridor.all[..size].map(corridor => corridor.floor)
  var ways = Ways()
  ways[Position { lead, settled: cycle, loose: [0; 4] }] = Integer.from_int(1)
  for place in 0..size {
    if is_rumble_due(place, size - place) { ways = branch(branch(ways, gather), shuffle) }

    ways = branch(ways, position => {
      if heard.get(place) is some(floor) {
        recall(position, floor)
      } else {
        foresee(position, form)
      }
    })
  }

  Chances { left: wins(ways, :left), right: wins(ways, :right) }
}

// Counts a cube's wins from the last doorway, where there are six ways for each lead to end.
fn wins(ways: Ways, ear: Ear) -> Integer {
  var total = Integer.from_int(0)
  for position, count in ways {
    lead = position.lead else panic("a cube leads at the last doorway")
    upsets = upsets_in_six(lead.gap)
    total = total.add(count.mul_int(if ear == lead.leader { 6 - upsets } else { upsets }))
  }

  total
}

// The chances as they're printed: the likelier winner, with a whole percent.
pub type Odds = evens | favorite(ear: Ear, percent: Int)

// A share of `won` in `total` is this percent to the nearest, with halves going up. Only a
// certainty is 100, so 99 covers all that's between.
spec fn rounds_to(won: Int, total: Int, percent: Int) -> Bool {
  (percent == 100) == (won == total)
    and (2 * percent - 1) * total <= 200 * won
    and (percent == 99 or 200 * won < (2 * percent + 1) * total)
}

fn percent_of(won: Integer, total: Integer) -> Int {
  claim if 0 <= won.value() <= total.value() { rounds_to(won.value(), total.value(), result) }
  claim if 0 <= total.value() <= 2 * won.value() { result >= 50 }

  nearest = won.mul_int(100).div_rounded(total, :half_up)?.to_int() else panic("somebody wins")
  if won.compare(total) == 0 { 100 } else { min(nearest, 99) }
}

pub fn Chances.odds(self) -> Odds {
  claim if @left.value() >= 0 and @right.value() >= 0 {
    both = @left.value() + @right.value()
    match result {
      :evens => rounds_to(max(@left.value(), @right.value()), both, 50)
      :favorite(:left, shown) => shown > 50 and rounds_to(@left.value(), both, shown)
      :favorite(:right, shown) => shown > 50 and rounds_to(@right.value(), both, shown)
    }
  }

  (ear, won) = if @left.compare(@right) > 0 { (Ear.left, @left) } else { (Ear.right, @right) }
  percent = percent_of(won, @left.add(@right))
  if percent == 50 { :evens } else { :favorite(ear, percent) }
}
