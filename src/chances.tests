import ./race { from_seed }
import ./sample_forms { named, swapped }

// A slow model, which lists every route by trying every shuffle.

fn shuffles(floors: [Floor]) -> List<List<Floor>> {
  first = floors.first() else return [[]]
  shuffles(floors[1..]).flat_map(rest => {
    List.filled_by(floors.size, at => rest[..at] + [first] + rest[at..])
  })
}

// Returns the floors of every possible route, with how many runs of shuffles give them.
fn routes(size: Int) -> Map<List<Floor>, Int> {
  var found = Map.of_pairs([(List.filled_by(size, place => Floor.all[place % 4]), 1)])
  for place in 6..size - 1 by 3 {
    before = replace(edit found, Map())
    for route, count in before {
      for order in shuffles(route[place..]) {
        var shuffled = route[..place] + order
        if order.find_where(floor => floor != route[place]) is some(surprise) {
          shuffled.swap(place, place + surprise)
        }

        found.get_or_insert(shuffled, 0) += count
      }
    }
  }

  found
}

// The left cube's wins over these floors, out of 6 * 2^floors.size. `lead` is negative if it's
// behind, and 0 at the start.
fn left_wins(form: Form, lead: Int, floors: [Floor]) -> Int {
  floor = floors.first() else return [0, 1, 2, 3, 4, 5, 6][lead + 3]
  up = if lead == -1 { 1 } else { min(lead + 1, 3) }
  down = if lead == 1 { -1 } else { max(lead - 1, -3) }
  match form.owner(floor) {
    some(:left) => 2 * left_wins(form, up, floors[1..])
    some(:right) => 2 * left_wins(form, down, floors[1..])
    none => left_wins(form, up, floors[1..]) + left_wins(form, down, floors[1..])
  }
}

test "at each doorway, the chances are exactly those of the routes that fit what was heard" {
  size = each(8..=14)
  possible = routes(size)
  for seed, name in ["boards,stairs", "tile+stairs,carpet", "tile+boards,carpet+stairs"] {
    form = named(name)
    legs = from_seed(size, seed, form).legs
    for run in 0..=size {
      heard = legs[..run].map(leg => leg.corridor.floor)
      lead = legs[..run].last()?.entry.lead
      signed = lead.map(held => if held.leader == :left { held.gap } else { -held.gap }) else 0
      var won = 0, total = 0
      for route, count in possible {
        if route[..run] != heard { continue }
        won += count * left_wins(form, signed, route[run..])
        total += count * 6 * 2.pow(size - run)
      }

      actual = after(size, form, heard, lead)
      expect actual.left.add(actual.right).sign() == 1
      expect actual.left.mul_int(total - won) == actual.right.mul_int(won)
    }
  }
}

// This holds the model, and so the chances, to the way that a rumble really shuffles. By chance
// alone, the misfit would be about 1 for each route, give or take 0.13.
test "real races take each route as often as the model says" {
  races = 20_000
  possible = routes(12)
  var seen = Map<List<Floor>, Int>(), misfit = 0.0
  for seed in 0..races {
    seen.increment(from_seed(12, seed).legs.map(leg => leg.corridor.floor))
  }

  expect Set.of(seen.keys()) == Set.of(possible.keys())
  for route, count in possible {
    expected = F64(races * count) / F64(possible.values().sum())
    misfit += (F64(seen.get(route) else 0) - expected).powi(2) / expected
  }

  expect misfit / F64(possible.size) < 1.4
}

// Chance alone would stray by about 0.008.
test "a cube wins as often as its opening chance says" {
  (size, name) = each((8, "tile,boards"), (15, "boards,stairs"), (24, "tile+stairs,boards"))
  form = named(name)
  opening = after(size, form, [], none)
  won = List
    .filled_by(4000, seed => from_seed(size, seed, form).winner())
    .count(ear => ear == :left)
  expected = opening.left.divide_to_float(opening.left.add(opening.right)) else panic("nobody wins")
  expect (F64(won) / 4000.0 - expected).abs() < 0.025
}

test "swapping the cubes' floors swaps their opening chances, for every size and form" {
  set_time_limit(120s)
  size = each(8..=24)
  for form in sample_forms.all() {
    if "{swapped(form)}" < "{form}" { continue }  // Each pair only needs trying once.
    opening = after(size, form, [], none)
    expect after(size, swapped(form), [], none)
      == Chances { left: opening.right, right: opening.left }
  }
}

// --no-spoilers prints the opening chances, so a certainty there would give the result away.
test "either cube can win at the start, for every size and form" {
  set_time_limit(120s)
  size = each(8..=24)
  for form in sample_forms.all() {
    if "{swapped(form)}" < "{form}" { continue }  // The test above covers the other of each pair.
    opening = after(size, form, [], none)
    expect opening.left.sign() == 1 and opening.right.sign() == 1
  }
}

fn odds_of(left: Int, right: Int) -> Odds {
  Chances { left: Integer.from_int(left), right: Integer.from_int(right) }.odds()
}

test odds_of {
  5, 3                         => :favorite(:left, 63)
  3, 5                         => :favorite(:right, 63)
  1, 1                         => :evens
  5049, 4951                   => :evens
  4951, 5049                   => :evens
  505, 495                     => :favorite(:left, 51)
  495, 505                     => :favorite(:right, 51)
  1, 1_000_000_000_000_000_000 => :favorite(:right, 99)
  0, 6                         => :favorite(:right, 100)
}
