// Writes each race's commentary from its WAV file alone, and compares that with what was printed.
// All that it shares with the program is the table of corridors.
import error
import exec
import io
import math { tau }
import /src/hotel { Corridor }

const rate = 44_100.0
const names = ["Chip", "Berg"]
const ear_names = ["left", "right"]
const margins = ["a drip", "a splash", "a puddle"]

// These are in ticks, which are thirty-second notes.
const introduction = 48
const corridor_length = 64
const doorway_length = 8

fn check(holds: Bool, complaint: LogLine) {
  if not holds { fail error.other(complaint) }
}

fn samples_in(file: [u8], ear: Int) -> List<F64> {
  List.filled_by((file.size - 44) / 4, i => {
    F64(i16.wrap(file.le16(44 + 4 * i + 2 * ear) else panic("the frame is in the file")))
  })
}

// Returns the frames at which a knock starts. No tone is above 18 kHz, so all that's left up there
// is the click of each start. The filter is a Blackman-Harris window, moved to the top of the band.
fn onsets(samples: [F64]) -> List<Int> {
  reach = 24
  taps = List.filled_by(2 * reach + 1, i => {
    turn = tau * F64(i) / F64(2 * reach)
    weight =
      0.35875 - 0.48829 * turn.cos() + 0.14128 * (2.0 * turn).cos() - 0.01168 * (3.0 * turn).cos()
    if i % 2 == 0 { weight } else { -weight }
  })

  clicks = List.filled_by(samples.size - 2 * reach, at => {
    var sum = 0.0
    for i, tap in taps { sum += tap * samples[at + i] }
    sum.abs()
  })

  faintest_click = 15.0  // From 7 to 40 tells the softest knock from the noise of 16 bits.
  var found = List<Int>()
  for at in reach..clicks.size - reach {
    click = clicks[at]
    if click > faintest_click and clicks[at - reach..at + reach].all(near => near <= click) {
      found.push(at + reach)
    }
  }

  found
}

// What one ear hears. `tape` has a ! for each tick with a knock, and a - for any other. `strays`
// has the nearest tick to each knock that's off the pulse.
data Hearing { tape: Text, strays: List<Int>, quickening: F64 }

// Taps along from the starting tempo, and keeps fitting how much shorter each tick is than the
// last.
fn follow_pulse(starts: [Int], tempo: Int) -> Hearing {
  first_tick = rate * 60.0 / F64(8 * tempo)
  var tape = "", strays = List<Int>(), tick = 0, shortening = 0.0, gained = 0.0, weight = 0.0
  for start in starts {
    while frame_of(F64(tick) + 0.5, first_tick, shortening) < F64(start) { tick += 1 }
    if tick >= introduction
        and (frame_of(F64(tick), first_tick, shortening) - F64(start)).abs() > 3.0 {
      strays.push(tick)
      continue
    }

    tape = tape.pad_end(tick, '-') + "!"
    steps = F64(tick * (tick - 1) / 2)
    gained += steps * (first_tick * F64(tick) - F64(start))
    weight += steps * steps
    shortening = gained / weight
  }

  Hearing { tape, strays, quickening: first_tick / (first_tick - shortening * F64(tick)) }
}

fn frame_of(tick: F64, first_tick: F64, shortening: F64) -> F64 {
  first_tick * tick - shortening * tick * (tick - 1.0) / 2.0
}

data Run { corridor: Corridor, entry: Int }

// Returns every place on the tape where any corridor's two bars are played, in order.
fn runs_on(tape: Str) -> List<Run> {
  var runs = List<Run>()
  for corridor in Corridor.all {
    bar = corridor.rhythm.bytes.map(mark => match mark {
      '.' => "--"
      'r' => "!!"
      else => "!-"
    })

    bars = bar.join("").repeat(2)
    for entry in 0..tape.size {
      if tape[entry..].starts_with(bars) { runs.push(Run { corridor, entry }) }
    }
  }

  runs.sorted_by(run => run.entry)
}

// Returns which ear passed a point first, and its lead in words.
fn standing(ticks: [Int]) -> (Int, Str) {
  lead = (ticks[0] - ticks[1]).abs()
  check(lead is 4 | 8 | 12, "a lead is {lead} ticks")
  (if ticks[0] < ticks[1] { 0 } else { 1 }, margins[lead / 4 - 1])
}

fn commentary(ears: [Hearing], size: Int) -> Text {
  runs = ears.map(ear => runs_on(ear.tape))
  route = runs[0].map(run => run.corridor)
  check(runs[1].map(run => run.corridor) == route, "the cubes take different routes")
  check(is_each_once(route, Corridor.all[..size]), "the route is {route}")

  var text = "", strays_in_rumbles = 0
  for i, corridor in route {
    doors = runs.map(run => run[i].entry + corridor_length)
    (leader, margin) = standing(doors)
    for side, ear in ears {
      clinks = ear.tape[doors[side]..][..doorway_length]
      check(
        clinks == if side == leader { "!!!!----" } else { "!!!-----" },
        "a flourish is {clinks}",
      )
    }

    place = "{corridor.title} ({corridor.floor.name})"
    text.add("{place.pad_end(26)}{names[leader]} by {margin}\n")
    if i == size - 1 { break }

    // A rumble is a crowd of strays in each ear, while neither cube is in a corridor or a doorway.
    both_out = max(doors[0], doors[1]) + doorway_length
    first_in = min(runs[0][i + 1].entry, runs[1][i + 1].entry)
    crowds = ears.map(ear => ear.strays.count(tick => both_out <= tick <= first_in))
    if crowds.all(crowd => crowd >= 100) {
      text.add(
        "  ~ The ice machine rumbles, and the last {size - 1 - i} corridors change order. ~\n"
      )
      strays_in_rumbles += crowds.sum()
    }
  }

  check(ears.sum(ear => ear.strays.size) == strays_in_rumbles, "a knock is off the pulse")

  // The drum roll has a knock on every tick, and its last one is on the bucket.
  arrivals = List.filled_by(2, side => {
    roll = runs[side][size - 1].entry + corridor_length + doorway_length
    ears[side].tape.pad_end(10_000, '-').skip(roll, "!") - 1
  })

  (winner, margin) = standing(arrivals)
  text + "\n{names[winner]} wins by {margin}, in the {ear_names[winner]} ear!\n"
}

fn is_each_once(route: [Corridor], hotel: [Corridor]) -> Bool {
  route.size == hotel.size and hotel.all(corridor => route.has(corridor))
}

// On form, each doorway's line ends with the chances, which aren't in the sound.
fn without_chances(printed: Str) -> Text {
  printed.split('\n')
    .map(line => if line.ends_with(")") { line.cut_last('(').0.trim_end() } else { line })
    .join("\n")
}

fn check_race(seed: Int, size: Int, tempo: Int, form: Str? = none) {
  program = Env.get("PROGRAM") else fail error.other("PROGRAM isn't set")
  Console.print("race {seed}, with {size} corridors at tempo {tempo}")
  printed = match form {
    some(floors) => exec.output(
      "{program} Chip Berg -s {seed} -c {size} -t {tempo} --form {exec.any_argument(floors)}",
      timeout: 60s,
    )
    none => exec.output("{program} Chip Berg -s {seed} -c {size} -t {tempo}", timeout: 60s)
  }

  file = io.read("derby.wav")
  ears = List.filled_by(2, ear => follow_pulse(onsets(samples_in(file, ear)), tempo))
  check(ears.all(ear => 1.35 < ear.quickening < 1.4), "the pulse doesn't end about 40% quicker")
  heard = commentary(ears, size)
  audible = if form is none { printed } else { without_chances(printed) }
  if audible.cut_text("\n\n").1 != heard {
    Console.print("Printed:\n{printed}\nHeard:\n{heard}")
    fail error.other("the printout isn't what was heard")
  }
}

fn main() {
  for size in 8..=24 { check_race(size, size, 200 - 5 * (size - 8)) }
  check_race(0, 8, 60)
  check_race(1, 24, 60)  // the longest race
  check_race(2, 24, 200)

  // Between them, these have each cube play every corridor half as hard.
  check_race(3, 24, 200, "tile+boards,carpet+stairs")
  check_race(4, 24, 60, "carpet+stairs,tile+boards")
  check_race(7, 15, 140, "boards,stairs")
  check_race(1, 8, 200, "tile,boards")
}
