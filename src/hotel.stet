// The hotel: its corridors, the rhythm of each, and the order that they start in.
import random

pub type Floor = tile | carpet | boards | stairs

// A rhythm is one bar, with a character for each sixteenth note:
//   X  an accent    x  a light knock    o  a low knock    r  two quick knocks    .  a rest
// The rows cycle through the floors, which gives a hotel of any size its opening pattern.
pub table Corridor | title: Str        | floor: Floor | rhythm: Str {
  lobby            | "Lobby"           | :tile        | "Xxx.Xxx.Xxx.Xxxx"
  east_wing        | "East Wing"       | :carpet      | "X...o...X...o.o."
  ballroom         | "Ballroom"        | :boards      | "X.ox.xo.X.ox.xo."
  service_stairs   | "Service Stairs"  | :stairs      | "X..x.x.xXxxxrrrX"
  kitchen          | "Kitchen"         | :tile        | "X.xxX.xxX.xxXrx."
  west_wing        | "West Wing"       | :carpet      | "X..o..X...o.X..."
  billiard_room    | "Billiard Room"   | :boards      | "Xo..Xo..x.x.Xo.o"
  fire_escape      | "Fire Escape"     | :stairs      | "XrrxX...XrrxXxx."
  pool_deck        | "Pool Deck"       | :tile        | "XxxXxxXxxXxxX.X."
  bridal_suite     | "Bridal Suite"    | :carpet      | "Xo......Xo..o..."
  gallery          | "Gallery"         | :boards      | "X.xo.xo.x.X.o.o."
  cellar_steps     | "Cellar Steps"    | :stairs      | "X.X.xxx.rrxxo.o."
  spa              | "Spa"             | :tile        | "Xr.xXr.xX.x.Xxx."
  lounge           | "Lounge"          | :carpet      | "X..oX.o.X..oX.o."
  piano_bar        | "Piano Bar"       | :boards      | "X..xo.x..xX.o.xx"
  grand_staircase  | "Grand Staircase" | :stairs      | "Xr.Xr.Xr.Xr.rrX."
  laundry          | "Laundry"         | :tile        | "XxoxX.oxXxoxX.r."
  library          | "Library"         | :carpet      | "X.....o.X.o....."
  veranda          | "Veranda"         | :boards      | "X.o.xx.oX.o.x..."
  spiral_stairs    | "Spiral Stairs"   | :stairs      | "rrrrXxxxX.x.x..o"
  conservatory     | "Conservatory"    | :tile        | "X.rxx.X.rxx.Xxx."
  penthouse        | "Penthouse"       | :carpet      | "X.o..o..X..o..o."
  attic            | "Attic"           | :boards      | "Xxo...Xxo...X.ox"
  back_stairs      | "Back Stairs"     | :stairs      | "XxxrXxxrX.rrrrX."
}

// The smallest hotel has room to repeat its pattern and then break it. The largest has every row.
pub type HotelSize = Int where 8 <= it <= 24, "has to be from 8 to 24"

// Returns the corridors in their order before any rumble. Corridors trade places only with others
// that have the same floor, so the floors keep their cycle.
pub fn opening_layout(size: HotelSize, edit rng: random.Rng) -> List<Corridor> {
  // The hotel has as many corridors as were asked for, and none of them twice.
  claim result.size == size
  claim is_permutation(result, Corridor.all[..size])
  claim every corridor in result { result.count_of(corridor) == 1 }

  cycle = Floor.all.size
  var layout = copy Corridor.all[..size]
  for place in cycle..size {
    layout.swap(place, place - cycle * rng.below(place / cycle + 1))
  }

  layout
}
