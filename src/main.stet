import cli
import random
import ./hotel

type Seed = Int where it >= 0, "can't be negative"

// Lays out a hotel for two ice cubes to race through.
data Options {
  corridors: hotel.HotelSize = 15,  // the hotel's size, from 8 to 24
  seed: Seed?,                      // run the race with this number again, in place of a new one
}

Options is cli.Cli { corridors as "-c --corridors", seed as "-s --seed" }

fn main() -> u8 {
  options = cli.read<Options>("derby") catch e { return cli.report(e) }
  seed = options.seed else Random.below(1_000_000)
  var rng = random.new(seed)
  for corridor in hotel.opening_layout(options.corridors, edit rng) {
    Console.print("{corridor.rhythm}  {corridor.title}")
  }

  0
}
