import cli
import ./cubes { Cubes }
import ./hotel
import ./race
import ./report

type Seed = Int where it >= 0, "can't be negative"

// Races two ice cubes through a hotel.
data Options {
  left: Text,                       // the name of the cube in the left ear
  right: Text,                      // the name of the cube in the right ear
  corridors: hotel.HotelSize = 15,  // the hotel's size, from 8 to 24
  seed: Seed?,                      // run the race with this number again, in place of a new one
}

Options is cli.Cli {
  left as "LEFT", right as "RIGHT", corridors as "-c --corridors", seed as "-s --seed"
}

fn main() -> u8 {
  options = cli.read<Options>("derby") catch e { return cli.report(e) }
  racers = Cubes(options.left, options.right) catch problem {
    return cli.report(cli.invalid("derby", problem.message))
  }

  seed = options.seed else Random.below(1_000_000)
  derby = race.from_seed(options.corridors, seed)
  Console.print(report.card(racers, seed))
  Console.print("\n{report.commentary(derby, racers)}")
  0
}
