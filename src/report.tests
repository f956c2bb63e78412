import ./race { from_seed }

// This race has every margin, and the leader at the last doorway loses it.
test "the commentary gives each doorway's leader, each rumble and then the winner" {
  expect commentary(from_seed(8, 60), Cubes("Chip", "Berg")) == """
    Lobby (tile)              Chip by a drip
    West Wing (carpet)        Berg by a drip
    Ballroom (boards)         Berg by a puddle
    Service Stairs (stairs)   Berg by a splash
    Kitchen (tile)            Berg by a splash
    East Wing (carpet)        Berg by a drip
      ~ The ice machine rumbles, and the last 2 corridors change order. ~
    Fire Escape (stairs)      Berg by a drip
    Billiard Room (boards)    Berg by a splash

    Chip wins by a drip, in the left ear!
    """
}

test "the last line gives the margin at the bucket" {
  expect commentary(from_seed(8, 2), Cubes("Chip", "Berg"))
    .ends_with("\n\nBerg wins by a splash, in the right ear!")
}
