import ./race { Leg, Standing }

test "the commentary gives each doorway's leader, each rumble and then the winner" {
  first = Leg {
    corridor: :lobby,
    entry: Standing { leader: :left, at: 48, gap: 1 },
    rumble: 124,
    ahead: [:attic, :service_stairs],
  }

  second = Leg {
    corridor: :attic,
    entry: Standing { leader: :right, at: 160, gap: 3 },
    rumble: none,
    ahead: [:service_stairs],
  }

  third = Leg {
    ..second,
    corridor: :service_stairs,
    entry: Standing { ..second.entry, at: 232 },
    ahead: [],
  }

  derby = Race {
    layout: [:lobby, :service_stairs, :attic],
    legs: [first, second, third],
    finish: Standing { leader: :left, at: 332, gap: 2 },
  }

  expect commentary(derby, Cubes("Chip", "Berg")) == """
    Lobby (tile)              Chip by a drip
      ~ The ice machine rumbles, and the last 2 corridors change order. ~
    Attic (boards)            Berg by a puddle
    Service Stairs (stairs)   Berg by a puddle

    Chip wins by a splash, in the left ear!
    """
}
