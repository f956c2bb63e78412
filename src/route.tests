test "a rumble changes the next corridor even if only one floor is left" (seed: u32) {
  var rng = random.new(seed), ahead: List<Corridor> = [:lobby, :spa]
  reshuffle(edit ahead, edit rng)
  expect ahead == [Corridor.spa, Corridor.lobby]
}
