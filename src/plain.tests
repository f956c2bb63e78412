// Chance alone would stray by about 110 times in these 60,000.
test "a drip is lost one time in three, a splash one in four and a puddle one in five" {
  (gap, expected) = each((1, 20_000), (2, 15_000), (3, 12_000))
  var rng = random.new(0), lost = 0
  for _ in 0..60_000 {
    if jostle(Lead { leader: :left, gap }, edit rng).leader == :right { lost += 1 }
  }

  expect (lost - expected).abs() < 400
}
