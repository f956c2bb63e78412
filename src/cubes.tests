// Each of these is a black flag, followed by invisible tags that spell out whose flag to draw.
const england = "🏴\u{e0067}\u{e0062}\u{e0065}\u{e006e}\u{e0067}\u{e007f}"
const scotland = "🏴\u{e0067}\u{e0062}\u{e0073}\u{e0063}\u{e0074}\u{e007f}"
const wales = "🏴\u{e0067}\u{e0062}\u{e0077}\u{e006c}\u{e0073}\u{e007f}"

test "England can race Scotland and Wales under their flags" {
  expect Cubes(england, scotland).name(:right) == scotland
  expect Cubes("Team {england}", "Team {wales}").name(:right) == "Team {wales}"
}
