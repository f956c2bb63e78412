// Each of these is a black flag, followed by invisible tags that spell out whose flag to draw.
const england = "🏴\u{e0067}\u{e0062}\u{e0065}\u{e006e}\u{e0067}\u{e007f}"
const scotland = "🏴\u{e0067}\u{e0062}\u{e0073}\u{e0063}\u{e0074}\u{e007f}"
const wales = "🏴\u{e0067}\u{e0062}\u{e0077}\u{e006c}\u{e0073}\u{e007f}"

test "England can race Scotland and Wales under their flags" {
  expect Cubes(england, scotland).name(:right) == scotland
  expect Cubes("Team {england}", "Team {wales}").name(:right) == "Team {wales}"
}

test "tags that draw no other flag don't tell two names apart" {
  tags = each("\u{e0078}", "\u{e0078}\u{e007f}", "\u{fe0f}", england.trim_prefix("🏴"))
  for name in ["Chip", "🧊", england] { expect Cubes(name, "{name}{tags}") fails :same }
  expect Cubes("🏴", "🏴\u{e0078}\u{e0078}\u{e007f}") fails :same
}

// Returns every character that has one of Unicode's properties, as a text of its own.
fn characters(property: Str) -> List<Text> {
  ranges = unicode.property_ranges(property) else panic("there's no such property")
  var found = List<Text>()
  for at in 0..ranges.size by 2 {
    for code in ranges[at]..=ranges[at + 1] {
      if Char.of(u32(code)) is some(char) { found.push("{char}") }
    }
  }

  found
}

// The ways to build an emoji: alone, with a skin tone, as a keycap, and as either kind of flag.
fn pictures() -> List<Text> {
  letters = characters("Regional_Indicator")
  tones = characters("Emoji_Modifier")
  characters("Emoji")
    + characters("Emoji_Modifier_Base").flat_map(base => tones.map(tone => "{base}{tone}"))
    + "#*0123456789".chars.map(key => "{key}\u{fe0f}\u{20e3}")
    + letters.flat_map(first => letters.map(second => "{first}{second}"))
    + [england, scotland, wales]
}

test "names with different pictures are never taken for each other" {
  (before, after) = each(("", ""), ("Team ", ""), ("Go", "!"), (wales, " "))
  var names = Map<Text, Text>()
  for picture in pictures() {
    name = "{before}{picture}{after}"
    expect Cubes(name, "Berg").name(:left) == name.trim()
    expect names.get_or_insert(visible_key(name), name) == name
  }
}

test "a cube can't win with no name to be seen" {
  expect Cubes("Chip", each("\u{2800}", "\u{fff9}", "\u{301}")) fails :blank
}

test "a no-break space or a blank doesn't tell two names apart" {
  expect Cubes("Ice Cube", each("Ice\u{a0}Cube", "Ice Cube\u{2800}")) fails :same
}
