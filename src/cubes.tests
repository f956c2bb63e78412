// Each of these is a black flag, followed by invisible tags that spell out whose flag to draw.
const england = "🏴\u{e0067}\u{e0062}\u{e0065}\u{e006e}\u{e0067}\u{e007f}"
const scotland = "🏴\u{e0067}\u{e0062}\u{e0073}\u{e0063}\u{e0074}\u{e007f}"
const wales = "🏴\u{e0067}\u{e0062}\u{e0077}\u{e006c}\u{e0073}\u{e007f}"

test "England can race Scotland and Wales under their flags" {
  expect Cubes(england, scotland).name(:right) == scotland
  expect Cubes("Team {england}", "Team {wales}").name(:right) == "Team {wales}"
}

test "tags that draw no other flag don't tell two names apart" {
  tags = each("\u{e0078}", "\u{e0078}\u{e007f}", "\u{fe0f}", england.trim_prefix("🏴"))
  for name in ["Chip", "🧊", england] { expect Cubes(name, "{name}{tags}") fails :same }
  expect Cubes("🏴", "🏴\u{e0078}\u{e0078}\u{e007f}") fails :same
}

// Returns every character that has one of Unicode's properties, as a text of its own.
fn characters(property: Str) -> List<Text> {
  ranges = unicode.property_ranges(property) else panic("there's no such property")
  var found = List<Text>()
  for at in 0..ranges.size by 2 {
    for code in ranges[at]..=ranges[at + 1] {
      if Char.of(u32(code)) is some(char) { found.push("{char}") }
    }
  }

  found
}

// The ways to build an emoji: alone, with a skin tone, as a keycap, and as either kind of flag.
fn pictures() -> List<Text> {
  letters = characters("Regional_Indicator")
  tones = characters("Emoji_Modifier")
  characters("Emoji")
    + characters("Emoji_Modifier_Base").flat_map(base => tones.map(tone => "{base}{tone}"))
    + "#*0123456789".chars.map(key => "{key}\u{fe0f}\u{20e3}")
    + letters.flat_map(first => letters.map(second => "{first}{second}"))
    + [england, scotland, wales]
}

test "names with different pictures are never taken for each other" {
  (before, after) = each(("", ""), ("Team ", ""), ("Go", "!"), (wales, " "))
  var names = Map<Text, Text>()
  for picture in pictures() {
    name = "{before}{picture}{after}"
    expect Cubes(name, "Berg").name(:left) == name.trim()
    expect names.get_or_insert(visible_key(name), name) == name
  }
}

test "a cube can't win with no name to be seen" {
  expect Cubes("Chip", each("\u{2800}", "\u{fff9}", "\u{301}")) fails :blank
}

test "a no-break space or a blank doesn't tell two names apart" {
  expect Cubes("Ice Cube", each("Ice\u{a0}Cube", "Ice Cube\u{2800}")) fails :same
}

// Unicode has no property for symbols that are drawn as nothing, so these were found by their
// names.
fn gaps() -> List<Text> {
  characters("White_Space") + ["\u{2800}", "\u{1d159}", "\u{13441}", "\u{13442}"]
}

fn unseen() -> List<Text> {
  characters("Default_Ignorable_Code_Point") + characters("Format")
}

// A character that isn't safe to print is refused for that, before anything else is asked.
fn printable(names: [Text]) -> List<Text> {
  names.filter(name => not name.chars.any(char => char.is_unsafe_to_print()))
}

test "no gap, unseen character or accent makes a name, alone or together" {
  for nothing in printable(gaps() + unseen() + characters("Nonspacing_Mark")) {
    for name in [nothing, "{nothing} {nothing}", "\u{2800}{nothing}\u{200b}"] {
      expect Cubes("Chip", name) fails :blank
    }
  }
}

test "no gap or unseen character tells two names apart, wherever it's put" {
  for gap in printable(gaps()) {
    for name in ["Ice{gap}Cube", "Ice {gap}Cube", "{gap}Ice Cube", "Ice Cube{gap}"] {
      expect Cubes("Ice Cube", name) fails :same
    }
  }

  for mark in printable(unseen()) {
    for name in ["I{mark}ce Cube", "Ice {mark} Cube", "{mark} Ice Cube", "Ice Cube{mark}"] {
      expect Cubes("Ice Cube", name) fails :same
    }
  }
}

// Without this, refusing every name would pass the two tests above.
test "a gap inside a word, or an accent on it, makes another name" {
  for mark in printable(gaps() + ["\u{301}"]) {
    expect Cubes("Nowhere", "Now{mark}here").name(:right) == "Now{mark}here"
  }
}
