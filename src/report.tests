import io
import ./race { from_seed }
import ./sample_forms { named }

// This race has every margin, and the leader at the last doorway loses it.
test "the commentary gives each doorway's leader, each rumble and then the winner" {
  expect commentary(from_seed(8, 60), Cubes("Chip", "Berg")) == """
    Lobby (tile)              Chip by a drip
    West Wing (carpet)        Berg by a drip
    Ballroom (boards)         Berg by a puddle
    Service Stairs (stairs)   Berg by a splash
    Kitchen (tile)            Berg by a splash
    East Wing (carpet)        Berg by a drip
      ~ The ice machine rumbles, and the last 2 corridors change order. ~
    Fire Escape (stairs)      Berg by a drip
    Billiard Room (boards)    Berg by a splash

    Chip wins by a drip, in the left ear!
    """
}

test "the last line gives the margin at the bucket" {
  expect commentary(from_seed(8, 2), Cubes("Chip", "Berg"))
    .ends_with("\n\nBerg wins by a splash, in the right ear!")
}

test "with no spoilers, the last line points to the envelope" {
  card = Card { number: 1, cubes: Cubes("Chip", "Berg"), saved_as: "bet.wav", sealed_in: "bet.txt" }
  expect printout(from_seed(8, 1), card, no_spoilers: true) == """
    Ice Cube Corridor Derby, race 1, 8 corridors
    Left ear:  Chip
    Right ear: Berg
    Saved as bet.wav
    Sealed in bet.txt

    For the result, open the envelope.
    """
}

fn printout_for(out: Str, envelope: Str? = none) -> Text {
  card = Card { number: 1, cubes: Cubes("Chip", "Berg"), saved_as: out, sealed_in: envelope }
  printout(from_seed(8, 1), card, no_spoilers: false)
}

// How a message about a missing file shows this character of its name.
fn as_in_errors(char: Char) -> Text {
  message = "{io.Error { path: "<{char}>", reason: :missing }}"
  message.cut('<').1?.cut('>').0 else panic("the message doesn't name the file")
}

// A name changes nothing but its own place, where only what's unsafe to print is escaped.
fn check_shown(name: Str) {
  shown =
    name.chars.map(char => if char.is_unsafe_to_print() { as_in_errors(char) } else { "{char}" })
  actual = printout_for(name)
  expect actual == printout_for("derby.wav").replace("derby.wav", shown.join(""))
  expect actual.lines().size == printout_for("derby.wav").lines().size
  expect actual.chars.all(char => char == '\n' or not char.is_unsafe_to_print())

  // An envelope adds one line, which shows its name in the same way.
  expect printout_for("derby.wav", envelope: name)
    == printout_for("derby.wav").replace("derby.wav", "derby.wav\nSealed in {shown.join("")}")
}

test "no character in a file's name can add a line or reach the terminal" {
  chars = List.filled_by(0x110000, code => Char.of(u32(code))).filter_map(char => char)
  for block in chars.chunks(4096) { check_shown(block.map(char => "{char}").join("")) }
}

test "nor can any run of them" (name: Text) { check_shown(name) }

test "colors are escaped, but quotes, braces and backslashes aren't" {
  check_shown(each("\u{1b}[31mred\u{1b}[0m", "a\tb\r\n", `{"a": "b\c"}`))
}

test "races that go alike up to a doorway show the same chances up to there" {
  form = named(each("boards,stairs", "tile+boards,carpet+stairs"))
  var shown = Map<Text, Text>(), repeats_after_rumbles = 0
  for seed in 0..400 {
    race = from_seed(12, seed, form)
    lines = commentary(race, Cubes("Chip", "Berg")).lines().map(line => "{line}")
    doorways = lines.filter(line => line.ends_with(")"))
    var story = ""
    for i, leg in race.legs {
      story.add("{leg.corridor.floor} {leg.doorway().lead} ")
      odds = doorways[i].cut_last('(').1 else panic("the line has no chances")
      if i >= 9 and shown.has(story) { repeats_after_rumbles += 1 }
      expect shown.get_or_insert(story, odds) == odds
    }
  }

  expect repeats_after_rumbles > 20
}
