// The two racers' names.
import unicode
import ./race { Ear }

pub type Cubes { left: Text, right: Text }

pub table NameProblem | message: LogLine {
  blank               | "a cube's name can't be blank"
  unprintable         | "a cube's name can't have control characters or broken UTF-8 in it"
  same                | "the cubes need different names, or nobody could tell who won"
}

// England, Scotland and Wales. Their invisible tags turn a black flag into another picture, and
// these are the only such flags that Unicode asks fonts to draw.
const tagged_flags: List<Text> = [
  "🏴\u{e0067}\u{e0062}\u{e0065}\u{e006e}\u{e0067}\u{e007f}",
  "🏴\u{e0067}\u{e0062}\u{e0073}\u{e0063}\u{e0074}\u{e007f}",
  "🏴\u{e0067}\u{e0062}\u{e0077}\u{e006c}\u{e0073}\u{e007f}",
]

// A zero-width space or a soft hyphen, for example.
fn is_unseen(char: Char) -> Bool {
  unicode.is_default_ignorable(char) or unicode.category(char) == :format
}

// Unicode counts these as symbols or letters, but they're drawn as a gap: the blank Braille cell,
// the null notehead and the two blank hieroglyphs.
fn is_drawn_blank(char: Char) -> Bool {
  char is '\u{2800}' | '\u{1d159}' | '\u{13441}' | '\u{13442}'
}

// What a reader sees of a name: its words, with one plain space for each gap between them.
fn as_seen(name: Str) -> Text {
  var seen = ""
  for grapheme in unicode.graphemes(name) {
    flag = tagged_flags.first_where(flag => grapheme.starts_with(flag)) else ""
    seen.add(flag)
    for char in grapheme.trim_prefix(flag).chars {
      if not is_unseen(char) {
        seen.push_char(if is_drawn_blank(char) { ' ' } else { char })
      }
    }
  }

  unicode.words(seen).join(" ")
}

fn visible_key(name: Str) -> Text { unicode.name_key(as_seen(name)) }

// An accent takes up no room, so it needs something to sit on.
fn looks_blank(name: Str) -> Bool {
  as_seen(name).chars.all(char => char == ' ' or unicode.char_width(char) == 0)
}

fn checked_name(typed: Str) -> Text {
  name = unicode.trim(typed)
  if name.chars.any(char => char.is_unsafe_to_print()) { fail NameProblem.unprintable }
  if looks_blank(name) { fail NameProblem.blank }
  name
}

pub fn Cubes.new(left: Str, right: Str) -> Cubes {
  // Each name goes in the ear that it was given for.
  claim if succeeds {
    result.name(:left) == unicode.trim(left) and result.name(:right) == unicode.trim(right)
  }

  cubes = Cubes { left: checked_name(left), right: checked_name(right) }
  if visible_key(left) == visible_key(right) { fail NameProblem.same }
  cubes
}

pub fn Cubes.name(self, ear: Ear) -> Str {
  match ear {
    :left => @left
    :right => @right
  }
}

expect Cubes(" Chip ", "Glaçon").name(:left) == "Chip"
expect Cubes(" Chip ", "Glaçon").name(:right) == "Glaçon"
expect Cubes("Chip", " ") fails :blank
expect Cubes("Chip", "\u{200b} \u{ad}") fails :blank
expect Cubes("Chip\nwins", "Berg") fails :unprintable
expect Cubes("Chip", " CHIP") fails :same
expect Cubes("Chip", "Ch\u{200b}ip") fails :same
expect Cubes("Chip", "❄\u{fe0f}").name(:right) == "❄\u{fe0f}"
