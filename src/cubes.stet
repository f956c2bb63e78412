// The two racers' names.
import unicode
import ./race { Ear }

pub type Cubes { left: Text, right: Text }

pub table NameProblem | message: LogLine {
  blank               | "a cube's name can't be blank"
  unprintable         | "a cube's name can't have control characters or broken UTF-8 in it"
  same                | "the cubes need different names, or nobody could tell who won"
}

// England, Scotland and Wales. Their invisible tags turn a black flag into another picture, and
// these are the only such flags that Unicode asks fonts to draw.
const tagged_flags: List<Text> = [
  "🏴\u{e0067}\u{e0062}\u{e0065}\u{e006e}\u{e0067}\u{e007f}",
  "🏴\u{e0067}\u{e0062}\u{e0073}\u{e0063}\u{e0074}\u{e007f}",
  "🏴\u{e0067}\u{e0062}\u{e0077}\u{e006c}\u{e0073}\u{e007f}",
]

// What a reader sees of a name, without such characters as a zero-width space or a soft hyphen.
fn visible_key(name: Str) -> Text {
  var visible = ""
  for grapheme in unicode.graphemes(name) {
    flag = tagged_flags.first_where(flag => grapheme.starts_with(flag)) else ""
    visible.add(flag)
    for char in grapheme.trim_prefix(flag).chars {
      if not unicode.is_default_ignorable(char) { visible.push_char(char) }
    }
  }

  unicode.name_key(visible)
}

fn checked_name(typed: Str) -> Text {
  name = unicode.trim(typed)
  if name.chars.any(char => char.is_unsafe_to_print()) { fail NameProblem.unprintable }
  if visible_key(name).is_empty() { fail NameProblem.blank }
  name
}

pub fn Cubes.new(left: Str, right: Str) -> Cubes {
  // Each name goes in the ear that it was given for.
  claim if succeeds {
    result.name(:left) == unicode.trim(left) and result.name(:right) == unicode.trim(right)
  }

  cubes = Cubes { left: checked_name(left), right: checked_name(right) }
  if visible_key(left) == visible_key(right) { fail NameProblem.same }
  cubes
}

pub fn Cubes.name(self, ear: Ear) -> Str {
  match ear {
    :left => @left
    :right => @right
  }
}

expect Cubes(" Chip ", "Glaçon").name(:left) == "Chip"
expect Cubes(" Chip ", "Glaçon").name(:right) == "Glaçon"
expect Cubes("Chip", " ") fails :blank
expect Cubes("Chip", "\u{200b} \u{ad}") fails :blank
expect Cubes("Chip\nwins", "Berg") fails :unprintable
expect Cubes("Chip", " CHIP") fails :same
expect Cubes("Chip", "Ch\u{200b}ip") fails :same
expect Cubes("Chip", "❄\u{fe0f}").name(:right) == "❄\u{fe0f}"
