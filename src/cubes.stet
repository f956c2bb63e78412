// The two racers' names.
import unicode
import ./race { Ear }

pub type Cubes { left: Text, right: Text }

pub table NameProblem | message: LogLine {
  blank               | "a cube's name can't be blank"
  unprintable         | "a cube's name can't have control characters or broken UTF-8 in it"
  same                | "the cubes need different names, or nobody could tell who won"
}

// What a reader sees of a name, without such characters as a zero-width space or a soft hyphen.
fn visible_key(name: Str) -> Text {
  var visible = ""
  for char in name.chars {
    if not unicode.is_default_ignorable(char) { visible.push_char(char) }
  }

  unicode.name_key(visible)
}

fn checked_name(typed: Str) -> Text {
  name = unicode.trim(typed)
  if name.chars.any(char => char.is_unsafe_to_print()) { fail NameProblem.unprintable }
  if visible_key(name).is_empty() { fail NameProblem.blank }
  name
}

pub fn Cubes.new(left: Str, right: Str) -> Cubes {
  // Each name goes in the ear that it was given for.
  claim if succeeds {
    result.name(:left) == unicode.trim(left) and result.name(:right) == unicode.trim(right)
  }

  cubes = Cubes { left: checked_name(left), right: checked_name(right) }
  if visible_key(left) == visible_key(right) { fail NameProblem.same }
  cubes
}

pub fn Cubes.name(self, ear: Ear) -> Str {
  match ear {
    :left => @left
    :right => @right
  }
}

expect Cubes(" Chip ", "Glaçon").name(:left) == "Chip"
expect Cubes(" Chip ", "Glaçon").name(:right) == "Glaçon"
expect Cubes("Chip", " ") fails :blank
expect Cubes("Chip", "\u{200b} \u{ad}") fails :blank
expect Cubes("Chip\nwins", "Berg") fails :unprintable
expect Cubes("Chip", " CHIP") fails :same
expect Cubes("Chip", "Ch\u{200b}ip") fails :same
expect Cubes("Chip", "❄\u{fe0f}").name(:right) == "❄\u{fe0f}"
