// What's printed about a race.
import system
import ./chances
import ./cubes { Cubes }
import ./form { Form }
import ./race { Ear, Gap, Race }

table margin(gap: Gap) -> Str {
  1 => "a drip"
  2 => "a splash"
  3 => "a puddle"
}

// What a form adds to the first line.
pub fn form_clause(form: Form?) -> Text {
  if form is some(chosen) { ", form {chosen}" } else { "" }
}

// The text's first line gives this race's number, its hotel's size and then its `form_clause`.
pub spec fn identifies(text: [u8], size: Int, seed: Int, clause: Str) -> Bool {
  text.starts_with("Ice Cube Corridor Derby, race {seed}, {size} corridors{clause}\n")
}

// All that's needed to run a race again.
fn title(size: Int, seed: Int, form: Form?) -> Text {
  "race {seed}, {size} corridors{form_clause(form)}"
}

// The last line of an error that has cost a race its printout.
pub fn lost_race(size: Int, seed: Int, form: Form?) -> LogLine {
  system.unquoted_line("That was {title(size, seed, form)}.")
}

fn racer(cubes: Cubes, ear: Ear, form: Form?) -> Text {
  chosen = form else return cubes.name(ear)
  "{cubes.name(ear)}, best on {chosen.floor_names(ear, " and ")}"
}

// Says which race it is and who is in which ear, and gives nothing away.
fn card(cubes: Cubes, size: Int, seed: Int, form: Form?) -> Text {
  claim identifies(result, size, seed, form_clause(form))

  """
    Ice Cube Corridor Derby, {title(size, seed, form)}
    Left ear:  {racer(cubes, :left, form)}
    Right ear: {racer(cubes, :right, form)}
    """
}

// Gives the chances after this many doorways, or none if the race isn't on form.
fn quote(race: Race, cubes: Cubes, doorways: Int) -> Text? {
  form = try race.form
  heard = race.legs[..doorways]
  floors = heard.map(leg => leg.corridor.floor)
  match chances.after(race.size(), form, floors, heard.last()?.entry.lead()).odds() {
    :evens => "evens"
    :favorite(ear, percent) => "{cubes.name(ear)} {percent}%"
  }
}

// Two races that go alike up to a doorway have the same chances there, whatever happens next.
pub proof fn gives_nothing_away(one: Race, other: Race, cubes: Cubes, doorways: Int) {
  require one.form == other.form and one.legs.size == other.legs.size
  require 0 <= doorways <= one.legs.size
  require every i in 0..doorways {
    one.legs[i].corridor.floor == other.legs[i].corridor.floor
      and one.legs[i].entry.lead() == other.legs[i].entry.lead()
  }

  claim quote(one, cubes, doorways) == quote(other, cubes, doorways)
}

// The text's last line says that the cube in this ear has won, by this much.
pub spec fn announces(text: [u8], cubes: Cubes, ear: Ear, gap: Gap) -> Bool {
  side = if ear == :left { "left" } else { "right" }
  text.ends_with("\n{cubes.name(ear)} wins by {margin(gap)}, in the {side} ear!")
}

// Lists who led at each doorway, and ends with the winner.
pub fn commentary(race: Race, cubes: Cubes) -> Text {
  claim announces(result, cubes, race.winner(), race.finish.gap)

  var lines = List<Text>()
  for i, leg in race.legs {
    place = "{leg.corridor.title} ({leg.corridor.floor.name})"
    doorway = leg.doorway()
    odds = if quote(race, cubes, i + 1) is some(quoted) { " ({quoted})" } else { "" }
    lines.push("{place.pad_end(26)}{cubes.name(doorway.leader)} by {margin(doorway.gap)}{odds}")
    if leg.rumble is not none {
      lines.push(
        "  ~ The ice machine rumbles, and the last {leg.ahead.size} corridors change order. ~"
      )
    }
  }

  winner = race.winner()
  lines.push("\n{cubes.name(winner)} wins by {margin(race.finish.gap)}, in the {winner.name} ear!")
  lines.join("\n")
}

// Control characters are escaped as they are in an error message. That includes a tab, which
// `unquoted_line` leaves alone.
fn file_line(label: Str, name: Str) -> Text {
  system.unquoted_line("{label} {name}").replace("\t", `\x09`)
}

// All that's printed about a race, once its sound has been saved under the name `out`, and its
// result under the name `envelope`, if there is one.
pub fn printout(
  race: Race,
  cubes: Cubes,
  size: Int,
  seed: Int,
  out: Str,
  no_spoilers: Bool,
  envelope: Str? = none,
) -> Text {
  claim identifies(result, size, seed, form_clause(race.form))
  claim no_spoilers or announces(result, cubes, race.winner(), race.finish.gap)

  ending = if not no_spoilers {
    commentary(race, cubes)
  } else if envelope is none {
    "For the result, run this again with --seed {seed} in place of --no-spoilers."
  } else {
    "For the result, open the envelope."
  }

  odds = if quote(race, cubes, 0) is some(quoted) { "Chances:   {quoted}\n" } else { "" }
  saved = file_line("Saved as", out)
  sealed = if envelope is some(name) { "{file_line("Sealed in", name)}\n" } else { "" }
  "{card(cubes, size, seed, race.form)}\n{odds}{saved}\n{sealed}\n{ending}"
}

// With no spoilers, any two races of one size and form would print the same, however they went.
pub proof fn hides_the_result(
  one: Race,
  other: Race,
  cubes: Cubes,
  size: Int,
  seed: Int,
  out: Str,
  envelope: Str?,
) {
  require one.form == other.form and one.legs.size == other.legs.size

  claim printout(one, cubes, size, seed, out, no_spoilers: true, envelope)
    == printout(other, cubes, size, seed, out, no_spoilers: true, envelope)
}
