// What's printed about a race.
import system
import ./chances
import ./cubes { Cubes }
import ./form { Form }
import ./race { Ear, Gap, Race }

// All that a printout tells, besides the race itself.
pub data Card {
  number: Int,  // the race's, which --seed takes
  cubes: Cubes,
  saved_as: Text,           // the sound's name
  sealed_in: Text? = none,  // the envelope's name, if there is one
}

table margin(gap: Gap) -> Str {
  1 => "a drip"
  2 => "a splash"
  3 => "a puddle"
}

// What a form adds to the first line.
pub fn form_clause(form: Form?) -> Text {
  if form is some(chosen) { ", form {chosen}" } else { "" }
}

// The text's first line gives this race's number, its hotel's size and then its `form_clause`.
pub spec fn identifies(text: [u8], size: Int, number: Int, clause: Str) -> Bool {
  text.starts_with("Ice Cube Corridor Derby, race {number}, {size} corridors{clause}\n")
}

// All that's needed to run a race again.
pub fn title(race: Race, number: Int) -> Text {
  "race {number}, {race.size()} corridors{form_clause(race.form)}"
}

fn racer(cubes: Cubes, ear: Ear, form: Form?) -> Text {
  chosen = form else return cubes.name(ear)
  "{cubes.name(ear)}, best on {chosen.floor_names(ear, " and ")}"
}

// Says which race it is and who is in which ear, and gives nothing away.
fn heading(race: Race, card: Card) -> Text {
  claim identifies(result, race.size(), card.number, form_clause(race.form))

  """
    Ice Cube Corridor Derby, {title(race, card.number)}
    Left ear:  {racer(card.cubes, :left, race.form)}
    Right ear: {racer(card.cubes, :right, race.form)}
    """
}

// Gives the chances after this many doorways, or none if the race isn't on form.
fn quote(race: Race, cubes: Cubes, doorways: Int) -> Text? {
  form = try race.form
  heard = race.legs[..doorways]
  floors = heard.map(leg => leg.corridor.floor)
  match chances.after(race.size(), form, floors, heard.last()?.entry.lead).odds() {
    :evens => "evens"
    :favorite(ear, percent) => "{cubes.name(ear)} {percent}%"
  }
}

// Two races that go alike up to a doorway have the same chances there, whatever happens next.
pub proof fn gives_nothing_away(one: Race, other: Race, cubes: Cubes, doorways: Int) {
  require one.form == other.form and one.size() == other.size()
  require 0 <= doorways <= one.legs.size
  require every i in 0..doorways {
    one.legs[i].corridor.floor == other.legs[i].corridor.floor
      and one.legs[i].entry.lead == other.legs[i].entry.lead
  }

  claim quote(one, cubes, doorways) == quote(other, cubes, doorways)
}

// The text's last line says that the cube in this ear has won, by this much.
pub spec fn announces(text: [u8], cubes: Cubes, ear: Ear, gap: Gap) -> Bool {
  side = if ear == :left { "left" } else { "right" }
  text.ends_with("\n{cubes.name(ear)} wins by {margin(gap)}, in the {side} ear!")
}

// Lists who led at each doorway, and ends with the winner.
pub fn commentary(race: Race, cubes: Cubes) -> Text {
  claim announces(result, cubes, race.winner(), race.finish.lead.gap)

  var lines = List<Text>()
  for i, leg in race.legs {
    place = "{leg.corridor.title} ({leg.corridor.floor.name})"
    lead = leg.doorway().lead
    odds = if quote(race, cubes, i + 1) is some(quoted) { " ({quoted})" } else { "" }
    lines.push("{place.pad_end(26)}{cubes.name(lead.leader)} by {margin(lead.gap)}{odds}")
    if leg.rumble is not none {
      lines.push(
        "  ~ The ice machine rumbles, and the last {leg.ahead.size} corridors change order. ~"
      )
    }
  }

  winner = race.winner()
  lines.push(
    "\n{cubes.name(winner)} wins by {margin(race.finish.lead.gap)}, in the {winner.name} ear!"
  )
  lines.join("\n")
}

// Control characters are escaped as they are in an error message. That includes a tab, which
// `unquoted_line` leaves alone.
fn file_line(label: Str, name: Str) -> Text {
  system.unquoted_line("{label} {name}").replace("\t", `\x09`)
}

// All that's printed about a race, once its sound and any envelope have been saved.
pub fn printout(race: Race, card: Card, no_spoilers: Bool) -> Text {
  claim identifies(result, race.size(), card.number, form_clause(race.form))
  claim no_spoilers or announces(result, card.cubes, race.winner(), race.finish.lead.gap)

  ending = if not no_spoilers {
    commentary(race, card.cubes)
  } else if card.sealed_in is none {
    "For the result, run this again with --seed {card.number} in place of --no-spoilers."
  } else {
    "For the result, open the envelope."
  }

  odds = if quote(race, card.cubes, 0) is some(quoted) { "Chances:   {quoted}\n" } else { "" }
  saved = file_line("Saved as", card.saved_as)
  sealed = if card.sealed_in is some(name) { "{file_line("Sealed in", name)}\n" } else { "" }
  "{heading(race, card)}\n{odds}{saved}\n{sealed}\n{ending}"
}

// With no spoilers, any two races of one size and form would print the same, however they went.
pub proof fn hides_the_result(one: Race, other: Race, card: Card) {
  require one.form == other.form and one.size() == other.size()

  claim printout(one, card, no_spoilers: true) == printout(other, card, no_spoilers: true)
}
