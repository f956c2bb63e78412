// Forms for the other tests to race on.
import ./form { Form }

pub fn named(text: Str) -> Form { Form.read(text) else panic("that isn't a form") }

const picks: List<Text> = [
  "tile", "carpet", "boards", "stairs",
  "tile+carpet", "tile+boards", "tile+stairs", "carpet+boards", "carpet+stairs", "boards+stairs",
]

pub fn all() -> List<Form> {
  picks.flat_map(left => picks.filter_map(right => Form.read("{left},{right}")))
}

// Gives each cube the other's floors.
pub fn swapped(form: Form) -> Form {
  named("{form.floor_names(:right, "+")},{form.floor_names(:left, "+")}")
}
