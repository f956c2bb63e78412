import ./sample_forms { named }

test "the left cube's floors come before the comma" {
  form = named("stairs+tile,boards")
  expect form.owner(:tile) == :left and form.owner(:stairs) == :left
  expect form.owner(:boards) == :right
  expect form.owner(:carpet) is none
}

test "floors are printed in the hotel's order, however they were typed" {
  expect "{named("stairs+boards,carpet+tile")}" == "boards+stairs,tile+carpet"
  expect named("stairs+tile,boards").floor_names(:left, " and ") == "tile and stairs"
}

test "there are 42 forms, and each reads back from what it prints" {
  forms = sample_forms.all()
  expect forms.size == 42
  for form in forms { expect Form.read("{form}") == form }
}

test "anything else isn't a form" {
  text = each(
    "",
    ",",
    "tile",
    "tile+boards",
    "tile,",
    ",tile",
    "tile,boards,",
    "tile,boards,stairs",
    "tile+,boards",
    "tile,+boards",
    "tile++carpet,boards",
    "tile,tile",
    "tile+tile,boards",
    "tile+boards,boards",
    "tile+carpet+boards,stairs",
    "tile,carpet+boards+stairs",
    "Tile,boards",
    "tile, boards",
    "tile,board",
    "tile,ice",
    "tile,boards\n",
  )
  expect Form.read(text) is none
}
