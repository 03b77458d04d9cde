import ./ruin { Ruin }

fn broken_hall() -> Age {
  var temple = Ruin.new()
  temple.grow(:hall, :trunk(:east_slab))
  temple.move(:dancer, :fallen(:hall))
  Age { ..history.grow(:ox).ages[0], ruin: temple }
}

test "a room is drawn with the stones that stand in it" {
  var page = Page.new()
  elevation(edit page, broken_hall(), :hall)
  expect page.lines == [
    `                            .&&&%&&&&%&&&%&&.`,
    `                         &&%&&&%&&\&&&/&%&&&%&&&`,
    `                                   )%(`,
    `                             [%%%%%%% vine %%%%%%%]`,
    `       |  ox   |                   )%(   | tiger |`,
    `       |_______|[]   []            /%\[] |_______|`,
    `    """""""""""""""""""~~~~~~~~~~~~~~~~~~~~~~~~~~~"""`,
  ]
}

test "the map shows each room's roof, fig and use" {
  var page = Page.new()
  map(edit page, broken_hall(), :hall)
  expect page.lines[6..9] == [
    "| Dormitory        | Hall (you)       | Cistern          |",
    "| ######           | ###... TRUNK     | ######           |",
    "| dormitory        | dancing hall     | cistern          |",
  ]
}
