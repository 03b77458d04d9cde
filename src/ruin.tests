fn on_the_floor(temple: Ruin) -> List<Figure> {
  temple.stones.filter(stone => stone.place is :fallen(_)).map(stone => stone.figure)
}

test "the new temple stands whole" {
  temple = Ruin.new()
  expect Figure.all.all(figure => temple.place(figure) == :built(figure.home()))
  expect Room.all.all(room => temple.shelter(room) == :roofed)
}

test "a pillar takes down what rests on it, next door too, and nothing else" {
  var temple = Ruin.new()
  temple.move(:ox, :fallen(:hall))
  expect on_the_floor(temple) == [:moth, :dove, :ox, :drum, :sun]
  expect temple.shelter(:hall) == :half and temple.place(:moth) == :fallen(:dormitory)
}

test "a trunk holds a slab until the trunk dies" {
  var temple = Ruin.new()
  temple.grow(:library, :trunk(:west_slab))
  temple.move(:scribe, :reused(:gate, :doorstep))
  expect on_the_floor(temple).is_empty()

  temple.grow(:library, :stump)
  expect on_the_floor(temple) == [:moon, :owl]
}

test "a stone that's set on nothing falls" {
  var temple = Ruin.new()
  temple.move(:reed, :buried(:library))
  temple.move(:hawk, :built(Seat { room: :library, part: :crown }))
  expect temple.place(:hawk) == :fallen(:library) and temple.shelter(:library) == :open
}
