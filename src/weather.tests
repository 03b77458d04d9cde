import ./carvings { Figure }
import ./history

fn endure(edit site: Site, tree: Fig, year: Int) {
  site.wait_until(year)
  pass(edit site, tree)
}

test "an earthquake finds the joint that roots have loosened, and a flood buries what fell" {
  var site = Site.new()
  var tree = fig.sow(edit site, :owl)
  tree.grow(edit site)
  endure(edit site, tree, 235)
  expect site.ruin.place(:owl) == :fallen(:library) and site.ruin.place(:hawk) == :fallen(:tower)
  expect site.ruin.stones.count(stone => stone.place is :built(_)) == 52

  endure(edit site, tree, 335)
  expect site.ruin.place(:owl) == :fallen(:library) and site.ruin.place(:hawk) == :buried(:tower)
}

test "a drought spares the trunks near the cistern, and lightning takes the nearest to the tower" {
  var site = Site.new()
  tree = fig.sow(edit site, :owl)
  for room in [Room.library, Room.hall, Room.gate] { site.grow(room, :trunk(none)) }
  endure(edit site, tree, 535)
  expect trunks(site) == [:library, :hall]

  endure(edit site, tree, 735)
  expect trunks(site) == [:hall]
}

test "leaves bury a stone that has lain under a trunk for three centuries" {
  var site = Site.new()
  tree = fig.sow(edit site, :owl)
  site.grow(:library, :trunk(none))
  site.move(:owl, :fallen(:library), :pried)
  endure(edit site, tree, 135)
  expect site.ruin.place(:owl) == :fallen(:library)

  endure(edit site, tree, 435)
  expect site.ruin.place(:owl) == :buried(:library)
}

test "the same disasters come in the same years of every history" {
  struck = history.grow(each(Figure.all)).events
    .filter_map(event => if event.what is :struck(disaster) {
      (event.year, disaster)
    } else {
      none
    })

  expect struck == [
    (246, :earthquake),
    (338, :flood),
    (541, :lightning),
    (644, :earthquake),
    (739, :drought),
    (843, :flood),
  ]
}
