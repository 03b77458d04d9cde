import ./tenancy { Lodging }

fn living_in(people: People, room: Room) -> Tenancy {
  use = people.chief_use() else panic("wayfarers live in no room")
  Tenancy { people, since: 0, lodgings: [Lodging { room, use }] }
}

test "a fallen carving becomes a doorstep, and a crown is pulled down when nothing else is loose" {
  var site = Site.new()
  site.move(:owl, :fallen(:library), :pried)
  furnish(edit site, living_in(:soldiers, :gate))
  expect site.ruin.place(:owl) == :reused(:gate, :doorstep)
  expect site.ruin.place(:sun) == :reused(:gate, :hearth)
}

test "the nuns lay their doorstep face down, and nobody lays a second one" {
  var site = Site.new()
  site.move(:owl, :fallen(:library), :pried)
  furnish(edit site, living_in(:nuns, :hall))
  furnish(edit site, living_in(:players, :hall))
  expect site.ruin.place(:owl) == :reused(:hall, :paving)
  expect site.ruin.at(:reused(:hall, :doorstep)).is_empty()
}

test "menders put a stone of the right shape in the wrong place" {
  var site = Site.new()
  site.move(:owl, :buried(:library), :silt)
  site.move(:hawk, :fallen(:tower), :shaken)
  clear_and_mend(edit site, :nuns)
  expect site.ruin.place(:hawk) == :built(Figure.owl.home())
  expect site.ruin.place(:owl) == :buried(:library)
}

test "the antiquaries dig up what's buried, and fell the trunk that held a roof" {
  var site = Site.new()
  site.move(:hawk, :buried(:tower), :silt)
  site.grow(:hall, :trunk(:east_slab))
  site.move(:tiger, :reused(:gate, :bench), :hands(:players))
  clear_and_mend(edit site, :antiquaries)
  expect site.ruin.place(:vine) == :fallen(:hall) and site.ruin.growth(:hall) == :stump
  expect site.ruin.at(:buried(:tower)).is_empty()
}
