// The builders carved one figure on every stone, and a stone is known by its figure.
import ./plan { Seat }

pub type Theme = bird | beast | water | sky | tool | person | plant

// The rows are in the order of `plan.seats`, six to a room.
pub table Figure | theme: Theme | picture: Str {
  scribe         | :person      | "a scribe holding one palm out of a window"
  reed           | :plant       | "a reed notched at nine different heights"
  mouse          | :beast       | "a mouse asleep inside a scroll"
  moon           | :sky         | "the moon with a ring around it"
  comet          | :sky         | "a comet with a plaited tail"
  owl            | :bird        | "an owl with one eye shut"

  queen          | :person      | "a barefoot queen carrying her crown like a bowl"
  jar            | :tool        | "an empty jar with its lid beside it"
  frog           | :water       | "a frog with its throat blown out"
  cloud          | :sky         | "a cloud no bigger than a hand"
  rainbow        | :sky         | "a rainbow with one foot left unfinished"
  heron          | :bird        | "a heron standing in a dry riverbed"

  key            | :tool        | "a key with two handles"
  barley         | :plant       | "seven ears of barley, the last one bent"
  scales         | :tool        | "scales weighing a raindrop against a ring"
  snake          | :beast       | "a snake coiled around a sack"
  crab           | :water       | "a crab with one claw open and one shut"
  magpie         | :bird        | "a magpie dropping a coin"

  sleeper        | :person      | "a sleeper with one ear uncovered"
  poppy          | :plant       | "a poppy head spilling its seed"
  cat            | :beast       | "a cat washing behind its ear"
  star           | :sky         | "a star with one ray longer than the rest"
  moth           | :beast       | "a moth with eyes on its wings"
  dove           | :bird        | "a dove with its head under its wing"

  ox             | :beast       | "an ox kneeling under a load of paving"
  dancer         | :person      | "a dancer wringing out her hair"
  tiger          | :beast       | "a tiger with its tongue hanging out"
  drum           | :tool        | "a drum with peas leaping on its skin"
  vine           | :plant       | "a vine tied in a knot"
  sun            | :sky         | "the sun being shown to a door"

  carp           | :water       | "a carp with a line cut level with its eye"
  diver          | :person      | "a diver going down with a broom"
  otter          | :water       | "an otter floating on its back"
  lotus          | :plant       | "a lotus with a very long stem"
  eel            | :water       | "an eel crossing a field"
  crane          | :bird        | "a crane with a bucket in its bill"

  ladle          | :tool        | "a ladle as long as an oar"
  cook           | :person      | "a cook counting on her fingers"
  onion          | :plant       | "an onion cut to show twelve rings"
  hare           | :beast       | "a hare leaping out of a pot"
  prawn          | :water       | "a prawn wearing a small hat"
  hen            | :bird        | "a hen sheltering a row of ducklings"

  dog            | :beast       | "a three-legged dog looking up the road"
  mason          | :person      | "a mason sucking his thumb"
  sandal         | :tool        | "a single sandal with a broken strap"
  boat           | :water       | "a boat moored to a hilltop"
  palm           | :plant       | "a palm bent almost to the ground"
  swallow        | :bird        | "a swallow flying low over grass"

  ladder         | :tool        | "a ladder whose top rung is missing"
  child          | :person      | "a child pointing at nothing"
  turtle         | :water       | "a turtle climbing a stair"
  wind           | :sky         | "the wind, with its cheeks full"
  thunder        | :sky         | "thunder, as a cart with square wheels"
  hawk           | :bird        | "a hawk facing south-west"
}

// Where the builders set the stone.
pub fn Figure.home(self) -> Seat { plan.seats[Int(self)] }

test "the builders cut one stone for each seat" {
  expect Figure.all.map(figure => figure.home()) == plan.seats
  expect Figure.heron.home() == Seat { room: :sanctum, part: :crown }
}

test "a stone's name is in its picture" {
  figure = each(Figure.all)
  expect figure.picture.contains(figure.name)
}
