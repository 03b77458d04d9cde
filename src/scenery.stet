// What a visitor sees.
import ./carvings { Figure }
import ./drawing
import ./history { Age }
import ./keeping { Find, State }
import ./peoples { Use }
import ./plan { Direction, Room }
import ./prose { Page, capital, series }
import ./ruin { Growth, Job, Shelter }

pub fn names(figures: [Figure]) -> Text { series(figures.map(figure => "the {figure.name}")) }

pub fn look(edit page: Page, age: Age, room: Room) {
  temple = age.ruin
  page.line("== The {room.title}, year {age.year} ==")
  drawing.elevation(edit page, age, room)
  page.say("{roof_scene(temple.shelter(room))} {fig_scene(temple.growth(room))}")
  page.gap()
  people = age.tenants.people
  page.say(
    if age.tenants.use_of(room) is some(use) {
      "The {people.title} use it as their {use.title}. {use_scene(use)}"
    } else if people == :wayfarers {
      "Nobody lives in the temple now, though {people.speaker} has stopped here."
    } else {
      "The {people.title} have no use for this room, but {people.speaker} has followed you in."
    }
  )

  page.gap()
  list_stones(edit page, age, room)
  for find in age.finds.filter(find => find.room == room) {
    page.line("Keepsake: the {find.keepsake.name}, {condition(find.state)} in this room.")
  }

  traces = age.tenants.old_traces(room).map(trace => copy trace.title)
  if not traces.is_empty() { page.hang("Traces:   ", "{series(traces)}.") }
  doors =
    Direction.all.filter_map(way => room.toward(way).map(next => "{way.name} to the {next.title}"))
  page.hang("Doors:    ", "{doors.join(", ")}.")
}

fn list_stones(edit page: Page, age: Age, room: Room) {
  standing =
    plan.seats.filter(seat => seat.room == room).filter_map(seat => age.ruin.occupant(seat))
  reused = Job.all.flat_map(
    job => age.ruin.at(:reused(room, job))
      .map(figure => "the {figure.name} as {prose.a(job.title)}")
  )
  for (label, list) in [
    ("Standing: ", names(standing)),
    ("Fallen:   ", names(age.ruin.at(:fallen(room)))),
    ("Reused:   ", series(reused)),
    ("Buried:   ", names(age.ruin.at(:buried(room)))),
  ] {
    if not list.is_empty() { page.hang(label, "{list}.") }
  }
}

pub fn list_finds(edit page: Page, age: Age) {
  for find in age.finds { page.line("The {find.keepsake.name} is {spot(find)}.") }
}

// Finishes a sentence that begins "It is".
pub fn spot(find: Find) -> Text { "{condition(find.state)} in the {find.room.title}" }

fn condition(state: State) -> Text {
  match state {
    :kept(people, _) => "kept by the {people.title}"
    :lying => "lying"
    :buried => "buried"
  }
}

table roof_scene(shelter: Shelter) -> Str {
  :roofed => "The roof is whole, and it is cool and dim underneath."
  :half   => "Half the roof is gone, and the floor is half green, half dust."
  :open   => "There is no roof. Weather comes and goes as it likes."
}

fn fig_scene(growth: Growth) -> Text {
  match growth {
    :bare => ""
    :rootlets => "A few white threads of fig root hang from a joint."
    :roots => "Fig roots as thick as your arm go into the joints and don't come out."
    :trunk(none) => "A grey fig trunk stands in the middle of it all, loud with birds."
    :trunk(some(part)) => "A grey fig trunk has poured itself around the {part.title}."
    :stump => "A dead fig stump is already putting out one green shoot."
  }
}

pub table use_scene(use: Use) -> Str {
  :shrine     => "A basin stands empty, and everyone who passes looks into it."
  :archive    => "Every shower since the founding is written on a palm leaf, and hung on a peg."
  :strongroom => "It holds seed corn, lent out in dry years and counted back in wet ones."
  :cells      => "Twenty mats lie around one lamp. Somebody is always awake, listening."
  :dance_hall => "They stamp in a ring until it sounds like a downpour."
  :tank       => "Steps go down into black water, and every drip is heard."
  :cookhouse  => "Lentils are on, for the priests and for whoever is coming up the road."
  :porch      => "Travellers are given water here before they are asked their names."
  :cloud_post => "A boy lies on his back, calling out the shapes of clouds to a clerk."
  :guardroom  => "Spears hang in a rack, and a game of dice has been going for years."
  :prison     => "There is one prisoner. He is let out to do the accounts."
  :beacon     => "A stack of brushwood waits for an enemy. Wrens have nested in it."
  :chapel     => "Candles burn before a perfectly blank sheet of linen."
  :infirmary  => "Six cots hang from the stonework, and it smells of vinegar and thyme."
  :garden     => "Rue and feverfew grow in rows where the paving has been lifted."
  :vats       => "Indigo works and stinks in the vats. Even the spiders are blue."
  :drying     => "Wet cloth hangs in lengths, turning from green to blue as you watch."
  :counting   => "Bales are stacked to the roof, and a notch is cut for each."
  :hives      => "Straw hives sit on every ledge, and the stones themselves seem to hum."
  :honey      => "Combs drip through muslin. Every table leg stands in a dish of water."
  :brewery    => "Crocks tick and mutter along the wall."
  :fold       => "A goat is standing on the highest thing that it could find."
  :dairy      => "Cheeses sit in rows in the dark, like a congregation."
  :hut        => "Three generations and a sick kid share a dung fire."
  :stage      => "A king is being murdered for the third time today, louder."
  :wardrobe   => "Tin crowns and horsehair beards hang from pegs."
  :tavern     => "Everyone's debts are scratched by the door, beside their reviews."
  :cache      => "Forty sacks of untaxed salt lie under a sign that warns of plague."
  :still      => "A copper coil drips fig brandy into a baptismal jug."
  :stable     => "The mules wear felt shoes, and have been taught not to bray."
  :grove      => "They walk around the trunk barefoot, tying rags to what they can reach."
  :dreaming   => "Sleepers lie among the roots with a candle each, waiting to be told."
  :hostel     => "Strangers compare blisters around a fire in which no fig wood is burned."
  :trench     => "String divides the floor into squares, and a man is brushing one of them."
  :museum     => "The shelves are lined with velvet, and a clerk is ruling labels."
  :office     => "The temple is being drawn as it must have been, with a dome. Ink has been spilled."
}

// The words of those scenes that name something to be seen there.
pub const things: List<Text> = """
  basin leaf peg corn mats lamp ring steps water drip lentils road travellers boy clouds clerk
  spears rack game dice prisoner accounts stack brushwood wrens candles sheet linen cots stonework
  vinegar thyme rue feverfew indigo vats spiders cloth bales notch straw hives ledge combs muslin
  table dish crocks goat cheeses kid dung fire king crowns beards pegs debts reviews sacks salt sign
  copper coil brandy jug mules shoes rags sleepers candle strangers blisters wood string squares
  shelves velvet labels dome ink
  """.words()
  .map(word => copy word)
