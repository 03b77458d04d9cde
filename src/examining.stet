// What a closer look shows.
import ./carvings { Figure }
import ./history { Age }
import ./keepsakes { Keepsake }
import ./peoples { People, Trace }
import ./plan { Room, Seat }
import ./prose { Page, series }
import ./readings
import ./ruin { Job, Place, Ruin }
import ./scenery { names }
import ./subjects { Subject }
import ./tales { Gist }

pub fn examine(edit page: Page, age: Age, subject: Subject) {
  match subject {
    :stone(figure) => stone(edit page, age.ruin, figure)
    :keepsake(keepsake) => page.say(keepsake_close_up(age, keepsake))
    :room(room) => scenery.look(edit page, age, room)
    :trace(_, trace) => page.say(trace_close_up(trace))
    :fig => page.say(fig(age.ruin))
    :people => page.say(people(age))
    :one_people(asked) if asked == age.tenants.people => page.say(people(age))
    :one_people(asked) => page.say("The {asked.title} aren't here.")
    :temple => page.say(temple(age.ruin))
  }
}

// Finishes a sentence that begins "It is".
pub fn whereabouts(place: Place) -> Text {
  match place {
    :built(seat) => "the {seat.part.title} of the {seat.room.title}"
    :fallen(room) => "lying on the floor of the {room.title}"
    :buried(room) => "buried under the floor of the {room.title}"
    :reused(room, job) => "{prose.a(job.title)} in the {room.title}"
  }
}

fn stone(edit page: Page, ruin: Ruin, figure: Figure) {
  place = ruin.place(figure)
  detail = match place {
    :built(seat) => load(ruin, seat)
    :fallen(_) => "Moss is finding out the deepest cuts."
    :buried(_) => "You reach it with your arm in the earth. Nobody alive has seen it."
    :reused(_, job) => wear(job)
  }

  page.say(
    "The {figure.name} stone is carved with {figure.picture}. It is {whereabouts(place)}. {detail}"
  )

  for inscription in ruin.stone(figure).inscriptions {
    words = inscription.gists.map(gist => as_cut(gist)).join(" ")
    page.hang("  ", "Cut by the {inscription.by.title} in year {inscription.year}: \"{words}\"")
  }
}

fn as_cut(gist: Gist) -> Text {
  match gist {
    :used(_, use) => "Here is our {use.title}."
    :meaning(figure) => "{prose.capital(readings.meaning(figure))}."
    :roof_fell(_, :roots) => "Here roots brought down the roof."
    :roof_fell(_, :earthquake) => "Here an earthquake brought down the roof."
    :roof_fell(_, :dead_trunk) => "Here a dying trunk let go of the roof."
    :reading(_) | :carried(_) | :first_trunk(_) | :keepsake(_) => panic("nobody writes these down")
  }
}

fn load(ruin: Ruin, seat: Seat) -> Text {
  below = names(seat.supports().filter_map(lower => ruin.occupant(lower)))
  above = names(
    plan.seats.filter(upper => plan.bears(seat, upper)).filter_map(upper => ruin.occupant(upper))
  )
  footing = if not ruin.has_footing(seat) {
    "It would fall, but it hangs in the fig's grip"
  } else if below.is_empty() {
    "It stands on the ground"
  } else {
    "It rests on {below}"
  }

  "{footing}, and carries {if above.is_empty() { "nothing but sky" } else { above }}."
}

table wear(job: Job) -> Str {
  :doorstep => "Feet have polished it until the carving shines."
  :paving   => "You find the carving with your fingers, underneath, as sharp as ever."
  :hearth   => "Ash has filled the lines, and drawn the whole thing again in white."
  :trough   => "It has been hollowed from the back, so the carving is on the outside."
  :bench    => "Whoever sits here for long gets up with the design on their legs."
  :altar    => "Somebody has oiled it, with great care and upside down."
}

fn keepsake_close_up(age: Age, keepsake: Keepsake) -> Text {
  find = age.find(keepsake) else panic("only a keepsake that has come is examined")
  worn = ageing(age.year - find.past[0].year).replace("*", keepsake.decay)
  "The {keepsake.name} is {keepsakes.picture(keepsake)}. It is {scenery.spot(find)}. {worn}"
}

table ageing(years: Int) -> Str {
  0..=99    => "It is as good as new."
  100..=299 => "Handling has smoothed it, and there's a first speck of *."
  300..=499 => "It is scratched, and has patches of *."
  500..=799 => "It is chipped and pitted, and * has covered half of it."
  else      => "It is so worn that the * may be all that holds it together."
}

table trace_close_up(trace: Trace) -> Str {
  :soot    => "The soot is as thick as felt. That takes a great many evenings."
  :wax     => "The wax has run deep into the cracks. Warmed with a thumb, it still smells sweet."
  :stain   => "The stain has a tide line, and at its edge the print of one bare heel."
  :holes   => "The holes are at shoulder height. One still has the end of a peg in it."
  :tallies => "The scratches come in fives. The last group has only three."
  :hollow  => "The hollow is as smooth as a bowl. Your feet go to it by themselves."
}

fn fig(ruin: Ruin) -> Text {
  reached = Room.all.filter(room => ruin.growth(room) != :bare).map(room => "the {room.title}")
  if reached.is_empty() { return "There is no fig yet. A bird is circling." }

  trunks = Room.all.filter(room => ruin.growth(room) is :trunk(_)).map(room => "the {room.title}")
  held = ruin.stones.filter(stone => stone.place is :built(seat) and not ruin.has_footing(seat))
  var text = "It is all one tree, and its roots are in {series(reached)}."
  if not trunks.is_empty() { text += " It comes up into the light in {series(trunks)}." }
  if not held.is_empty() {
    text += " Without it, {names(held.map(stone => stone.figure))} would fall."
  }

  text
}

fn people(age: Age) -> Text {
  tenants = age.tenants
  uses = tenants.lodgings.map(lodging => "their {lodging.use.title} in the {lodging.room.title}")
  "{portrait(tenants.people)} {if uses.is_empty() { "" } else { "They have {series(uses)}." }}"
}

table portrait(people: People) -> Str {
  :priests     => "The Rain Priests go bareheaded, so as to be the first to know."
  :soldiers    => "The soldiers were sent to hold a border, which has since moved."
  :nuns        => "The Grey Nuns distrust pictures, and are very good with a lever."
  :dyers       => "The dyers were asked to leave the town because of the smell."
  :beekeepers  => "The beekeepers move slowly, and tell all their news to the hives."
  :herders     => "The goatherds came in out of a storm, and the goats wouldn't leave."
  :players     => "The players lost a wheel outside, and found that they liked the echo."
  :smugglers   => "The smugglers are not here, and you haven't seen them."
  :pilgrims    => "The Green Pilgrims came for the tree, and step over the temple politely."
  :antiquaries => "The antiquaries number everything, and disagree in low voices."
  :wayfarers   => "Nobody lives here. Wayfarers stop for a night, and tell nobody what they saw."
}

fn temple(ruin: Ruin) -> Text {
  standing = ruin.stones.count(stone => stone.place is :built(_))
  fallen = ruin.stones.count(stone => stone.place is :fallen(_))
  reused = ruin.stones.count(stone => stone.place is :reused(_, _))
  buried = ruin.stones.count(stone => stone.place is :buried(_))
  "The temple has {ruin.stones.size} stones: {standing} standing, {fallen} fallen, {reused} reused and {buried} buried."
}
