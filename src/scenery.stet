// What a visitor sees.
import ./carvings { Figure }
import ./drawing
import ./history { Age }
import ./keeping { Find, State }
import ./plan { Direction, Room }
import ./prose { Page, capital, series }
import ./ruin { Growth, Job, Shelter }
import ./scenes

pub fn names(figures: [Figure]) -> Text { series(figures.map(figure => "the {figure.name}")) }

pub fn look(edit page: Page, age: Age, room: Room) {
  temple = age.ruin
  page.line("== The {room.title}, year {age.year} ==")
  drawing.elevation(edit page, age, room)
  page.say("{roof_scene(temple.shelter(room))} {fig_scene(temple.growth(room))}")
  page.gap()
  people = age.tenants.people
  page.say(
    if age.tenants.use_of(room) is some(use) {
      "The {people.title} use it as their {use.title}. {scenes.of(use).text}"
    } else if people == :wayfarers {
      "Nobody lives in the temple now, though {people.speaker} has stopped here."
    } else {
      "The {people.title} have no use for this room, but {people.speaker} has followed you in."
    }
  )

  page.gap()
  list_stones(edit page, age, room)
  for find in age.finds.filter(find => find.room == room) {
    page.line("Keepsake: the {find.keepsake.name}, {condition(find.state)} in this room.")
  }

  traces = age.tenants.old_traces(room).map(trace => copy trace.title)
  if not traces.is_empty() { page.hang("Traces:   ", "{series(traces)}.") }
  doors =
    Direction.all.filter_map(way => room.toward(way).map(next => "{way.name} to the {next.title}"))
  page.hang("Doors:    ", "{doors.join(", ")}.")
}

fn list_stones(edit page: Page, age: Age, room: Room) {
  standing =
    plan.seats.filter(seat => seat.room == room).filter_map(seat => age.ruin.occupant(seat))
  reused = Job.all.flat_map(
    job => age.ruin.at(:reused(room, job))
      .map(figure => "the {figure.name} as {prose.a(job.title)}")
  )
  for (label, list) in [
    ("Standing: ", names(standing)),
    ("Fallen:   ", names(age.ruin.at(:fallen(room)))),
    ("Reused:   ", series(reused)),
    ("Buried:   ", names(age.ruin.at(:buried(room)))),
  ] {
    if not list.is_empty() { page.hang(label, "{list}.") }
  }
}

pub fn list_finds(edit page: Page, age: Age) {
  for find in age.finds { page.line("The {find.keepsake.name} is {spot(find)}.") }
}

// Finishes a sentence that begins "It is".
pub fn spot(find: Find) -> Text { "{condition(find.state)} in the {find.room.title}" }

fn condition(state: State) -> Text {
  match state {
    :kept(people, _) => "kept by the {people.title}"
    :lying => "lying"
    :buried => "buried"
  }
}

table roof_scene(shelter: Shelter) -> Str {
  :roofed => "The roof is whole, and it is cool and dim underneath."
  :half   => "Half the roof is gone, and the floor is half green, half dust."
  :open   => "There is no roof. Weather comes and goes as it likes."
}

fn fig_scene(growth: Growth) -> Text {
  match growth {
    :bare => ""
    :rootlets => "A few white threads of fig root hang from a joint."
    :roots => "Fig roots as thick as your arm go into the joints and don't come out."
    :trunk(none) => "A grey fig trunk stands in the middle of it all, loud with birds."
    :trunk(some(part)) => "A grey fig trunk has poured itself around the {part.title}."
    :stump => "A dead fig stump is already putting out one green shoot."
  }
}
