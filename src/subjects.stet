// Works out what a question is about, which can depend on where and when the visitor stands.
import ./carvings { Figure }
import ./history { Age }
import ./keepsakes { Keepsake }
import ./peoples { People, Trace }
import ./phrases { Feature, Fitting }
import ./plan { Room, Seat }
import ./questions { Question }
import ./scenes

pub type Subject =
  | stone(Figure)
  | keepsake(Keepsake)
  | room(Room)
  | trace(Room, Trace)
  | fig
  | people
  | one_people(People)  // who may have gone, or be yet to come
  | temple

pub data Unknown { hint: Text }

// The order here is the rule. A people counts only if nothing else is named. Otherwise a feature,
// such as a stone or the fig, wins over the tenants, and they win over a room.
pub fn find(question: Question, age: Age, here: Room) -> Subject {
  if question.matter.words.is_empty() { return :room(here) }
  if question.sole_people(age) is some(people) { return :one_people(people) }
  if question.matter.feature(age) is some(feature) { return locate(feature, question, age, here) }
  if question.matter.calls(age.tenants.people) { return :people }
  if question.matter.named_room(age) is some(named) { return :room(named.room) }
  if means_own_room(question, age, here) { return :room(here) }

  fail Unknown {
    hint: "Name a stone, a room, a trace, a keepsake, the fig, the temple, the people, or one people, such as the Rain Priests.",
  }
}

fn locate(feature: Feature, question: Question, age: Age, here: Room) -> Subject {
  match feature {
    :carving(figure) => :stone(figure)
    :keepsake(keepsake) => :keepsake(keepsake)
    :fitting(fitting) => fitting_in(question.room(age, here) else here, age, fitting)
    :inscription => :stone(inscribed_stone(question.room(age, here) else here, age))
    :fig => :fig
    :temple => :temple
  }
}

fn fitting_in(room: Room, age: Age, fitting: Fitting) -> Subject {
  match fitting {
    :seat(part) =>
      :stone(age.ruin.occupant(Seat { room, part }) else fail missing(part.title, room))
    :job(job) => :stone(age.ruin.stone_used_as(job, room) else fail missing(job.title, room))
    :trace(trace) => {
      is_there = age.tenants.remnants.any(each => each.room == room and each.use.trace == trace)
      if not is_there { fail missing(trace.name, room) }
      :trace(room, trace)
    }
  }
}

// One that's in sight comes before one that's hidden.
fn inscribed_stone(room: Room, age: Age) -> Figure {
  inscribed = age.ruin.stones.filter(
    stone => stone.place.room() == room and not stone.inscriptions.is_empty()
  )
  plainest = inscribed.first_where(stone => stone.place.is_in_sight()) else inscribed.first()
  plainest?.figure else fail missing("inscription", room)
}

// Whether a question that names no room is about the visitor's own.
fn means_own_room(question: Question, age: Age, here: Room) -> Bool {
  question.matter.has_room_word()
    or (question.put_to == :stones and not question.names_a_people())
    or (age.tenants.use_of(here) is some(use) and points_to_scene(question, scenes.of(use)))
}

// A word from the description of what tenants do in a room, such as a basin or a cheese, counts as
// part of the room. Beside a people's name it counts for nothing, since it may be any word, such as
// "time". But the tenants can still be asked about their things.
fn points_to_scene(question: Question, scene: scenes.Scene) -> Bool {
  if not question.names_a_people() { return question.matter.has_any(scene.words) }
  question.put_to == :tenants and question.matter.has_any(scene.things)
}

fn missing(thing: Str, room: Room) -> Unknown {
  Unknown { hint: "You find no {thing} in the {room.title} in this century." }
}
