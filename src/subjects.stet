// Works out what a visitor means, which can depend on where and when they stand.
import ./carvings { Figure }
import ./history { Age }
import ./peoples { People, Trace, Use }
import ./plan { Part, Room, Seat }
import ./ruin { Job, Place }

pub type Subject = stone(Figure) | room(Room) | trace(Room, Trace) | fig | people | temple

pub data Unknown { hint: Text }

// A stone's name counts wherever it comes in the line. With no words, the subject is the room.
pub fn find(words: [Text], age: Age, here: Room) -> Subject {
  if words.is_empty() { return :room(here) }
  if words.filter_map(word => Figure.from_name(word)).first() is some(figure) {
    return :stone(figure)
  }

  room = words.filter_map(word => Room.from_name(word)).first() else here
  phrase = words.filter(word => Room.from_name(word) is none).join(" ")
  if age.tenants.lodgings.first_where(lodging => lodging.use.title == words.join(" "))
      is some(lodging) {
    return :room(lodging.room)
  }

  if Part.all.first_where(part => phrase == part.title or phrase == part.name.replace("_", " "))
      is some(part) {
    return :stone(age.ruin.occupant(Seat { room, part }) else fail missing(part.title, room))
  }

  if Job.all.first_where(job => phrase == job.name or phrase == job.title) is some(job) {
    // A doorstep is a doorstep, whichever way up it lies.
    jobs: List<Job> = if job == :doorstep { [job, :paving] } else { [job] }
    figures = jobs.flat_map(each => age.ruin.at(:reused(room, each)))
    return :stone(figures.first() else fail missing(job.title, room))
  }

  if Trace.all.first_where(trace => phrase.words().has(trace.name)) is some(trace) {
    if not age.tenants.remnants.any(each => each.room == room and each.use.trace == trace) {
      fail missing(trace.name, room)
    }

    return :trace(room, trace)
  }

  match phrase {
    "" | "room" | "here" | "roof" | "floor" | "wall" | "walls" | "door" | "doors" | "stone"
      | "stones" | "pillar" | "pillars" | "slab" | "slabs" | "rubble" | "carvings" => :room(room)
    "fig" | "tree" | "fig tree" | "root" | "roots" | "rootlets" | "trunk" | "stump" | "seed" => :fig
    "temple" | "ruin" | "ruins" => :temple
    "people" | "tenants" | "inhabitants" | "them" | "themselves" => :people
    else => if is_called(age.tenants.people, phrase) {
      :people
    } else {
      fail Unknown { hint: "Name a stone, a room, a trace, the fig, the people or the temple." }
    }
  }
}

fn is_called(people: People, phrase: Str) -> Bool {
  phrase == people.name
    or phrase == people.title.lower_ascii()
    or people.speaker.split_in(ascii_set(" ,")).has(phrase)
}

fn missing(thing: Str, room: Room) -> Unknown {
  Unknown { hint: "You find no {thing} in the {room.title} in this century." }
}
