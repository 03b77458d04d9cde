// Works out what a visitor means, which can depend on where and when they stand.
import ./carvings { Figure }
import ./commands { Inquiry }
import ./history { Age }
import ./keepsakes { Keepsake }
import ./peoples { People, Trace, Use, ten_peoples }
import ./plan { Part, Room, Seat }
import ./ruin { Job }
import ./scenes

pub type Subject =
  | stone(Figure)
  | keepsake(Keepsake)
  | room(Room)
  | trace(Room, Trace)
  | fig
  | people
  | one_people(People)  // who may have gone, or be yet to come
  | temple

pub data Unknown { hint: Text }

// If the tenants are asked, `address` has the words that say so, and `words` has the rest.
pub data Question { inquiry: Inquiry, words: List<Text>, address: List<Text> = [] }

// Works out who is to answer. "Ask the actor about the fig" is for the inhabitants, and not for the
// stones. "Talk to the actor about the library" isn't about the actor.
pub fn question(inquiry: Inquiry, words: [Text], age: Age, here: Room) -> Question {
  asked = as_asked(words, age.tenants.people)
  match inquiry {
    :ask => asked
    :hear if not words.has("about") => Question { inquiry, words }
    :hear => if is_put_to_stones(words) { asked } else { Question { ..asked, inquiry } }

    // Of two peoples, these take the one that `ask` does. But nobody is asked, so "about" otherwise
    // counts only before a seat, a job or a trace.
    :examine | :ages => {
      has_two = Set.of(peoples_named(words)).size > 1
      if has_two and (find(asked.words, age, here) catch _ { none }) is some(:one_people(_)) {
        return Question { ..asked, inquiry }
      }

      if is_about_fitting(words) { return Question { inquiry, words } }

      Question { inquiry, words: words.filter(word => word != "about") }
    }
  }
}

fn is_put_to_stones(words: [Text]) -> Bool { words is ["stones", ..] | ["with", "stones", ..] }

// How `ask` takes the words. They're for the stones, unless they begin by addressing the tenants.
fn as_asked(words: [Text], tenants: People) -> Question {
  if is_put_to_stones(words) {
    // "Stones" also means the room, which mustn't stand in for a people.
    start = if peoples_named(words).is_empty() { 0 } else { (words.find("stones") else 0) + 1 }
    return Question { inquiry: :ask, words: words[start..] }
  }

  title = title_words(tenants)
  address_size = words.find("about") else if words.starts_with(title) { title.size } else { 1 }
  if words.size > address_size and words[..address_size].any(word => is_called(tenants, word)) {
    Question { inquiry: :hear, words: words[address_size..], address: words[..address_size] }
  } else {
    Question { inquiry: :ask, words }
  }
}

fn topic_of(words: [Text]) -> [Text] { words[(words.find("about") else 0)..] }

// A name counts wherever it comes in the line. With no words, the subject is the room.
pub fn find(words: [Text], age: Age, here: Room, address: [Text] = []) -> Subject {
  if words.is_empty() { return :room(here) }
  if figure_named(words) is some(figure) { return :stone(figure) }
  if keepsake_named(words) is some(keepsake) { return :keepsake(keepsake) }

  named = room_named(words, age)
  room = fitting_owner(words, age, here, address) else named?.room else here
  if part_named(words) is some(part) {
    return :stone(age.ruin.occupant(Seat { room, part }) else fail missing(part.title, room))
  }

  if job_named(words) is some(job) {
    return :stone(stone_used_as(job, age, room) else fail missing(job.title, room))
  }

  if trace_named(words) is some(trace) {
    if not age.tenants.remnants.any(each => each.room == room and each.use.trace == trace) {
      fail missing(trace.name, room)
    }

    return :trace(room, trace)
  }

  if words.any(word => word is "inscription" | "inscriptions" | "writing") {
    inscribed = age.ruin.stones.filter(
      stone => stone.place.room() == room and not stone.inscriptions.is_empty()
    )
    plainest = inscribed.first_where(stone => stone.place.is_in_sight()) else inscribed.first()
    return :stone(plainest?.figure else fail missing("inscription", room))
  }

  // The tree shrine is a room, and not the tree.
  room_name = named?.name else ""
  if words.any(word => fig_words.has(word) and not room_name.words().has(word)) { return :fig }
  if words.any(word => word is "temple" | "ruin" | "ruins") { return :temple }
  if named is none and people_alone(words) is some(people) { return :one_people(people) }
  if words.any(word => is_called(age.tenants.people, word)) { return :people }
  if named is not none or words.any(word => room_words.has(word)) { return :room(room) }
  if age.tenants.use_of(room) is some(use) and points_to_scene(words, address, use) {
    return :room(room)
  }

  fail Unknown {
    hint: "Name a stone, a room, a trace, a keepsake, the fig, the temple, the people, or one people, such as the Rain Priests.",
  }
}

// Whether all the words of a name come together, with or without its hyphens.
fn mentions(words: [Text], name: Str) -> Bool {
  " {words.join(" ")} ".replace("-", " ").contains(" {name.replace("-", " ")} ")
}

pub fn figure_named(words: [Text]) -> Figure? {
  words.filter_map(word => Figure.from_name(word)).first()
}

// A keepsake goes by its name, or by its look, as inhabitants call it.
pub fn keepsake_named(words: [Text]) -> Keepsake? {
  words.filter_map(word => Keepsake.from_name(word)).first()
    else Keepsake.all.first_where(keepsake => mentions(words, keepsake.look.title))
}

data NamedRoom { room: Room, name: Text }

// A room goes by the builders' name, by its present use, or by its bearing, as inhabitants call it.
fn room_named(words: [Text], age: Age) -> NamedRoom? {
  if words.filter_map(word => Room.from_name(word)).first() is some(room) {
    return NamedRoom { room, name: room.name }
  }

  uses = age.tenants.lodgings.map(each => NamedRoom { room: each.room, name: each.use.title })
  bearings = Room.all.map(room => NamedRoom { room, name: "{room.bearing} room" })

  // The longest wins, since "north-west room" ends in "west room".
  (uses + bearings).filter(each => mentions(words, each.name)).max_by(each => each.name.size)
}

// The room that's named, or else the visitor's own if they say "here" or "this room".
pub fn room_meant(words: [Text], age: Age, here: Room) -> Room? {
  is_here = words.has("here") or mentions(words, "this room")
  room_named(words, age)?.room else if is_here { here } else { none }
}

// Whether "about" is followed by a seat, a job or a trace, which any room may have.
fn is_about_fitting(words: [Text]) -> Bool {
  at = words.find("about") else return false
  topic = words[at..]
  part_named(topic) is not none or job_named(topic) is not none or trace_named(topic) is not none
}

// The room whose seat, job or trace is asked about. One after "about" comes before any other.
fn fitting_owner(words: [Text], age: Age, here: Room, address: [Text]) -> Room? {
  if not is_about_fitting(words) { return none }
  room_meant(topic_of(words), age, here) else room_named(address + words, age)?.room
}

fn trace_named(words: [Text]) -> Trace? { Trace.all.first_where(trace => words.has(trace.name)) }

pub fn part_named(words: [Text]) -> Part? {
  Part.all.first_where(
    part => mentions(words, part.title) or mentions(words, part.name.replace("_", " "))
  )
}

pub fn job_named(words: [Text]) -> Job? {
  Job.all.first_where(job => words.has(job.name) or words.has(job.title))
}

pub fn stone_used_as(job: Job, age: Age, room: Room) -> Figure? {
  // A doorstep is a doorstep, whichever way up it lies.
  jobs: List<Job> = if job == :doorstep { [job, :paving] } else { [job] }
  jobs.flat_map(each => age.ruin.at(:reused(room, each))).first()
}

const fig_words: List<Text> = [
  "fig", "figs", "tree", "root", "roots", "rootlets", "trunk", "stump", "shoot", "seed", "leaves",
  "bird", "birds",
]

const room_words: List<Text> = [
  "room", "here", "roof", "floor", "wall", "walls", "door", "doors", "stone", "stones", "pillar",
  "pillars", "slab", "slabs", "rubble", "carving", "carvings", "joint", "joints", "moss", "sky",
]

// A word from the description of what tenants do in a room, such as a basin or a cheese, counts as
// part of the room. Beside a people's name it counts for nothing, since it may be any word, such as
// "time". But the tenants can still be asked about their things.
fn points_to_scene(words: [Text], address: [Text], use: Use) -> Bool {
  scene = scenes.of(use)
  names_nobody = peoples_named(address + words).is_empty()
  scene.words
    .filter(seen => names_nobody or (not address.is_empty() and scene.things.has(seen)))
    .any(seen => words.any(word => word == seen or word == seen.strip_suffix("s")))
}

// The people that a question is about, unless it also names a speaker or a part of any room.
fn people_alone(words: [Text]) -> People? {
  people = try peoples_named(topic_of(words)).first()
  names_more = words.any(
    word => not peoples_by_last_word.has(word)
      and word is not ("them" | "themselves")
      and (room_words.has(word) or People.all.any(anyone => is_called(anyone, word)))
  )
  if names_more { none } else { people }
}

fn peoples_named(words: [Text]) -> List<People> {
  words.filter_map(word => peoples_by_last_word.get(word))
}

fn title_words(people: People) -> List<Text> {
  people.title.lower_ascii().words().map(word => copy word)
}

const peoples_by_last_word: Map<Text, People> =
  Map.of(ten_peoples, people => (title_words(people).reversed()[0], people))

fn is_called(people: People, word: Str) -> Bool {
  word is "people" | "tenants" | "inhabitant" | "inhabitants" | "them" | "themselves"
    or word == people.name
    or word == people.title.lower_ascii()
    or word == speaker_word(people)
}

table speaker_word(people: People) -> Str {
  :priests     => "novice"
  :soldiers    => "sergeant"
  :nuns        => "sister"
  :dyers       => "dyer"
  :beekeepers  => "man"
  :herders     => "girl"
  :players     => "actor"
  :smugglers   => "woman"
  :pilgrims    => "pilgrim"
  :antiquaries => "professor"
  :wayfarers   => "pedlar"
}

fn missing(thing: Str, room: Room) -> Unknown {
  Unknown { hint: "You find no {thing} in the {room.title} in this century." }
}
