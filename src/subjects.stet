// Works out what a visitor means, which can depend on where and when they stand.
import ./carvings { Figure }
import ./commands { Inquiry }
import ./history { Age }
import ./keepsakes { Keepsake }
import ./peoples { People, Trace, Use, ten_peoples }
import ./phrases { Phrase }
import ./plan { Part, Room, Seat }
import ./ruin { Job }
import ./scenes

pub type Subject =
  | stone(Figure)
  | keepsake(Keepsake)
  | room(Room)
  | trace(Room, Trace)
  | fig
  | people
  | one_people(People)  // who may have gone, or be yet to come
  | temple

pub data Unknown { hint: Text }

// If the tenants are asked, `address` has the words that say so, and `words` has the rest.
pub data Question { inquiry: Inquiry, words: List<Text>, address: List<Text> = [] }

// Works out who is to answer. "Ask the actor about the fig" is for the inhabitants, and not for the
// stones. "Talk to the actor about the library" isn't about the actor.
pub fn question(inquiry: Inquiry, words: [Text], age: Age, here: Room) -> Question {
  asked = as_asked(words, age.tenants.people)
  match inquiry {
    :ask => asked
    :hear if not words.has("about") => Question { inquiry, words }
    :hear => if is_put_to_stones(words) { asked } else { Question { ..asked, inquiry } }

    // Of two peoples, these take the one that `ask` does. But nobody is asked, so "about" otherwise
    // counts only before a seat, a job or a trace.
    :examine | :ages => {
      has_two = Set.of(peoples_named(words)).size > 1
      if has_two and (find(asked.words, age, here) catch _ { none }) is some(:one_people(_)) {
        return Question { ..asked, inquiry }
      }

      if is_about_fitting(words) { return Question { inquiry, words } }

      Question { inquiry, words: words.filter(word => word != "about") }
    }
  }
}

fn is_put_to_stones(words: [Text]) -> Bool { words is ["stones", ..] | ["with", "stones", ..] }

// How `ask` takes the words. They're for the stones, unless they begin by addressing the tenants.
fn as_asked(words: [Text], tenants: People) -> Question {
  if is_put_to_stones(words) {
    // "Stones" also means the room, which mustn't stand in for a people.
    start = if peoples_named(words).is_empty() { 0 } else { (words.find("stones") else 0) + 1 }
    return Question { inquiry: :ask, words: words[start..] }
  }

  title = title_words(tenants)
  address_size = words.find("about") else if words.starts_with(title) { title.size } else { 1 }
  if words.size > address_size and words[..address_size].any(word => is_called(tenants, word)) {
    Question { inquiry: :hear, words: words[address_size..], address: words[..address_size] }
  } else {
    Question { inquiry: :ask, words }
  }
}

fn topic_of(words: [Text]) -> [Text] { words[(words.find("about") else 0)..] }

// A name counts wherever it comes in the line. With no words, the subject is the room.
pub fn find(words: [Text], age: Age, here: Room, address: [Text] = []) -> Subject {
  if words.is_empty() { return :room(here) }

  phrase = Phrase(words)
  if phrase.figure() is some(figure) { return :stone(figure) }
  if phrase.keepsake() is some(keepsake) { return :keepsake(keepsake) }

  named = phrase.named_room(age)
  room = fitting_owner(words, age, here, address) else named?.room else here
  if phrase.part() is some(part) {
    return :stone(age.ruin.occupant(Seat { room, part }) else fail missing(part.title, room))
  }

  if phrase.job() is some(job) {
    return :stone(age.ruin.stone_used_as(job, room) else fail missing(job.title, room))
  }

  if phrase.trace() is some(trace) {
    if not age.tenants.remnants.any(each => each.room == room and each.use.trace == trace) {
      fail missing(trace.name, room)
    }

    return :trace(room, trace)
  }

  if words.any(word => word is "inscription" | "inscriptions" | "writing") {
    inscribed = age.ruin.stones.filter(
      stone => stone.place.room() == room and not stone.inscriptions.is_empty()
    )
    plainest = inscribed.first_where(stone => stone.place.is_in_sight()) else inscribed.first()
    return :stone(plainest?.figure else fail missing("inscription", room))
  }

  // The tree shrine is a room, and not the tree.
  room_name = named?.name else ""
  if words.any(word => fig_words.has(word) and not room_name.words().has(word)) { return :fig }
  if words.any(word => word is "temple" | "ruin" | "ruins") { return :temple }
  if named is none and people_alone(words) is some(people) { return :one_people(people) }
  if words.any(word => is_called(age.tenants.people, word)) { return :people }
  if named is not none or words.any(word => room_words.has(word)) { return :room(room) }
  if age.tenants.use_of(room) is some(use) and points_to_scene(words, address, use) {
    return :room(room)
  }

  fail Unknown {
    hint: "Name a stone, a room, a trace, a keepsake, the fig, the temple, the people, or one people, such as the Rain Priests.",
  }
}

// Whether "about" is followed by a seat, a job or a trace, which any room may have.
fn is_about_fitting(words: [Text]) -> Bool {
  at = words.find("about") else return false
  topic = words[at..]
  Phrase(topic).part() is not none
    or Phrase(topic).job() is not none
    or Phrase(topic).trace() is not none
}

// The room whose seat, job or trace is asked about. One after "about" comes before any other.
fn fitting_owner(words: [Text], age: Age, here: Room, address: [Text]) -> Room? {
  if not is_about_fitting(words) { return none }
  Phrase(topic_of(words)).room_meant(age, here) else Phrase(address + words).named_room(age)?.room
}

const fig_words: List<Text> = [
  "fig", "figs", "tree", "root", "roots", "rootlets", "trunk", "stump", "shoot", "seed", "leaves",
  "bird", "birds",
]

const room_words: List<Text> = [
  "room", "here", "roof", "floor", "wall", "walls", "door", "doors", "stone", "stones", "pillar",
  "pillars", "slab", "slabs", "rubble", "carving", "carvings", "joint", "joints", "moss", "sky",
]

// A word from the description of what tenants do in a room, such as a basin or a cheese, counts as
// part of the room. Beside a people's name it counts for nothing, since it may be any word, such as
// "time". But the tenants can still be asked about their things.
fn points_to_scene(words: [Text], address: [Text], use: Use) -> Bool {
  scene = scenes.of(use)
  names_nobody = peoples_named(address + words).is_empty()
  scene.words
    .filter(seen => names_nobody or (not address.is_empty() and scene.things.has(seen)))
    .any(seen => words.any(word => word == seen or word == seen.strip_suffix("s")))
}

// The people that a question is about, unless it also names a speaker or a part of any room.
fn people_alone(words: [Text]) -> People? {
  people = try peoples_named(topic_of(words)).first()
  names_more = words.any(
    word => not peoples_by_last_word.has(word)
      and word is not ("them" | "themselves")
      and (room_words.has(word) or People.all.any(anyone => is_called(anyone, word)))
  )
  if names_more { none } else { people }
}

fn peoples_named(words: [Text]) -> List<People> {
  words.filter_map(word => peoples_by_last_word.get(word))
}

fn title_words(people: People) -> List<Text> {
  people.title.lower_ascii().words().map(word => copy word)
}

const peoples_by_last_word: Map<Text, People> =
  Map.of(ten_peoples, people => (title_words(people).reversed()[0], people))

fn is_called(people: People, word: Str) -> Bool {
  word is "people" | "tenants" | "inhabitant" | "inhabitants" | "them" | "themselves"
    or word == people.name
    or word == people.title.lower_ascii()
    or word == speaker_word(people)
}

table speaker_word(people: People) -> Str {
  :priests     => "novice"
  :soldiers    => "sergeant"
  :nuns        => "sister"
  :dyers       => "dyer"
  :beekeepers  => "man"
  :herders     => "girl"
  :players     => "actor"
  :smugglers   => "woman"
  :pilgrims    => "pilgrim"
  :antiquaries => "professor"
  :wayfarers   => "pedlar"
}

fn missing(thing: Str, room: Room) -> Unknown {
  Unknown { hint: "You find no {thing} in the {room.title} in this century." }
}
