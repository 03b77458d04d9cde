// The names that typed words hold. Questions and plantings are both read by these.
import ./carvings { Figure }
import ./history { Age }
import ./keepsakes { Keepsake }
import ./peoples { Trace }
import ./plan { Part, Room }
import ./ruin { Job }

// Some of a line's words. A name of several words is looked for in `spaced`.
pub type Phrase { pub readonly words: List<Str>, spaced: Text }

pub fn Phrase.new(words: [Text]) -> Phrase {
  Phrase { words: words.map(word => word[..]), spaced: with_spaces(words.join(" ")) }
}

// Both phrases as one. No name runs on from the first into the second.
pub fn Phrase.then(take self, next: Phrase) -> Phrase {
  Phrase { words: @words + next.words, spaced: @spaced + "|" + next.spaced }
}

// Puts a space on each side of every word, and in place of each hyphen.
fn with_spaces(text: Str) -> Text { " {text.replace("-", " ")} " }

// Whether all the words of a name come together, with or without its hyphens.
fn Phrase.mentions(self, name: Str) -> Bool { @spaced.contains(with_spaces(name)) }

pub fn Phrase.figure(self) -> Figure? { @words.filter_map(word => Figure.from_name(word)).first() }

// A keepsake goes by its name, or by its look, as inhabitants call it.
pub fn Phrase.keepsake(self) -> Keepsake? {
  @words.filter_map(word => Keepsake.from_name(word)).first()
    else Keepsake.all.first_where(keepsake => @mentions(keepsake.look.title))
}

pub fn Phrase.part(self) -> Part? {
  Part.all.first_where(part => @mentions(part.title) or @mentions(part.name.replace("_", " ")))
}

pub fn Phrase.job(self) -> Job? {
  Job.all.first_where(job => @words.has(job.name) or @words.has(job.title))
}

pub fn Phrase.trace(self) -> Trace? { Trace.all.first_where(trace => @words.has(trace.name)) }

pub data NamedRoom { room: Room, name: Text }

// A room goes by the builders' name, by its present use, or by its bearing, as inhabitants call it.
pub fn Phrase.named_room(self, age: Age) -> NamedRoom? {
  if @words.filter_map(word => Room.from_name(word)).first() is some(room) {
    return NamedRoom { room, name: room.name }
  }

  uses = age.tenants.lodgings.map(each => NamedRoom { room: each.room, name: each.use.title })
  bearings = Room.all.map(room => NamedRoom { room, name: "{room.bearing} room" })

  // The longest wins, since "north-west room" ends in "west room".
  (uses + bearings).filter(each => @mentions(each.name)).max_by(each => each.name.size)
}

// The room that's named, or else the visitor's own if they say "here" or "this room".
pub fn Phrase.room_meant(self, age: Age, here: Room) -> Room? {
  is_here = @words.has("here") or @mentions("this room")
  @named_room(age)?.room else if is_here { here } else { none }
}

test "a name counts with or without its hyphens, but not across two phrases" {
  words: List<Text> = ["west", "pillar", "iron-bowl"]
  expect Phrase(words).part() == :west_pillar and Phrase(words).keepsake() == :helmet

  parted = Phrase(words[..1]).then(Phrase(words[1..]))
  expect parted.part() is none and parted.keepsake() == :helmet
}
