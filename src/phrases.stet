// The names that typed words hold. Questions and plantings are both read by these.
import ./carvings { Figure }
import ./history { Age }
import ./keepsakes { Keepsake }
import ./peoples { People, Trace, ten_peoples }
import ./plan { Part, Room }
import ./ruin { Job }

// Some of a line's words. A name of several words is looked for in `spaced`, which has a space on
// each side of every word and in place of each hyphen, and a bar after each clause.
pub type Phrase { pub readonly words: List<Str>, spaced: Text }

pub fn Phrase.new(words: [Text]) -> Phrase { one_clause(words.map(word => word[..])) }

fn one_clause(take words: List<Str>) -> Phrase {
  var spaced = " "
  for word in words {
    if word.has('-') { spaced.add(word.replace("-", " ")) } else { spaced.add(word) }
    spaced.push(' ')
  }

  spaced.push('|')
  Phrase { words, spaced }
}

pub fn Phrase.of_clauses(clauses: [List<Text>]) -> Phrase {
  var phrase = Phrase([])
  for clause in clauses { phrase = phrase.then(Phrase(clause)) }
  phrase
}

// Both phrases as one. No name runs on from the first into the second. This appends in place, since
// a line may have any number of clauses.
pub fn Phrase.then(take self, take next: Phrase) -> Phrase {
  @spaced.add(next.spaced)
  @words.append(take next.words)
  self
}

// The same words, as one clause.
pub fn Phrase.run_together(take self) -> Phrase { one_clause(take @words) }

// Whether all the words of a name come together, with or without its hyphens.
fn Phrase.mentions(self, name: Str) -> Bool {
  if name.has('-') { return @mentions(name.replace("-", " ")) }
  @spaced.contains(name) and @spaced.contains(" {name} ")  // The first test is only for speed.
}

// Whether it has one of these words, or the singular of one.
pub fn Phrase.has_any(self, wanted: [Text]) -> Bool {
  wanted.any(each => @words.has(each) or @words.has(each.trim_suffix("s")))
}

// Something that any room may have, so a question also has to say whose is meant.
pub type Fitting = seat(Part) | job(Job) | trace(Trace)

// Whatever can be named, apart from a room and the people.
pub type Feature =
  | carving(Figure)
  | keepsake(Keepsake)
  | fitting(Fitting)
  | inscription
  | fig
  | temple

// The order here is the rule: the first of these kinds wins, wherever it comes in the phrase.
pub fn Phrase.feature(self, age: Age) -> Feature? {
  if @figure() is some(figure) { return :carving(figure) }
  if @keepsake() is some(keepsake) { return :keepsake(keepsake) }
  if @fitting() is some(fitting) { return :fitting(fitting) }
  if @words.any(word => word is "inscription" | "inscriptions" | "writing") { return :inscription }
  if @names_fig(age) { return :fig }
  if @words.any(word => word is "temple" | "ruin" | "ruins") { return :temple }
  none
}

// The order here is a rule too.
pub fn Phrase.fitting(self) -> Fitting? {
  if @part() is some(part) { return :seat(part) }
  if @job() is some(job) { return :job(job) }
  :trace(try Trace.all.first_where(trace => @words.has(trace.name)))
}

pub fn Phrase.figure(self) -> Figure? {
  for word in @words {
    if Figure.from_name(word) is some(figure) { return figure }
  }

  none
}

// A keepsake goes by its name, or by its look, as inhabitants call it.
pub fn Phrase.keepsake(self) -> Keepsake? {
  @words.filter_map(word => Keepsake.from_name(word)).first()
    else Keepsake.all.first_where(keepsake => @mentions(keepsake.look.title))
}

pub fn Phrase.part(self) -> Part? {
  Part.all.first_where(part => @mentions(part.title) or @mentions(part.name.replace("_", " ")))
}

pub fn Phrase.job(self) -> Job? {
  Job.all.first_where(job => @words.has(job.name) or @words.has(job.title))
}

const fig_words: List<Text> = [
  "fig", "figs", "tree", "root", "roots", "rootlets", "trunk", "stump", "shoot", "seed", "leaves",
  "bird", "birds",
]

// The tree shrine is a room, and not the tree.
fn Phrase.names_fig(self, age: Age) -> Bool {
  fig_words.any(
    word => @words.has(word)
      and not (@named_room(age) is some(named) and named.name.words().has(word))
  )
}

pub data NamedRoom { room: Room, name: Text }

const bearings: List<NamedRoom> =
  Room.all.map(room => NamedRoom { room, name: "{room.bearing} room" })

// A room goes by the builders' name, by its present use, or by its bearing, as inhabitants call it.
pub fn Phrase.named_room(self, age: Age) -> NamedRoom? {
  if @words.filter_map(word => Room.from_name(word)).first() is some(room) {
    return NamedRoom { room, name: room.name }
  }

  uses = age.tenants.lodgings.map(each => NamedRoom { room: each.room, name: each.use.title })

  // The longest wins, since "north-west room" ends in "west room".
  (uses + bearings).filter(each => @mentions(each.name)).max_by(each => each.name.size)
}

// The room that's named, or else the visitor's own if they say "here" or "this room".
pub fn Phrase.room_meant(self, age: Age, here: Room) -> Room? {
  is_here = @words.has("here") or @mentions("this room")
  @named_room(age)?.room else if is_here { here } else { none }
}

const room_words: List<Text> = [
  "room", "here", "roof", "floor", "wall", "walls", "door", "doors", "stone", "stones", "pillar",
  "pillars", "slab", "slabs", "rubble", "carving", "carvings", "joint", "joints", "moss", "sky",
]

// Whether it speaks of a room without saying which, as "the roof" does.
pub fn Phrase.has_room_word(self) -> Bool { @words.any(word => room_words.has(word)) }

// Those of the ten peoples that are named, in the phrase's order.
pub fn Phrase.peoples(self) -> List<People> {
  @words.filter_map(word => peoples_by_last_word.get(word))
}

pub fn title_words(people: People) -> List<Text> {
  people.title.lower_ascii().words().map(word => copy word)
}

const peoples_by_last_word: Map<Text, People> =
  Map.of(ten_peoples, people => (title_words(people).reversed()[0], people))

// Whether it has their name, their speaker's, or a word such as "tenants".
pub fn Phrase.calls(self, people: People) -> Bool { @words.any(word => is_called(people, word)) }

// Whether it names anyone apart from the ten peoples: a speaker, the wayfarers or the people at
// large. "Them" is nobody new.
pub fn Phrase.names_anyone_else(self) -> Bool {
  @words.any(
    word => not peoples_by_last_word.has(word)
      and word is not ("them" | "themselves")
      and People.all.any(anyone => is_called(anyone, word))
  )
}

pub fn is_called(people: People, word: Str) -> Bool {
  word is "people" | "tenants" | "inhabitant" | "inhabitants" | "them" | "themselves"
    or word == people.name
    or word.equals_no_case_ascii(people.title)
    or word == speaker_word(people)
}

table speaker_word(people: People) -> Str {
  :priests     => "novice"
  :soldiers    => "sergeant"
  :nuns        => "sister"
  :dyers       => "dyer"
  :beekeepers  => "man"
  :herders     => "girl"
  :players     => "actor"
  :smugglers   => "woman"
  :pilgrims    => "pilgrim"
  :antiquaries => "professor"
  :wayfarers   => "pedlar"
}

test "a name counts with or without its hyphens, but not across two phrases" {
  words: List<Text> = ["west", "pillar", "iron-bowl"]
  expect Phrase(words).part() == :west_pillar and Phrase(words).keepsake() == :helmet

  parted = Phrase(words[..1]).then(Phrase(words[1..]))
  expect parted.part() is none and parted.keepsake() == :helmet
}
