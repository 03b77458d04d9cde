// Reads where a line puts the first seed.
import ./carvings { Figure }
import ./history { Age }
import ./phrases { Phrase }
import ./plan { Part, Room, Seat }
import ./ruin { Job, Ruin }

// A line such as "move the seed in the hall to the library", parted at its "to" or "into".
pub type Planting {
  lead: List<Text>,      // "move the seed in the hall", or the whole line if it has no goal
  goal: List<Text>,      // "to the library"
  is_lead_source: Bool,  // whether the lead says only where the seed is taken from
}

pub fn Planting.new(typed: [Text]) -> Planting {
  var lead = without_source(typed)
  to_at = plain_to(lead)
  goal = lead.split_off(to_at else lead.find("to") else lead.size)

  // "To the" and "into" promise a place, as "to see what happens" doesn't.
  promises_place = to_at is not none and goal is ["into", ..] | ["to", "the", ..]
  Planting { lead, goal, is_lead_source: promises_place and lead.first() == "move" }
}

const near_words: List<Text> = ["next", "close", "near", "adjacent"]

// Leaves out where the seed is to be moved from, even if that's "from next to the ox".
fn without_source(words: [Text]) -> List<Text> {
  var kept = List<Text>(), is_source = false
  for at, word in words {
    match words[..at + 1] {
      [.., "from"] | [.., "out", "of"] => is_source = true
      [.., "from" | "of", last, "to"] if near_words.has(last) => {}
      [.., "to" | "into"] => is_source = false
      else => {}
    }

    if not is_source { kept.push(word) }
  }

  kept
}

// Where the first "to" or "into" is, not counting one such as "next to".
fn plain_to(words: [Text]) -> Int? {
  for at in 1..words.size {
    if words[at] is "to" | "into" and not near_words.has(words[at - 1]) { return at }
  }

  none
}

// The stone in whose joint the seed falls, for a visitor who stands `here` in `age`. It falls on
// the new temple, so a seat means the stone that was first set there, and a room means its crown.
pub fn Planting.joint(self, new_temple: Ruin, age: Age, here: Room) -> Figure? {
  line = Phrase(@lead).then(Phrase(@goal))
  if line.keepsake() is not none { return none }  // A keepsake has no joint.

  spot = try (@goal_spot(new_temple, age, here) else @lead_spot(age, here))
  match spot {
    :stone(figure) => figure
    :room(room) => new_temple.occupant(Seat { room, part: :crown })
    :seat(part, room) =>
      new_temple.occupant(Seat { room: room else any_room(line, age, here), part })
    :job(job, room) => age.ruin.stone_used_as(job, room else any_room(line, age, here))
  }
}

// For a seat or a job that's named without its room.
fn any_room(line: Phrase, age: Age, here: Room) -> Room { line.room_meant(age, here) else here }

// A place as the visitor names it.
type Spot = stone(Figure) | job(Job, Room?) | seat(Part, Room?) | room(Room)

// A carving wins over a job, a job over a seat, and a seat over a bare room.
fn spot_named(words: [Text], age: Age, here: Room) -> Spot? {
  phrase = Phrase(words)
  if phrase.figure() is some(figure) { return :stone(figure) }

  room = phrase.room_meant(age, here)
  if phrase.job() is some(job) { return :job(job, room) }
  if phrase.part() is some(part) { return :seat(part, room) }
  :room(try room)
}

fn Planting.lead_spot(self, age: Age, here: Room) -> Spot? {
  if @is_lead_source { none } else { spot_named(@lead, age, here) }
}

// A goal may name a place, and then a stone. In "to the library the seed by the ox", the place
// wins. In "to the library, by the mouse", the stone wins, because it is in that room or was first
// set there.
fn Planting.goal_spot(self, new_temple: Ruin, age: Age, here: Room) -> Spot? {
  spot = try spot_named(@goal, age, here)
  :stone(figure) = spot else return spot
  stone_at = @goal.find(figure.name) else panic("a stone is named by one word")
  place = spot_named(@goal[..stone_at], age, here) else return spot
  holds_stone =
    [new_temple.place(figure), age.ruin.place(figure)].any(at => place == :room(at.room()))
  if holds_stone { spot } else { place }
}
