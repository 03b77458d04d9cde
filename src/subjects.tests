import ./tenancy { Lodging, Tenancy }

fn meant(line: Str, century: Int) -> Subject {
  find(line.words().map(word => copy word), history.grow(:ox).ages[century], :hall)
}

test "a stone goes by its carving, its seat or its job" {
  expect meant("heron stone", 0) == :stone(:heron)
  expect meant("west pillar", 0) == :stone(:ox) and meant("west pillar", 6) == :stone(:cat)
  expect meant("crown tower", 0) == :stone(:hawk)
  expect meant("doorstep", 6) == :stone(:cloud)
  expect meant("doorstep", 0) fails Unknown { .. }
  expect meant("crown", 6) fails Unknown { .. }
}

test "a room goes by its name or its present use" {
  expect meant("", 0) == :room(:hall) and meant("library", 0) == :room(:library)
  expect meant("tavern", 6) == :room(:gate)
  expect meant("tavern", 0) fails Unknown { .. }
}

test "traces and speakers have to be there" {
  expect meant("peg holes", 6) == :trace(:hall, :holes)
  expect meant("soot", 6) fails Unknown { .. }
  expect meant("actor", 6) == :people
  expect meant("actor", 0) fails Unknown { .. }
}

test "a whole question is understood by its key word" {
  expect meant("did roof fall", 6) == :room(:hall)
    and meant("is this doorstep here", 6) == :stone(:cloud)
  expect meant("grey fig trunk", 6) == :fig and meant("inscription", 0) == :stone(:sun)
}

test "what a room's description mentions can be examined there and then" {
  expect meant("king", 6) == :room(:hall) and meant("basin sanctum", 0) == :room(:sanctum)
  expect meant("king", 0) fails Unknown { .. }
}

fn understood(line: Str, age: Age, here: Room) -> Subject? {
  find(line.words().map(word => copy word), age, here) catch _ { none }
}

// Every way in which the program speaks of a room, and a bearing without its hyphen.
fn names_for(room: Room, age: Age) -> List<Text> {
  var names: List<Text> = [
    room.name,
    "{room.bearing} room",
    "{room.bearing.replace("-", " ")} room",
  ]
  if age.tenants.use_of(room) is some(use) { names.push(use.title) }
  names
}

test "every name for a room, or for a stone in it, means the same alone and in a sentence" {
  (before, after) = each(("", ""), ("what made this", "as it is"), ("stones", "here"))
  for age in history.grow(each(Figure.all)).ages {
    for room in Room.all {
      elsewhere = Room.all[(Int(room) + 1) % 9]
      for name in names_for(room, age) {
        expect understood("{before} {name} {after}", age, elsewhere) == :room(room)
        for stone in age.ruin.stones.filter(stone => stone.place.room() == room) {
          called: Text = match stone.place {
            :built(seat) => seat.part.title
            :reused(_, job) => job.title
            :fallen(_) | :buried(_) => "{stone.figure.name} carving"
          }

          expect understood("{before} {called} {name} {after}", age, elsewhere)
            == :stone(stone.figure)
        }
      }
    }
  }
}

fn is_hidden(stone: ruin.Stone) -> Bool { stone.place is :buried(_) | :reused(_, :paving) }

test "a room's inscription is found if it has one, and is a hidden one only if they all are" {
  for age in history.grow(each(Figure.all)).ages {
    for room in Room.all {
      cut = age.ruin.stones.filter(
        stone => stone.place.room() == room and stone.inscriptions.size > 0
      )
      if understood("inscription", age, room) is some(:stone(figure)) {
        expect cut.has(age.ruin.stone(figure))
        expect is_hidden(age.ruin.stone(figure)) == cut.all(stone => is_hidden(stone))
      } else {
        expect cut.is_empty()
      }
    }
  }
}

test "a people goes by its whole name or its last word, wherever and whenever the visitor stands" {
  (before, after) = each(("", ""), ("who were", "and what did they do"), ("stones about", ""))
  for age in history.grow(each(Figure.all)).ages {
    for people in ten_peoples {
      whole = people.title.lower_ascii()
      for name in [whole[..], whole.cut(' ').1 else whole] {
        for here in Room.all {
          expect taken("ask {before} {name} {after}", age, here) == (:ask, :one_people(people))
        }
      }
    }
  }
}

test "of two peoples, a question is about the first that comes after any about" {
  expect meant("soldiers about dyers", 6) == :one_people(:dyers)
  expect meant("soldiers and dyers", 6) == :one_people(:soldiers)
  expect meant("soldiers about cabbage", 6) fails Unknown { .. }
}

test "an earlier people's name adds nothing to a question that names anything else" {
  age = history.grow(:ox).ages[6]
  other = each(
    "heron",
    "helmet",
    "iron bowl",
    "gate",
    "tavern",
    "north room",
    "west pillar",
    "doorstep",
    "holes",
    "soot",
    "inscription",
    "fig",
    "temple",
    "roof",
    "here",
    "people",
    "actor",
    "sergeant",
    "wayfarers",
  )
  for line in ["soldiers {other}", "{other} rain priests", "soldiers about {other}"] {
    expect understood(line, age, :hall) == understood(other, age, :hall)
  }
}

test "the tenants' name with a room, the wayfarers and a speaker still mean the people" {
  expect meant("players gate", 6) == :people
  expect meant("wayfarers", 8) == :people and meant("wayfarers", 9) fails Unknown { .. }
  expect meant("dyer", 4) == :people and meant("dyer", 5) fails Unknown { .. }
  expect meant("pilgrim", 7) == :people and meant("pilgrim", 8) fails Unknown { .. }
}

// Who answers a whole line, and about what.
fn taken(line: Str, age: Age, here: Room) -> (Inquiry, Subject?) {
  :inquire(inquiry, words) = commands.parse(line) else panic("this is no question")
  asked = question(inquiry, words, age, here)
  (asked.inquiry, find(asked.words, age, here, asked.address) catch _ { none })
}

// An age whose tenants use the Hall for this, and have no other room.
fn used_as(use: Use) -> Age {
  tenants = Tenancy { people: use.people, since: 0, lodgings: [Lodging { room: :hall, use }] }
  Age { ..history.grow(:ox).ages[0], tenants }
}

test "no word of a room's description makes a difference to a question about a people" {
  use = each(Use.all)
  age = used_as(use)
  stranger: People = if use.people == :nuns { :dyers } else { :nuns }
  for word in scenery.use_scene(use).lower_ascii().words() {
    // A key word, such as "roof" or the beekeepers' "man", names something in any room. "Paving" is
    // a stone's job, even where no stone has it.
    if word == "paving" or taken("ask {word}", used_as(:hives), :gate).1 is not none { continue }

    for people in [use.people, stranger] {
      for line in [
        "ask about the {word} of the {people.title}",
        "ask the stones who {word} the {people.title} were",
        "ask the stones what {word} is said about the {people.title}",
        "ask the inhabitants about the {people.title} {word}",
        "hear {people.title} {word}",
        "examine {people.title} about {word}",
        "ages {word} {people.title}",
      ] {
        for here in [Room.hall, :gate] { expect taken(line, age, here).1 == :one_people(people) }
      }
    }

    for opening in ["ask the", "ask the stones what the", "hear the"] {
      line = "{opening} {stranger.title} about {word}"
      expect taken(line, age, :hall).1 == taken(line, age, :gate).1
      expect taken(line, age, :hall).1 is none
    }
  }
}

test "tenants who are asked by name speak of their room just if one of their things is named" {
  for (use, line, is_thing) in [
    (Use.stage, "ask the players about the king", true),
    (Use.stage, "ask the players about their time", false),
    (Use.stage, "ask the players who it is for", false),
    (Use.wardrobe, "ask the players where the beard is", true),
    (Use.guardroom, "ask the soldiers about their spears", true),
    (Use.guardroom, "ask the soldiers how many years they stayed", false),
    (Use.dance_hall, "ask the Rain Priests what they are like", false),
  ] {
    expect taken(line, used_as(use), :hall) == (:hear, if is_thing { :room(:hall) } else { none })
    expect taken(line, used_as(use), :gate) == (:hear, none)
  }
}

test "each of the tenants' things is in a room's description, and they can be asked about it" {
  ages = Use.all.map(use => used_as(use))
  for thing in scenery.things {
    expect ages.any(
      age => taken("ask the {age.tenants.people.title} about {thing}", age, :hall).1 == :room(:hall)
    )
  }
}
