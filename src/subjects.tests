import ./commands { Inquiry }
import ./peoples { Use, ten_peoples }
import ./ruin
import ./tenancy { Lodging, Tenancy }
import ./visit { last_answer, outcome, visitor_in }

// Who answers a whole line, and about what. The subject is none if the visitor gets only a hint.
fn taken(line: Str, age: Age, here: Room = :hall) -> (Inquiry, Subject?) {
  :inquire(inquiry, wording) = commands.parse(line) else panic("this is no question")
  asked = questions.understand(inquiry, wording, age)
  (asked.inquiry, find(asked, age, here) catch _ { none })
}

// An age of the history that a visit begins in.
fn in_year(year: Int) -> Age { history.grow(:ox).ages[year / 100] }

test "a stone goes by its carving, its seat or its job" {
  expect taken("hear heron stone", in_year(0)).1 == :stone(:heron)
  expect taken("hear west pillar", in_year(0)).1 == :stone(:ox)
  expect taken("hear west pillar", in_year(600)).1 == :stone(:cat)
  expect taken("hear crown tower", in_year(0)).1 == :stone(:hawk)
  expect taken("hear doorstep", in_year(600)).1 == :stone(:cloud)
  expect taken("hear doorstep", in_year(0)).1 is none
  expect taken("hear crown", in_year(600)).1 is none
}

test "a room goes by its name or its present use" {
  expect taken("hear", in_year(0)).1 == :room(:hall)
  expect taken("hear library", in_year(0)).1 == :room(:library)
  expect taken("hear tavern", in_year(600)).1 == :room(:gate)
  expect taken("hear tavern", in_year(0)).1 is none
}

test "traces and speakers have to be there" {
  expect taken("hear peg holes", in_year(600)).1 == :trace(:hall, :holes)
  expect taken("hear soot", in_year(600)).1 is none
  expect taken("hear actor", in_year(600)).1 == :people
  expect taken("hear actor", in_year(0)).1 is none
}

test "a whole question is understood by its key word" {
  expect taken("hear did roof fall", in_year(600)).1 == :room(:hall)
  expect taken("hear is this doorstep here", in_year(600)).1 == :stone(:cloud)
  expect taken("hear grey fig trunk", in_year(600)).1 == :fig
  expect taken("hear inscription", in_year(0)).1 == :stone(:sun)
}

test "a seat or another room isn't overlooked in a longer question" {
  expect last_answer(["ask the stones about the tavern"]) == last_answer(["ask gate"])
  expect last_answer(["examine the doorstep in the tavern"]) == last_answer(["examine ox"])
  expect last_answer(["hear about the north room"]) == last_answer(["hear sanctum"])
  expect last_answer(["ask the stones about the west pillar"]) == last_answer(["ask cat"])
}

test "a keepsake is found in a longer question" {
  expect last_answer(["ask the actor about the gong"]) == last_answer(["hear gong"])
  expect last_answer(["look at the players' mask in the Hall"]) == last_answer(["examine mask"])
  expect last_answer(["ask about the helmet's owners"]) == last_answer(["ask helmet"])
  for keepsake in Keepsake.all {
    expect last_answer(["ask the {keepsake.look.title}"]) == last_answer(["ask {keepsake.name}"])
  }
}

test "the hint offers keepsakes and peoples" {
  expect last_answer(["ask cabbage"])
    == "Name a stone, a room, a trace, a keepsake, the fig, the temple, the people, or one people, such as the Rain Priests."
}

// Every way in which the program speaks of a room, and a bearing without its hyphen.
fn names_for(room: Room, age: Age) -> List<Text> {
  var names: List<Text> = [
    room.name,
    "{room.bearing} room",
    "{room.bearing.replace("-", " ")} room",
  ]
  if age.tenants.use_of(room) is some(use) { names.push(use.title) }
  names
}

test "every name for a room, or for a stone in it, means the same alone and in a sentence" {
  (before, after) = each(("", ""), ("what made this", "as it is"), ("stones", "here"))
  for age in history.grow(each(Figure.all)).ages {
    for room in Room.all {
      elsewhere = Room.all[(Int(room) + 1) % 9]
      for name in names_for(room, age) {
        expect taken("hear {before} {name} {after}", age, elsewhere).1 == :room(room)
        for stone in age.ruin.stones.filter(stone => stone.place.room() == room) {
          called: Text = match stone.place {
            :built(seat) => seat.part.title
            :reused(_, job) => job.title
            :fallen(_) | :buried(_) => "{stone.figure.name} carving"
          }

          expect taken("hear {before} {called} {name} {after}", age, elsewhere).1
            == :stone(stone.figure)
        }
      }
    }
  }
}

test "the inscription in a room isn't a buried one while another is in sight" {
  expect last_answer(["plant queen", "year 1000", "go gate", "hear inscription"])
    == last_answer(["plant queen", "year 1000", "go gate", "hear hawk"])
}

fn is_hidden(stone: ruin.Stone) -> Bool { stone.place is :buried(_) | :reused(_, :paving) }

test "a room's inscription is found if it has one, and is a hidden one only if they all are" {
  for age in history.grow(each(Figure.all)).ages {
    for room in Room.all {
      cut = age.ruin.stones.filter(
        stone => stone.place.room() == room and stone.inscriptions.size > 0
      )
      if taken("hear inscription", age, room).1 is some(:stone(figure)) {
        expect cut.has(age.ruin.stone(figure))
        expect is_hidden(age.ruin.stone(figure)) == cut.all(stone => is_hidden(stone))
      } else {
        expect cut.is_empty()
      }
    }
  }
}

test "a people goes by its whole name or its last word, wherever and whenever the visitor stands" {
  (before, after) = each(("", ""), ("who were", "and what did they do"), ("stones about", ""))
  for age in history.grow(each(Figure.all)).ages {
    for people in ten_peoples {
      whole = people.title.lower_ascii()
      for name in [whole[..], whole.cut(' ').1 else whole] {
        for here in Room.all {
          expect taken("ask {before} {name} {after}", age, here) == (:ask, :one_people(people))
        }
      }
    }
  }
}

test "of two peoples, a question is about the first that comes after any about" {
  expect taken("hear soldiers about dyers", in_year(600)).1 == :one_people(:dyers)
  expect taken("hear soldiers and dyers", in_year(600)).1 == :one_people(:soldiers)
  expect taken("hear soldiers about cabbage", in_year(600)).1 is none
}

test "an earlier people's name adds nothing to a question that names anything else" {
  age = in_year(600)
  other = each(
    "heron",
    "helmet",
    "iron bowl",
    "gate",
    "tavern",
    "north room",
    "west pillar",
    "doorstep",
    "holes",
    "soot",
    "inscription",
    "fig",
    "temple",
    "roof",
    "here",
    "people",
    "actor",
    "sergeant",
    "wayfarers",
  )
  for line in ["soldiers {other}", "{other} rain priests", "soldiers about {other}"] {
    expect taken("hear {line}", age) == taken("hear {other}", age)
  }
}

test "the tenants' name with a room, the wayfarers and a speaker still mean the people" {
  expect taken("hear players gate", in_year(600)).1 == :people
  expect taken("hear wayfarers", in_year(800)).1 == :people
  expect taken("hear wayfarers", in_year(900)).1 is none
  expect taken("hear dyer", in_year(400)).1 == :people
  expect taken("hear dyer", in_year(500)).1 is none
  expect taken("hear pilgrim", in_year(700)).1 == :people
  expect taken("hear pilgrim", in_year(800)).1 is none
}

test "a question about a people doesn't depend on where the visitor stands" {
  (century, line, plain) = each(
    (6, "ask about the time of the soldiers", "ask soldiers"),
    (6, "ask the stones who the soldiers were", "ask soldiers"),
    (3, "ask how many years the soldiers stayed", "ask soldiers"),
    (1, "ask what the priests were like", "ask priests"),
  )
  for room in Room.all {
    visitor = visitor_in(room, century)
    expect outcome(visitor, line) == outcome(visitor, plain)
  }
}

test "a question that names a people and the roof, or the stones, is still about the room" {
  visitor = visitor_in(each(Room.all))
  expect outcome(visitor, "ask soldiers about the roof") == outcome(visitor, "ask")
  expect outcome(visitor, "ask the stones what the soldiers did here") == outcome(visitor, "ask")
  expect outcome(visitor, "ask the stones what happened") == outcome(visitor, "ask")
  expect outcome(visitor, "examine the stones of the soldiers") == outcome(visitor, "examine")
}

test "what a room's description mentions can be examined there and then" {
  expect taken("hear king", in_year(600)).1 == :room(:hall)
  expect taken("hear basin sanctum", in_year(0)).1 == :room(:sanctum)
  expect taken("hear king", in_year(0)).1 is none
}

// An age whose tenants use the Hall for this, and have no other room.
fn used_as(use: Use) -> Age {
  tenants = Tenancy { people: use.people, since: 0, lodgings: [Lodging { room: :hall, use }] }
  Age { ..in_year(0), tenants }
}

test "no word of a room's description makes a difference to a question about a people" {
  use = each(Use.all)
  age = used_as(use)
  stranger: People = if use.people == :nuns { :dyers } else { :nuns }
  for word in scenes.of(use).text.lower_ascii().words() {
    // A key word, such as "roof" or the beekeepers' "man", names something in any room. "Paving" is
    // a stone's job, even where no stone has it.
    if word == "paving" or taken("ask {word}", used_as(:hives), :gate).1 is not none { continue }

    for people in [use.people, stranger] {
      for line in [
        "ask about the {word} of the {people.title}",
        "ask the stones who {word} the {people.title} were",
        "ask the stones what {word} is said about the {people.title}",
        "ask the inhabitants about the {people.title} {word}",
        "hear {people.title} {word}",
        "examine {people.title} about {word}",
        "ages {word} {people.title}",
      ] {
        for here in [Room.hall, :gate] { expect taken(line, age, here).1 == :one_people(people) }
      }
    }

    for opening in ["ask the", "ask the stones what the", "hear the"] {
      line = "{opening} {stranger.title} about {word}"
      expect taken(line, age, :hall).1 == taken(line, age, :gate).1
      expect taken(line, age, :hall).1 is none
    }
  }
}

test "tenants who are asked by name speak of their room just if one of their things is named" {
  for (use, line, is_thing) in [
    (Use.stage, "ask the players about the king", true),
    (Use.stage, "ask the players about their time", false),
    (Use.stage, "ask the players who it is for", false),
    (Use.wardrobe, "ask the players where the beard is", true),
    (Use.guardroom, "ask the soldiers about their spears", true),
    (Use.guardroom, "ask the soldiers how many years they stayed", false),
    (Use.dance_hall, "ask the Rain Priests what they are like", false),
  ] {
    expect taken(line, used_as(use), :hall) == (:hear, if is_thing { :room(:hall) } else { none })
    expect taken(line, used_as(use), :gate) == (:hear, none)
  }
}

test "each room's description marks some things, and the tenants can be asked about each" {
  use = each(Use.all)
  age = used_as(use)
  expect not scenes.of(use).things.is_empty()
  for thing in scenes.of(use).things {
    expect taken("ask the {use.people.title} about {thing}", age) == (:hear, :room(:hall))
  }
}
