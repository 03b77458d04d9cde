fn meant(line: Str, century: Int) -> Subject {
  find(line.words().map(word => copy word), history.grow(:ox).ages[century], :hall)
}

test "a stone goes by its carving, its seat or its job" {
  expect meant("heron stone", 0) == :stone(:heron)
  expect meant("west pillar", 0) == :stone(:ox) and meant("west pillar", 6) == :stone(:cat)
  expect meant("crown tower", 0) == :stone(:hawk)
  expect meant("doorstep", 6) == :stone(:cloud)
  expect meant("doorstep", 0) fails Unknown { .. }
  expect meant("crown", 6) fails Unknown { .. }
}

test "a room goes by its name or its present use" {
  expect meant("", 0) == :room(:hall) and meant("library", 0) == :room(:library)
  expect meant("tavern", 6) == :room(:gate)
  expect meant("tavern", 0) fails Unknown { .. }
}

test "traces and people have to be there" {
  expect meant("peg holes", 6) == :trace(:hall, :holes)
  expect meant("soot", 6) fails Unknown { .. }
  expect meant("players", 6) == :people and meant("actor", 6) == :people
  expect meant("players", 0) fails Unknown { .. }
}

test "a whole question is understood by its key word" {
  expect meant("did roof fall", 6) == :room(:hall)
    and meant("is this doorstep here", 6) == :stone(:cloud)
  expect meant("grey fig trunk", 6) == :fig and meant("inscription", 0) == :stone(:sun)
}

test "what a room's description mentions can be examined there and then" {
  expect meant("king", 6) == :room(:hall) and meant("basin sanctum", 0) == :room(:sanctum)
  expect meant("king", 0) fails Unknown { .. }
}

fn understood(line: Str, age: Age, here: Room) -> Subject? {
  find(line.words().map(word => copy word), age, here) catch _ { none }
}

// Every way in which the program speaks of a room, and a bearing without its hyphen.
fn names_for(room: Room, age: Age) -> List<Text> {
  var names: List<Text> = [
    room.name,
    "{room.bearing} room",
    "{room.bearing.replace("-", " ")} room",
  ]
  if age.tenants.use_of(room) is some(use) { names.push(use.title) }
  names
}

test "every name for a room, or for a stone in it, means the same alone and in a sentence" {
  (before, after) = each(("", ""), ("what made this", "as it is"), ("stones", "here"))
  for age in history.grow(each(Figure.all)).ages {
    for room in Room.all {
      elsewhere = Room.all[(Int(room) + 1) % 9]
      for name in names_for(room, age) {
        expect understood("{before} {name} {after}", age, elsewhere) == :room(room)
        for stone in age.ruin.stones.filter(stone => stone.place.room() == room) {
          called: Text = match stone.place {
            :built(seat) => seat.part.title
            :reused(_, job) => job.title
            :fallen(_) | :buried(_) => "{stone.figure.name}'s carving"
          }

          expect understood("{before} {called} {name} {after}", age, elsewhere)
            == :stone(stone.figure)
        }
      }
    }
  }
}

fn is_hidden(stone: ruin.Stone) -> Bool { stone.place is :buried(_) | :reused(_, :paving) }

test "a room's inscription is found if it has one, and is a hidden one only if they all are" {
  for age in history.grow(each(Figure.all)).ages {
    for room in Room.all {
      cut = age.ruin.stones.filter(
        stone => stone.place.room() == room and stone.inscriptions.size > 0
      )
      if understood("inscription", age, room) is some(:stone(figure)) {
        expect cut.has(age.ruin.stone(figure))
        expect is_hidden(age.ruin.stone(figure)) == cut.all(stone => is_hidden(stone))
      } else {
        expect cut.is_empty()
      }
    }
  }
}
