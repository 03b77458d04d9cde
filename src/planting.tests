import ./commands { parse }
import ./keepsakes { Keepsake }
import ./visit { Visit, last_answer, outcome }

// Where a line that's typed in year 600 would put the seed. This spares the tests from growing each
// new history.
fn aim(story: history.History, here: Room, line: Str) -> Figure? {
  :plant(planting) = parse(line) else return none
  planting.joint(story.ages[0].ruin, story.ages[6], here)
}

test "the seed goes by the stone that's named, and not by a crown or where it came from" {
  expect last_answer(["plant by the west pillar of the library"]).contains("Seed by the scribe")
  expect last_answer(["move the seed from here to the library"]).contains("Seed by the owl")
}

test "every way of naming a stone or a room puts the seed there" {
  story = history.grow(:ox)
  age = story.ages[6]
  (before, after) = each(
    ("plant by the", ""),
    ("move the seed from here to the", ""),
    ("move the fig from the ox in the Hall into the", ""),
    ("move the seed to the", "from the ox"),
  )
  for at, seat in plan.seats {
    figure = Figure.all[at]
    var names: List<Text> = [figure.name, "{seat.part.title} of the {seat.room.title}"]
    if age.ruin.place(figure) is :reused(room, job) {
      names.push("{job.title} in the {room.title}")
    }

    if seat.part == :crown {
      names.push(seat.room.title)
      names.push("{seat.room.bearing} room")
      if age.tenants.use_of(seat.room) is some(use) { names.push(use.title) }
    }

    for name in names {
      expect aim(story, :hall, "{before} {name} {after}") == figure
    }
  }
}

test "a keepsake can't be planted, even in a room" {
  visitor = Visit.new()
  for keepsake in Keepsake.all {
    for place in ["", "here", "in the kitchen", "by the heron"] {
      refused = outcome(visitor, "plant {keepsake.name} {place}")
      expect refused.answer.contains("Name a stone") and refused.seed == :ox
    }
  }
}

test "the seed goes to the place after to or into, and not to the one that it's taken from" {
  visitor = Visit.new()
  for (line, plain) in [
    ("move the seed out of the hall into the library", "plant owl"),
    ("move the seed in the hall to the library", "plant owl"),
    ("move the seed by the ox to the library", "plant owl"),
    ("move the seed to the library from the hall", "plant owl"),
    ("move the seed by the ox to the heron", "plant heron"),
    ("plant in the library next to the east pillar", "plant mouse"),
    ("move the seed out of the hall", "move the seed from the hall"),
  ] {
    expect outcome(visitor, line) == outcome(visitor, plain)
  }

  refused = outcome(visitor, "move the seed out of the hall")
  expect refused.answer.contains("Name a stone") and refused.seed == :ox
}

// Each way of naming a place, with the stone that it means to a visitor in the Tower in year 600.
const places: List<(Text, Figure)> = [
  ("the ox", :ox),
  ("the heron", :heron),
  ("the hall", :sun),
  ("the library", :owl),
  ("the tavern", :swallow),
  ("the north-east room", :magpie),
  ("the kitchen's west pillar", :ladle),
  ("the east pillar of the library", :mouse),
  ("the doorstep in the hall", :cloud),
  ("the middle pillar here", :child),
  ("here", :hawk),
]

test "however the place that the seed is taken from is named, it never goes there" {
  story = history.grow(:ox)
  for (source, _) in places {
    for taken in ["from", "out of", "from next to", "in", "by", "that's next to", "close to"] {
      for (goal, figure) in places {
        for verb in ["move the seed", "plant the fig"] {
          expect aim(story, :tower, "{verb} {taken} {source} to {goal}") == figure
          expect aim(story, :tower, "{verb} {taken} {source} into {goal} to see what happens")
            == figure
        }
      }

      expect aim(story, :tower, "move the seed {taken} {source} to the cabbage") is none
    }

    for taken in ["from", "out of", "from next to"] {
      expect aim(story, :tower, "move the seed {taken} {source}") is none
      for (goal, figure) in places {
        expect aim(story, :tower, "move the seed to {goal} {taken} {source}") == figure
        expect aim(story, :tower, "move the seed {taken} {source} next to {goal}") == figure
      }
    }
  }
}

test "a to that leads to no place, or only to a seat, doesn't lose the place before it" {
  story = history.grow(:ox)
  for (place, figure) in places {
    for verb in ["move the seed", "plant the fig"] {
      expect aim(story, :tower, "{verb} by {place} to see what happens") == figure
      expect aim(story, :tower, "{verb} by {place} next to the wall") == figure
    }
  }

  expect aim(story, :tower, "move the seed in the library to the east pillar") == :mouse
  expect aim(story, :tower, "move the seed to the library next to the east pillar") == :mouse
  expect aim(story, :tower, "move the seed from the library to the east pillar") == :turtle
  expect aim(story, :tower, "move the seed by the heron to the doorstep") is none
  expect aim(story, :tower, "plant the helmet into the library") is none
}

test "a stone that comes after the goal counts only as a closer spot in the goal's room" {
  story = history.grow(:ox)
  expect aim(story, :hall, "move to the library the seed by the ox") == :owl
  expect aim(story, :hall, "move to the east pillar the seed by the ox") == :tiger
  expect aim(story, :hall, "move the seed to the library, by the mouse") == :mouse
  expect aim(story, :hall, "move the seed to the gate, by the drum") == :drum
  expect aim(story, :hall, "move the seed to the heron in the hall") == :heron
}

test "a long line can be mistaken, as README.md warns" {
  expect last_answer(["plant heron to see what happens to the hall"]) == last_answer(["plant hall"])
}
