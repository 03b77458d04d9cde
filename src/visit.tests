// Tests of where a visit leads, and the helpers by which other modules' tests type whole lines.
import ./commands { Inquiry, parse }
import ./hearing
import ./helpers { unwrapped }
import ./keepsakes { Keepsake }
import ./peoples { People }
import ./plan { Direction }
import ./scenery
import ./testimony

fn Visit.typed(edit self, line: Str) -> Text { @answer(parse(line)).lines.join("\n") }

// The answer to the last of these lines on a new visit, with its wrapping undone.
pub fn last_answer(lines: [Str]) -> Text {
  var visitor = Visit.new(), page = Page.new()
  for line in lines { page = visitor.answer(parse(line)) }
  unwrapped(page.lines)
}

pub fn visitor_in(room: Room, century: Century = 6, seed: Figure = first_seed) -> Visit {
  Visit { story: history.grow(seed), century, room }
}

pub data Outcome { answer: Text, room: Room, seed: Figure }

// The answer to a line, and where it would leave the visitor and the seed.
pub fn outcome(visitor: Visit, line: Str) -> Outcome {
  var after = copy visitor
  answer = after.typed(line)
  Outcome { answer, room: after.room, seed: after.story.seed }
}

// Moving the seed

test "moving the seed grows another history, and moving it back brings back the first" {
  var visitor = Visit.new()
  first = visitor.typed("map") + visitor.typed("ages")
  expect visitor.typed("plant the seed by the heron").contains("Seed by the heron")
  expect visitor.story.seed == :heron and visitor.century == 6 and visitor.room == :hall
  expect visitor.typed("map") + visitor.typed("ages") != first

  for line in ["year 1000", "ask fig", "plant ox", "century 6", "go hall"] {
    _ = visitor.typed(line)
  }

  expect visitor.typed("map") + visitor.typed("ages") == first
}

test "planting compares the new history with the one just before it" {
  answer = last_answer(["plant heron"])
  expect answer.contains("Year  Seed by the ox                  Seed by the heron")
  expect answer.contains("600  ####..... players               ##....... Green Pilgrims")
  expect answer.contains("By year 1000, 37 of the 54 stones are somewhere else.")
  expect answer.contains(
    "The museum held the helmet, the mask and the whistle, and now holds the gong, the lantern and the whistle."
  )
  expect last_answer(["plant heron", "plant owl"])
    .contains("Seed by the heron               Seed by the owl")
}

test "the seed goes by a stone or in a room, and stays put if neither is named" {
  var visitor = Visit.new()
  _ = visitor.typed("plant library")
  expect visitor.story.seed == :owl
  _ = visitor.typed("plant here")
  expect visitor.story.seed == :sun
  expect visitor.typed("plant sun").contains("already")
  expect visitor.typed("plant cabbage").contains("Name a stone") and visitor.story.seed == :sun
}

// Where a question leads

test "a visitor follows a stone to wherever it is" {
  var visitor = Visit.new()
  figure = each(Figure.all)
  expect visitor.typed("examine {figure.name}").contains("The {figure.name} stone")
  expect visitor.room == visitor.age().ruin.place(figure).room()
}

test "no question about a people walks a visitor out of any room" {
  var visitor = Visit.new()
  visitor.century = each(0..=10)
  for room in Room.all {
    visitor.room = room
    for people in People.all {
      for verb in ["examine", "ask", "hear", "ages", "ask the people about"] {
        expect not visitor.typed("{verb} the {people.title}").contains("You walk")
        expect visitor.room == room
      }
    }
  }
}

// Any line, and any walk

const readme: [u8] = embed "../README.md"

test "the visit in README.md runs as it's shown" {
  var visitor = Visit.new(), shown = ""
  text = readme.utf8_lossy()
  for line in text.lines().filter_map(line => line.strip_prefix("    > ")) {
    shown.add("    > {line}\n    {visitor.typed(line).replace("\n", "\n    ")}\n\n")
  }

  expect not shown.is_empty() and text.contains(shown)
}

test "help shows how to ask about a people by name" {
  expect last_answer(["help"]).contains("ask soldiers         ask about one people by name")
}

test "a visitor can't walk into the forest, or step out of the thousand years" {
  for (century, line, answer) in [
    (6, "south", "There is only forest to the south."),
    (0, "earlier", "Before this there is only a hill, and some people looking at it."),
    (10, "later", "The thousand years end here. The stones don't know yet what comes next."),
  ] {
    expect outcome(visitor_in(:gate, century), line) == Outcome { answer, room: :gate, seed: :ox }
  }
}

table ShortLine | line: Str {
  north         | "n"
  east          | "e"
  south         | "s"
  west          | "w"
  later         | "later"
  earlier       | "earlier"
  last          | "c 10"
  first         | "c 0"
  map           | "map"
  finds         | "finds"
  help          | "help"
  doorstep      | "x doorstep"
  soot          | "ages soot"
  crown         | "ask crown"
  room          | "hear"
  plant         | "plant here"
}

test "whatever is typed gets an answer in whole lines that fit a terminal" (
  steps: List<ShortLine>,
  noise: Text,
) {
  var visitor = Visit.new()
  for step in steps {
    lines = visitor.answer(parse(step.line)).lines
    expect not lines.is_empty() and lines.all(line => line.size <= 78 and not line.has('\n'))
  }

  for verb in ["", "x", "ask", "hear", "ages", "plant", "go", "year"] {
    expect not visitor.typed("{verb} x{noise}").is_empty()
  }
}

type Year = Int where -2 <= it <= 1002

type Step =
  | walk(Direction)
  | go(Room)
  | later
  | earlier
  | year(Year)
  | finds
  | about_stone(Inquiry, Figure)
  | about_keepsake(Inquiry, Keepsake)
  | about_room(Inquiry, Room)
  | about_people(Inquiry, People)
  | plant_by(Figure)
  | plant_in(Room)

type Steps = List<Step> where it.size <= 12

// All that a visit should remember.
data Whereabouts { seed: Figure, century: Int, room: Room }

// Returns the line that a visitor would type to take the step.
fn Whereabouts.follow(edit self, step: Step) -> Text {
  match step {
    :walk(direction) => {
      at = Int(@room)
      @room = Room.all[
        match direction {
          :north if at >= 3 => at - 3
          :south if at < 6 => at + 3
          :west if at % 3 > 0 => at - 1
          :east if at % 3 < 2 => at + 1
          else => at
        }
      ]
      direction.name
    }
    :go(room) => {
      @room = room
      "go {room.name}"
    }
    :later => {
      @century = min(@century + 1, 10)
      "later"
    }
    :earlier => {
      @century = max(@century - 1, 0)
      "earlier"
    }
    :year(year) => {
      if 0 <= year <= 1000 { @century = (year + 99) / 100 }
      "year {year}"
    }
    :finds => "finds"
    :about_stone(inquiry, figure) => {
      @room = history.grow(@seed).ages[@century].ruin.place(figure).room()
      "{inquiry.name} {figure.name}"
    }
    :about_keepsake(inquiry, keepsake) => {
      for find in history.grow(@seed).ages[@century].finds {
        if find.keepsake == keepsake { @room = find.room }
      }

      "{inquiry.name} {keepsake.name}"
    }
    :about_room(inquiry, room) => {
      @room = room
      "{inquiry.name} {room.name}"
    }
    :about_people(inquiry, people) => "{inquiry.name} {people.title}"
    :plant_by(figure) => {
      @seed = figure
      "plant {figure.name}"
    }
    :plant_in(room) => {
      @seed = Figure.all[6 * Int(room) + 5]
      "plant {room.name}"
    }
  }
}

test "however a visitor wanders, they find what they would have by going straight there" (
  steps: Steps,
) {
  var visitor = Visit.new(), model = Whereabouts { seed: :ox, century: 6, room: :hall }
  for step in steps {
    _ = visitor.typed(model.follow(step))
    expect Whereabouts { seed: visitor.story.seed, century: visitor.century, room: visitor.room }
      == model
  }

  story = history.grow(model.seed)
  var asked = Page.new(), heard = Page.new()
  testimony.ask(edit asked, story, model.century, :room(model.room))
  hearing.hear(edit heard, story.ages[model.century], :room(model.room))
  expect visitor.typed("ask") == asked.lines.join("\n")
  expect visitor.typed("hear") == heard.lines.join("\n")

  var examined = Page.new(), mapped = Page.new(), listed = Page.new()
  examining.examine(edit examined, story.ages[model.century], :room(model.room))
  drawing.map(edit mapped, story.ages[model.century], model.room)
  scenery.list_finds(edit listed, story.ages[model.century])
  expect visitor.typed("examine") == examined.lines.join("\n")
  expect visitor.typed("map") == mapped.lines.join("\n")
  expect visitor.typed("finds") == listed.lines.join("\n")
  expect visitor.typed("look")
    .starts_with("== The {model.room.title}, year {100 * model.century} ==")
}
