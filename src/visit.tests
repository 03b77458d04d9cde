// Tests of where a visit leads, and the helpers by which other modules' tests type whole lines.
import ./commands { Inquiry, parse }
import ./helpers { unwrapped }
import ./keepsakes { Keepsake }
import ./peoples { People, ten_peoples }
import ./plan { Direction }
import ./scenery

fn Visit.typed(edit self, line: Str) -> Text { @answer(parse(line)).lines.join("\n") }

// The answer to the last of these lines on a new visit, with its wrapping undone.
pub fn last_answer(lines: [Str]) -> Text {
  var visitor = Visit.new(), page = Page.new()
  for line in lines { page = visitor.answer(parse(line)) }
  unwrapped(page.lines)
}

pub fn visitor_in(room: Room, century: Century = 6, seed: Figure = first_seed) -> Visit {
  Visit { story: history.grow(seed), century, room }
}

pub data Outcome { answer: Text, room: Room, seed: Figure }

// The answer to a line, and where it would leave the visitor and the seed.
pub fn outcome(visitor: Visit, line: Str) -> Outcome {
  var after = copy visitor
  answer = after.typed(line)
  Outcome { answer, room: after.room, seed: after.story.seed }
}

// Where the line would put the seed. This spares the tests from growing each history.
pub fn aim(visitor: Visit, line: Str) -> Figure? {
  :plant(planting) = parse(line) else return none
  visitor.joint_named(planting)
}

test "moving the seed grows another history, and moving it back brings back the first" {
  var visitor = Visit.new()
  first = visitor.typed("map") + visitor.typed("ages")
  expect visitor.typed("plant the seed by the heron").contains("Seed by the heron")
  expect visitor.story.seed == :heron and visitor.century == 6 and visitor.room == :hall
  expect visitor.typed("map") + visitor.typed("ages") != first

  for line in ["year 1000", "ask fig", "plant ox", "century 6", "go hall"] {
    _ = visitor.typed(line)
  }

  expect visitor.typed("map") + visitor.typed("ages") == first
}

test "planting compares the new history with the one just before it" {
  answer = last_answer(["plant heron"])
  expect answer.contains("Year  Seed by the ox                  Seed by the heron")
  expect answer.contains("600  ####..... players               ##....... Green Pilgrims")
  expect answer.contains("By year 1000, 37 of the 54 stones are somewhere else.")
  expect answer.contains(
    "The museum held the helmet, the mask and the whistle, and now holds the gong, the lantern and the whistle."
  )
  expect last_answer(["plant heron", "plant owl"])
    .contains("Seed by the heron               Seed by the owl")
}

test "the seed goes by a stone or in a room, and stays put if neither is named" {
  var visitor = Visit.new()
  _ = visitor.typed("plant library")
  expect visitor.story.seed == :owl
  _ = visitor.typed("plant here")
  expect visitor.story.seed == :sun
  expect visitor.typed("plant sun").contains("already")
  expect visitor.typed("plant cabbage").contains("Name a stone") and visitor.story.seed == :sun
}

test "a visitor follows a stone to wherever it is" {
  var visitor = Visit.new()
  figure = each(Figure.all)
  expect visitor.typed("examine {figure.name}").contains("The {figure.name} stone")
  expect visitor.room == visitor.age().ruin.place(figure).room()
}

test "walking through the nine rooms finds each stone exactly once, in every century" {
  for age in history.grow(each(Figure.all)).ages {
    var found = List<Figure>()
    for room in Room.all {
      var page = Page.new()
      scenery.look(edit page, age, room)
      inventory =
        page.lines.filter(line => line.size > 10 and (line[..10].is_blank() or line[..10].has(':')))
      listed = inventory.filter(
        line => not line.contains("|") and not line.contains("[") and not line.contains("/")
      )
      found.append(
        listed.join(" ").split_in(ascii_set(" ,.")).filter_map(word => Figure.from_name(word))
      )
    }

    expect found.sorted_by(figure => Int(figure)) == Figure.all
  }
}

table Phrase | line: Str {
  north      | "n"
  east       | "e"
  south      | "s"
  west       | "w"
  later      | "later"
  earlier    | "earlier"
  last       | "c 10"
  first      | "c 0"
  map        | "map"
  finds      | "finds"
  help       | "help"
  doorstep   | "x doorstep"
  soot       | "ages soot"
  crown      | "ask crown"
  room       | "hear"
  plant      | "plant here"
}

test "whatever is typed gets an answer in whole lines that fit a terminal" (
  steps: List<Phrase>,
  noise: Text,
) {
  var visitor = Visit.new()
  for step in steps {
    lines = visitor.answer(parse(step.line)).lines
    expect not lines.is_empty() and lines.all(line => line.size <= 78 and not line.has('\n'))
  }

  for verb in ["", "x", "ask", "hear", "ages", "plant", "go", "year"] {
    expect not visitor.typed("{verb} x{noise}").is_empty()
  }
}

type Year = Int where -2 <= it <= 1002

type Step =
  | walk(Direction)
  | go(Room)
  | later
  | earlier
  | year(Year)
  | finds
  | about_stone(Inquiry, Figure)
  | about_keepsake(Inquiry, Keepsake)
  | about_room(Inquiry, Room)
  | about_people(Inquiry, People)
  | plant_by(Figure)
  | plant_in(Room)

type Steps = List<Step> where it.size <= 12

// All that a visit should remember.
data Whereabouts { seed: Figure, century: Int, room: Room }

// Returns the line that a visitor would type to take the step.
fn Whereabouts.follow(edit self, step: Step) -> Text {
  match step {
    :walk(direction) => {
      at = Int(@room)
      @room = Room.all[
        match direction {
          :north if at >= 3 => at - 3
          :south if at < 6 => at + 3
          :west if at % 3 > 0 => at - 1
          :east if at % 3 < 2 => at + 1
          else => at
        }
      ]
      direction.name
    }
    :go(room) => {
      @room = room
      "go {room.name}"
    }
    :later => {
      @century = min(@century + 1, 10)
      "later"
    }
    :earlier => {
      @century = max(@century - 1, 0)
      "earlier"
    }
    :year(year) => {
      if 0 <= year <= 1000 { @century = (year + 99) / 100 }
      "year {year}"
    }
    :finds => "finds"
    :about_stone(inquiry, figure) => {
      @room = history.grow(@seed).ages[@century].ruin.place(figure).room()
      "{inquiry.name} {figure.name}"
    }
    :about_keepsake(inquiry, keepsake) => {
      for find in history.grow(@seed).ages[@century].finds {
        if find.keepsake == keepsake { @room = find.room }
      }

      "{inquiry.name} {keepsake.name}"
    }
    :about_room(inquiry, room) => {
      @room = room
      "{inquiry.name} {room.name}"
    }
    :about_people(inquiry, people) => "{inquiry.name} {people.title}"
    :plant_by(figure) => {
      @seed = figure
      "plant {figure.name}"
    }
    :plant_in(room) => {
      @seed = Figure.all[6 * Int(room) + 5]
      "plant {room.name}"
    }
  }
}

test "however a visitor wanders, they find what they would have by going straight there" (
  steps: Steps,
) {
  var visitor = Visit.new(), model = Whereabouts { seed: :ox, century: 6, room: :hall }
  for step in steps {
    _ = visitor.typed(model.follow(step))
    expect Whereabouts { seed: visitor.story.seed, century: visitor.century, room: visitor.room }
      == model
  }

  story = history.grow(model.seed)
  var asked = Page.new(), heard = Page.new()
  testimony.ask(edit asked, story, model.century, :room(model.room))
  hearing.hear(edit heard, story, model.century, :room(model.room))
  expect visitor.typed("ask") == asked.lines.join("\n")
  expect visitor.typed("hear") == heard.lines.join("\n")

  var examined = Page.new(), mapped = Page.new(), listed = Page.new()
  examining.examine(edit examined, story.ages[model.century], :room(model.room))
  drawing.map(edit mapped, story.ages[model.century], model.room)
  scenery.list_finds(edit listed, story.ages[model.century])
  expect visitor.typed("examine") == examined.lines.join("\n")
  expect visitor.typed("map") == mapped.lines.join("\n")
  expect visitor.typed("finds") == listed.lines.join("\n")
  expect visitor.typed("look")
    .starts_with("== The {model.room.title}, year {100 * model.century} ==")
}

fn finds_in(year: Int) -> List<Text> {
  var visitor = Visit.new()
  _ = visitor.typed("year {year}")
  visitor.answer(parse("finds")).lines
}

test "the finds are those that have come by this year, oldest first" {
  expect finds_in(0) == ["The gong is kept by the Rain Priests in the Sanctum."]
  expect finds_in(600) == [
    "The gong is lying in the Cistern.",
    "The helmet is kept by the players in the Hall.",
    "The pestle is lying in the Cistern.",
    "The smoker is lying in the Sanctum.",
    "The mask is kept by the players in the Hall.",
  ]
  expect finds_in(1000) == [
    "The gong is buried in the Cistern.",
    "The helmet is kept by the antiquaries in the Kitchen.",
    "The pestle is buried in the Cistern.",
    "The smoker is buried in the Kitchen.",
    "The mask is kept by the antiquaries in the Kitchen.",
    "The flask is buried in the Kitchen.",
    "The whistle is kept by the antiquaries in the Kitchen.",
  ]
  expect last_answer(["help"]).contains("finds                list the keepsakes")
}

test "a keepsake that hasn't come gives nothing away, and leads nowhere" {
  var visitor = Visit.new()
  _ = visitor.typed("year 0")
  for line in ["examine helmet", "ask helmet", "hear helmet", "ask thimble", "ages thimble"] {
    expect visitor.typed(line) == "No such thing has come here."
  }

  expect visitor.typed("ages helmet").starts_with("Year 300, the soldiers:")
  expect visitor.room == :hall
}

test "a keepsake tells its story as far as it has gone" {
  start = "The helmet answers. \"I was made for keeping arrows off the sentry's head.\" "
    + "258  The soldiers brought me, and kept me in the Gate. "
    + "357  The soldiers left me lying in the Gate."
  expect last_answer(["year 500", "ask helmet"])
    == "(You walk to the Gate.) {start} \"So I am lying in the Gate.\""
  expect last_answer(["year 1000", "ask helmet"])
    == [
      "(You walk to the Kitchen.) {start}",
      "572  The players found me in the Gate, and carried me to the Hall.",
      "655  The players left me lying in the Hall.",
      "835  Fig leaves buried me in the Hall.",
      "978  The antiquaries dug me up in the Hall, and carried me to the Kitchen.",
      "\"So I am kept by the antiquaries in the Kitchen.\"",
    ].join(" ")
  expect last_answer(["year 1000", "ask smoker"])
    .contains("754  The Green Pilgrims buried me in the Kitchen when they fled.")
  expect last_answer(["plant heron", "year 900", "ask flask"])
    .contains("843  A flood buried me in the Kitchen.")
}

test "the dyer's description is closed by a comma when he follows a visitor, too" {
  expect last_answer(["year 400", "go library"])
    .contains("but a dyer, blue to the elbows, has followed you in.")
}

test "a museum that holds nothing shows no exhibit" {
  expect last_answer(["plant hen"]).contains("and now holds nothing.")

  answer = last_answer(["plant hen", "year 1000", "examine museum"])
  expect answer.contains("== The Dormitory, year 1000 ==") and not answer.contains("Keepsake:")
  expect answer.contains(
    "use it as their museum. The shelves are lined with velvet, and a clerk is ruling labels. Standing:"
  )
}

fn years_told(answer: Str) -> List<Int> { answer.words().filter_map(word => word.to_int()) }

test "the stones tell all that the soldiers did, as far as it has gone" {
  start = [
    "The stones remember the soldiers.",
    "258  The soldiers came.",
    "265  The soldiers cut down the trunk in the Hall.",
    "273  The soldiers wanted a whole roof for their guardroom, and chose the Gate.",
    "273  The soldiers wanted a whole roof for their prison, and chose the Treasury.",
    "273  The soldiers wanted daylight for their beacon, and chose the Hall.",
    "282  The soldiers took the ox from the Hall, to be a doorstep in the Gate.",
    "282  The soldiers took the drum from the Hall, to be a hearthstone in the Gate.",
    "290  The soldiers cut an inscription on the ox.",
  ].join(" ")
  expect last_answer(["year 300", "ask soldiers"]) == start
  expect last_answer(["year 600", "ask soldiers"])
    == "{start} 357  The soldiers left, in their own time."
  expect last_answer(["ask the stones about the soldiers"]) == last_answer(["ask soldiers"])
}

test "the Green Pilgrims are also the pilgrims" {
  answer = last_answer(["year 1000", "ask Green Pilgrims"])
  expect answer == last_answer(["year 1000", "ask the pilgrims"])
  expect years_told(answer) == [656, 671, 671, 671, 688, 688, 754]
  expect answer.contains("656  The Green Pilgrims came.")
  expect answer.contains("754  The Green Pilgrims fled,")
}

test "only the present tenants can be examined" {
  expect last_answer(["examine soldiers"]) == "The soldiers aren't here."
  expect last_answer(["examine nuns"]) == "The Grey Nuns aren't here."
  expect last_answer(["examine players"]) == last_answer(["examine people"])
}

test "a people who haven't come give nothing away" {
  line = each("ask soldiers", "hear soldiers", "ages nuns")
  expect last_answer(["year 200", line]) == "No such people have come here."
}

test "no question about a people walks a visitor out of any room" {
  var visitor = Visit.new()
  visitor.century = each(0..=10)
  for room in Room.all {
    visitor.room = room
    for people in People.all {
      for verb in ["examine", "ask", "hear", "ages", "ask the people about"] {
        expect not visitor.typed("{verb} the {people.title}").contains("You walk")
        expect visitor.room == room
      }
    }
  }
}

test "help shows how to ask about a people by name" {
  expect last_answer(["help"]).contains("ask soldiers         ask about one people by name")
}
