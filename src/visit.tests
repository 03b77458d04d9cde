// Tests of where a visit leads, and the helpers by which other modules' tests type whole lines.
import ./commands { Inquiry, parse }
import ./helpers { unwrapped }
import ./keepsakes { Keepsake }
import ./peoples { People, ten_peoples }
import ./plan { Direction }
import ./scenery

fn Visit.typed(edit self, line: Str) -> Text { @answer(parse(line)).lines.join("\n") }

// The answer to the last of these lines on a new visit, with its wrapping undone.
pub fn last_answer(lines: [Str]) -> Text {
  var visitor = Visit.new(), page = Page.new()
  for line in lines { page = visitor.answer(parse(line)) }
  unwrapped(page.lines)
}

pub fn visitor_in(room: Room, century: Century = 6, seed: Figure = first_seed) -> Visit {
  Visit { story: history.grow(seed), century, room }
}

pub data Outcome { answer: Text, room: Room, seed: Figure }

// The answer to a line, and where it would leave the visitor and the seed.
pub fn outcome(visitor: Visit, line: Str) -> Outcome {
  var after = copy visitor
  answer = after.typed(line)
  Outcome { answer, room: after.room, seed: after.story.seed }
}

// Where the line would put the seed. This spares the tests from growing each history.
pub fn aim(visitor: Visit, line: Str) -> Figure? {
  :plant(planting) = parse(line) else return none
  visitor.joint_named(planting)
}

test "moving the seed grows another history, and moving it back brings back the first" {
  var visitor = Visit.new()
  first = visitor.typed("map") + visitor.typed("ages")
  expect visitor.typed("plant the seed by the heron").contains("Seed by the heron")
  expect visitor.story.seed == :heron and visitor.century == 6 and visitor.room == :hall
  expect visitor.typed("map") + visitor.typed("ages") != first

  for line in ["year 1000", "ask fig", "plant ox", "century 6", "go hall"] {
    _ = visitor.typed(line)
  }

  expect visitor.typed("map") + visitor.typed("ages") == first
}

test "planting compares the new history with the one just before it" {
  answer = last_answer(["plant heron"])
  expect answer.contains("Year  Seed by the ox                  Seed by the heron")
  expect answer.contains("600  ####..... players               ##....... Green Pilgrims")
  expect answer.contains("By year 1000, 37 of the 54 stones are somewhere else.")
  expect answer.contains(
    "The museum held the helmet, the mask and the whistle, and now holds the gong, the lantern and the whistle."
  )
  expect last_answer(["plant heron", "plant owl"])
    .contains("Seed by the heron               Seed by the owl")
}

test "the seed goes by a stone or in a room, and stays put if neither is named" {
  var visitor = Visit.new()
  _ = visitor.typed("plant library")
  expect visitor.story.seed == :owl
  _ = visitor.typed("plant here")
  expect visitor.story.seed == :sun
  expect visitor.typed("plant sun").contains("already")
  expect visitor.typed("plant cabbage").contains("Name a stone") and visitor.story.seed == :sun
}

fn first_quote(answer: Str) -> Text { answer.split('"').get(1) else panic("nobody speaks") }

fn peoples_named(answer: Str) -> List<People> {
  People.all.filter(people => first_quote(answer).contains(people.title))
}

test "the professor names the goatherds, whose sayings he repeats" {
  expect peoples_named(last_answer(["year 1000", "hear cloud"])) == [:herders]

  answer = last_answer(["year 1000", "hear people"])
  expect peoples_named(answer) == [:priests, :soldiers, :herders, :players]
  expect answer.cut_text("Handed down:").1 is some(grounds)
    and grounds.contains("hearsay from the goatherds")
}

test "the pilgrim names five peoples, whether he's heard alone or among the ages" {
  answer = last_answer(["year 700", "hear people"])
  expect peoples_named(answer) == [:priests, :soldiers, :dyers, :beekeepers, :players]
  expect last_answer(["ages people"])
    .contains("Year 700, the Green Pilgrims: \"{first_quote(answer)}\"")
}

test "peoples who are known only from legends stay nameless" {
  expect peoples_named(last_answer(["plant mason", "year 800", "hear people"]))
    == [:beekeepers, :pilgrims]
}

test "those who found the ruin empty, and can't read, name nobody" {
  expect first_quote(last_answer(["year 900", "hear people"]))
    == "Somebody was here before us, but there was nobody left to ask."
}

test "the antiquaries don't deny that they put the dancer back where the builders left it" {
  expect history.grow(first_seed).ages[10].ruin.place(:dancer) == :built(Figure.dancer.home())
  expect first_quote(last_answer(["year 1000", "hear dancer"]))
    .ends_with("We shifted it from where we found it.")
}

test "the pilgrim tells only what the players knew of moving the cloud" {
  expect first_quote(last_answer(["year 700", "hear cloud"])).ends_with(
    "The players shifted it from where they found it. The little marks on it are worm tracks."
  )
}

test "those who hold no tale of a move still guess, and may be wrong" {
  expect history.grow(first_seed).ages[9].ruin.place(:cat) != :built(Figure.cat.home())
  expect first_quote(last_answer(["year 900", "hear cat"]))
    .ends_with("It has been just there since the place was built.")
}

test "a visitor follows a stone to wherever it is" {
  var visitor = Visit.new()
  figure = each(Figure.all)
  expect visitor.typed("examine {figure.name}").contains("The {figure.name} stone")
  expect visitor.room == visitor.age().ruin.place(figure).room()
}

test "walking through the nine rooms finds each stone exactly once, in every century" {
  for age in history.grow(each(Figure.all)).ages {
    var found = List<Figure>()
    for room in Room.all {
      var page = Page.new()
      scenery.look(edit page, age, room)
      inventory =
        page.lines.filter(line => line.size > 10 and (line[..10].is_blank() or line[..10].has(':')))
      listed = inventory.filter(
        line => not line.contains("|") and not line.contains("[") and not line.contains("/")
      )
      found.append(
        listed.join(" ").split_in(ascii_set(" ,.")).filter_map(word => Figure.from_name(word))
      )
    }

    expect found.sorted_by(figure => Int(figure)) == Figure.all
  }
}

table Phrase | line: Str {
  north      | "n"
  east       | "e"
  south      | "s"
  west       | "w"
  later      | "later"
  earlier    | "earlier"
  last       | "c 10"
  first      | "c 0"
  map        | "map"
  finds      | "finds"
  help       | "help"
  doorstep   | "x doorstep"
  soot       | "ages soot"
  crown      | "ask crown"
  room       | "hear"
  plant      | "plant here"
}

test "whatever is typed gets an answer in whole lines that fit a terminal" (
  steps: List<Phrase>,
  noise: Text,
) {
  var visitor = Visit.new()
  for step in steps {
    lines = visitor.answer(parse(step.line)).lines
    expect not lines.is_empty() and lines.all(line => line.size <= 78 and not line.has('\n'))
  }

  for verb in ["", "x", "ask", "hear", "ages", "plant", "go", "year"] {
    expect not visitor.typed("{verb} x{noise}").is_empty()
  }
}

type Year = Int where -2 <= it <= 1002

type Step =
  | walk(Direction)
  | go(Room)
  | later
  | earlier
  | year(Year)
  | finds
  | about_stone(Inquiry, Figure)
  | about_keepsake(Inquiry, Keepsake)
  | about_room(Inquiry, Room)
  | about_people(Inquiry, People)
  | plant_by(Figure)
  | plant_in(Room)

type Steps = List<Step> where it.size <= 12

// All that a visit should remember.
data Whereabouts { seed: Figure, century: Int, room: Room }

// Returns the line that a visitor would type to take the step.
fn Whereabouts.follow(edit self, step: Step) -> Text {
  match step {
    :walk(direction) => {
      at = Int(@room)
      @room = Room.all[
        match direction {
          :north if at >= 3 => at - 3
          :south if at < 6 => at + 3
          :west if at % 3 > 0 => at - 1
          :east if at % 3 < 2 => at + 1
          else => at
        }
      ]
      direction.name
    }
    :go(room) => {
      @room = room
      "go {room.name}"
    }
    :later => {
      @century = min(@century + 1, 10)
      "later"
    }
    :earlier => {
      @century = max(@century - 1, 0)
      "earlier"
    }
    :year(year) => {
      if 0 <= year <= 1000 { @century = (year + 99) / 100 }
      "year {year}"
    }
    :finds => "finds"
    :about_stone(inquiry, figure) => {
      @room = history.grow(@seed).ages[@century].ruin.place(figure).room()
      "{inquiry.name} {figure.name}"
    }
    :about_keepsake(inquiry, keepsake) => {
      for find in history.grow(@seed).ages[@century].finds {
        if find.keepsake == keepsake { @room = find.room }
      }

      "{inquiry.name} {keepsake.name}"
    }
    :about_room(inquiry, room) => {
      @room = room
      "{inquiry.name} {room.name}"
    }
    :about_people(inquiry, people) => "{inquiry.name} {people.title}"
    :plant_by(figure) => {
      @seed = figure
      "plant {figure.name}"
    }
    :plant_in(room) => {
      @seed = Figure.all[6 * Int(room) + 5]
      "plant {room.name}"
    }
  }
}

test "however a visitor wanders, they find what they would have by going straight there" (
  steps: Steps,
) {
  var visitor = Visit.new(), model = Whereabouts { seed: :ox, century: 6, room: :hall }
  for step in steps {
    _ = visitor.typed(model.follow(step))
    expect Whereabouts { seed: visitor.story.seed, century: visitor.century, room: visitor.room }
      == model
  }

  story = history.grow(model.seed)
  var asked = Page.new(), heard = Page.new()
  testimony.ask(edit asked, story, model.century, :room(model.room))
  hearing.hear(edit heard, story, model.century, :room(model.room))
  expect visitor.typed("ask") == asked.lines.join("\n")
  expect visitor.typed("hear") == heard.lines.join("\n")

  var examined = Page.new(), mapped = Page.new(), listed = Page.new()
  examining.examine(edit examined, story.ages[model.century], :room(model.room))
  drawing.map(edit mapped, story.ages[model.century], model.room)
  scenery.list_finds(edit listed, story.ages[model.century])
  expect visitor.typed("examine") == examined.lines.join("\n")
  expect visitor.typed("map") == mapped.lines.join("\n")
  expect visitor.typed("finds") == listed.lines.join("\n")
  expect visitor.typed("look")
    .starts_with("== The {model.room.title}, year {100 * model.century} ==")
}

test "the dyers don't judge the Tower's past by a stone that they brought from the Hall" {
  expect last_answer(["year 400", "hear sun"]).contains("We shifted it")
  expect last_answer(["year 400", "hear tower"]).contains("Going by the wind,")
}

test "a beacon under the open sky leaves no soot overhead, then or on a later roof" {
  answer = last_answer(["plant scales", "year 300", "hear cistern"])
  expect answer.contains("open sky") and not answer.contains("soot overhead")
  expect not last_answer(["plant scales", "year 400", "go cistern"]).contains("soot overhead")
}

fn finds_in(year: Int) -> List<Text> {
  var visitor = Visit.new()
  _ = visitor.typed("year {year}")
  visitor.answer(parse("finds")).lines
}

test "the finds are those that have come by this year, oldest first" {
  expect finds_in(0) == ["The gong is kept by the Rain Priests in the Sanctum."]
  expect finds_in(600) == [
    "The gong is lying in the Cistern.",
    "The helmet is kept by the players in the Hall.",
    "The pestle is lying in the Cistern.",
    "The smoker is lying in the Sanctum.",
    "The mask is kept by the players in the Hall.",
  ]
  expect finds_in(1000) == [
    "The gong is buried in the Cistern.",
    "The helmet is kept by the antiquaries in the Kitchen.",
    "The pestle is buried in the Cistern.",
    "The smoker is buried in the Kitchen.",
    "The mask is kept by the antiquaries in the Kitchen.",
    "The flask is buried in the Kitchen.",
    "The whistle is kept by the antiquaries in the Kitchen.",
  ]
  expect last_answer(["help"]).contains("finds                list the keepsakes")
}

test "the helmet's tale is grounds for naming the soldiers, who keep their place in the list" {
  answer = last_answer(["hear people"])
  expect answer.contains("the Rain Priests, the dyers, the beekeepers and the soldiers.")
  expect answer.ends_with("and hearsay from the soldiers.")
}

test "a keepsake that hasn't come gives nothing away, and leads nowhere" {
  var visitor = Visit.new()
  _ = visitor.typed("year 0")
  for line in ["examine helmet", "ask helmet", "hear helmet", "ask thimble", "ages thimble"] {
    expect visitor.typed(line) == "No such thing has come here."
  }

  expect visitor.typed("ages helmet").starts_with("Year 300, the soldiers:")
  expect visitor.room == :hall
}

test "a keepsake tells its story as far as it has gone" {
  start = "The helmet answers. \"I was made for keeping arrows off the sentry's head.\" "
    + "258  The soldiers brought me, and kept me in the Gate. "
    + "357  The soldiers left me lying in the Gate."
  expect last_answer(["year 500", "ask helmet"])
    == "(You walk to the Gate.) {start} \"So I am lying in the Gate.\""
  expect last_answer(["year 1000", "ask helmet"])
    == [
      "(You walk to the Kitchen.) {start}",
      "572  The players found me in the Gate, and carried me to the Hall.",
      "655  The players left me lying in the Hall.",
      "835  Fig leaves buried me in the Hall.",
      "978  The antiquaries dug me up in the Hall, and carried me to the Kitchen.",
      "\"So I am kept by the antiquaries in the Kitchen.\"",
    ].join(" ")
  expect last_answer(["year 1000", "ask smoker"])
    .contains("754  The Green Pilgrims buried me in the Kitchen when they fled.")
  expect last_answer(["plant heron", "year 900", "ask flask"])
    .contains("843  A flood buried me in the Kitchen.")
}

test "the sergeant knows whose the gong was, and what for" {
  expect last_answer(["year 300", "hear gong"]).starts_with(
    "(You walk to the Sanctum.) A sergeant on a long watch says: \"The gong belonged to the Rain Priests, and was for calling everyone outdoors at the first drop of rain.\""
  )
}

test "the dyer tells a legend of the gong, and where they found it" {
  expect last_answer(["year 400", "hear gong"])
    == [
      "(You walk to the Cistern.) A dyer, blue to the elbows, says:",
      "\"They say that the gong belonged to the old people, and that one stroke of it brought rain",
      "out of a clear sky. We found it in the north room.\" (That is the Sanctum.)",
      "Can see:     the bronze dish.",
      "Handed down: a legend from the Rain Priests and their own memory of finding it.",
    ].join(" ")
}

test "through the ages, the helmet is owned, remembered, made a legend and forgotten" {
  hearsay = "The helmet belonged to the soldiers, and was for keeping arrows off the sentry's head."
  expect last_answer(["ages helmet"])
    == [
      "Year 300, the soldiers:",
      "\"The helmet is our own, and is for keeping arrows off the sentry's head.\"",
      "Year 400, the dyers: \"{hearsay}\"",
      "Year 500, the beekeepers: \"{hearsay}\"",
      "Year 600, the players: \"{hearsay} We found it in the south room.\" (That is the Gate.)",
      "Year 700, the Green Pilgrims: \"They say that the helmet belonged to the old people, and that",
      "arrows turned back at the sight of it, and went home.\"",
      "Year 800, the wayfarers:",
      "\"The iron bowl is a mould for puddings, and I couldn't get a penny for it.\"",
      "Year 900, the goatherds: \"I know of no such thing here.\"",
      "Year 1000, the antiquaries: \"The iron bowl is a funerary urn, for a person of no great size.",
      "We found it in the middle room.\" (That is the Hall.)",
    ].join(" ")
}

test "a buried keepsake is known only by its tale" {
  expect last_answer(["plant heron", "year 300", "hear gong"]).ends_with(
    "\"I know of no such thing here.\" Can see:     nothing about it. Handed down: nothing about it."
  )

  answer = last_answer(["plant sleeper", "year 1000", "hear lantern"])
  expect first_quote(answer)
    == "I have never seen it, only heard of it. The lantern belonged to the smugglers, and was for showing the boats where to land on a moonless night."
  expect answer.ends_with("Can see:     nothing about it. Handed down: hearsay from the smugglers.")
}

test "the actor's grounds say once what the Rain Priests wrote, with their eight stones" {
  answer = last_answer(["year 600", "hear people"])
  expect first_quote(answer)
    == "Before us there were the Rain Priests, the dyers, the beekeepers and the soldiers. I never heard the names of any others."
  expect answer.count("what the Rain Priests wrote") == 1
  expect answer.contains(
    "what the Rain Priests wrote on the owl, the heron, the magpie, the dove, the sun, the crane, the hen and the swallow, what the soldiers wrote on the ox,"
  )
}

test "the dyer's description is closed by a comma when he follows a visitor, too" {
  expect last_answer(["year 400", "go library"])
    .contains("but a dyer, blue to the elbows, has followed you in.")
}

test "a museum that holds nothing shows no exhibit" {
  expect last_answer(["plant hen"]).contains("and now holds nothing.")

  answer = last_answer(["plant hen", "year 1000", "examine museum"])
  expect answer.contains("== The Dormitory, year 1000 ==") and not answer.contains("Keepsake:")
  expect answer.contains(
    "use it as their museum. The shelves are lined with velvet, and a clerk is ruling labels. Standing:"
  )
}

fn years_told(answer: Str) -> List<Int> { answer.words().filter_map(word => word.to_int()) }

test "the stones tell all that the soldiers did, as far as it has gone" {
  start = [
    "The stones remember the soldiers.",
    "258  The soldiers came.",
    "265  The soldiers cut down the trunk in the Hall.",
    "273  The soldiers wanted a whole roof for their guardroom, and chose the Gate.",
    "273  The soldiers wanted a whole roof for their prison, and chose the Treasury.",
    "273  The soldiers wanted daylight for their beacon, and chose the Hall.",
    "282  The soldiers took the ox from the Hall, to be a doorstep in the Gate.",
    "282  The soldiers took the drum from the Hall, to be a hearthstone in the Gate.",
    "290  The soldiers cut an inscription on the ox.",
  ].join(" ")
  expect last_answer(["year 300", "ask soldiers"]) == start
  expect last_answer(["year 600", "ask soldiers"])
    == "{start} 357  The soldiers left, in their own time."
  expect last_answer(["ask the stones about the soldiers"]) == last_answer(["ask soldiers"])
}

test "the Green Pilgrims are also the pilgrims" {
  answer = last_answer(["year 1000", "ask Green Pilgrims"])
  expect answer == last_answer(["year 1000", "ask the pilgrims"])
  expect years_told(answer) == [656, 671, 671, 671, 688, 688, 754]
  expect answer.contains("656  The Green Pilgrims came.")
  expect answer.contains("754  The Green Pilgrims fled,")
}

test "only the present tenants can be examined" {
  expect last_answer(["examine soldiers"]) == "The soldiers aren't here."
  expect last_answer(["examine nuns"]) == "The Grey Nuns aren't here."
  expect last_answer(["examine players"]) == last_answer(["examine people"])
}

test "the dyer sums up the soldiers, with his grounds" {
  expect last_answer(["year 400", "hear soldiers"])
    == [
      "A dyer, blue to the elbows, says:",
      "\"The soldiers had their guardroom in the south room, and brought the helmet.\"",
      "(That is the Gate.) Can see:     the iron bowl. Handed down: hearsay from the soldiers.",
    ].join(" ")
}

test "the sergeant sums up the Rain Priests" {
  expect last_answer(["year 300", "hear rain priests"]).starts_with(
    "A sergeant on a long watch says: \"The Rain Priests had their rain shrine in the north room, and brought the gong.\" (That is the Sanctum.) Can see:     writing and the bronze dish."
  )
}

test "the actor sums up the players, and answers for them about the dyers" {
  expect last_answer(["year 600", "hear players"])
    == [
      "An actor in half a costume says:",
      "\"We are the players. We have our theatre in the middle room, and brought the mask.\"",
      "(That is the Hall.) Can see:     the wooden face, their theatre, their wardrobe and their tavern.",
      "Handed down: their own tradition.",
    ].join(" ")
  expect last_answer(["year 600", "ask players about the dyers"]).starts_with(
    "An actor in half a costume says: \"The dyers had their dye house in the east room, and brought the pestle.\""
  )
}

test "a people who haven't come give nothing away" {
  line = each("ask soldiers", "hear soldiers", "ages nuns")
  expect last_answer(["year 200", line]) == "No such people have come here."
}

test "those who found the ruin empty know nothing of the soldiers" {
  expect last_answer(["year 900", "hear soldiers"]).ends_with(
    "\"I know of nobody by that name.\" Can see:     nothing about it. Handed down: nothing about it."
  )
}

test "through the ages, the goatherds speak of themselves and are then remembered" {
  hearsay = "\"The goatherds had their goat fold in the north room, and brought the whistle.\" (That is the Sanctum.)"
  expect last_answer(["plant sleeper", "ages goatherds"])
    == [
      "Years 700 to 800, the goatherds: \"We are the goatherds.",
      "We have our goat fold in the north room, and brought the whistle.\" (That is the Sanctum.)",
      "Year 900, the smugglers: {hearsay}",
      "Year 1000, the antiquaries: {hearsay}",
    ].join(" ")
}

test "no question about a people walks a visitor out of any room" {
  var visitor = Visit.new()
  visitor.century = each(0..=10)
  for room in Room.all {
    visitor.room = room
    for people in People.all {
      for verb in ["examine", "ask", "hear", "ages", "ask the people about"] {
        expect not visitor.typed("{verb} the {people.title}").contains("You walk")
        expect visitor.room == room
      }
    }
  }
}

test "those who have a collapse only by way of an inscription don't say who saw it" {
  for year in ["year 600", "year 700"] {
    said = first_quote(last_answer(["plant thunder", year, "hear hall"]))
    expect said.contains(". An earthquake brought down the roof of this room.")
    expect not said.contains("saw an earthquake")
    expect last_answer([year, "hear hall"])
      .contains("The beekeepers saw roots bring down the roof of this room.")
  }

  expect last_answer(["plant thunder", "year 300", "hear hall"])
    .contains("The Rain Priests saw an earthquake bring down the roof of this room.")
  expect last_answer(["plant thunder", "year 500", "hear hall"])
    .contains("By the writing on the ox, an earthquake brought down the roof of this room.")
}

test "help shows how to ask about a people by name" {
  expect last_answer(["help"]).contains("ask soldiers         ask about one people by name")
}
