import ./helpers { unwrapped }
import ./inquiries
import ./peoples { ten_peoples }
import ./visit { last_answer }

fn first_quote(answer: Str) -> Text { answer.split('"').get(1) else panic("nobody speaks") }

// The grounds

test "an explanation comes with its grounds" {
  var page = Page.new()
  hear(edit page, history.grow(:ox).ages[0], :stone(:dog))
  expect page.lines == [
    "A novice with a broom says: \"The dog belonged to the mason, who wouldn't work",
    "unless it was put in.\"",
    "  Can see:     the dog.",
    "  Handed down: their own tradition.",
  ]
}

test "the grounds tell a legend from hearsay and from writing, and say whose each is" {
  tale = Tale { gist: :meaning(:dog), source: :nuns, retellings: 4 }
  lore = [tale, Tale { ..tale, retellings: 3 }, Tale { ..tale, retellings: 0, read_from: :owl }]
  known = evidence.gather(Age { ..history.grow(:ox).ages[0], lore }, :stone(:dog))
  expect sources(known) == [
    "a legend from the Grey Nuns",
    "hearsay from the Grey Nuns",
    "what the Grey Nuns wrote on the owl",
  ]
}

test "what each people wrote is given once, with each of its stones once" {
  tale = Tale { gist: :meaning(:dog), source: :nuns, read_from: :owl }
  lore = [
    tale,
    Tale { ..tale, source: :soldiers },
    Tale { ..tale, gist: :carried(:dog) },
    Tale { ..tale, read_from: none },
    Tale { ..tale, read_from: :hen },
  ]
  known = evidence.gather(Age { ..history.grow(:ox).ages[0], lore }, :stone(:dog))
  expect listed(sources(known))
    == "what the Grey Nuns wrote on the owl and the hen, what the soldiers wrote on the owl and hearsay from the Grey Nuns."
}

test "every earlier people that's named comes with grounds that aren't a legend" {
  story = history.grow(each(Figure.all))
  for century in 0..=history.last_century {
    var page = Page.new()
    hear(edit page, story.ages[century], :people)
    answer = unwrapped(page.lines)
    (said, some(grounds)) = answer.cut_text("Handed down:") else panic("no grounds are given")
    for people in People.all.filter(people => said.contains(people.title)) {
      expect grounds.contains("hearsay from the {people.title}")
        or grounds.contains("what the {people.title} wrote")
    }
  }
}

test "the actor's grounds say once what the Rain Priests wrote, with their eight stones" {
  answer = last_answer(["year 600", "hear people"])
  expect first_quote(answer)
    == "Before us there were the Rain Priests, the dyers, the beekeepers and the soldiers. I never heard the names of any others."
  expect answer.count("what the Rain Priests wrote") == 1
  expect answer.contains(
    "what the Rain Priests wrote on the owl, the heron, the magpie, the dove, the sun, the crane, the hen and the swallow, what the soldiers wrote on the ox,"
  )
}

// The ruin

test "the antiquaries don't deny that they put the dancer back where the builders left it" {
  expect history.grow(:ox).ages[10].ruin.place(:dancer) == :built(Figure.dancer.home())
  expect first_quote(last_answer(["year 1000", "hear dancer"]))
    .ends_with("We shifted it from where we found it.")
}

test "the pilgrim tells only what the players knew of moving the cloud" {
  expect first_quote(last_answer(["year 700", "hear cloud"])).ends_with(
    "The players shifted it from where they found it. The little marks on it are worm tracks."
  )
}

test "those who hold no tale of a move still guess, and may be wrong" {
  expect history.grow(:ox).ages[9].ruin.place(:cat) != :built(Figure.cat.home())
  expect first_quote(last_answer(["year 900", "hear cat"]))
    .ends_with("It has been just there since the place was built.")
}

test "the dyers don't judge the Tower's past by a stone that they brought from the Hall" {
  expect last_answer(["year 400", "hear sun"]).contains("We shifted it")
  expect last_answer(["year 400", "hear tower"]).contains("Going by the wind,")
}

test "a beacon under the open sky leaves no soot overhead, then or on a later roof" {
  answer = last_answer(["plant scales", "year 300", "hear cistern"])
  expect answer.contains("open sky") and not answer.contains("soot overhead")
  expect not last_answer(["plant scales", "year 400", "go cistern"]).contains("soot overhead")
}

test "the actor guesses at an old trace, and knows the players' own" {
  expect first_quote(last_answer(["hear holes"])) == "Those holes are where the gold was fixed on."
  expect first_quote(last_answer(["hear hollow"])) == "That's only from our theatre."
}

test "the sergeant takes the temple for a fort" {
  expect first_quote(last_answer(["year 300", "hear temple"]))
    == "It's a fort, and a bad one. Doors on every side, and not an arrow slit. There's a story that Rain Priests built it, but people will say anything. Six rooms are still dry."
}

test "those who have a collapse only by way of an inscription don't say who saw it" {
  for year in ["year 600", "year 700"] {
    said = first_quote(last_answer(["plant thunder", year, "hear hall"]))
    expect said.contains(". An earthquake brought down the roof of this room.")
    expect not said.contains("saw an earthquake")
    expect last_answer([year, "hear hall"])
      .contains("The beekeepers saw roots bring down the roof of this room.")
  }

  expect last_answer(["plant thunder", "year 300", "hear hall"])
    .contains("The Rain Priests saw an earthquake bring down the roof of this room.")
  expect last_answer(["plant thunder", "year 500", "hear hall"])
    .contains("By the writing on the ox, an earthquake brought down the roof of this room.")
}

// Keepsakes

test "the sergeant knows whose the gong was, and what for" {
  expect last_answer(["year 300", "hear gong"]).starts_with(
    "(You walk to the Sanctum.) A sergeant on a long watch says: \"The gong belonged to the Rain Priests, and was for calling everyone outdoors at the first drop of rain.\""
  )
}

test "the dyer tells a legend of the gong, and where they found it" {
  expect last_answer(["year 400", "hear gong"])
    == [
      "(You walk to the Cistern.) A dyer, blue to the elbows, says:",
      "\"They say that the gong belonged to the old people, and that one stroke of it brought rain",
      "out of a clear sky. We found it in the north room.\" (That is the Sanctum.)",
      "Can see:     the bronze dish.",
      "Handed down: a legend from the Rain Priests and their own memory of finding it.",
    ].join(" ")
}

test "a buried keepsake is known only by its tale" {
  expect last_answer(["plant heron", "year 300", "hear gong"]).ends_with(
    "\"I know of no such thing here.\" Can see:     nothing about it. Handed down: nothing about it."
  )

  answer = last_answer(["plant sleeper", "year 1000", "hear lantern"])
  expect first_quote(answer)
    == "I have never seen it, only heard of it. The lantern belonged to the smugglers, and was for showing the boats where to land on a moonless night."
  expect answer.ends_with("Can see:     nothing about it. Handed down: hearsay from the smugglers.")
}

test "through the ages, the helmet is owned, remembered, made a legend and forgotten" {
  hearsay = "The helmet belonged to the soldiers, and was for keeping arrows off the sentry's head."
  expect last_answer(["ages helmet"])
    == [
      "Year 300, the soldiers:",
      "\"The helmet is our own, and is for keeping arrows off the sentry's head.\"",
      "Year 400, the dyers: \"{hearsay}\"",
      "Year 500, the beekeepers: \"{hearsay}\"",
      "Year 600, the players: \"{hearsay} We found it in the south room.\" (That is the Gate.)",
      "Year 700, the Green Pilgrims: \"They say that the helmet belonged to the old people, and that",
      "arrows turned back at the sight of it, and went home.\"",
      "Year 800, the wayfarers:",
      "\"The iron bowl is a mould for puddings, and I couldn't get a penny for it.\"",
      "Year 900, the goatherds: \"I know of no such thing here.\"",
      "Year 1000, the antiquaries: \"The iron bowl is a funerary urn, for a person of no great size.",
      "We found it in the middle room.\" (That is the Hall.)",
    ].join(" ")
}

// The people at large

fn peoples_named(answer: Str) -> List<People> {
  People.all.filter(people => first_quote(answer).contains(people.title))
}

test "the professor names the goatherds, whose sayings he repeats" {
  expect peoples_named(last_answer(["year 1000", "hear cloud"])) == [:herders]

  answer = last_answer(["year 1000", "hear people"])
  expect peoples_named(answer) == [:priests, :soldiers, :herders, :players]
  expect answer.cut_text("Handed down:").1 is some(grounds)
    and grounds.contains("hearsay from the goatherds")
}

test "the pilgrim names five peoples, whether he's heard alone or among the ages" {
  answer = last_answer(["year 700", "hear people"])
  expect peoples_named(answer) == [:priests, :soldiers, :dyers, :beekeepers, :players]
  expect last_answer(["ages people"])
    .contains("Year 700, the Green Pilgrims: \"{first_quote(answer)}\"")
}

test "the helmet's tale is grounds for naming the soldiers, and comes after the tales of the ruin" {
  answer = last_answer(["hear people"])
  expect answer.contains("the Rain Priests, the dyers, the beekeepers and the soldiers.")
  expect answer.ends_with("and hearsay from the soldiers.")
}

test "peoples who are known only from legends stay nameless" {
  expect peoples_named(last_answer(["plant mason", "year 800", "hear people"]))
    == [:beekeepers, :pilgrims]
}

test "those who found the ruin empty, and can't read, name nobody" {
  expect first_quote(last_answer(["year 900", "hear people"]))
    == "Somebody was here before us, but there was nobody left to ask."
}

// One people

test "the dyer sums up the soldiers, with his grounds" {
  expect last_answer(["year 400", "hear soldiers"])
    == [
      "A dyer, blue to the elbows, says:",
      "\"The soldiers had their guardroom in the south room, and brought the helmet.\"",
      "(That is the Gate.) Can see:     the iron bowl. Handed down: hearsay from the soldiers.",
    ].join(" ")
}

test "the sergeant sums up the Rain Priests" {
  expect last_answer(["year 300", "hear rain priests"]).starts_with(
    "A sergeant on a long watch says: \"The Rain Priests had their rain shrine in the north room, and brought the gong.\" (That is the Sanctum.) Can see:     writing and the bronze dish."
  )
}

test "the actor sums up the players, and answers for them about the dyers" {
  expect last_answer(["year 600", "hear players"])
    == [
      "An actor in half a costume says:",
      "\"We are the players. We have our theatre in the middle room, and brought the mask.\"",
      "(That is the Hall.) Can see:     the wooden face, their theatre, their wardrobe and their tavern.",
      "Handed down: their own tradition.",
    ].join(" ")
  expect last_answer(["year 600", "ask players about the dyers"]).starts_with(
    "An actor in half a costume says: \"The dyers had their dye house in the east room, and brought the pestle.\""
  )
}

test "the girl has lost the dyers' name, but tells their legends as the old people's" {
  expect last_answer(["plant scribe", "year 900", "hear dyers"])
    == [
      "A girl with a kid under each arm says: \"I know of nobody by that name. But they say that",
      "the old people had their dye house in the east room, and brought the pestle.\"",
      "(That is the Cistern.) Can see:     the granite club. Handed down: a legend from the dyers.",
    ].join(" ")
}

test "those who found the ruin empty know nothing of the soldiers" {
  expect last_answer(["year 900", "hear soldiers"]).ends_with(
    "\"I know of nobody by that name.\" Can see:     nothing about it. Handed down: nothing about it."
  )
}

test "through the ages, the goatherds speak of themselves and are then remembered" {
  hearsay = "\"The goatherds had their goat fold in the north room, and brought the whistle.\" (That is the Sanctum.)"
  expect last_answer(["plant sleeper", "ages goatherds"])
    == [
      "Years 700 to 800, the goatherds: \"We are the goatherds.",
      "We have our goat fold in the north room, and brought the whistle.\" (That is the Sanctum.)",
      "Year 900, the smugglers: {hearsay}",
      "Year 1000, the antiquaries: {hearsay}",
    ].join(" ")
}

// Every age in turn

// What `ages` has for each year, with its wrapping undone.
fn by_year(page: Page) -> List<(Int, Text)> {
  var said = List<(Int, Text)>()
  for entry in unwrapped(page.lines).split_text("Year").list()[1..] {
    (heading, some(words)) = entry.cut(',') else panic("an entry has no heading")
    years = heading.words().filter_map(word => word.to_int())
    for year in years[0]..=years[years.size - 1] by 100 { said.push((year, words.trim())) }
  }

  said
}

test "among the ages, each century says what it would say alone" {
  story = history.grow(each(Figure.all))
  for subject in [Subject.fig, :people, :temple, :room(:hall), :stone(story.seed)] {
    var page = Page.new()
    every_age(edit page, story.ages, subject)
    expect by_year(page) == story.ages.map(age => {
      words = speech.explain(evidence.gather(age, subject), subject)
      (age.year, "the {age.tenants.people.title}: \"{words}\"")
    })
  }
}

test "every people that lived here has its say" {
  story = history.grow(:ox)
  var page = Page.new()
  every_age(edit page, story.ages, :stone(:dog))
  expect page.lines[0] == "Years 0 to 200, the Rain Priests:"
  expect story.ages.all(
    age => page.lines.any(line => line.ends_with("the {age.tenants.people.title}:"))
  )
}

test "a trace is explained by just the centuries that have it" {
  story = history.grow(each(Figure.all))
  marks = story.ages.map(
    age => age.tenants.remnants.map(left => Subject.trace(left.room, left.use.trace))
  )
  for mark in Set.of(marks.flatten()) {
    var page = Page.new(), spoke = List<Int>()
    every_age(edit page, story.ages, mark)
    for heading in page.lines.filter(line => line.starts_with("Year")) {
      years = heading.cut(',').0.words().filter_map(word => word.to_int())
      for year in years[0]..=years[years.size - 1] by 100 { spoke.push(year) }
    }

    expect spoke == story.ages.map(age => age.year).filter(year => marks[year / 100].has(mark))
  }
}

test "each age from a people's coming sums them up as it would alone, and glosses its bearing" {
  story = history.grow(each(Figure.all))
  for people in ten_peoples {
    arrival = story.events.first_where(event => event.what == :arrived(people))
    came: Int? = if people == :priests { 0 } else { arrival?.year }
    var due = List<(Int, Text)>()
    for century, age in story.ages {
      var alone = Page.new()
      inquiries.answer(edit alone, story, century, :hear, :one_people(people))
      answer = unwrapped(alone.lines)
      if not (came is some(year) and year <= age.year) {
        expect answer == "No such people have come here."
        continue
      }

      words = answer.cut_text("says: ").1?.cut_text(" Can see:").0 else panic("nobody speaks")
      for room in Room.all {
        expect words.ends_with("(That is the {room.title}.)")
          == words.contains("the {room.bearing} room")
      }

      due.push((age.year, "the {age.tenants.people.title}: {words}"))
    }

    var page = Page.new()
    inquiries.answer(edit page, story, 0, :ages, :one_people(people))
    expect by_year(page) == due
    if came is none { expect page.lines == ["No such people have come here."] }
  }
}
