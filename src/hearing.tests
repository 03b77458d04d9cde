import ./helpers { unwrapped }
import ./peoples { ten_peoples }

test "an explanation comes with its grounds" {
  var page = Page.new()
  hear(edit page, history.grow(:ox), 0, :stone(:dog))
  expect page.lines == [
    "A novice with a broom says: \"The dog belonged to the mason, who wouldn't work",
    "unless it was put in.\"",
    "  Can see:     the dog.",
    "  Handed down: their own tradition.",
  ]
}

test "the grounds tell a legend from hearsay and from writing, and say whose each is" {
  tale = Tale { gist: :meaning(:dog), source: :nuns, retellings: 4 }
  lore = [tale, Tale { ..tale, retellings: 3 }, Tale { ..tale, retellings: 0, read_from: :owl }]
  known = evidence.gather(Age { ..history.grow(:ox).ages[0], lore }, :stone(:dog))
  expect sources(known) == [
    "a legend from the Grey Nuns",
    "hearsay from the Grey Nuns",
    "what the Grey Nuns wrote on the owl",
  ]
}

test "what each people wrote is given once, with each of its stones once" {
  tale = Tale { gist: :meaning(:dog), source: :nuns, read_from: :owl }
  lore = [
    tale,
    Tale { ..tale, source: :soldiers },
    Tale { ..tale, gist: :carried(:dog) },
    Tale { ..tale, read_from: none },
    Tale { ..tale, read_from: :hen },
  ]
  known = evidence.gather(Age { ..history.grow(:ox).ages[0], lore }, :stone(:dog))
  expect listed(sources(known))
    == "what the Grey Nuns wrote on the owl and the hen, what the soldiers wrote on the owl and hearsay from the Grey Nuns."
}

test "every earlier people that's named comes with grounds that aren't a legend" {
  story = history.grow(each(Figure.all))
  for century in 0..=history.last_century {
    var page = Page.new()
    hear(edit page, story, century, :people)
    answer = unwrapped(page.lines)
    (said, some(grounds)) = answer.cut_text("Handed down:") else panic("no grounds are given")
    for people in People.all.filter(people => said.contains(people.title)) {
      expect grounds.contains("hearsay from the {people.title}")
        or grounds.contains("what the {people.title} wrote")
    }
  }
}

// What `ages` has for each year, with its wrapping undone.
fn by_year(page: Page) -> List<(Int, Text)> {
  var said = List<(Int, Text)>()
  for entry in unwrapped(page.lines).split_text("Year").list()[1..] {
    (heading, some(words)) = entry.cut(',') else panic("an entry has no heading")
    years = heading.words().filter_map(word => word.to_int())
    for year in years[0]..=years[years.size - 1] by 100 { said.push((year, words.trim())) }
  }

  said
}

test "among the ages, each century says what it would say alone" {
  story = history.grow(each(Figure.all))
  for subject in [Subject.fig, :people, :temple, :room(:hall), :stone(story.seed)] {
    var page = Page.new()
    every_age(edit page, story, subject)
    expect by_year(page) == story.ages.map(age => {
      words = speech.explain(evidence.gather(age, subject), subject)
      (age.year, "the {age.tenants.people.title}: \"{words}\"")
    })
  }
}

test "every people that lived here has its say" {
  story = history.grow(:ox)
  var page = Page.new()
  every_age(edit page, story, :stone(:dog))
  expect page.lines[0] == "Years 0 to 200, the Rain Priests:"
  expect story.ages.all(
    age => page.lines.any(line => line.ends_with("the {age.tenants.people.title}:"))
  )
}

test "a trace is explained by just the centuries that have it" {
  story = history.grow(each(Figure.all))
  marks = story.ages.map(
    age => age.tenants.remnants.map(left => Subject.trace(left.room, left.use.trace))
  )
  for mark in Set.of(marks.flatten()) {
    var page = Page.new(), spoke = List<Int>()
    every_age(edit page, story, mark)
    for heading in page.lines.filter(line => line.starts_with("Year")) {
      years = heading.cut(',').0.words().filter_map(word => word.to_int())
      for year in years[0]..=years[years.size - 1] by 100 { spoke.push(year) }
    }

    expect spoke == story.ages.map(age => age.year).filter(year => marks[year / 100].has(mark))
  }
}

test "each age from a people's coming sums them up as it would alone, and glosses its bearing" {
  story = history.grow(each(Figure.all))
  for people in ten_peoples {
    arrival = story.events.first_where(event => event.what == :arrived(people))
    came: Int? = if people == :priests { 0 } else { arrival?.year }
    var due = List<(Int, Text)>()
    for century, age in story.ages {
      var alone = Page.new()
      hear(edit alone, story, century, :one_people(people))
      answer = unwrapped(alone.lines)
      if not (came is some(year) and year <= age.year) {
        expect answer == "No such people have come here."
        continue
      }

      words = answer.cut_text("says: ").1?.cut_text(" Can see:").0 else panic("nobody speaks")
      for room in Room.all {
        expect words.ends_with("(That is the {room.title}.)")
          == words.contains("the {room.bearing} room")
      }

      due.push((age.year, "the {age.tenants.people.title}: {words}"))
    }

    var page = Page.new()
    every_age(edit page, story, :one_people(people))
    expect by_year(page) == due
    if came is none { expect page.lines == ["No such people have come here."] }
  }
}
