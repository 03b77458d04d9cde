// What `ages` has for each year, with its wrapping undone.
fn by_year(page: Page) -> List<(Int, Text)> {
  var said = List<(Int, Text)>()
  for entry in page.lines.map(line => line.trim()).join(" ").split_text("Year").list()[1..] {
    (heading, some(words)) = entry.cut(',') else panic("an entry has no heading")
    years = heading.words().filter_map(word => word.to_int())
    for year in years[0]..=years[years.size - 1] by 100 { said.push((year, words.trim())) }
  }

  said
}

test "among the ages, each century says what it would say alone" {
  story = history.grow(each(Figure.all))
  for subject in [Subject.fig, :people, :temple, :room(:hall), :stone(story.seed)] {
    var page = Page.new()
    every_age(edit page, story, subject)
    expect by_year(page) == story.ages.map(age => {
      words = speech.explain(evidence.gather(age, subject), subject)
      (age.year, "the {age.tenants.people.title}: \"{words}\"")
    })
  }
}

test "each age from a people's coming sums them up as it would alone, and glosses its bearing" {
  story = history.grow(each(Figure.all))
  for people in People.all.filter(people => people != :wayfarers) {
    arrival = story.events.first_where(event => event.what == :arrived(people))
    came: Int? = if people == :priests { 0 } else { arrival?.year }
    var due = List<(Int, Text)>()
    for century, age in story.ages {
      var alone = Page.new()
      hear(edit alone, story, century, :one_people(people))
      answer = alone.lines.map(line => line.trim()).join(" ")
      if not (came is some(year) and year <= age.year) {
        expect answer == "No such people have come here."
        continue
      }

      words = answer.cut_text("says: ").1?.cut_text(" Can see:").0 else panic("nobody speaks")
      for room in Room.all {
        expect words.ends_with("(That is the {room.title}.)")
          == words.contains("the {room.bearing} room")
      }

      due.push((age.year, "the {age.tenants.people.title}: {words}"))
    }

    var page = Page.new()
    every_age(edit page, story, :one_people(people))
    expect by_year(page) == due
    if came is none { expect page.lines == ["No such people have come here."] }
  }
}
