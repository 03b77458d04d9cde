// Sets an inhabitant's words on the page, with what they had to go on.
import ./carvings { Figure }
import ./evidence { Evidence, Sight }
import ./history { Age, Century, History }
import ./peoples { People }
import ./plan { Room }
import ./prose { Page, capital, series }
import ./scenery
import ./speech
import ./subjects { Subject }
import ./tales { Tale }

pub fn hear(edit page: Page, story: History, century: Century, subject: Subject) {
  if not has_come(story, century, subject) {
    page.say(not_come(subject))
    return
  }

  known = evidence.gather(story.ages[century], subject)
  page.say("{capital(known.people.speaker)} says: \"{speech.explain(known, subject)}\"")
  gloss(edit page, "  ", room_spoken_of(known, subject))
  page.hang("  Can see:     ", listed(known.seen.filter_map(sight => seen(sight))))
  page.hang("  Handed down: ", listed(sources(known)))
}

// Where neighboring centuries say just the same, it's printed once.
pub fn every_age(edit page: Page, story: History, subject: Subject) {
  centuries = List.filled_by(story.ages.size, century => century)
  coming = centuries.first_where(century => has_come(story, century, subject)) else {
    page.say(not_come(subject))
    return
  }

  answers = story.ages[coming..].filter(age => is_there(age, subject)).map(age => {
    known = evidence.gather(age, subject)
    (age.year, known.people, speech.explain(known, subject), room_spoken_of(known, subject))
  })

  var first = 0
  for at, (year, people, words, room) in answers {
    if answers.get(at + 1) is some(next) and next.1 == people and next.2 == words { continue }

    years = if first == at { "Year {year}" } else { "Years {answers[first].0} to {year}" }
    page.line("{years}, the {people.title}:")
    page.hang("    ", "\"{words}\"")
    gloss(edit page, "    ", room)
    first = at + 1
  }
}

// Speakers call a room by its bearing, and the visitor knows it by the builders' name.
fn gloss(edit page: Page, indent: Str, spoken_of: Room?) {
  if spoken_of is some(room) { page.line("{indent}(That is the {room.title}.)") }
}

fn room_spoken_of(known: Evidence, subject: Subject) -> Room? {
  if subject is :one_people(_) { known.chief_room()?.room } else { known.found_in }
}

fn has_come(story: History, century: Century, subject: Subject) -> Bool {
  match subject {
    :keepsake(keepsake) => story.ages[century].find(keepsake) is not none
    :one_people(people) => story.has_come(people, century)
    else => true
  }
}

fn not_come(subject: Subject) -> Text {
  if subject is :one_people(_) { scenery.nobody_come } else { scenery.not_come }
}

// A trace can't be asked about before it's made, or once the rain has had it.
fn is_there(age: Age, subject: Subject) -> Bool {
  :trace(room, trace) = subject else return true
  evidence.gather(age, subject).seen.has(:trace(room, trace))
}

fn listed(items: [Text]) -> Text {
  if items.is_empty() { "nothing about it." } else { "{series(Set.of(items).keys())}." }
}

fn seen(sight: Sight) -> Text? {
  match sight {
    :carving(figure, _) => "the {figure.name}"
    :writing(_) => "writing"
    :roof(_, :roofed) => "a whole roof"
    :roof(_, :half) => "half a roof"
    :roof(_, :open) => "open sky"
    :growth(_, :bare) => none
    :growth(_, _) => "the fig"
    :trace(_, trace) => copy trace.title
    :own_use(_, use) => "their {use.title}"
    :thing(look) => "the {look.title}"
  }
}

fn sources(known: Evidence) -> List<Text> {
  var grounds: List<Text> = known.told.map(tale => {
    if tale.read_from is not none { return writings(known.told, tale.source) }

    if tale.source == known.people { return "their own tradition" }
    "{if tale.is_legend() { "a legend" } else { "hearsay" }} from the {tale.source.title}"
  })

  if known.found_in is not none { grounds.push("their own memory of finding it") }
  grounds
}

// This is the same for all that one people wrote, so it's listed once.
fn writings(told: [Tale], writers: People) -> Text {
  stones = told.filter(tale => tale.source == writers).filter_map(tale => tale.read_from)
  "what the {writers.title} wrote on {scenery.names(Set.of(stones).keys())}"
}

test "an explanation comes with its grounds" {
  var page = Page.new()
  hear(edit page, history.grow(:ox), 0, :stone(:dog))
  expect page.lines == [
    "A novice with a broom says: \"The dog belonged to the mason, who wouldn't work",
    "unless it was put in.\"",
    "  Can see:     the dog.",
    "  Handed down: their own tradition.",
  ]
}

test "the grounds tell a legend from hearsay and from writing, and say whose each is" {
  tale = Tale { gist: :meaning(:dog), source: :nuns, retellings: 4 }
  lore = [tale, Tale { ..tale, retellings: 3 }, Tale { ..tale, retellings: 0, read_from: :owl }]
  known = evidence.gather(Age { ..history.grow(:ox).ages[0], lore }, :stone(:dog))
  expect sources(known) == [
    "a legend from the Grey Nuns",
    "hearsay from the Grey Nuns",
    "what the Grey Nuns wrote on the owl",
  ]
}

test "what each people wrote is given once, with each of its stones once" {
  tale = Tale { gist: :meaning(:dog), source: :nuns, read_from: :owl }
  lore = [
    tale,
    Tale { ..tale, source: :soldiers },
    Tale { ..tale, gist: :carried(:dog) },
    Tale { ..tale, read_from: none },
    Tale { ..tale, read_from: :hen },
  ]
  known = evidence.gather(Age { ..history.grow(:ox).ages[0], lore }, :stone(:dog))
  expect listed(sources(known))
    == "what the Grey Nuns wrote on the owl and the hen, what the soldiers wrote on the owl and hearsay from the Grey Nuns."
}

test "every earlier people that's named comes with grounds that aren't a legend" {
  story = history.grow(each(Figure.all))
  for century in 0..=history.last_century {
    var page = Page.new()
    hear(edit page, story, century, :people)
    answer = page.lines.map(line => line.trim()).join(" ")
    (said, some(grounds)) = answer.cut_text("Handed down:") else panic("no grounds are given")
    for people in People.all.filter(people => said.contains(people.title)) {
      expect grounds.contains("hearsay from the {people.title}")
        or grounds.contains("what the {people.title} wrote")
    }
  }
}

test "every people that lived here has its say" {
  story = history.grow(:ox)
  var page = Page.new()
  every_age(edit page, story, :stone(:dog))
  expect page.lines[0] == "Years 0 to 200, the Rain Priests:"
  expect story.ages.all(
    age => page.lines.any(line => line.ends_with("the {age.tenants.people.title}:"))
  )
}

test "a trace is explained by just the centuries that have it" {
  story = history.grow(each(Figure.all))
  marks = story.ages.map(
    age => age.tenants.remnants.map(left => Subject.trace(left.room, left.use.trace))
  )
  for mark in Set.of(marks.flatten()) {
    var page = Page.new(), spoke = List<Int>()
    every_age(edit page, story, mark)
    for heading in page.lines.filter(line => line.starts_with("Year")) {
      years = heading.cut(',').0.words().filter_map(word => word.to_int())
      for year in years[0]..=years[years.size - 1] by 100 { spoke.push(year) }
    }

    expect spoke == story.ages.map(age => age.year).filter(year => marks[year / 100].has(mark))
  }
}
