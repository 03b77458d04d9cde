// Sets an inhabitant's words on the page, with what they had to go on.
import ./carvings { Figure }
import ./evidence { Evidence, Sight }
import ./history { Age }
import ./peoples { People }
import ./plan { Room }
import ./prose { Page, capital, series }
import ./scenery
import ./speech
import ./subjects { Subject }
import ./tales { Tale }

pub fn hear(edit page: Page, age: Age, subject: Subject) {
  known = evidence.gather(age, subject)
  page.say("{capital(known.people.speaker)} says: \"{speech.explain(known, subject)}\"")
  gloss(edit page, "  ", room_spoken_of(known, subject))
  page.hang("  Can see:     ", listed(known.seen.filter_map(sight => seen(sight))))
  page.hang("  Handed down: ", listed(sources(known)))
}

// Where neighboring centuries say just the same, it's printed once.
pub fn every_age(edit page: Page, ages: [Age], subject: Subject) {
  answers = ages.filter(age => is_there(age, subject)).map(age => {
    known = evidence.gather(age, subject)
    (age.year, known.people, speech.explain(known, subject), room_spoken_of(known, subject))
  })

  var first = 0
  for at, (year, people, words, room) in answers {
    if answers.get(at + 1) is some(next) and next.1 == people and next.2 == words { continue }

    years = if first == at { "Year {year}" } else { "Years {answers[first].0} to {year}" }
    page.line("{years}, the {people.title}:")
    page.hang("    ", "\"{words}\"")
    gloss(edit page, "    ", room)
    first = at + 1
  }
}

// Speakers call a room by its bearing, and the visitor knows it by the builders' name.
fn gloss(edit page: Page, indent: Str, spoken_of: Room?) {
  if spoken_of is some(room) { page.line("{indent}(That is the {room.title}.)") }
}

fn room_spoken_of(known: Evidence, subject: Subject) -> Room? {
  if subject is :one_people(_) { known.chief_room()?.room } else { known.found_in }
}

// A trace can't be asked about before it's made, or once the rain has had it.
fn is_there(age: Age, subject: Subject) -> Bool {
  :trace(room, trace) = subject else return true
  evidence.gather(age, subject).seen.has(:trace(room, trace))
}

fn listed(items: [Text]) -> Text {
  if items.is_empty() { "nothing about it." } else { "{series(Set.of(items).keys())}." }
}

fn seen(sight: Sight) -> Text? {
  match sight {
    :carving(figure, _) => "the {figure.name}"
    :writing(_) => "writing"
    :roof(_, :roofed) => "a whole roof"
    :roof(_, :half) => "half a roof"
    :roof(_, :open) => "open sky"
    :growth(_, :bare) => none
    :growth(_, _) => "the fig"
    :trace(_, trace) => copy trace.title
    :own_use(_, use) => "their {use.title}"
    :thing(look) => "the {look.title}"
  }
}

fn sources(known: Evidence) -> List<Text> {
  var grounds: List<Text> = known.told.map(tale => {
    if tale.read_from is not none { return writings(known.told, tale.source) }

    if tale.source == known.people { return "their own tradition" }
    "{if tale.is_legend() { "a legend" } else { "hearsay" }} from the {tale.source.title}"
  })

  if known.found_in is not none { grounds.push("their own memory of finding it") }
  grounds
}

// This is the same for all that one people wrote, so it's listed once.
fn writings(told: [Tale], writers: People) -> Text {
  stones = told.filter(tale => tale.source == writers).filter_map(tale => tale.read_from)
  "what the {writers.title} wrote on {scenery.names(Set.of(stones).keys())}"
}
