import ./chronicle { Event, Happening, Move }
import ./helpers { unwrapped }
import ./hindsight { origin, place_after }
import ./inquiries
import ./peoples { Need, People, Use, ten_peoples }
import ./plan { Part }
import ./ruin { Job, Place }
import ./visit { last_answer }

fn answer(seed: Figure, century: Century, subject: Subject) -> Text {
  var page = Page.new()
  ask(edit page, history.grow(seed), century, subject)
  unwrapped(page.lines)
}

test "a stone traces its fall back to the seed" {
  expect answer(:ox, 2, :stone(:sun)).contains(
    "Roots pried the ox loose in the Hall. That took the drum from under me, and I fell. The seed had fallen in that very room."
  )
}

test "a room tells of roots, collapses and tenants" {
  told = answer(:ox, 6, :room(:hall))
  expect told.contains("A bird left a fig seed") and told.contains("Down came")
  expect told.contains("The players wanted daylight for their theatre, and chose the Hall.")
}

test "the stones have nothing to tell of the fig in year 0" {
  expect last_answer(["year 0", "ask fig"])
    .ends_with("Nothing has happened yet that a stone would mention.")
}

test "the stones tell who left a trace" {
  expect last_answer(["ask holes"])
    == "The stones remember. \"That is from when the dyers had their drying yard here.\""
}

test "a keepsake tells its story as far as it has gone" {
  start = "The helmet answers. \"I was made for keeping arrows off the sentry's head.\" "
    + "258  The soldiers brought me, and kept me in the Gate. "
    + "357  The soldiers left me lying in the Gate."
  expect last_answer(["year 500", "ask helmet"])
    == "(You walk to the Gate.) {start} \"So I am lying in the Gate.\""
  expect last_answer(["year 1000", "ask helmet"])
    == [
      "(You walk to the Kitchen.) {start}",
      "572  The players found me in the Gate, and carried me to the Hall.",
      "655  The players left me lying in the Hall.",
      "835  Fig leaves buried me in the Hall.",
      "978  The antiquaries dug me up in the Hall, and carried me to the Kitchen.",
      "\"So I am kept by the antiquaries in the Kitchen.\"",
    ].join(" ")
  expect last_answer(["year 1000", "ask smoker"])
    .contains("754  The Green Pilgrims buried me in the Kitchen when they fled.")
  expect last_answer(["plant heron", "year 900", "ask flask"])
    .contains("843  A flood buried me in the Kitchen.")
}

fn years_told(answer: Str) -> List<Int> { answer.words().filter_map(word => word.to_int()) }

test "the stones tell all that the soldiers did, as far as it has gone" {
  start = [
    "The stones remember the soldiers.",
    "258  The soldiers came.",
    "265  The soldiers cut down the trunk in the Hall.",
    "273  The soldiers wanted a whole roof for their guardroom, and chose the Gate.",
    "273  The soldiers wanted a whole roof for their prison, and chose the Treasury.",
    "273  The soldiers wanted daylight for their beacon, and chose the Hall.",
    "282  The soldiers took the ox from the Hall, to be a doorstep in the Gate.",
    "282  The soldiers took the drum from the Hall, to be a hearthstone in the Gate.",
    "290  The soldiers cut an inscription on the ox.",
  ].join(" ")
  expect last_answer(["year 300", "ask soldiers"]) == start
  expect last_answer(["year 600", "ask soldiers"])
    == "{start} 357  The soldiers left, in their own time."
  expect last_answer(["ask the stones about the soldiers"]) == last_answer(["ask soldiers"])
}

test "the Green Pilgrims are also the pilgrims" {
  answer = last_answer(["year 1000", "ask Green Pilgrims"])
  expect answer == last_answer(["year 1000", "ask the pilgrims"])
  expect years_told(answer) == [656, 671, 671, 671, 688, 688, 754]
  expect answer.contains("656  The Green Pilgrims came.")
  expect answer.contains("754  The Green Pilgrims fled,")
}

test "the stones don't tell the future" {
  expect not answer(:ox, 1, :stone(:sun)).contains("fell")
  expect not answer(:ox, 9, :people).contains("antiquaries")
  expect answer(:ox, 10, :people).contains("antiquaries")
}

data Entry { year: Int, text: Text }

// An answer as a visitor reads it: its dated entries, and the sentences around them.
data Reply { entries: List<Entry> = [], rest: Text = "" }

fn reply(story: History, century: Century, subject: Subject) -> Reply {
  var page = Page.new(), found = Reply {}
  inquiries.answer(edit page, story, century, :ask, subject)
  for line in page.lines {
    if not line.starts_with(" ") {
      found.rest += " {line}"
    } else if line[..5].trim().to_int() is some(year) {
      found.entries.push(Entry { year, text: line[5..].trim() })
    } else if edit found.entries.last() is some(last) {
      last.text += " {line.trim()}"
    }
  }

  found
}

// The words that carry a fact. The tests below compare only these, so the rest can be reworded.
const telling_words: Set<Text> = Set.of(
  (
    Figure.all.map(figure => copy figure.name)
      + Room.all.map(room => copy room.title)
      + Part.all.map(part => copy part.title)
      + Job.all.map(job => copy job.title)
      + People.all.map(people => copy people.title)
      + Use.all.map(use => copy use.title)
      + Need.all.map(need => copy need.title.trim_prefix("a "))
      + [
        "me seed roots crept raised pried earthquake flood lightning drought killed leaves buried dug",
        "cut down resting under holding held hold fell fled own chose gave open half roofed moved",
      ]
  ).flat_map(phrase => phrase.lower_ascii().words().map(word => copy word))
)

fn facts(text: Str) -> Text {
  text.lower_ascii().split_in(ascii_set(" ,.\"")).filter(word => telling_words.has(word)).join(" ")
}

fn Reply.facts(self) -> List<(Int, Text)> { @entries.map(each => (each.year, facts(each.text))) }

fn place_facts(place: Place) -> Text {
  match place {
    :built(seat) => "{seat.part.title} {seat.room.title}"
    :fallen(room) => room.title
    :buried(room) => "buried under {room.title}"
    :reused(room, job) => "{job.title} {room.title}"
  }
}

fn move_facts(move: Move, who: Str) -> Text {
  from = move.from.room().title
  roof = if move.from is :built(seat) and seat.part is :west_slab | :east_slab {
    "roof"
  } else {
    ""
  }

  match move.cause {
    :pried => "roots pried {who} {roof} {from}"
    :shaken => "earthquake {who} {roof} {from}"
    :silt => "flood buried {who} {from}"
    :leaves => "leaves buried {who} {from}"
    :hands(people) if move.from is :buried(_) => "{people.title} dug {who} {from}"
    :hands(people) if move.from is :built(_) or move.from.room() != move.to.room() =>
      "{people.title} {who} {from} {place_facts(move.to)}"
    :hands(people) => "{people.title} {who} {place_facts(move.to)}"
    :undermined(_) | :let_go => panic("this is never a first cause")
  }
}

fn event_facts(what: Happening, who: Str) -> Text {
  match what {
    :sown(seed) => "seed {seed.name} {seed.home().room.title}"
    :spread(from, to) => "roots crept {from.title} {to.title}"
    :trunk_rose(room) => "daylight {room.title} raised trunk"
    :struck(disaster) => disaster.name
    :trunk_died(room, disaster) => "{disaster.name} killed trunk {room.title}"
    :felled(room, people) => "{people.title} cut down trunk {room.title}"
    :inscribed(figure, people) => "{people.title} cut {figure.name}"
    :moved(move) => move_facts(move, who)
    :arrived(people) => people.title
    :left(people, none) => "{people.title} in their own time"
    :left(people, some(lost)) => "{people.title} fled {lost.use.title} {lost.room.title}"
    :took(taken) =>
      "{taken.use.people.title} {taken.use.need.title} {taken.use.title} chose {taken.room.title}"
    :gave_up(lost) => "{lost.room.title} {lost.use.need.title} {lost.use.people.title} gave up"
    :caught(_) => panic("this is never a first cause")
  }
}

fn mover(event: Event) -> Text {
  if event.what is :moved(move) { move.figure.name } else { "" }
}

// The rooms that the roots went through on their way to this one, beginning with the seed's.
fn route(story: History, room: Room) -> Text {
  if room == story.seed.home().room { return "" }

  for event in story.events {
    if event.what is :spread(from, to) and to == room { return "{route(story, from)} {from.title}" }
  }

  panic("the roots never reached this room")
}

// What a stone should say of the event at `at`, if that happened to it.
fn remembered(story: History, at: Int, figure: Figure) -> Text? {
  what = story.events[at].what
  if what == :sown(figure) { return "seed" }
  if what is :inscribed(cut, people) and cut == figure { return "{people.title} cut me" }
  if what != :caught(figure) and mover(story.events[at]) != figure.name { return none }

  first = story.events[origin(story.events, at)]
  opening = event_facts(first.what, mover(first))
  :moved(move) = what else return "{opening}, but the fig had hold of me"
  told = match move.cause {
    :undermined(lower) if lower.name == mover(first) => "{opening}, where I was resting, and I fell"
    :undermined(lower) => "{opening}, and took the {lower.name} from under me, and I fell"
    :let_go => "{opening}, which was holding me, and I fell"
    else => move_facts(move, "me")
  }

  if first.what is :moved(start) and start.cause == :pried {
    way = route(story, start.from.room())
    return if way.is_empty() { "{told} seed" } else { "{told} roots seed {way}" }
  }

  told
}

test "in every history, a stone tells all that befell it, its first cause and the roots' route" {
  story = history.grow(each(Figure.all))
  for figure in Figure.all {
    var due = List<(Int, Text)>()
    for at, event in story.events {
      if remembered(story, at, figure) is some(text) { due.push((event.year, facts(text))) }
    }

    expect reply(story, 10, :stone(figure)).facts() == due
  }
}

// A first cause, or several burials or diggings that are alike, and all that followed.
data Incident { causes: List<Event> = [], effects: List<Event> = [] }

fn is_alike(a: Event, b: Event) -> Bool {
  a == b
    or (a.year == b.year
      and a.what is :moved(one)
      and b.what is :moved(other)
      and (one.from, one.to, one.cause) == (other.from, other.to, other.cause))
}

fn incidents(events: [Event]) -> List<Incident> {
  var found = Map<Int?, Incident>()
  for at, event in events {
    first = origin(events, at)
    edit incident =
      found.get_or_insert(events.find_where(other => is_alike(other, events[first])), Incident {})
    if first == at { incident.causes.push(event) } else { incident.effects.push(event) }
  }

  found.values()
}

fn Incident.facts(self) -> (Int, Text) {
  var text = event_facts(@causes[0].what, @causes.map(event => mover(event)).join(" "))
  fell = @effects.filter(event => event.what is :moved(_)).map(event => mover(event))
  held = @effects.filter_map(event => if event.what is :caught(figure) {
    copy figure.name
  } else {
    none
  })

  if not fell.is_empty() { text += " down {fell.join(" ")}" }
  if not held.is_empty() { text += " held {held.join(" ")}" }
  (@causes[0].year, facts(text))
}

fn shaped(what: Happening, room: Room) -> Bool {
  match what {
    :sown(seed) => seed.home().room == room
    :spread(_, there) | :trunk_rose(there) | :trunk_died(there, _) | :felled(there, _) =>
      there == room
    :moved(move) => move.from.room() == room or move.to.room() == room
    :took(lodging) | :gave_up(lodging) | :left(_, some(lodging)) => lodging.room == room
    else => false
  }
}

fn is_of_the_fig(what: Happening) -> Bool {
  what is :sown(_) | :spread(_, _) | :trunk_rose(_) | :trunk_died(_, _) | :felled(_, _)
    or what is :moved(Move { cause: :pried, .. })
}

test "in every history, the stones tell just what befell each room, the fig and the people" {
  story = history.grow(each(Figure.all))
  all = incidents(story.events)
  for room in Room.all {
    due = all.filter(each => (each.causes + each.effects).any(event => shaped(event.what, room)))
    expect reply(story, 10, :room(room)).facts() == due.map(each => each.facts())
  }

  of_fig = all.filter(each => is_of_the_fig(each.causes[0].what))
  expect reply(story, 10, :fig).facts() == of_fig.map(each => each.facts())

  of_people = all.filter(each => each.causes[0].what is :arrived(_) | :left(_, _))
  expect reply(story, 10, :people).facts() == of_people.map(each => each.facts())

  expect reply(story, 0, :temple).entries == []
  for century in 1..=10 {
    due = all.filter(each => each.causes[0].year.ceil_div(100) == century)
    expect reply(story, century, :temple).facts() == due.map(each => each.facts())
  }
}

// What an answer should say besides its dated entries, which is mostly how things stand now.
fn summing_up(age: Age, past: [Event], subject: Subject) -> Text {
  match subject {
    :stone(figure) => {
      start = "{figure.name} cut {place_facts(:built(figure.home()))} me {readings.meaning(figure)}"
      place = place_after(past, figure)
      if past.any(event => event.what is :moved(move) and move.figure == figure) {
        return "{start} {place_facts(place)} {figure.name}"
      }

      match age.ruin.growth(place.room()) {
        :bare | :rootlets => "{start} not moved"
        :roots => "{start} not moved, roots"
        :trunk(_) | :stump => "{start} not moved, tree"
      }
    }
    :room(room) => {
      uses = age.tenants.lodgings
        .filter(lodging => lodging.room == room)
        .map(lodging => "{lodging.use.title} {age.tenants.people.title}")
      "{room.title} Rain Priests whole roof {room.title} {age.ruin.shelter(room).title} {uses.join(" ")}"
    }
    :trace(room, trace) => age.tenants.remnants
      .filter(left => left.room == room and left.use.trace == trace)
      .map(left => "{left.use.people.title} {left.use.title}")
      .join(" ")
    :keepsake(keepsake) => {
      find = age.finds.first_where(find => find.keepsake == keepsake) else return ""
      "{keepsakes.purpose(keepsake)} {scenery.spot(find)}"
    }
    :people => "Rain Priests cut"
    :one_people(people) => people.title
    :fig | :temple => ""
  }
}

test "in every century, the stones tell that same story as far as it has gone, and no further" {
  story = history.grow(each(Figure.all))
  lasting = Figure.all.map(figure => Subject.stone(figure))
    + Room.all.map(room => Subject.room(room))
    + [:fig, :people]
  whole = Map.of(lasting, subject => (subject, reply(story, 10, subject).entries))
  for century, age in story.ages {
    past = story.events.filter(event => event.year <= 100 * century)
    traces = age.tenants.remnants.map(left => Subject.trace(left.room, left.use.trace))
    for subject in lasting + traces {
      told = reply(story, century, subject)
      expect told.entries == (whole.get(subject) else []).filter(each => each.year <= 100 * century)
      expect facts(told.rest) == facts(summing_up(age, past, subject))
      if told.rest.contains("not moved") { expect told.rest.contains("in {100 * century} years") }
    }
  }
}

// Words that an entry should have, in this order.
fn turn_words(turn: Turn) -> List<Text> {
  room = turn.room.title
  match turn.fate {
    :brought(people) => [people.title, "brought", room]
    :left(people) => [people.title, "left", room]
    :hidden(people) => [people.title, "buried", room, "fled"]
    :flooded => ["flood buried", room]
    :under_leaves => ["leaves buried", room]
    :found(people, from) | :dug_up(people, from) => [
      people.title,
      if turn.fate is :found(_, _) { "found" } else { "dug" },
      from.title,
      if from == turn.room { "kept me there" } else { "to the {room}" },
    ]
  }
}

test "in every century, a keepsake tells its true use and all that has befallen it" {
  story = history.grow(each(Figure.all))
  for century, age in story.ages {
    for find in age.finds {
      told = reply(story, century, :keepsake(find.keepsake))
      expect told.rest.contains(keepsakes.purpose(find.keepsake))
      expect told.rest.contains(scenery.spot(find))
      expect facts(told.rest) == facts(summing_up(age, [], :keepsake(find.keepsake)))
      expect told.entries.map(each => each.year) == find.past.map(turn => turn.year)
      for at, turn in find.past {
        var unread = told.entries[at].text[..]
        for word in turn_words(turn) {
          unread = unread.cut_text(word).1 else panic("an entry leaves out a word")
        }
      }
    }
  }
}

test "of a people, the stones tell just the lines that name them, century by century" {
  story = history.grow(each(Figure.all))
  var so_far = List<Entry>()
  for century, age in story.ages {
    so_far += reply(story, century, :temple).entries
    for people in ten_peoples {
      told = reply(story, century, :one_people(people))
      expect told.entries == so_far.filter(each => each.text.contains(people.title))
      if people == :priests or so_far.any(each => each.text == "The {people.title} came.") {
        expect facts(told.rest) == facts(summing_up(age, [], :one_people(people)))
      } else {
        expect told.rest == " No such people have come here."
      }
    }
  }
}
