// A visitor's place and time in one history, and the answer to each line that they type.
import ./carvings { Figure }
import ./commands { Command }
import ./comparison
import ./drawing
import ./examining
import ./history { Age, Century, History }
import ./inquiries
import ./plan { Room }
import ./planting { Planting }
import ./prose { Page }
import ./questions { Question }
import ./scenery
import ./subjects

pub type Visit { story: History, century: Century, room: Room }
  // However the visitor has wandered, the history is the one that its seed grows.
  claim @story == history.grow(@story.seed)

const first_seed: Figure = :ox

pub fn Visit.new() -> Visit {
  Visit { story: history.grow(first_seed), century: 6, room: :hall }
}

fn Visit.age(self) -> read Age { @story.ages[@century] }

pub fn Visit.welcome(self) -> Page {
  var page = Page.new()
  page.line("THE FIG AND THE TEMPLE")
  page.gap()
  page.say(
    "The Temple of the Returning Rain has nine rooms and 54 carved stones. In its first year, a bird left a fig seed in the joint by the {@story.seed.name}, in the {@story.seed.home().room.title}. You have the next thousand years to walk about in."
  )
  page.gap()
  scenery.look(edit page, @age(), @room)
  page.gap()
  page.say("Try: ask, hear, examine doorstep, earlier, north, map, plant heron, help")
  page
}

pub fn Visit.answer(edit self, command: Command) -> Page {
  // Only planting moves the seed, and it leaves the visitor where and when they were.
  claim if command is :plant(_) { @room == old @room } else { @story.seed == old @story.seed }
  claim @century == match command {
    :visit(century) => century
    :later => min(old @century + 1, 10)
    :earlier => max(old @century - 1, 0)
    else => old @century
  }

  var page = Page.new()
  match command {
    :nothing => {}
    :help => help(edit page)
    :quit => page.say("You leave by the Gate. Behind you, very slowly, the fig goes on.")
    :puzzled(hint) => page.say(hint)
    :look => @look(edit page)
    :map => drawing.map(edit page, @age(), @room)
    :finds => scenery.list_finds(edit page, @age())
    :enter(room) => @enter(edit page, room)
    :walk(direction) => if @room.toward(direction) is some(room) {
      @enter(edit page, room)
    } else {
      page.say("There is only forest to the {direction.name}.")
    }
    :inquire(inquiry, wording) =>
      @inquire(edit page, questions.understand(inquiry, wording, @age()))
    :plant(planting) => @plant(edit page, planting)
    :visit(century) => @travel(edit page, century)
    :later => @travel(edit page, @century + 1)
    :earlier => @travel(edit page, @century - 1)
  }

  page
}

fn Visit.look(self, edit page: Page) { scenery.look(edit page, @age(), @room) }

fn Visit.enter(edit self, edit page: Page, room: Room) {
  @room = room
  @look(edit page)
}

// The visitor walks to whatever they ask about, so they can follow a stone through the centuries.
fn Visit.inquire(edit self, edit page: Page, question: Question) {
  // Asking about a people never walks them anywhere.
  claim if subjects.find returned (:people | :one_people(_)) { @room == old @room }

  subject = subjects.find(question, @age(), @room) catch unknown {
    page.say(unknown.hint)
    return
  }

  room = match subject {
    :stone(figure) => @age().ruin.place(figure).room()
    :keepsake(keepsake) => @age().find(keepsake)?.room else @room
    :room(there) | :trace(there, _) => there
    :fig | :people | :one_people(_) | :temple => @room
  }

  if room != @room { page.line("(You walk to the {room.title}.)") }
  @room = room
  inquiries.answer(edit page, @story, @century, question.inquiry, subject)
}

fn Visit.plant(edit self, edit page: Page, planting: Planting) {
  seed = planting.joint(@story.ages[0].ruin, @age(), @room) else {
    page.say(
      "The seed fell {seed_spot(@story.seed)}. Name a stone or a room to move it to, as in: plant heron, plant kitchen, plant here"
    )
    return
  }

  if seed == @story.seed {
    page.say("That is where the seed fell already.")
    return
  }

  before = replace(edit @story, history.grow(seed))
  page.say(
    "The bird flies on a little, and the seed falls {seed_spot(seed)}. The same earthquakes and floods come, and a thousand years go by again."
  )
  page.gap()
  comparison.compare(edit page, before, @story)
  page.gap()
  @look(edit page)
}

fn seed_spot(seed: Figure) -> Text {
  "in the joint by the {seed.name}, which was cut to be {examining.whereabouts(:built(seed.home()))}"
}

fn Visit.travel(edit self, edit page: Page, century: Int) {
  @century = Century.of(century) else {
    page.say(
      if century < 0 {
        "Before this there is only a hill, and some people looking at it."
      } else {
        "The thousand years end here. The stones don't know yet what comes next."
      }
    )

    return
  }

  @look(edit page)
}

const help_rows: List<(Text, Text)> = [
  ("look", "see the room that you're in"),
  ("map", "see the whole temple from above"),
  (
    "finds",
    "list the keepsakes that have come by this year, which you can examine and ask about like stones",
  ),
  ("north, go library", "walk through a door (n, e, s, w), or to any room"),
  ("later, earlier", "step a century, and stay where you stand"),
  ("century 4, year 400", "go to any century, from 0 to 10"),
  ("examine heron", "look closely at a stone, a doorstep, soot, the fig, the people..."),
  (
    "ask, ask heron",
    "the stones say what really happened to this room, a stone, the fig, the people or the temple",
  ),
  ("hear, hear heron", "an inhabitant explains it, as well as this age can"),
  ("ages, ages heron", "every age explains it in turn"),
  ("ask soldiers", "ask about one people by name, which works with hear and ages too"),
  (
    "plant heron",
    "move the first fig seed to a stone's joint, or to a room, and grow another history",
  ),
  ("quit", "leave"),
]

fn help(edit page: Page) {
  for (command, meaning) in help_rows { page.hang("  {command.pad_end(21)}", meaning) }
}
