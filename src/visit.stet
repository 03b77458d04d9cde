// A visitor's place and time in one history, and the answer to each line that they type.
import ./carvings { Figure }
import ./commands { Command, Inquiry }
import ./drawing
import ./examining
import ./hearing
import ./history { Age, Century, History }
import ./plan { Room }
import ./prose { Page }
import ./scenery
import ./subjects
import ./testimony

pub type Visit { story: History, century: Century, room: Room }

const first_seed: Figure = :ox

pub fn Visit.new() -> Visit {
  Visit { story: history.grow(first_seed), century: 6, room: :hall }
}

fn Visit.age(self) -> read Age { @story.ages[@century] }

pub fn Visit.welcome(self) -> Page {
  var page = Page.new()
  page.line("THE FIG AND THE TEMPLE")
  page.gap()
  page.say(
    "The Temple of the Returning Rain has nine rooms and 54 carved stones. In its first year, a bird left a fig seed in the joint by the {@story.seed.name}, in the {@story.seed.home().room.title}. You have the next thousand years to walk about in."
  )
  page.gap()
  scenery.look(edit page, @age(), @room)
  page.gap()
  page.say("Try: map, north, later, earlier, help")
  page
}

pub fn Visit.answer(edit self, command: Command) -> Page {
  var page = Page.new()
  match command {
    :nothing => {}
    :help => help(edit page)
    :quit => page.say("You leave by the Gate. Behind you, very slowly, the fig goes on.")
    :puzzled(hint) => page.say(hint)
    :look => @look(edit page)
    :map => drawing.map(edit page, @age(), @room)
    :enter(room) => @enter(edit page, room)
    :walk(direction) => if @room.toward(direction) is some(room) {
      @enter(edit page, room)
    } else {
      page.say("There is only forest to the {direction.name}.")
    }
    :inquire(inquiry, words) => @inquire(edit page, inquiry, words)
    :visit(century) => @travel(edit page, century)
    :later => @travel(edit page, @century + 1)
    :earlier => @travel(edit page, @century - 1)
  }

  page
}

fn Visit.look(self, edit page: Page) { scenery.look(edit page, @age(), @room) }

fn Visit.enter(edit self, edit page: Page, room: Room) {
  @room = room
  @look(edit page)
}

// The visitor walks to whatever they ask about, so they can follow a stone through the centuries.
fn Visit.inquire(edit self, edit page: Page, inquiry: Inquiry, words: [Text]) {
  subject = subjects.find(words, @age(), @room) catch unknown {
    page.say(unknown.hint)
    return
  }

  room = match subject {
    :stone(figure) => @age().ruin.place(figure).room()
    :room(there) | :trace(there, _) => there
    :fig | :people | :temple => @room
  }

  if room != @room { page.line("(You walk to the {room.title}.)") }
  @room = room
  match inquiry {
    :examine => examining.examine(edit page, @age(), subject)
    :ask => testimony.ask(edit page, @story, @century, subject)
    :hear => hearing.hear(edit page, @age(), subject)
    :ages => hearing.every_age(edit page, @story, subject)
  }
}

fn Visit.travel(edit self, edit page: Page, century: Int) {
  @century = Century.of(century) else {
    page.say(
      if century < 0 {
        "Before this there is only a hill, and some people looking at it."
      } else {
        "The thousand years end here. The stones don't know yet what comes next."
      }
    )

    return
  }

  @look(edit page)
}

const help_rows: List<(Text, Text)> = [
  ("look", "see the room that you're in"),
  ("map", "see the whole temple from above"),
  ("north, go library", "walk through a door (n, e, s, w), or to any room"),
  ("later, earlier", "step a century, and stay where you stand"),
  ("century 4, year 400", "go to any century, from 0 to 10"),
  ("examine heron", "look closely at a stone, a doorstep, soot, the fig, the people..."),
  (
    "ask, ask heron",
    "the stones say what really happened to this room, a stone, the fig, the people or the temple",
  ),
  ("hear, hear heron", "an inhabitant explains it, as well as this age can"),
  ("ages, ages heron", "every age explains it in turn"),
  ("quit", "leave"),
]

fn help(edit page: Page) {
  for (command, meaning) in help_rows { page.hang("  {command.pad_end(21)}", meaning) }
}
