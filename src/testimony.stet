// The stones' answers. They tell what really happened, up to the year that they're asked in.
import ./carvings { Figure }
import ./episodes { Episode }
import ./examining { whereabouts }
import ./history { Age, Century, History }
import ./keeping { Turn }
import ./keepsakes { Keepsake }
import ./plan { Room }
import ./prose { Page, series }
import ./readings
import ./scenery
import ./subjects { Subject }

pub fn ask(edit page: Page, story: History, century: Century, subject: Subject) {
  past = episodes.gather(story.past(century))
  age = story.ages[century]
  match subject {
    :stone(figure) => life(edit page, past, age, figure)
    :keepsake(keepsake) => fortunes(edit page, age, keepsake)
    :room(room) => {
      page.say(
        "The stones of the {room.title} answer together. \"The Rain Priests built us, six stones and a whole roof.\""
      )
      recount(edit page, past.filter(episode => episode.touches(room)))
      page.say(
        "\"So the {room.title} is {age.ruin.shelter(room).title}, and is {use_now(age, room)}.\""
      )
    }
    :trace(room, trace) => {
      makers = age.tenants.remnants.filter(each => each.room == room and each.use.trace == trace)
      uses = makers.map(each => "when the {each.use.people.title} had their {each.use.title} here")
      page.say("The stones remember. \"That is from {series(uses)}.\"")
    }
    :fig => {
      page.say("The stones answer, with feeling. \"It has never once hurried.\"")
      recount(edit page, past.filter(episode => is_fig_work(episode)))
    }
    :people => {
      page.say("The stones count them off. \"First the Rain Priests, who cut us.\"")
      recount(edit page, past.filter(episode => episode.lead is :arrived(_) | :left(_, _)))
    }
    :one_people(people) => {
      page.say("The stones remember the {people.title}.")

      // What was cut in year 0 is in no century's telling.
      recount(edit page, past.filter(episode => episode.year > 0 and episode.people() == people))
    }
    :temple => {
      page.say("The stones tell the last hundred years, as if it were this morning.")
      recount(edit page, past.filter(episode => episode.year > max(age.year - 100, 0)))
    }
  }
}

fn use_now(age: Age, room: Room) -> Text {
  use = age.tenants.use_of(room) else return "left to itself"
  "the {use.title} of the {use.people.title}"
}

fn is_fig_work(episode: Episode) -> Bool {
  match episode.lead {
    :sown(_) | :spread(_, _) | :trunk_rose(_) | :trunk_died(_, _) | :felled(_, _) => true
    :moved(move) => move.cause == :pried
    else => false
  }
}

fn entry(edit page: Page, year: Int, text: Str) { page.hang("{"{year}".pad_start(5)}  ", text) }

fn recount(edit page: Page, told: [Episode]) {
  if told.is_empty() {
    page.line("       Nothing has happened yet that a stone would mention.")
  }

  for episode in told { entry(edit page, episode.year, episode.told()) }
}

fn life(edit page: Page, past: [Episode], age: Age, figure: Figure) {
  page.say(
    "The {figure.name} answers. \"I was cut to be {whereabouts(:built(figure.home()))}. They told me that {readings.meaning(figure)}.\""
  )
  for episode in past {
    if memory(past, episode, figure) is some(text) { entry(edit page, episode.year, text) }
  }

  place = age.ruin.place(figure)
  page.say(
    if not past.any(episode => has_moved(episode, figure)) {
      "\"I have not moved in {age.year} years. {vigil(age, place.room())}\""
    } else {
      "\"So I am {whereabouts(place)}, and still the {figure.name}.\""
    }
  )
}

fn has_moved(episode: Episode, figure: Figure) -> Bool {
  episode.movers().has(figure) or episode.fell.any(move => move.figure == figure)
}

fn vigil(age: Age, room: Room) -> Text {
  match age.ruin.growth(room) {
    :bare => "I don't expect that I ever shall."
    :rootlets => "Lately something tickles."
    :roots => "But I can feel the roots trying each joint in turn."
    :trunk(_) => "The tree and I have come to an arrangement."
    :stump => "I have outlasted a tree, though I don't think that it's finished."
  }
}

// A stone's own part in an episode, traced back to its first cause.
fn memory(past: [Episode], episode: Episode, figure: Figure) -> Text? {
  if episode.lead == :sown(figure) {
    return "A bird left a fig seed in my joint. It weighed nothing."
  }

  if episode.lead is :inscribed(cut, people) and cut == figure {
    return "The {people.title} cut words into me."
  }

  if episode.caught.has(figure) {
    return "{episode.opening()} I should have fallen, but the fig had hold of me."
  }

  if episode.fell.first_where(move => move.figure == figure) is some(move) {
    how = match move.cause {
      :undermined(lower) if episode.movers().has(lower) => "I was resting on it, and I fell."
      :undermined(lower) => "That took the {lower.name} from under me, and I fell."
      else => "It had been holding me up, and I fell."
    }

    return "{episode.opening()} {how}{roots_behind(past, episode)}"
  }

  :moved(move) = episode.lead else return none
  if not episode.movers().has(figure) { return none }
  "{episodes.moving(move, "me")}{roots_behind(past, episode)}"
}

// The way that the roots came, if they began the episode.
fn roots_behind(past: [Episode], episode: Episode) -> Text {
  :moved(move) = episode.lead else return ""
  if move.cause != :pried { return "" }

  var route = List<Text>(), room = move.from.room()
  for earlier in reverse past {
    if earlier.lead is :spread(from, to) and to == room {
      route.insert(0, "the {from.title}")
      room = from
    }
  }

  match route {
    [] => " The seed had fallen in that very room."
    [start] => " Those roots came from the seed in {start}."
    [start, ..] => " Those roots came from the seed in {start}, by way of {series(route[1..])}."
  }
}

fn fortunes(edit page: Page, age: Age, keepsake: Keepsake) {
  find = age.find(keepsake) else panic("only a keepsake that has come is asked")
  page.say("The {keepsake.name} answers. \"I was made for {keepsakes.purpose(keepsake)}.\"")
  for turn in find.past { entry(edit page, turn.year, befell(turn)) }
  page.say("\"So I am {scenery.spot(find)}.\"")
}

fn befell(turn: Turn) -> Text {
  room = turn.room.title
  match turn.fate {
    :brought(people) => "The {people.title} brought me, and kept me in the {room}."
    :left(people) => "The {people.title} left me lying in the {room}."
    :hidden(people) => "The {people.title} buried me in the {room} when they fled."
    :flooded => "A flood buried me in the {room}."
    :under_leaves => "Fig leaves buried me in the {room}."
    :found(people, from) => "The {people.title} found me {carried(from, turn.room)}."
    :dug_up(people, from) => "The {people.title} dug me up {carried(from, turn.room)}."
  }
}

fn carried(from: Room, to: Room) -> Text {
  "in the {from.title}, and {if from == to { "kept me there" } else { "carried me to the {to.title}" }}"
}
