// An inhabitant's explanation, which is made from the evidence and nothing else. Rooms go by their
// bearings here, since the builders' names for them may not have come down.
import ./carvings { Figure }
import ./evidence { Evidence, Sight }
import ./keepsakes
import ./opinions
import ./peoples { People, Trace }
import ./plan { Room }
import ./prose { capital, series }
import ./readings
import ./ruin { Place }
import ./subjects { Subject }
import ./tales { Blame, Tale }

pub fn explain(known: Evidence, subject: Subject) -> Text {
  sentences = match subject {
    :stone(figure) => about_stone(known, figure)
    :keepsake(_) => about_keepsake(known)
    :room(_) => about_room(known)
    :trace(_, trace) => about_trace(known, trace)
    :fig => about_fig(known)
    :people => about_people(known)
    :one_people(_) => about_one_people(known)
    :temple => about_temple(known)
  }

  sentences.join(" ")
}

fn about_stone(known: Evidence, figure: Figure) -> List<Text> {
  place = known.seen.filter_map(sight => if sight is :carving(_, at) { at } else { none }).first()
  var said = List<Text>()
  if place is none {
    said.push(
      if known.told.is_empty() {
        "I know of no {figure.name} here."
      } else {
        "I have never seen the {figure.name}, only heard of it."
      }
    )
  }

  meant = known.told.last_where(tale => tale.gist is :meaning(_))
  received = known.told.last_where(tale => tale.gist is :reading(_) and tale.source != known.people)
  carried = known.told.last_where(tale => tale.gist is :carried(_))
  for tale in [meant, received].filter_map(each => each) { said.push(retell(known, tale)) }
  if place is not none and (meant is none or meant is some(tale) and tale.is_legend()) {
    own = readings.reading(known.people, figure)
    said.push(if said.is_empty() { "{capital(own)}." } else { "But we say that {own}." })
  }

  if carried is some(tale) {
    said.push(retell(known, tale))
  } else if place is some(at) and known.people != :priests {
    said.push(guess_at(at))
  }

  if known.seen.has(:writing(figure)) and not known.people.can_write {
    said.push("The little marks on it are worm tracks.")
  }

  said
}

fn guess_at(place: Place) -> Text {
  match place {
    :built(_) => "It has been just there since the place was built."
    :fallen(_) => "It must have dropped from straight overhead."
    :reused(_, job) => "It was carved to be {prose.a(job.title)}. See how well it fits."
    :buried(_) => panic("a buried stone is never seen")
  }
}

// This isn't told which keepsake was asked about, so it can learn the name only from a tale.
fn about_keepsake(known: Evidence) -> List<Text> {
  var said = List<Text>()
  if known.told.first() is some(tale) {
    if known.seen.is_empty() { said.push("I have never seen it, only heard of it.") }
    said.push(retell(known, tale))
  } else if known.seen.first() is some(:thing(look)) {
    said.push("The {look.title} {opinions.of_keepsake(known.people, look.shape)}.")
  } else {
    said.push("I know of no such thing here.")
  }

  if known.found_in is some(room) { said.push("We found it in the {room.bearing} room.") }
  said
}

fn about_room(known: Evidence) -> List<Text> {
  var said = List<Text>()
  own = known.seen.filter_map(sight => if sight is :own_use(_, use) { use } else { none }).first()
  if own is some(use) { said.push("This is our {use.title}.") }

  former = known.told.filter(tale => tale.gist is :used(_, use) and use != own)
  for tale in former.sorted_by(tale => tale.source != :priests) { said.push(retell(known, tale)) }
  if known.people != :priests and not former.any(tale => tale.source == :priests) {
    said.push(guess_purpose(known))
  }

  explained = former.filter_map(tale => if tale.gist is :used(_, use) { use.trace } else { none })
  puzzle = known.seen.first_where(
    sight => sight is :trace(_, trace) and trace != own?.trace and not explained.has(trace)
  )
  if puzzle is some(:trace(_, trace)) { said.push(opinions.of_trace(trace)) }

  if known.told.last_where(tale => tale.gist is :roof_fell(_, _)) is some(tale) {
    said.push(retell(known, tale))
  } else if known.seen.any(sight => sight is :roof(_, :half | :open)) {
    has_fig = known.seen.any(sight => sight is :growth(_, :roots | :trunk(_) | :stump))
    said.push(opinions.of_collapse(known.people, has_fig))
  }

  if known.told.first_where(tale => tale.gist is :first_trunk(_)) is some(tale) {
    said.push(retell(known, tale))
  }

  said
}

// A stone from another room misleads them, unless they know that it was moved. A doorstep catches
// the eye first.
fn guess_purpose(known: Evidence) -> Text {
  trusted = known.seen.filter(
    sight => sight is :carving(figure, _)
      and not known.told.any(tale => tale.gist == :carried(figure))
  )
  :carving(figure, _) = trusted.max_by(sight => prominence(sight))
    else return "There's nothing left here to tell what it was."

  "Going by the {figure.name}, this was once {opinions.of_room(figure.theme)}."
}

fn prominence(sight: Sight) -> Int {
  match sight {
    :carving(_, :reused(_, :doorstep)) => 5
    :carving(_, :built(seat)) => 2 + seat.part.tier
    :carving(_, _) => 1
    else => 0
  }
}

fn about_trace(known: Evidence, trace: Trace) -> List<Text> {
  if known.seen.first_where(sight => sight is :own_use(_, _)) is some(:own_use(_, use)) {
    return ["That's only from our {use.title}."]
  }

  tale = known.told.last() else return [opinions.of_trace(trace)]
  [retell(known, tale), "That would account for it."]
}

fn about_fig(known: Evidence) -> List<Text> {
  if known.seen.is_empty() {
    return ["What fig? Nothing could take root in joints as fine as these."]
  }

  var said: List<Text> = [opinions.of_fig(known.people)]
  if known.told.first_where(tale => tale.gist is :first_trunk(_)) is some(tale) {
    said.push(retell(known, tale))
  }

  if known.told.last_where(tale => tale.gist is :roof_fell(_, _)) is some(tale) {
    said.push(retell(known, tale))
  }

  said
}

fn about_people(known: Evidence) -> List<Text> {
  if known.people == :priests { return ["We are the first. Before us there was a dry hill."] }

  earlier = known.told.filter(tale => tale.source != known.people)
  named = Set.of(earlier.filter(tale => not tale.is_legend()).map(tale => tale.source)).keys()
  if not named.is_empty() {
    return [
      "Before us there were {series(named.map(people => "the {people.title}"))}. I never heard the names of any others.",
    ]
  }

  if earlier.is_empty() {
    return ["Somebody was here before us, but there was nobody left to ask."]
  }

  ["Before us there were the old people. Nobody remembers what they called themselves."]
}

// This isn't told which people was asked about, so it can learn the name only from a tale.
fn about_one_people(known: Evidence) -> List<Text> {
  stranger = "I know of nobody by that name."
  tale = known.told.first() else return [stranger]
  is_ours = tale.source == known.people
  chief = known.chief_room()
  var deeds: List<Text> = [
    if chief is some(lodging) {
      "{if is_ours { "have our" } else { "had their" }} {lodging.use.title} in the {lodging.room.bearing} room"
    } else if is_ours {
      "live here"
    } else {
      "were here before us"
    },
  ]
  for each in known.told {
    if each.gist is :keepsake(thing) { deeds.push("brought the {thing.name}") }
  }

  summary = deeds.join(", and ")
  if is_ours { return ["We are the {tale.source.title}.", "We {summary}."] }
  if tale.is_legend() {
    return [stranger, "But they say that the old people {summary}."]
  }

  var said: List<Text> = ["The {tale.source.title} {summary}."]
  if chief is none { said.push("I never heard which was their chief room.") }
  said
}

fn about_temple(known: Evidence) -> List<Text> {
  var said: List<Text> = [opinions.of_temple(known.people)]
  if known.people != :priests and known.told.any(tale => not tale.is_legend()) {
    said.push("There's a story that Rain Priests built it, but people will say anything.")
  }

  dry = known.seen.count(sight => sight is :roof(_, :roofed))
  said.push(match dry {
    0 => "Not one room is dry."
    1 => "One room is still dry."
    9 => "It will stand for ever."
    else =>
      "{["Two", "Three", "Four", "Five", "Six", "Seven", "Eight"][dry - 2]} rooms are still dry."
  })

  said
}

fn retell(known: Evidence, tale: Tale) -> Text {
  is_ours = tale.source == known.people
  who = if is_ours {
    "we"
  } else if tale.is_legend() {
    "the old people"
  } else {
    "the {tale.source.title}"
  }

  clause = match tale.gist {
    :meaning(figure) if is_ours => copy readings.meaning(figure)
    :meaning(figure) => "{who} held that {readings.meaning(figure)}"
    :reading(figure) => "{who} used to say that {readings.reading(tale.source, figure)}"
    :carried(_) if tale.is_legend() => "it once got up in the night and walked"
    :carried(_) => "{who} shifted it from where {if is_ours { "we" } else { "they" }} found it"
    :used(_, use) => "{who} had {if is_ours { "our" } else { "their" }} {use.title} here"
    :roof_fell(room, blame) if tale.is_legend() => legend(blame, room_name(known, room))
    :roof_fell(room, blame) if tale.is_from_writing() =>
      "{culprit(blame)} brought down the roof of {room_name(known, room)}"
    :roof_fell(room, blame) =>
      "{who} saw {culprit(blame)} bring down the roof of {room_name(known, room)}"
    :first_trunk(room) if tale.is_legend() =>
      "the tree sprang up in {room_name(known, room)} in a single night"
    :first_trunk(room) => "{who} saw the tree come up in {room_name(known, room)}"
    :keepsake(thing) if tale.is_legend() =>
      "the {thing.name} belonged to {who}, and that {keepsakes.marvel(thing)}"
    :keepsake(thing) if is_ours =>
      "the {thing.name} is our own, and is for {keepsakes.purpose(thing)}"
    :keepsake(thing) => "the {thing.name} belonged to {who}, and was for {keepsakes.purpose(thing)}"
  }

  if tale.read_from is some(stone) and not is_ours {
    return "By the writing on the {stone.name}, {clause}."
  }

  if tale.is_legend() { "They say that {clause}." } else { "{capital(clause)}." }
}

// The speaker is standing in a room if its roof is the only one in the evidence.
fn room_name(known: Evidence, room: Room) -> Text {
  roofs = known.seen.filter_map(sight => if sight is :roof(over, _) { over } else { none })
  if roofs == [room] { "this room" } else { "the {room.bearing} room" }
}

table culprit(blame: Blame) -> Str {
  :roots      => "roots"
  :earthquake => "an earthquake"
  :dead_trunk => "a dying trunk"
}

fn legend(blame: Blame, room: Str) -> Text {
  match blame {
    :roots => "a grey serpent came up through the floor of {room}, and ate the roof"
    :earthquake => "the hill turned over in its sleep, and threw the roof off {room}"
    :dead_trunk => "the tree carried the roof of {room} until somebody forgot to thank it"
  }
}
