// Gathers the chronicle's events into episodes, each a cause with its effects, and tells them.
import ./carvings { Figure }
import ./chronicle { Event, Happening, Move }
import ./examining { whereabouts }
import ./history
import ./peoples { People }
import ./plan { Room }
import ./prose { capital }
import ./scenery { names }

pub data Episode {
  year: Int,
  lead: Happening,
  along: List<Figure> = [],  // Stones that were buried or dug up together with the lead's.
  fell: List<Move> = [],
  caught: List<Figure> = [],
}

pub fn gather(events: [Event]) -> List<Episode> {
  var episodes = List<Episode>()
  for event in events {
    if episodes.is_empty() or not episodes[episodes.size - 1].absorb(event) {
      episodes.push(Episode { year: event.year, lead: event.what })
    }
  }

  episodes
}

fn Episode.absorb(edit self, event: Event) -> Bool {
  match event.what {
    :caught(figure) => @caught.push(figure)
    :moved(move) if move.cause is :undermined(_) | :let_go => @fell.push(move)
    :moved(move)
      if event.year == @year
        and @lead == :moved(Move { ..move, figure: @lead_figure() else move.figure }) =>
          @along.push(move.figure)
    else => return false
  }

  true
}

fn Episode.lead_figure(self) -> Figure? {
  if @lead is :moved(move) { move.figure } else { none }
}

pub fn Episode.movers(self) -> List<Figure> {
  (if @lead_figure() is some(figure) { [figure] + @along } else { [] })
}

pub fn Episode.touches(self, room: Room) -> Bool {
  @fell.any(move => move.to.room() == room) or match @lead {
    :sown(figure) => figure.home().room == room
    :spread(_, there) | :trunk_rose(there) | :trunk_died(there, _) | :felled(there, _) =>
      there == room
    :moved(move) => move.from.room() == room or move.to.room() == room
    :took(lodging) | :gave_up(lodging) | :left(_, some(lodging)) => lodging.room == room
    :inscribed(_, _) | :caught(_) | :struck(_) | :arrived(_) | :left(_, none) => false
  }
}

// The people whose doing it was, or who came or went.
pub fn Episode.people(self) -> People? {
  match @lead {
    :felled(_, people) | :inscribed(_, people) | :arrived(people) | :left(people, _) => people
    :took(lodging) | :gave_up(lodging) => lodging.use.people
    :moved(move) => if move.cause is :hands(people) { people } else { none }
    :sown(_) | :spread(_, _) | :trunk_rose(_) | :trunk_died(_, _) | :caught(_) | :struck(_) => none
  }
}

pub fn Episode.told(self) -> Text {
  var text = @opening()
  if not @fell.is_empty() {
    text += " Down came {names(@fell.map(move => move.figure))}."
  }

  if not @caught.is_empty() { text += " The fig held up {names(@caught)}." }
  text
}

pub fn Episode.opening(self) -> Text {
  match @lead {
    :sown(seed) => "A bird left a fig seed by the {seed.name}, in the {seed.home().room.title}."
    :spread(from, to) => "Roots crept from the {from.title} into the {to.title}."
    :trunk_rose(room) => "The fig found daylight in the {room.title}, and raised a trunk."
    :struck(disaster) => "{capital(disaster.title)} came."
    :trunk_died(room, disaster) => "{capital(disaster.title)} killed the trunk in the {room.title}."
    :felled(room, people) => "The {people.title} cut down the trunk in the {room.title}."
    :moved(move) => moving(move, names(@movers()))
    :inscribed(figure, people) => "The {people.title} cut an inscription on the {figure.name}."
    :arrived(people) => "The {people.title} came."
    :left(people, none) => "The {people.title} left, in their own time."
    :left(people, some(lodging)) =>
      "The {people.title} fled, having lost their {lodging.use.title} in the {lodging.room.title}."
    :took(lodging) => "The {lodging.use.people.title} wanted {lodging.use.need.title} for their {lodging.use.title}, and chose the {lodging.room.title}."
    :gave_up(lodging) => "The {lodging.room.title} no longer had {lodging.use.need.title}, so the {lodging.use.people.title} gave it up."
    :caught(_) => panic("a catch always follows its cause")
  }
}

// `who` names the stones that moved, or is "me".
pub fn moving(move: Move, who: Str) -> Text {
  room = move.from.room().title
  match move.cause {
    :pried => "Roots pried {who} {out_of_seat(move)}."
    :shaken => "An earthquake shook {who} {out_of_seat(move)}."
    :undermined(lower) => "The {lower.name} went from under {who}."
    :let_go => "The trunk let go of {who}."
    :silt => "A flood buried {who} in the {room}."
    :leaves => "Fig leaves had buried {who} in the {room}."
    :hands(people) => match move.from {
      :buried(_) => "The {people.title} dug {who} out of the floor of the {room}."
      :built(_) => "The {people.title} pulled {who} off the {room}, to be {whereabouts(move.to)}."
      _ if move.from.room() == move.to.room() =>
        "The {people.title} made {who} {whereabouts(move.to)}."
      :fallen(_) | :reused(_, _) =>
        "The {people.title} took {who} from the {room}, to be {whereabouts(move.to)}."
    }
  }
}

fn out_of_seat(move: Move) -> Text {
  :built(seat) = move.from else panic("only a standing stone can fall")
  "{["loose in", "out of the roof of", "off the top of"][seat.part.tier]} the {seat.room.title}"
}

test "a collapse is told as one episode, and so is a burial" {
  var site = chronicle.Site.new()
  site.grow(:hall, :trunk(:east_slab))
  site.move(:dancer, :fallen(:hall), :pried)
  for figure in [Figure.dancer, Figure.drum] { site.move(figure, :buried(:hall), :silt) }
  expect gather(site.events).map(episode => episode.told()) == [
    "Roots pried the dancer loose in the Hall. Down came the drum and the sun. The fig held up the vine.",
    "A flood buried the dancer and the drum in the Hall.",
  ]
}

test "no move is lost in the telling" {
  events = history.grow(each(Figure.all)).events
  told =
    gather(events).flat_map(episode => episode.movers() + episode.fell.map(move => move.figure))
  expect told
    == events.filter_map(event => if event.what is :moved(move) { move.figure } else { none })
}
