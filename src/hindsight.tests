// What several tests work out from a finished chronicle. It's written from NOTES.md, and calls none
// of the code that it's used to check.
import ./carvings { Figure }
import ./chronicle { Event, Happening, Move }
import ./history { Century, History }
import ./keepsakes { Keepsake }
import ./peoples { People }
import ./plan { Part, Room, Seat }
import ./ruin { Place }
import ./tales { Blame, Gist, Tale }

// The seats that bear a seat, without asking `plan.bears`.
pub fn under(seat: Seat) -> List<Seat> {
  room = seat.room
  lower: List<(Room, Part)> = match seat.part {
    :crown => [(room, :west_slab), (room, :east_slab)]
    :west_slab if Int(room) % 3 == 2 => [
      (room, :west_pillar),
      (room, :middle_pillar),
      (Room.all[Int(room) - 1], :east_pillar),
    ]
    :east_slab if Int(room) % 3 == 0 => [
      (room, :east_pillar),
      (room, :middle_pillar),
      (Room.all[Int(room) + 1], :west_pillar),
    ]
    :west_slab => [(room, :west_pillar), (room, :middle_pillar)]
    :east_slab => [(room, :east_pillar), (room, :middle_pillar)]
    else => []
  }

  lower.map(((there, part)) => Seat { room: there, part })
}

pub fn resident(events: [Event], year: Int) -> People {
  last = events.last_where(event => event.year <= year and event.what is :arrived(_) | :left(_, _))
    else return :priests
  if last.what is :arrived(people) { people } else { :wayfarers }
}

// The position of the event that set off the one at `at`, or `at` itself if none did. This follows
// the causes back, where the program goes by the order of the events.
pub fn origin(events: [Event], at: Int) -> Int {
  earlier = events[..at]
  cause = match events[at].what {
    :moved(move) if move.cause is :undermined(lower) =>
      earlier.find_last_where(event => event.what is :moved(first) and first.figure == lower)
    :moved(move) if move.cause == :let_go => earlier.find_last_where(
      event => event.what is :trunk_died(room, _) | :felled(room, _) and room == move.from.room()
    )
    :caught(figure) => {
      :built(seat) = place_after(earlier, figure) else panic("only a standing stone is caught")
      earlier.find_last_where(
        event => event.what is :moved(first)
          and first.from is :built(lower)
          and under(seat).has(lower)
      )
    }
    else => return at
  }

  origin(events, cause else panic("an effect came before its cause"))
}

pub fn place_after(events: [Event], figure: Figure) -> Place {
  var place = Place.built(figure.home())
  for event in events {
    if event.what is :moved(move) and move.figure == figure { place = move.to }
  }

  place
}

fn blame_for(cause: Happening) -> Blame {
  match cause {
    :moved(move) if move.cause == :pried => :roots
    :moved(move) if move.cause == :shaken => :earthquake
    :trunk_died(_, _) | :felled(_, _) => :dead_trunk
    else => panic("no tale could say what brought this roof down")
  }
}

// The tale that those who lived here could truly tell of each event in a century.
pub fn lived_through(story: History, century: Century) -> List<Tale> {
  var true_tales = List<Tale>()
  for at, event in story.events {
    if not 100 * (century - 1) < event.year <= 100 * century { continue }

    gist: Gist = match event.what {
      :moved(Move { figure, cause: :hands(_), from, .. }) if from is not :buried(_) =>
        :carried(figure)
      :moved(Move { from: :built(seat), .. }) if seat.part is :west_slab | :east_slab =>
        :roof_fell(seat.room, blame_for(story.events[origin(story.events, at)].what))
      :trunk_rose(room) => :first_trunk(room)
      :took(lodging) => :used(lodging.room, lodging.use)
      :arrived(people) if Keepsake.all.first_where(own => own.owners == people) is some(own) =>
        :keepsake(own)
      else => continue
    }

    // What happens in the first half of a century has been retold once by its end.
    retellings = if event.year % 100 < 50 { 1 } else { 0 }
    source = resident(story.events, event.year)
    if source != :wayfarers { true_tales.push(Tale { gist, source, retellings }) }
  }

  true_tales
}
