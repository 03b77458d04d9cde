// What several tests work out from a finished chronicle. It's written from NOTES.md, and calls none
// of the code that it's used to check.
import ./carvings { Figure }
import ./chronicle { Event }
import ./peoples { People }
import ./plan { Part, Room, Seat }
import ./ruin { Place }

// The seats that bear a seat, without asking `plan.bears`.
pub fn under(seat: Seat) -> List<Seat> {
  room = seat.room
  lower: List<(Room, Part)> = match seat.part {
    :crown => [(room, :west_slab), (room, :east_slab)]
    :west_slab if Int(room) % 3 == 2 => [
      (room, :west_pillar),
      (room, :middle_pillar),
      (Room.all[Int(room) - 1], :east_pillar),
    ]
    :east_slab if Int(room) % 3 == 0 => [
      (room, :east_pillar),
      (room, :middle_pillar),
      (Room.all[Int(room) + 1], :west_pillar),
    ]
    :west_slab => [(room, :west_pillar), (room, :middle_pillar)]
    :east_slab => [(room, :east_pillar), (room, :middle_pillar)]
    else => []
  }

  lower.map(((there, part)) => Seat { room: there, part })
}

pub fn resident(events: [Event], year: Int) -> People {
  last = events.last_where(event => event.year <= year and event.what is :arrived(_) | :left(_, _))
    else return :priests
  if last.what is :arrived(people) { people } else { :wayfarers }
}

// The position of the event that set off the one at `at`, or `at` itself if none did. This follows
// the causes back, where the program goes by the order of the events.
pub fn origin(events: [Event], at: Int) -> Int {
  earlier = events[..at]
  cause = match events[at].what {
    :moved(move) if move.cause is :undermined(lower) =>
      earlier.find_last_where(event => event.what is :moved(first) and first.figure == lower)
    :moved(move) if move.cause == :let_go => earlier.find_last_where(
      event => event.what is :trunk_died(room, _) | :felled(room, _) and room == move.from.room()
    )
    :caught(figure) => {
      :built(seat) = place_after(earlier, figure) else panic("only a standing stone is caught")
      earlier.find_last_where(
        event => event.what is :moved(first)
          and first.from is :built(lower)
          and under(seat).has(lower)
      )
    }
    else => return at
  }

  origin(events, cause else panic("an effect came before its cause"))
}

pub fn place_after(events: [Event], figure: Figure) -> Place {
  var place = Place.built(figure.home())
  for event in events {
    if event.what is :moved(move) and move.figure == figure { place = move.to }
  }

  place
}
