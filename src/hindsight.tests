// What several tests work out from a finished chronicle. It's written from NOTES.md, and calls none
// of the code that it's used to check.
import ./chronicle { Event }
import ./peoples { People }
import ./plan { Part, Room, Seat }

// The seats that bear a seat, without asking `plan.bears`.
pub fn under(seat: Seat) -> List<Seat> {
  room = seat.room
  lower: List<(Room, Part)> = match seat.part {
    :crown => [(room, :west_slab), (room, :east_slab)]
    :west_slab if Int(room) % 3 == 2 => [
      (room, :west_pillar),
      (room, :middle_pillar),
      (Room.all[Int(room) - 1], :east_pillar),
    ]
    :east_slab if Int(room) % 3 == 0 => [
      (room, :east_pillar),
      (room, :middle_pillar),
      (Room.all[Int(room) + 1], :west_pillar),
    ]
    :west_slab => [(room, :west_pillar), (room, :middle_pillar)]
    :east_slab => [(room, :east_pillar), (room, :middle_pillar)]
    else => []
  }

  lower.map(((there, part)) => Seat { room: there, part })
}

pub fn resident(events: [Event], year: Int) -> People {
  last = events.last_where(event => event.year <= year and event.what is :arrived(_) | :left(_, _))
    else return :priests
  if last.what is :arrived(people) { people } else { :wayfarers }
}
