// The same disasters come in the same years of every history. What they do depends on the fig.
import ./chronicle { Site }
import ./fig { Fig }
import ./plan { Room, Seat }

pub table Disaster | title: Str {
  earthquake       | "an earthquake"
  flood            | "a flood"
  lightning        | "lightning"
  drought          | "a long drought"
}

// Each falls between the fig's part of its century and the tenants'.
const calendar: List<(Int, Disaster)> = [
  (246, :earthquake),
  (338, :flood),
  (541, :lightning),
  (644, :earthquake),
  (739, :drought),
  (843, :flood),
]

const years_to_sink = 300

pub fn pass(edit site: Site, tree: Fig) {
  claim site.continues(old site)

  bury_in_leaves(edit site)
  (year, disaster) = calendar.first_where(((year, _)) => year / 100 == site.year / 100) else return
  site.wait_until(year)
  site.record(:struck(disaster))
  match disaster {
    :earthquake => shake(edit site, tree)
    :flood => flood(edit site)
    :lightning => if trunks(site).min_by(room => room.distance(:tower)) is some(room) {
      kill_trunk(edit site, room, disaster)
    }
    :drought => for room in trunks(site) {
      if room.distance(:cistern) > 1 { kill_trunk(edit site, room, disaster) }
    }
  }
}

fn trunks(site: Site) -> List<Room> { Room.all.filter(room => site.ruin.growth(room) is :trunk(_)) }

fn kill_trunk(edit site: Site, room: Room, disaster: Disaster) {
  site.record(:trunk_died(room, disaster))
  site.grow(room, :stump)
}

// An earthquake throws down the highest crown, and each stone that roots have loosened but no trunk
// has yet bound in.
fn shake(edit site: Site, tree: Fig) {
  claim site.continues(old site)

  loosened =
    Room.all.filter(room => site.ruin.growth(room) == :roots).filter_map(room => tree.joint(room))
  for seat in [Seat { room: :tower, part: :crown }] + loosened {
    figure = site.ruin.occupant(seat) else continue
    site.move(figure, :fallen(seat.room), :shaken)
  }
}

// The river runs past the south rooms.
pub fn is_by_river(room: Room) -> Bool { room.row == 2 }

fn flood(edit site: Site) {
  claim site.continues(old site)

  for room in Room.all.filter(room => is_by_river(room)) {
    for figure in site.ruin.at(:fallen(room)) { site.move(figure, :buried(room), :silt) }
  }
}

fn bury_in_leaves(edit site: Site) {
  claim site.continues(old site)

  for room in trunks(site) {
    for figure in site.ruin.at(:fallen(room)) {
      moved = site.events.last_where(event => event.what is :moved(move) and move.figure == figure)
        else panic("a fall is always recorded")
      if site.year - moved.year >= years_to_sink { site.move(figure, :buried(room), :leaves) }
    }
  }
}
