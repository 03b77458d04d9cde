// What tenants do to the ruin: felling, digging, mending, and putting loose stones to new uses.
import ./carvings { Figure }
import ./chronicle { Site }
import ./peoples { People }
import ./plan { Room, Seat }
import ./ruin { Job, Place }
import ./tenancy { Tenancy }

// Heavy work comes before the choice of rooms, since it changes which of them have roofs.
pub fn clear_and_mend(edit site: Site, people: People) {
  claim site.continues(old site)

  home = people.chief_use()?.near else return
  if people is :soldiers | :antiquaries { fell(edit site, people, home) }
  if people is :smugglers | :antiquaries { dig(edit site, people, home) }
  if people is :nuns | :dyers | :antiquaries {
    for _ in 0..2 { mend(edit site, people, home) }
  }
}

fn fell(edit site: Site, people: People, home: Room) {
  trunks = Room.all.filter(room => site.ruin.growth(room) is :trunk(_))
  room = trunks.min_by(room => room.distance(home)) else return
  site.record(:felled(room, people))
  site.grow(room, :stump)
}

// Digs out the room that has the most buried stones.
fn dig(edit site: Site, people: People, home: Room) {
  claim site.continues(old site)

  room = Room.all.min_by(room => (-site.ruin.at(:buried(room)).size, room.distance(home)))
    else panic("there are nine rooms")
  for figure in site.ruin.at(:buried(room)) { site.move(figure, :fallen(room), :hands(people)) }
}

// Menders go by shape. They take the nearest loose stone that fits a gap, whatever is carved on it.
fn mend(edit site: Site, people: People, home: Room) {
  claim site.continues(old site)

  gaps = plan.seats.filter(seat => is_mendable(site, seat))
  for seat in gaps.sorted_by(seat => (seat.room.distance(home), -seat.part.tier)) {
    fitting =
      loose_stones(site, seat.room).filter(figure => figure.home().part.tier == seat.part.tier)
    figure = fitting.first() else continue
    site.move(figure, :built(seat), :hands(people))
    return
  }
}

fn is_mendable(site: Site, seat: Seat) -> Bool {
  not site.ruin.is_filled(seat)
    and site.ruin.has_footing(seat)
    and site.ruin.growth(seat.room) is not :trunk(_)
}

// The stones that lie on any floor, nearest first.
fn loose_stones(site: Site, near: Room) -> List<Figure> {
  claim every figure in result { site.ruin.place(figure) is :fallen(_) }

  Room.all.sorted_by(room => room.distance(near)).flat_map(room => site.ruin.at(:fallen(room)))
}

// What each people needs in its chief room. The priests leave a fallen stone where it lies.
table furniture(people: People) -> Job? {
  :soldiers or :smugglers                => :hearth
  :nuns or :pilgrims                     => :altar
  :dyers or :herders                     => :trough
  :beekeepers or :players                => :bench
  :priests or :antiquaries or :wayfarers => none
}

// Tenants lay one doorstep in a century, and furnish their chief room.
pub fn furnish(edit site: Site, tenants: Tenancy) {
  claim site.ruin.has_rooms_of(old site.ruin)
  claim site.continues(old site)

  people = tenants.people
  job = furniture(people) else return
  rooms = tenants.lodgings.map(lodging => lodging.room)
  if rooms.first_where(room => not has_doorstep(site, room)) is some(room) {
    // The nuns won't look at an image, but they won't destroy one either.
    fit(edit site, tenants, room, if people == :nuns { :paving } else { :doorstep })
  }

  if tenants.chief_room() is some(chief) and site.ruin.at(:reused(chief.room, job)).is_empty() {
    fit(edit site, tenants, chief.room, job)
  }
}

fn has_doorstep(site: Site, room: Room) -> Bool {
  [Job.doorstep, Job.paving].any(job => not site.ruin.at(:reused(room, job)).is_empty())
}

// Takes what earlier tenants left in a disused room, or else a loose stone, or else pulls down the
// crown of a disused room.
fn fit(edit site: Site, tenants: Tenancy, room: Room, job: Job) {
  claim site.ruin.has_rooms_of(old site.ruin)
  claim site.continues(old site)

  disused =
    Room.all.filter(other => tenants.use_of(other) is none).sorted_by(other => other.distance(room))
  secondhand = site.ruin.stones.filter(
    stone => stone.place is :reused(other, had)
      and had is not (:doorstep | :paving)
      and disused.has(other)
      and other.distance(room) == 1
  )
  crowns = disused.filter_map(other => site.ruin.occupant(Seat { room: other, part: :crown }))
  candidates = secondhand.map(stone => stone.figure) + loose_stones(site, room) + crowns
  figure = candidates.first() else return
  site.move(figure, :reused(room, job), :hands(tenants.people))
}
