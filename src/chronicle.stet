// What really happened, and why.
import ./carvings { Figure }
import ./peoples { People }
import ./plan { Room, Seat }
import ./ruin { Place, Ruin, Growth, keeps_carvings }
import ./tales { Inscription }
import ./tenancy { Lodging }
import ./weather { Disaster }

pub type Cause =
  | pried               // by the roots in its own joint
  | undermined(Figure)  // when that stone went from under it
  | shaken
  | silt
  | leaves
  | hands(People)
  | let_go  // when the trunk that held it died

pub data Move { figure: Figure, from: Place, to: Place, cause: Cause }

pub type Happening =
  | sown(Figure)
  | spread(from: Room, to: Room)
  | trunk_rose(Room)
  | caught(Figure)  // Its footing went, and a trunk held it up.
  | struck(Disaster)
  | trunk_died(Room, Disaster)
  | felled(Room, People)
  | inscribed(Figure, People)
  | moved(Move)
  | arrived(People)
  | left(People, lost: Lodging?)
  | took(Lodging)
  | gave_up(Lodging)

pub data Event { year: Int, what: Happening }

// Where these events leave a stone.
pub spec fn last_place(events: [Event], figure: Figure) -> Place {
  last = events.last() else return :built(figure.home())
  if last.what is :moved(move) and move.figure == figure { return move.to }
  last_place(events[..events.size - 1], figure)
}

pub spec fn account_for(events: [Event], temple: Ruin) -> Bool {
  every figure: Figure { temple.place(figure) == last_place(events, figure) }
}

// A ruin that records each change to it, along with all that the change brings down.
pub type Site {
  pub readonly ruin: Ruin,
  pub readonly events: List<Event> = [],
  pub readonly year: Int = 0,
}
  // Every stone is where the chronicle last put it.
  claim account_for(@events, @ruin)
  claim every event in @events { event.year <= @year }
  claim every method { @continues(old self) }

// Time has only gone forward: no event is rewritten or backdated, and no carving is lost.
pub spec fn Site.continues(self, earlier: Site) -> Bool {
  opaque
  earlier.year <= @year
    and earlier.events.is_prefix_of(@events)
    and (every at in earlier.events.size..@events.size { @events[at].year >= earlier.year })
    and keeps_carvings(earlier.ruin.stones, @ruin.stones)
}

pub proof fn continues_itself(site: Site) {
  about Site.continues
  claim site.continues(site)
}

pub proof fn continues_through(first: Site, second: Site, third: Site) {
  about second.continues(first), third.continues(second)
  claim if second.continues(first) and third.continues(second) { third.continues(first) }
}

pub fn Site.new() -> Site { Site { ruin: Ruin.new() } }

pub fn Site.wait_until(edit self, year: Int) {
  require year >= @year
  claim @year == year

  @year = year
}

pub fn Site.record(edit self, what: Happening) {
  proved require what is not :moved(_)

  @events.push(Event { year: @year, what })
}

pub fn Site.move(edit self, figure: Figure, to: Place, cause: Cause) {
  // A stone that was set on nothing would drop at once, with no cause to record.
  proved require if to is :built(_) { @ruin.place(figure).bears_nothing() and @ruin.would_bear(to) }
  claim if (old @ruin).place(figure).bears_nothing() and to is not :built(_) {
    @ruin.has_rooms_of(old @ruin)
  }

  before = copy @ruin

  // allow(slow-guard): there are only 54 stones to look at
  @ruin.move(figure, to)
  move = Move { figure, from: before.place(figure), to, cause }
  @events.push(Event { year: @year, what: :moved(move) })
  record_collapse(edit @events, @year, before, @ruin, figure)
}

pub fn Site.grow(edit self, room: Room, growth: Growth) {
  before = copy @ruin
  @ruin.grow(room, growth)
  record_collapse(edit @events, @year, before, @ruin, none)
}

pub fn Site.inscribe(edit self, figure: Figure, inscription: Inscription) {
  claim every at, stone in @ruin.stones { stone.place == (old @ruin.stones)[at].place }
  claim @ruin.has_rooms_of(old @ruin)

  @ruin.inscribe(figure, inscription)
  @record(:inscribed(figure, inscription.by))
}

// Whether all that the events leave out is falls from seats that are yet to be looked at.
spec fn lack_only_falls(
  events: [Event],
  before: Ruin,
  now: Ruin,
  moved: Figure?,
  done: [Seat],
) -> Bool {
  every figure: Figure {
    told = last_place(events, figure)
    told == now.place(figure)
      or (figure != moved
        and told == before.place(figure)
        and told is :built(seat)
        and not done.has(seat))
  }
}

// Goes from the ground up, so that each fall is recorded after the one that caused it.
fn record_collapse(edit events: List<Event>, year: Int, before: Ruin, now: Ruin, moved: Figure?) {
  proved require lack_only_falls(events, before, now, moved, done: [])
  claim account_for(events, now)

  upward = plan.seats.sorted_by(seat => seat.part.tier)
  for at, seat in upward {
    invariant lack_only_falls(events, before, now, moved, done: upward[..at])

    figure = before.occupant(seat) else continue
    if figure == moved { continue }

    if now.place(figure) == :built(seat) {
      if before.has_footing(seat) and not now.has_footing(seat) {
        events.push(Event { year, what: :caught(figure) })
      }

      continue
    }

    gone = seat.supports()
      .filter(lower => not now.is_filled(lower))
      .filter_map(lower => before.occupant(lower))
    cause: Cause = if gone.first() is some(lower) { :undermined(lower) } else { :let_go }
    fall = Move { figure, from: :built(seat), to: now.place(figure), cause }
    events.push(Event { year, what: :moved(fall) })
  }
}
