// What really happened, and why.
import ./carvings { Figure }
import ./peoples { People }
import ./plan { Room }
import ./ruin { Place, Ruin, Growth }
import ./tales { Inscription }
import ./tenancy { Lodging }
import ./weather { Disaster }

pub type Cause =
  | pried               // by the roots in its own joint
  | undermined(Figure)  // when that stone went from under it
  | shaken
  | silt
  | leaves
  | hands(People)
  | let_go  // when the trunk that held it died

pub data Move { figure: Figure, from: Place, to: Place, cause: Cause }

pub type Happening =
  | sown(Figure)
  | spread(from: Room, to: Room)
  | trunk_rose(Room)
  | caught(Figure)  // Its footing went, and a trunk held it up.
  | struck(Disaster)
  | trunk_died(Room, Disaster)
  | felled(Room, People)
  | inscribed(Figure, People)
  | moved(Move)
  | arrived(People)
  | left(People, lost: Lodging?)
  | took(Lodging)
  | gave_up(Lodging)

pub data Event { year: Int, what: Happening }

// A ruin that records each change to it, along with all that the change brings down.
pub type Site {
  pub readonly ruin: Ruin,
  pub readonly events: List<Event> = [],
  pub readonly year: Int = 0,
}

pub fn Site.new() -> Site { Site { ruin: Ruin.new() } }

pub fn Site.wait_until(edit self, year: Int) {
  require year >= @year

  @year = year
}

pub fn Site.record(edit self, what: Happening) { @events.push(Event { year: @year, what }) }

pub fn Site.move(edit self, figure: Figure, to: Place, cause: Cause) {
  before = copy @ruin

  // allow(slow-guard): there are only 54 stones to look at
  @ruin.move(figure, to)
  @record(:moved(Move { figure, from: before.place(figure), to, cause }))
  @record_collapse(before, figure)
}

pub fn Site.grow(edit self, room: Room, growth: Growth) {
  before = copy @ruin
  @ruin.grow(room, growth)
  @record_collapse(before, none)
}

pub fn Site.inscribe(edit self, figure: Figure, inscription: Inscription) {
  @ruin.inscribe(figure, inscription)
  @record(:inscribed(figure, inscription.by))
}

// Goes from the ground up, so that each fall is recorded after the one that caused it.
fn Site.record_collapse(edit self, before: Ruin, moved: Figure?) {
  for seat in plan.seats.sorted_by(seat => seat.part.tier) {
    figure = before.occupant(seat) else continue
    if figure == moved { continue }

    if @ruin.is_filled(seat) {
      if before.has_footing(seat) and not @ruin.has_footing(seat) { @record(:caught(figure)) }
      continue
    }

    gone = seat.supports()
      .filter(lower => not @ruin.is_filled(lower))
      .filter_map(lower => before.occupant(lower))
    cause: Cause = if gone.first() is some(lower) { :undermined(lower) } else { :let_go }
    @record(:moved(Move { figure, from: :built(seat), to: @ruin.place(figure), cause }))
  }
}
