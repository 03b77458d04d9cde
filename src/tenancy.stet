// Who lives in the ruin, when they leave, and what they choose to do with its rooms.
import ./chronicle { Site }
import ./peoples { People, Trace, Use }
import ./plan { Room }
import ./ruin { Ruin }

pub data Lodging { room: Room, use: Use }

pub data Tenancy {
  people: People,
  since: Int,
  lodgings: List<Lodging> = [],
  remnants: List<Lodging> = [],  // The uses, past or present, whose traces are still there.
}

// In every history, the last century is the antiquaries'.
const antiquaries_year = 900

pub fn founders() -> Tenancy {
  claim result.suits(Ruin.new()) and result.people == :priests

  lodgings = choose_rooms(Ruin.new(), People.priests.wants(), [])
  Tenancy { people: :priests, since: 0, lodgings, remnants: lodgings }
}

pub fn Lodging.is_fit(self, temple: Ruin) -> Bool { @use.need.is_met(temple, @room) }

// Each room that they use is fit for the use, which is one of their own, and any soot overhead has
// a slab to be on.
pub spec fn Tenancy.suits(self, temple: Ruin) -> Bool {
  (every lodging in @lodgings { lodging.is_fit(temple) and lodging.use.people == @people })
    and every remnant in @remnants {
      if remnant.use.trace == :soot { temple.shelter(remnant.room) != :open }
    }
}

// Keeps each lodging that's still fit, and finds rooms for the other uses in order.
fn choose_rooms(temple: Ruin, wants: [Use], had: [Lodging]) -> List<Lodging> {
  // Nobody uses a room that's unfit for what they do there, or puts two uses in one room.
  claim every lodging in result { lodging.is_fit(temple) }
  claim every a in result {
    every b in result {
      if a.room == b.room { a == b }
    }
  }

  claim every lodging in result { had.has(lodging) or wants.has(lodging.use) }

  // A use goes without only if every room that would suit it is taken.
  claim every use in wants {
    result.any(lodging => lodging.use == use) or every room in Room.all {
      if use.need.is_met(temple, room) { result.any(lodging => lodging.room == room) }
    }
  }

  var chosen = List<Lodging>()
  for lodging in had {
    if lodging.is_fit(temple) and is_free(chosen, lodging.room) { chosen.push(lodging) }
  }

  for use in wants {
    if chosen.any(lodging => lodging.use == use) { continue }

    suitable = Room.all.filter(room => use.need.is_met(temple, room) and is_free(chosen, room))
    room = suitable.min_by(room => room.distance(use.near)) else continue
    chosen.push(Lodging { room, use })
  }

  chosen
}

fn is_free(lodgings: [Lodging], room: Room) -> Bool {
  lodgings.all(lodging => lodging.room != room)
}

pub fn Tenancy.use_of(self, room: Room) -> Use? {
  @lodgings.first_where(lodging => lodging.room == room)?.use
}

pub spec fn Tenancy.lives_in(self, room: Room) -> Bool {
  @people != :wayfarers and any lodging in @lodgings { lodging.room == room }
}

pub fn Tenancy.chief_room(self) -> Lodging? {
  use = try @people.chief_use()
  @lodgings.first_where(lodging => lodging.use == use)
}

// Keepsakes go in the chief room, or the museum. Wayfarers have neither.
pub fn Tenancy.keeping_room(self) -> Room? {
  claim if result is some(room) { @lives_in(room) }

  if @people != :antiquaries { return @chief_room()?.room }
  @lodgings.first_where(lodging => lodging.use == :museum)?.room
}

// The traces in a room that its present use doesn't account for.
pub fn Tenancy.old_traces(self, room: Room) -> List<Trace> {
  Trace.all.filter(
    trace => @use_of(room)?.trace != trace
      and @remnants.any(old_use => old_use.room == room and old_use.use.trace == trace)
  )
}

// Tenants who lose their chief room flee, and the ruin then lies empty for the century. Those who
// leave in their own time meet the people who come after them.
pub fn Tenancy.turn_over(edit self, edit site: Site) {
  claim self == old self or @lodgings.is_empty()
  claim site.continues(old site)

  is_last_century = site.year >= antiquaries_year
  lost = if @chief_room() is some(chief) and not chief.is_fit(site.ruin) { chief } else { none }
  if lost is none and not is_last_century and site.year - @since < 100 * @people.stay { return }

  if @people != :wayfarers { site.record(:left(@people, lost)) }
  site.wait_until(site.year + 1)
  @people = if is_last_century {
    :antiquaries
  } else if lost is none {
    newcomers(site)
  } else {
    :wayfarers
  }

  @since = site.year / 100 * 100
  @lodgings.clear()
  if @people != :wayfarers { site.record(:arrived(@people)) }
}

fn newcomers(site: Site) -> People {
  willing = People.all.filter(
    people => people.appeal(site.ruin) > 0
      and not site.events.any(event => event.what == :arrived(people))
      and people.chief_use() is some(chief)
      and Room.all.any(room => chief.need.is_met(site.ruin, room))
  )
  willing.max_by(people => people.appeal(site.ruin)) else :wayfarers
}

pub fn Tenancy.move_in(edit self, edit site: Site) {
  proved require every lodging in @lodgings { lodging.use.people == @people }
  claim @suits(site.ruin)
  claim site.continues(old site)

  chosen = choose_rooms(site.ruin, @people.wants(), @lodgings)
  for lodging in @lodgings {
    if not chosen.has(lodging) { site.record(:gave_up(lodging)) }
  }

  for lodging in chosen {
    if not @lodgings.has(lodging) { site.record(:took(lodging)) }
  }

  @lodgings = chosen
  @remnants.retain(remnant => remnant.use.trace.lasts or site.ruin.shelter(remnant.room) != :open)
  for lodging in @lodgings {
    smoke_escapes = lodging.use.trace == :soot and site.ruin.shelter(lodging.room) == :open
    if not smoke_escapes { @remnants.push_unique(lodging) }
  }
}
