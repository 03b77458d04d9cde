// The temple at one moment: where each stone is, and how far the fig has grown in each room. Stones
// move only through this module, which keeps the rules about places, carvings and support.
import ./carvings { Figure }
import ./plan { Part, Room, Seat }
import ./tales { Inscription }

// What a later tenant can make of a loose stone. A room has a spot for one of each.
pub table Job | title: Str {
  doorstep    | "doorstep"
  paving      | "face-down doorstep"
  hearth      | "hearthstone"
  trough      | "trough"
  bench       | "bench"
  altar       | "altar"
}

pub type Place = built(Seat) | fallen(Room) | buried(Room) | reused(Room, Job)

pub fn Place.room(self) -> Room {
  match self {
    :built(seat) => seat.room
    :fallen(room) | :buried(room) | :reused(room, _) => room
  }
}

// Any number of stones can lie in a room, but a seat or a job takes only one.
pub fn Place.takes_one(self) -> Bool { self is :built(_) | :reused(_, _) }

// Whether an inhabitant can see the carvings of a stone that's here.
pub fn Place.is_in_sight(self) -> Bool {
  match self {
    :built(_) | :fallen(_) => true
    :buried(_) => false
    :reused(_, job) => job != :paving
  }
}

pub data Stone { figure: Figure, place: Place, inscriptions: List<Inscription> = [] }

// A trunk may have grown around one part of its room, which then needs nothing under it.
pub type Growth = bare | rootlets | roots | trunk(Part?) | stump

pub type Ruin { pub readonly stones: List<Stone>, pub readonly fig: List<Growth> }
  claim @fig.size == Room.all.size

  // Each of the builders' stones is here once, with its own figure and its one place.
  claim is_complete(@stones)

  // No two stones share a seat or a job.
  claim is_uncrowded(@stones)

  // Nothing stands without support.
  claim every stone in @stones { is_steady(@stones, @fig, stone.place) }

  // Whatever is done to the ruin, each stone keeps its figure and all that has been cut on it.
  claim every method { keeps_carvings((old self).stones, @stones) }

pub spec fn keeps_carvings(before: [Stone], after: [Stone]) -> Bool {
  after.size == before.size and every at, was in before {
    after[at].figure == was.figure
      and every inscription in was.inscriptions { after[at].inscriptions.has(inscription) }
  }
}

spec fn is_complete(stones: [Stone]) -> Bool {
  stones.size == Figure.all.size and every at, stone in stones { Int(stone.figure) == at }
}

spec fn is_uncrowded(stones: [Stone]) -> Bool {
  every a in 0..stones.size {
    every b in 0..stones.size {
      if a != b and stones[a].place.takes_one() { stones[a].place != stones[b].place }
    }
  }
}

// A stone is steady on the ground, in a trunk's grip, or with a stone in every seat that bears it.
spec fn is_steady(stones: [Stone], fig: [Growth], place: Place) -> Bool {
  :built(seat) = place else return true
  fig.get(Int(seat.room)) == :trunk(seat.part) or is_borne(stones, seat)
}

spec fn is_borne(stones: [Stone], seat: Seat) -> Bool {
  every lower in plan.seats {
    if plan.bears(lower, seat) {
      any stone in stones { stone.place == :built(lower) }
    }
  }
}

fn has_support(stones: [Stone], fig: [Growth], place: Place) -> Bool {
  claim result == is_steady(stones, fig, place)

  :built(seat) = place else return true
  if fig.get(Int(seat.room)) == :trunk(seat.part) { return true }
  plan.seats.all(
    lower => not plan.bears(lower, seat) or stones.any(stone => stone.place == :built(lower))
  )
}

// Whether a stone has stayed where it was, or else had lost its support and dropped to the floor.
spec fn stayed_or_fell(was: Stone, now: Stone, stones: [Stone], fig: [Growth]) -> Bool {
  now == was
    or (now == Stone { ..was, place: :fallen(was.place.room()) }
      and not is_steady(stones, fig, was.place))
}

// Drops stones until all that stand have support.
fn settle(edit stones: List<Stone>, fig: [Growth]) {
  claim stones.size == old stones.size
  claim every stone in stones { is_steady(stones, fig, stone.place) }
  claim every at, was in old stones { stayed_or_fell(was, stones[at], stones, fig) }
  claim if every was in old stones { is_steady(old stones, fig, was.place) } {
    stones == old stones
  }

  while stones.find_where(stone => not has_support(stones, fig, stone.place)) is some(loose) {
    stones[loose].place = :fallen(stones[loose].place.room())
  }
}

// The temple on the day that it's finished.
pub fn Ruin.new() -> Ruin {
  claim every figure: Figure { result.place(figure) == :built(figure.home()) }

  var stones = Figure.all.map(figure => Stone { figure, place: :built(figure.home()) })
  fig = List.filled(Room.all.size, Growth.bare)
  settle(edit stones, fig)
  Ruin { stones, fig }
}

pub fn Ruin.stone(self, figure: Figure) -> read Stone { @stones[Int(figure)] }

pub fn Ruin.place(self, figure: Figure) -> Place { @stones[Int(figure)].place }

pub fn Ruin.growth(self, room: Room) -> Growth { @fig[Int(room)] }

pub fn Ruin.at(self, place: Place) -> List<Figure> {
  claim every figure: Figure { result.has(figure) == (@place(figure) == place) }

  @stones.filter(stone => stone.place == place).map(stone => stone.figure)
}

pub fn Ruin.occupant(self, seat: Seat) -> Figure? {
  claim every figure: Figure { (result == figure) == (@place(figure) == :built(seat)) }

  @at(:built(seat)).first()
}

pub fn Ruin.stone_used_as(self, job: Job, room: Room) -> Figure? {
  // A doorstep is a doorstep, whichever way up it lies.
  jobs: List<Job> = if job == :doorstep { [job, :paving] } else { [job] }
  jobs.flat_map(each => @at(:reused(room, each))).first()
}

pub fn Ruin.is_filled(self, seat: Seat) -> Bool {
  @stones.any(stone => stone.place == :built(seat))
}

// Whether the seat has all that it should rest on, without the fig's help.
pub fn Ruin.has_footing(self, seat: Seat) -> Bool {
  claim result == is_borne(@stones, seat)

  seat.supports().all(lower => @is_filled(lower))
}

pub fn Ruin.is_gripped(self, seat: Seat) -> Bool { @growth(seat.room) == :trunk(seat.part) }

// Nothing rests on a crown, or on a stone that's out of the structure.
pub spec fn Place.bears_nothing(self) -> Bool {
  if self is :built(seat) { seat.part == :crown }
}

pub spec fn Ruin.would_bear(self, place: Place) -> Bool {
  if place is :built(seat) { is_borne(@stones, seat) }
}

// Every room has the roof and the fig that it had.
pub spec fn Ruin.has_rooms_of(self, before: Ruin) -> Bool {
  @fig == before.fig and every room: Room { @shelter(room) == before.shelter(room) }
}

proof fn only_slabs_shelter(before: Ruin, after: Ruin) {
  require every figure: Figure {
    after.place(figure) == before.place(figure)
      or (before.place(figure).bears_nothing() and after.place(figure).bears_nothing())
  }

  claim every room: Room { after.shelter(room) == before.shelter(room) }

  prove every at, stone in before.stones {
    before.place(stone.figure) == stone.place
      and after.place(stone.figure) == after.stones[at].place
  }

  prove every seat: Seat {
    if seat.part != :crown { after.is_filled(seat) == before.is_filled(seat) }
  }
}

// Moves one stone, and lets fall whatever then lacks support.
pub fn Ruin.move(edit self, figure: Figure, to: Place) {
  require not to.takes_one() or @stones.all(stone => stone.place != to)

  claim @fig == old @fig
  claim every at, was in old @stones {
    stayed_or_fell(
      if was.figure == figure { Stone { ..was, place: to } } else { was },
      @stones[at],
      @stones,
      @fig,
    )
  }

  // Moving a stone that bears nothing, to a place that will bear it, brings nothing down.
  claim if (old self).place(figure).bears_nothing() and (old self).would_bear(to) {
    every other: Figure {
      @place(other) == if other == figure { to } else { (old self).place(other) }
    }
  }

  claim if (old self).place(figure).bears_nothing() and to is not :built(_) {
    @has_rooms_of(old self)
  } by {
    only_slabs_shelter(old self, self)
  }

  spec before = @stones
  @stones[Int(figure)].place = to
  prove if before[Int(figure)].place.bears_nothing() {
    every seat: Seat {
      if is_borne(before, seat) { is_borne(@stones, seat) }
    }
  }

  settle(edit @stones, @fig)
}

// Changes the fig in one room, and lets fall whatever then lacks support.
pub fn Ruin.grow(edit self, room: Room, growth: Growth) {
  claim every other: Room {
    @growth(other) == if other == room { growth } else { (old self).growth(other) }
  }

  claim every at, was in old @stones { stayed_or_fell(was, @stones[at], @stones, @fig) }

  @fig[Int(room)] = growth
  settle(edit @stones, @fig)
}

pub fn Ruin.inscribe(edit self, figure: Figure, take inscription: Inscription) {
  // The words go on that stone, after those that it had, and on no other.
  claim every at, was in old @stones {
    @stones[at].inscriptions
      == if was.figure == figure { was.inscriptions + [inscription] } else { was.inscriptions }
  }

  claim every at, stone in @stones { stone.place == (old @stones)[at].place }
  claim @has_rooms_of(old self)

  @stones[Int(figure)].inscriptions.push(inscription)
}

pub table Shelter | title: Str {
  open            | "open to the sky"
  half            | "half roofed"
  roofed          | "roofed"
}

pub fn Ruin.shelter(self, room: Room) -> Shelter {
  match [Part.west_slab, Part.east_slab].count(part => @is_filled(Seat { room, part })) {
    0 => :open
    1 => :half
    else => :roofed
  }
}
