// The temple as its builders drew it: nine rooms, six seats for stones in each, and what rests on
// what.

// `title` is the builders' name for a room. Later tenants may have lost it, and go by `bearing`.
pub table Room | title: Str  | bearing: Str | column: Int | row: Int {
  library      | "Library"   | "north-west" | 0           | 0
  sanctum      | "Sanctum"   | "north"      | 1           | 0
  treasury     | "Treasury"  | "north-east" | 2           | 0
  dormitory    | "Dormitory" | "west"       | 0           | 1
  hall         | "Hall"      | "middle"     | 1           | 1
  cistern      | "Cistern"   | "east"       | 2           | 1
  kitchen      | "Kitchen"   | "south-west" | 0           | 2
  gate         | "Gate"      | "south"      | 1           | 2
  tower        | "Tower"     | "south-east" | 2           | 2
}

pub table Direction | columns: Int | rows: Int {
  north             | 0            | -1
  east              | 1            | 0
  south             | 0            | 1
  west              | -1           | 0
}

pub fn Room.toward(self, direction: Direction) -> Room? {
  Room.all.first_where(
    room => room.column == @column + direction.columns and room.row == @row + direction.rows
  )
}

pub fn Room.distance(self, other: Room) -> Int {
  (@column - other.column).abs() + (@row - other.row).abs()
}

// Tier 0 stands on the ground.
pub table Part  | title: Str       | tier: Int {
  west_pillar   | "west pillar"    | 0
  middle_pillar | "middle pillar"  | 0
  east_pillar   | "east pillar"    | 0
  west_slab     | "west roof slab" | 1
  east_slab     | "east roof slab" | 1
  crown         | "crown"          | 2
}

// A place in the structure, which holds one stone.
pub data Seat { room: Room, part: Part }

// Whether `upper` needs a stone in `lower`. A slab spans two pillars, and a crown both slabs. The
// side rooms also lean their inner slabs on the middle rooms' pillars, so a collapse can spread.
pub fn bears(lower: Seat, upper: Seat) -> Bool {
  // Support leads down to the ground, so stones can't hold each other up in a ring.
  claim if result { lower.part.tier == upper.part.tier - 1 }

  if lower.room == upper.room {
    return match upper.part {
      :west_slab => lower.part is :west_pillar | :middle_pillar
      :east_slab => lower.part is :middle_pillar | :east_pillar
      :crown => lower.part is :west_slab | :east_slab
      :west_pillar | :middle_pillar | :east_pillar => false
    }
  }

  if lower.room.column != 1 or lower.room.row != upper.room.row { return false }
  if upper.room.column == 0 {
    return lower.part == :west_pillar and upper.part == :east_slab
  }

  lower.part == :east_pillar and upper.part == :west_slab
}

pub const seats: List<Seat> = Room.all.flat_map(room => Part.all.map(part => Seat { room, part }))

pub fn Seat.supports(self) -> List<Seat> { seats.filter(lower => bears(lower, self)) }

test "doors lead both ways, and none leads out of the grid" {
  room = each(Room.all)
  for next in Direction.all.filter_map(way => room.toward(way)) {
    expect Direction.all.any(way => next.toward(way) == room) and room.distance(next) == 1
  }

  expect Room.gate.toward(:north) == :hall and Room.gate.toward(:south) is none
}

test "only pillars stand by themselves" {
  seat = each(seats)
  expect if seat.part.tier == 0 { seat.supports().is_empty() } else { seat.supports().size >= 2 }
}

test "a side room leans on its neighbor" {
  expect Seat { room: :kitchen, part: :east_slab }.supports() == [
    Seat { room: :kitchen, part: :middle_pillar },
    Seat { room: :kitchen, part: :east_pillar },
    Seat { room: :gate, part: :west_pillar },
  ]
}
