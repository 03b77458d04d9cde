// There are only 54 histories, so these tests look at every one.
import ./hindsight { resident, under }
import ./peoples { People, Use, ten_peoples }
import ./plan { Part, Room, Seat }
import ./ruin { Place }
import ./tenancy { Lodging }

test "replaying the chronicle puts every stone where each century has it" {
  story = grow(each(Figure.all))
  expect story.ages.map(age => age.year) == [0, 100, 200, 300, 400, 500, 600, 700, 800, 900, 1000]
  expect story.events.map(event => event.year).is_sorted()
  for century in 0..=10 {
    var places = Figure.all.map(figure => Place.built(figure.home()))
    for event in story.past(century) {
      :moved(move) = event.what else continue
      expect places[Int(move.figure)] == move.from and move.to != move.from
      places[Int(move.figure)] = move.to
    }

    expect story.ages[century].ruin.stones.map(stone => stone.place) == places
  }
}

test "each seed grows its own history, and always the same one" {
  var seen = Set<List<Place>>()
  for seed in Figure.all {
    story = grow(seed)
    expect story.events == grow(seed).events
    seen.add(story.ages.flat_map(age => age.ruin.stones.map(stone => stone.place)))
  }

  expect seen.size == 54
}

fn slabs_over(temple: Ruin, room: Room) -> Int {
  temple.stones.count(
    stone => stone.place is :built(seat) and seat.room == room and seat.part.tier == 1
  )
}

fn suits(temple: Ruin, lodging: Lodging) -> Bool {
  slabs = slabs_over(temple, lodging.room)
  match lodging.use.need {
    :roof => slabs == 2
    :cover => slabs >= 1
    :light => slabs <= 1
    :tree => temple.fig[Int(lodging.room)] is :trunk(_)
  }
}

test "tenants always have a room, and each one that they use is fit for it" {
  for age in grow(each(Figure.all)).ages {
    expect age.tenants.lodgings.is_empty() == (age.tenants.people == :wayfarers)
    for lodging in age.tenants.lodgings {
      expect lodging.use.people == age.tenants.people
      expect suits(age.ruin, lodging)
    }
  }
}

test "every people comes in some history" {
  came = Figure.all.flat_map(seed => grow(seed).ages.map(age => age.tenants.people))
  expect People.all.all(people => came.has(people))
}

test "every history turns carvings into doorsteps, and ends with something standing" {
  last = grow(each(Figure.all)).ages[10].ruin
  expect last.stones.any(stone => stone.place is :reused(_, :doorstep))
  expect 15 <= last.stones.count(stone => stone.place is :built(_)) <= 45
}

// This works out support from the spec's words and the drawing, without asking `plan.bears`.
fn reaches_ground(temple: Ruin, room: Room, part: Part) -> Bool {
  if not temple.stones.any(stone => stone.place == :built(Seat { room, part })) { return false }
  if temple.fig[Int(room)] == :trunk(part) { return true }

  under(Seat { room, part }).all(lower => reaches_ground(temple, lower.room, lower.part))
}

test "the weight of every standing stone reaches the ground" {
  for age in grow(each(Figure.all)).ages {
    for stone in age.ruin.stones {
      if stone.place is :built(seat) { expect reaches_ground(age.ruin, seat.room, seat.part) }
    }
  }
}

test "no century takes a carving from a stone" {
  ages = grow(each(Figure.all)).ages
  for century in 1..=10 {
    for at, stone in ages[century].ruin.stones {
      was = ages[century - 1].ruin.stones[at]
      expect stone.figure == Figure.all[at]
      expect stone.inscriptions.first_items(was.inscriptions.size) == was.inscriptions
    }
  }
}

test "no people comes twice, and the chronicle knows who is here" {
  story = grow(each(Figure.all))
  tenants = story.ages.map(age => age.tenants.people)
  expect tenants == story.ages.map(age => resident(story.events, age.year))
  expect tenants[0] == :priests and tenants.find(:antiquaries) == 10

  stays = tenants.chunks_by(people => people).map(stay => stay[0])
  for people in ten_peoples {
    expect stays.count(other => other == people) <= 1
    expect story.events.count(event => event.what == :arrived(people)) <= 1
  }
}

test "tenants flee if they lose their chief room, and else stay their time and meet the next" {
  story = grow(each(Figure.all))
  for century in 1..=10 {
    was = story.ages[century - 1]
    elders = was.tenants.people
    now = story.ages[century].tenants.people
    if elders == :wayfarers {
      expect now != :wayfarers
      continue
    }

    chief = was.tenants.lodgings.min_by(lodging => Int(lodging.use)) else panic("they had no room")
    expect Use.all.first_where(use => use.people == elders) == chief.use

    // They decide in the middle of the century, once the fig and the weather have done their work.
    var temple = copy was.ruin
    for event in story.events.filter(event => was.year < event.year < was.year + 50) {
      if event.what is :trunk_died(room, _) { temple.grow(room, :stump) }
      if event.what is :moved(move) { temple.move(move.figure, move.to) }
    }

    left = story.events
      .filter(event => was.year < event.year <= was.year + 100 and event.what is :left(_, _))
      .map(event => event.what)
    stayed = story.ages[1..century].count(age => age.tenants.people == elders)
    if not suits(temple, chief) {
      expect left == [:left(elders, chief)]
      expect now == if century == 10 { :antiquaries } else { :wayfarers }
    } else if stayed == elders.stay or century == 10 {
      expect left == [:left(elders, none)] and now != elders and now != :wayfarers
    } else {
      expect left == [] and now == elders
    }
  }
}

test "a trace is left by a use, and goes only when rain can reach it" {
  var traces = List<Lodging>()
  for age in grow(each(Figure.all)).ages {
    traces.retain(left => left.use.trace.lasts or slabs_over(age.ruin, left.room) > 0)
    for lodging in age.tenants.lodgings { traces.push_unique(lodging) }
    traces.retain(left => left.use.trace != :soot or slabs_over(age.ruin, left.room) > 0)
    expect age.tenants.remnants == traces
  }
}

test "every stump sprouts in the next century, and is a trunk again if it finds daylight" {
  story = grow(each(Figure.all))
  for century in 0..10 {
    for room in Room.all.filter(room => story.ages[century].ruin.growth(room) == :stump) {
      expect story.ages[century + 1].ruin.growth(room) == :rootlets
      if century + 3 <= 10 and slabs_over(story.ages[century + 2].ruin, room) < 2 {
        expect story.events.any(
          event => event.what == :trunk_rose(room) and event.year / 100 == century + 2
        )
      }
    }
  }
}

test "replaying the chronicle gives each century's tenants the rooms that they have" {
  story = grow(each(Figure.all))
  var held = Set.of(story.ages[0].tenants.lodgings)
  for century, age in story.ages {
    for event in story.past(century).filter(event => event.year > age.year - 100) {
      match event.what {
        :left(_, _) => held.clear()
        :took(lodging) => {
          expect not held.any(other => other.room == lodging.room or other.use == lodging.use)
          held.add(lodging)
        }
        :gave_up(lodging) => {
          expect held.has(lodging) and not suits(age.ruin, lodging)
          held.retain(other => other != lodging)
        }
        else => {}
      }
    }

    expect held == Set.of(age.tenants.lodgings)
  }
}
