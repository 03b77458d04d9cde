// There are only 54 histories, so these tests look at every one.
import ./hindsight { under }
import ./peoples { People }
import ./plan { Part, Room, Seat }
import ./ruin { Place }

test "replaying the chronicle puts every stone where each century has it" {
  story = grow(each(Figure.all))
  expect story.ages.map(age => age.year) == [0, 100, 200, 300, 400, 500, 600, 700, 800, 900, 1000]
  expect story.events.map(event => event.year).is_sorted()
  for century in 0..=10 {
    var places = Figure.all.map(figure => Place.built(figure.home()))
    for event in story.past(century) {
      :moved(move) = event.what else continue
      expect places[Int(move.figure)] == move.from and move.to != move.from
      places[Int(move.figure)] = move.to
    }

    expect story.ages[century].ruin.stones.map(stone => stone.place) == places
  }
}

test "each seed grows its own history, and always the same one" {
  var seen = Set<List<Place>>()
  for seed in Figure.all {
    story = grow(seed)
    expect story.events == grow(seed).events
    seen.add(story.ages.flat_map(age => age.ruin.stones.map(stone => stone.place)))
  }

  expect seen.size == 54
}

test "tenants always have a room, and each one that they use is fit for it" {
  for age in grow(each(Figure.all)).ages {
    expect age.tenants.lodgings.is_empty() == (age.tenants.people == :wayfarers)
    for lodging in age.tenants.lodgings {
      slabs = age.ruin.stones.count(
        stone => stone.place is :built(seat) and seat.room == lodging.room and seat.part.tier == 1
      )
      expect lodging.use.people == age.tenants.people
      expect match lodging.use.need {
        :roof => slabs == 2
        :cover => slabs >= 1
        :light => slabs <= 1
        :tree => age.ruin.fig[Int(lodging.room)] is :trunk(_)
      }
    }
  }
}

test "every people comes in some history" {
  came = Figure.all.flat_map(seed => grow(seed).ages.map(age => age.tenants.people))
  expect People.all.all(people => came.has(people))
}

test "every history turns carvings into doorsteps, and ends with something standing" {
  last = grow(each(Figure.all)).ages[10].ruin
  expect last.stones.any(stone => stone.place is :reused(_, :doorstep))
  expect 15 <= last.stones.count(stone => stone.place is :built(_)) <= 45
}

// This works out support from the spec's words and the drawing, without asking `plan.bears`.
fn reaches_ground(temple: Ruin, room: Room, part: Part) -> Bool {
  if not temple.stones.any(stone => stone.place == :built(Seat { room, part })) { return false }
  if temple.fig[Int(room)] == :trunk(part) { return true }

  under(Seat { room, part }).all(lower => reaches_ground(temple, lower.room, lower.part))
}

test "the weight of every standing stone reaches the ground" {
  for age in grow(each(Figure.all)).ages {
    for stone in age.ruin.stones {
      if stone.place is :built(seat) { expect reaches_ground(age.ruin, seat.room, seat.part) }
    }
  }
}

test "no century takes a carving from a stone" {
  ages = grow(each(Figure.all)).ages
  for century in 1..=10 {
    for at, stone in ages[century].ruin.stones {
      was = ages[century - 1].ruin.stones[at]
      expect stone.figure == Figure.all[at]
      expect stone.inscriptions.first_items(was.inscriptions.size) == was.inscriptions
    }
  }
}
