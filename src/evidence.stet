// All that an inhabitant has to go on. Speech is made from this alone, and never sees the history.
import ./carvings { Figure }
import ./history { Age }
import ./keepsakes { Look }
import ./peoples { People, Trace, Use }
import ./plan { Room }
import ./ruin { Growth, Place, Shelter }
import ./subjects { Subject }
import ./tales { Tale }
import ./tenancy { Lodging }

pub type Sight =
  | carving(Figure, Place)
  | writing(Figure)  // only that there is some, since what it says comes as a tale
  | roof(Room, Shelter)
  | growth(Room, Growth)
  | trace(Room, Trace)
  | own_use(Room, Use)
  | thing(Look)  // a keepsake, whose name can't be seen

// Only this module can make one.
pub type Evidence {
  pub readonly people: People,
  pub readonly seen: List<Sight>,
  pub readonly told: List<Tale>,
  pub readonly found_in: Room?,  // Its finders remember this of a keepsake, but it's no tale.
}

spec fn is_exposed(place: Place) -> Bool { place is not (:buried(_) | :reused(_, :paving)) }

// Whether the thing is there to be seen in this age.
spec fn survives(age: Age, sight: Sight) -> Bool {
  match sight {
    :carving(figure, place) => is_exposed(place)
      and any stone in age.ruin.stones { stone.figure == figure and stone.place == place }
    :writing(figure) => any stone in age.ruin.stones {
      stone.figure == figure and is_exposed(stone.place) and not stone.inscriptions.is_empty()
    }
    :roof(room, shelter) => age.ruin.shelter(room) == shelter
    :growth(room, growth) => age.ruin.fig.get(Int(room)) == growth
    :trace(room, trace) => any remnant in age.tenants.remnants {
      remnant.room == room and remnant.use.trace == trace
    }
    :own_use(room, use) => any lodging in age.tenants.lodgings {
      lodging.room == room and lodging.use == use
    }
    :thing(look) => any find in age.finds { find.keepsake.look == look and find.state != :buried }
  }
}

spec fn is_to_the_point(sight: Sight, subject: Subject) -> Bool {
  match subject {
    :stone(figure) => sight == :writing(figure) or (sight is :carving(seen, _) and seen == figure)
    :room(room) | :trace(room, _) => match sight {
      :carving(_, place) => place.room() == room
      :roof(there, _) | :growth(there, _) | :trace(there, _) | :own_use(there, _) => there == room
      :writing(_) | :thing(_) => false
    }
    :keepsake(keepsake) => sight == :thing(keepsake.look)
    :fig | :people | :one_people(_) | :temple => true
  }
}

spec fn tells_of_move_into(age: Age, tale: Tale, room: Room) -> Bool {
  :carried(figure) = tale.gist else return false
  age.ruin.place(figure).room() == room and is_exposed(age.ruin.place(figure))
}

pub fn gather(age: Age, subject: Subject) -> Evidence {
  // Everything that they go on survives in their time, or has been handed down to them.
  claim result.people == age.tenants.people
  claim every sight in result.seen { survives(age, sight) }
  claim every tale in result.told { age.lore.has(tale) }

  // They overlook neither a stone that's in sight, nor a tale about one.
  claim if subject is :stone(figure) {
    every stone in age.ruin.stones {
      if stone.figure == figure and is_exposed(stone.place) {
        result.seen.has(:carving(figure, stone.place))
      }
    }
  }

  claim if subject is :stone(figure) {
    every tale in age.lore {
      if tale.gist.figure() == figure { result.told.has(tale) }
    }
  }

  // Speech says "it" and "here", so a sight or a tale of another stone or room would be a false
  // one.
  claim every sight in result.seen { is_to_the_point(sight, subject) }
  claim if subject is :stone(figure) {
    every tale in result.told { tale.gist.figure() == figure }
  }

  // Asked about a room, they also remember which of the stones that they see there were moved.
  claim if subject is :room(room) {
    every tale in age.lore {
      result.told.has(tale) == (tale.gist.room() == room or tells_of_move_into(age, tale, room))
    }
  }

  claim if subject is :trace(room, trace) {
    every tale in age.lore {
      result.told.has(tale)
        == (tale.gist is :used(there, use) and there == room and use.trace == trace)
    }
  }

  // Asked about the people, they overlook no tale from another people, whatever it's about.
  claim if subject is :people {
    every tale in age.lore {
      if tale.source != age.tenants.people { result.told.has(tale) }
    }
  }

  // Asked about a keepsake, they go on its tale and no other, and see it unless it's buried.
  claim if subject is :keepsake(keepsake) {
    (every tale in age.lore { result.told.has(tale) == (tale.gist == :keepsake(keepsake)) })
      and every find in age.finds {
        if find.keepsake == keepsake and find.state != :buried {
          result.seen.has(:thing(keepsake.look))
        }
      }
  }

  // Asked about one people, they go on all the tales from them that still have their names, and on
  // legends only if there are no such tales.
  claim if subject is :one_people(people) {
    every tale in age.lore {
      result.told.has(tale)
        == (tale.source == people
          and (not tale.is_legend() or every other in age.lore {
            if other.source == people { other.is_legend() }
          }))
    }
  }

  // Only the people who found it and still keep it know where it was found.
  claim if result.found_in is some(room) {
    any find in age.finds {
      subject == :keepsake(find.keepsake) and find.state == :kept(age.tenants.people, room)
    }
  }

  told = age.lore.filter(tale => speaks_of(tale, subject, age))
  Evidence {
    people: age.tenants.people,
    seen: survey(age).filter(sight => shows(sight, subject, told)),
    told: in_telling_order(told),
    found_in: finding(age, subject),
  }
}

// Tales of the ruin itself come before tales of keepsakes. Earlier peoples are named in this order,
// and grounds are listed in it, so a people that's remembered only for its keepsake is named last.
fn in_telling_order(told: [Tale]) -> List<Tale> {
  told.sorted_by(tale => tale.gist is :keepsake(_))
}

// The chief room of the people that was asked about, as the tales have it. Those that were heard
// come before those that were read, and older ones first.
pub fn Evidence.chief_room(self) -> Lodging? {
  claim if result is some(chief) {
    any tale in @told { tale.gist == :used(chief.room, chief.use) }
  }

  @told
    .filter_map(tale => if tale.gist is :used(room, use) { Lodging { room, use } } else { none })
    .first_where(lodging => lodging.use.is_chief())
}

fn finding(age: Age, subject: Subject) -> Room? {
  :keepsake(keepsake) = subject else return none
  :kept(keepers, found_in) = (try age.find(keepsake)).state else return none
  if keepers == age.tenants.people { found_in } else { none }
}

fn survey(age: Age) -> List<Sight> {
  claim every sight in result { survives(age, sight) }
  claim every stone in age.ruin.stones {
    if is_exposed(stone.place) { result.has(:carving(stone.figure, stone.place)) }
  }

  claim every find in age.finds {
    if find.state != :buried { result.has(:thing(find.keepsake.look)) }
  }

  var sights = List<Sight>()
  for stone in age.ruin.stones {
    if not stone.place.is_in_sight() { continue }
    sights.push(:carving(stone.figure, stone.place))
    if not stone.inscriptions.is_empty() { sights.push(:writing(stone.figure)) }
  }

  for room in Room.all {
    sights.push(:roof(room, age.ruin.shelter(room)))
    sights.push(:growth(room, age.ruin.growth(room)))
  }

  for remnant in age.tenants.remnants {
    sights.push_unique(:trace(remnant.room, remnant.use.trace))
  }

  for find in age.finds {
    if find.state != :buried { sights.push(:thing(find.keepsake.look)) }
  }

  for lodging in age.tenants.lodgings { sights.push(:own_use(lodging.room, lodging.use)) }
  sights
}

fn shows(sight: Sight, subject: Subject, told: [Tale]) -> Bool {
  match subject {
    :stone(figure) => sight is :carving(seen, _) | :writing(seen) and seen == figure
    :keepsake(keepsake) => sight == :thing(keepsake.look)
    :room(room) => match sight {
      :carving(_, place) => place.room() == room
      :roof(there, _) | :growth(there, _) | :trace(there, _) | :own_use(there, _) => there == room
      :writing(_) | :thing(_) => false
    }
    :trace(room, trace) => sight == :trace(room, trace)
      or (sight is :own_use(there, use) and there == room and use.trace == trace)
    :fig => sight is :growth(_, growth) and growth != :bare
    :people => sight is :own_use(_, _)
    // Only a tale says whose a thing or some writing is.
    :one_people(people) => match sight {
      :own_use(_, use) => use.people == people
      :writing(figure) => told.any(tale => tale.read_from == figure)
      :thing(look) => told.any(tale => tale.gist is :keepsake(thing) and thing.look == look)
      :carving(_, _) | :roof(_, _) | :growth(_, _) | :trace(_, _) => false
    }
    :temple => sight is :roof(_, _)
  }
}

fn speaks_of(tale: Tale, subject: Subject, age: Age) -> Bool {
  match subject {
    :stone(figure) => tale.gist.figure() == figure
    :keepsake(keepsake) => tale.gist == :keepsake(keepsake)
    :room(room) if tale.gist is :carried(figure) => {
      place = age.ruin.place(figure)
      place.room() == room and place.is_in_sight()
    }
    :room(room) => tale.gist.room() == room
    :trace(room, trace) => tale.gist is :used(there, use) and there == room and use.trace == trace
    :fig => tale.gist is :first_trunk(_) | :roof_fell(_, :roots | :dead_trunk)
    // Any tale from an earlier people shows that they were here, whatever it's about.
    :people => tale.source != age.tenants.people or tale.gist is :used(_, _)
    // A legend has lost its names, so nobody ties it to a people that they can name.
    :one_people(people) =>
      tale.source == people and not (tale.is_legend() and can_name(age, people))
    :temple => tale.gist is :used(_, _) and tale.source == :priests
  }
}

fn can_name(age: Age, people: People) -> Bool {
  age.lore.any(tale => tale.source == people and not tale.is_legend())
}

test "a buried stone is no evidence, though a tale of it is" {
  age = history.grow(:ox).ages[0]
  expect gather(age, :stone(:hawk)).seen
    == [:carving(:hawk, age.ruin.place(:hawk)), :writing(:hawk)]

  var flooded = copy age
  flooded.ruin.move(:hawk, :buried(:tower))
  expect gather(flooded, :stone(:hawk)).seen.is_empty()
  expect gather(flooded, :stone(:hawk)).told == [Tale { gist: :meaning(:hawk), source: :priests }]
}

test "a room's evidence is what's in it, and what's told of it" {
  found = gather(history.grow(:ox).ages[0], :room(:gate))
  expect found.seen.count(sight => sight is :carving(_, _)) == 6
    and found.seen.has(:roof(:gate, :roofed))
  expect found.told.map(tale => tale.gist) == [:used(:gate, :porch)]
}
