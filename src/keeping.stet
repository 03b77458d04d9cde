// What befalls the keepsakes. It all follows from the chronicle, and changes nothing there.
import ./chronicle { Event }
import ./keepsakes { Keepsake }
import ./peoples { People }
import ./plan { Room }
import ./tenancy { Tenancy }
import ./weather

// `found_in` is none while a keepsake is still with its owners.
pub type State = kept(People, found_in: Room?) | lying | buried

pub type Fate =
  | brought(People)
  | left(People)
  | hidden(People)  // as they fled
  | flooded
  | under_leaves
  | found(People, from: Room)
  | dug_up(People, from: Room)

// Something that befell a keepsake, and the room that it was in afterward.
pub data Turn { year: Int, fate: Fate, room: Room }

// A keepsake that has come to the temple. Its past begins with its coming.
pub type Find {
  pub readonly keepsake: Keepsake,
  pub readonly room: Room,
  pub readonly state: State,
  pub readonly past: List<Turn>,
}

// No keepsake is in two places, and that of the present people is in one.
pub spec fn is_inventory(finds: [Find], people: People) -> Bool {
  opaque
  (every a in 0..finds.size {
    every b in 0..finds.size {
      if a != b { finds[a].keepsake != finds[b].keepsake }
    }
  })
    and every keepsake: Keepsake {
      if keepsake.owners == people {
        any find in finds { find.keepsake == keepsake }
      }
    }
}

// No keepsake is lost or changes its rank by age, and a new one is with its owners.
pub spec fn follow_on(before: [Find], after: [Find], tenants: Tenancy) -> Bool {
  opaque
  before.size <= after.size and every at, now in after {
    if at < before.size {
      stayed_or_was_taken(before[at], now, tenants)
    } else {
      now.keepsake.owners == tenants.people and is_kept_by(tenants, now, found_in: none)
    }
  }
}

spec fn stayed_or_was_taken(was: Find, now: Find, tenants: Tenancy) -> Bool {
  now.keepsake == was.keepsake and (now.room == was.room or is_kept_by(tenants, now, was.room))
}

spec fn is_kept_by(tenants: Tenancy, find: Find, found_in: Room?) -> Bool {
  find.state == :kept(tenants.people, found_in) and tenants.lives_in(find.room)
}

pub fn of_founders(founders: Tenancy) -> List<Find> {
  claim if founders.people == :priests {
    is_inventory(result, founders.people) and follow_on([], result, founders)
  }

  [bring(:gong, founders, 0)]
}

fn bring(keepsake: Keepsake, owners: Tenancy, year: Int) -> Find {
  room = owners.keeping_room() else panic("nobody comes without finding a chief room")
  coming = Turn { year, fate: :brought(owners.people), room }
  Find { keepsake, room, state: :kept(owners.people, none), past: [coming] }
}

// The keepsakes after a century's events, oldest first. Its tenants chose their rooms in `year`.
pub fn pass_century(finds: [Find], events: [Event], tenants: Tenancy, year: Int) -> List<Find> {
  claim follow_on(finds, result, tenants)
  claim every elders: People {
    if is_inventory(finds, elders) { is_inventory(result, tenants.people) }
  }

  var after = finds.map(find => find.a_century_on(events, tenants, year))
  keepsake = keepsakes.brought_by(tenants.people) else return after
  if finds.any(find => find.keepsake == keepsake) { return after }

  arrival = events.first_where(event => event.what == :arrived(tenants.people))
    else panic("an arrival is always recorded")
  after.push(bring(keepsake, tenants, arrival.year))
  after
}

// The weather has passed, and the last tenants have gone, before anyone chooses rooms.
fn Find.a_century_on(self, events: [Event], tenants: Tenancy, year: Int) -> Find {
  claim stayed_or_was_taken(self, result, tenants)

  var find = self
  for event in events { find.endure(event) }
  find.take_if_found(events, tenants, year)
  find
}

fn Find.endure(edit self, event: Event) {
  claim @keepsake == old @keepsake and @room == old @room

  // No weather touches what's being kept, or uncovers what's buried.
  claim if old @state is :kept(_, _) and event.what is not :left(_, _) { self == old self }
  claim if old @state == :buried { self == old self }

  match (@state, event.what) {
    (:kept(_, _), :left(people, none)) => @become(:lying, :left(people), event.year)
    (:kept(_, _), :left(people, some(_))) => @become(:buried, :hidden(people), event.year)
    (:lying, :struck(:flood)) if weather.is_by_river(@room) =>
      @become(:buried, :flooded, event.year)
    (:lying, :moved(move)) if move.cause == :leaves and move.to == :buried(@room) =>
      @become(:buried, :under_leaves, event.year)
    else => {}
  }
}

fn Find.take_if_found(edit self, events: [Event], tenants: Tenancy, year: Int) {
  (people, from) = (tenants.people, @room)
  is_dug = tenants.use_of(from) == :trench
    or events.any(
      event => event.what is :moved(move)
        and move.from == :buried(from)
        and move.cause == :hands(people)
    )
  fate: Fate = match @state {
    :lying if is_dug or tenants.use_of(from) is not none => :found(people, from)
    :buried if is_dug => :dug_up(people, from)
    else => return
  }

  @room = tenants.keeping_room() else panic("all who search have a room for what they find")
  @become(:kept(people, from), fate, year)
}

fn Find.become(edit self, state: State, fate: Fate, year: Int) {
  @state = state
  @past.push(Turn { year, fate, room: @room })
}
