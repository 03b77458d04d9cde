// What the inhabitants have been told. A tale starts with people who saw or did the thing, and
// reaches later ones only by mouth, or on a stone that they can see and read.
import random
import ./chronicle { Event, Happening }
import ./carvings { Figure }
import ./keepsakes
import ./peoples { People }
import ./ruin { Ruin, Stone, keeps_carvings }
import ./tales { Blame, Gist, Tale }
import ./tenancy { Tenancy }

pub fn of_founders(founders: Tenancy) -> List<Tale> {
  gists = Figure.all.map(figure => Gist.meaning(figure))
    + founders.lodgings.map(lodging => Gist.used(lodging.room, lodging.use))
    + [Gist.keepsake(:gong)]
  gists.map(gist => Tale { gist, source: :priests })
}

pub spec fn is_retold(lore: [Tale], tale: Tale) -> Bool {
  tale.read_from is none and any told in lore {
    tale.gist == told.gist
      and tale.source == told.source
      and tale.retellings == told.retellings + 1
      and tale.was_once_read == (told.read_from is not none or told.was_once_read)
  }
}

// Passes tales from one century's people to the next's. A people keeps all of its own. Newcomers
// remember every collapse and keepsake, and about two in three of the rest.
pub fn hand_down(lore: [Tale], from: People, to: People) -> List<Tale> {
  // Nothing is made up on the way.
  claim every tale in result { is_retold(lore, tale) }

  // No tale crosses a time when nobody lived here.
  claim if from == :wayfarers or to == :wayfarers { result.is_empty() }

  // A people that stays forgets nothing.
  claim if from == to and to != :wayfarers { result.size == lore.size }

  // Nor does anyone forget the tale of a keepsake.
  claim if from != :wayfarers and to != :wayfarers {
    every told in lore {
      if told.gist is :keepsake(_) {
        any tale in result { tale.gist == told.gist and tale.source == told.source }
      }
    }
  }

  var heard = List<Tale>()
  if from == :wayfarers or to == :wayfarers { return heard }

  var memory = random.new(Int(to))
  for tale in lore {
    // A tale that's always kept takes no draw, which would change the fate of those after it.
    if from == to or tale.gist is :roof_fell(_, _) | :keepsake(_) or memory.below(3) > 0 {
      heard.push(Tale {
        gist: tale.gist,
        source: tale.source,
        retellings: tale.retellings + 1,
        was_once_read: tale.is_from_writing(),
      })
    }
  }

  heard
}

pub spec fn is_legible(stones: [Stone], tale: Tale) -> Bool {
  any stone in stones {
    tale.read_from == stone.figure
      and stone.place is not (:buried(_) | :reused(_, :paving))
      and any inscription in stone.inscriptions {
        inscription.by == tale.source
          and any gist in inscription.gists { tale.gist == gist.as_read_in(stone.place.room()) }
      }
  }
}

pub proof fn stays_legible(before: [Stone], after: [Stone]) {
  require keeps_carvings(before, after),
    every at, stone in after { stone.place == before[at].place }
  claim every tale: Tale {
    if is_legible(before, tale) { is_legible(after, tale) }
  }
}

pub fn read_stones(stones: [Stone], people: People) -> List<Tale> {
  // Whatever is read is cut on a stone that's neither buried nor face down.
  claim every tale in result { is_legible(stones, tale) }
  claim if not people.can_write { result.is_empty() }

  var found = List<Tale>()
  for stone in stones {
    if not people.can_write or not stone.place.is_in_sight() { continue }
    for inscription in stone.inscriptions {
      for gist in inscription.gists {
        found.push(Tale {
          gist: gist.as_read_in(stone.place.room()),
          source: inscription.by,
          read_from: stone.figure,
        })
      }
    }
  }

  found
}

// What's read refreshes the same tale as it was heard.
pub fn merge(heard: [Tale], found: [Tale]) -> List<Tale> {
  claim every tale in result { heard.has(tale) or found.has(tale) }

  heard.filter(tale => not found.any(written => written.gist == tale.gist)) + found
}

spec fn tells_of(gist: Gist, what: Happening) -> Bool {
  match gist {
    :carried(figure) => what is :moved(move) and move.figure == figure and move.cause is :hands(_)
    :roof_fell(room, _) => what is :moved(move)
      and move.from is :built(seat)
      and seat.room == room
      and seat.part is :west_slab | :east_slab
      and move.to is :fallen(_)
    :first_trunk(room) => what == :trunk_rose(room)
    :used(room, use) => what is :took(lodging) and lodging.room == room and lodging.use == use
    :keepsake(keepsake) => what == :arrived(keepsake.owners)
    :meaning(_) | :reading(_) => false
  }
}

spec fn is_begun_by(people: People, tale: Tale) -> Bool {
  people != :wayfarers
    and tale.source == people
    and tale.retellings == 0
    and tale.read_from is none
    and not tale.was_once_read
}

pub spec fn is_witnessed(events: [Event], people: People, tale: Tale) -> Bool {
  is_begun_by(people, tale) and any event in events { tells_of(tale.gist, event.what) }
}

// The tales that a people begins from the events that it lived through.
pub fn witness(edit lore: List<Tale>, people: People, events: [Event]) {
  claim every tale in lore { (old lore).has(tale) or is_witnessed(events, people, tale) }

  if people == :wayfarers { return }

  var blame: Blame = :roots
  for event in events {
    match event.what {
      :moved(move) => {
        match move.cause {
          :pried => blame = :roots
          :shaken => blame = :earthquake
          :let_go => blame = :dead_trunk
          :hands(_) => if move.from is not :buried(_) {
            begin(edit lore, people, :carried(move.figure))
          }
          :undermined(_) | :silt | :leaves => {}  // A chain of falls is blamed on its first.
        }

        if move.from is :built(seat) and seat.part.tier == 1 and move.to is :fallen(_) {
          begin(edit lore, people, :roof_fell(seat.room, blame))
        }
      }
      :trunk_rose(room) => if not lore.any(tale => tale.gist is :first_trunk(_)) {
        begin(edit lore, people, :first_trunk(room))
      }
      :took(lodging) => begin(edit lore, people, :used(lodging.room, lodging.use))
      :arrived(newcomers) => if keepsakes.brought_by(newcomers) is some(keepsake) {
        begin(edit lore, people, :keepsake(keepsake))
      }
      else => {}
    }
  }
}

pub spec fn is_wondered(stones: [Stone], people: People, tale: Tale) -> Bool {
  is_begun_by(people, tale) and any stone in stones {
    tale.gist == :reading(stone.figure) and stone.place is not (:buried(_) | :reused(_, :paving))
  }
}

// People make up their own minds about the carvings that they live with, unless they know better.
pub fn wonder(edit lore: List<Tale>, tenants: Tenancy, temple: Ruin) {
  proved require every lodging in tenants.lodgings { lodging.use.people == tenants.people }
  claim every tale in lore {
    (old lore).has(tale) or is_wondered(temple.stones, tenants.people, tale)
  }

  for stone in temple.stones {
    if not stone.place.is_in_sight() or tenants.use_of(stone.place.room()) is none { continue }
    if lore.any(tale => tale.gist == :meaning(stone.figure) and not tale.is_legend()) { continue }
    begin(edit lore, tenants.people, :reading(stone.figure))
  }
}

fn begin(edit lore: List<Tale>, source: People, gist: Gist) {
  if not lore.any(tale => tale.gist == gist and tale.source == source) {
    lore.push(Tale { gist, source })
  }
}
