import ./chronicle { Site }
import ./hindsight { lived_through }
import ./history { Age }
import ./keepsakes { Keepsake }
import ./tenancy { Lodging, Tenancy }
import ./writing

fn dedicated() -> Site {
  var site = Site.new()
  writing.dedicate(edit site, tenancy.founders())
  site
}

test "newcomers remember some of what they're told, and it turns to legend" {
  var lore = of_founders(tenancy.founders())
  heard = hand_down(lore, :priests, :dyers)
  expect lore.size / 2 < heard.size < lore.size
  for _ in 0..4 {
    expect lore.all(tale => not tale.is_legend())
    lore = hand_down(lore, :priests, :priests)
  }

  expect lore.all(tale => tale.is_legend())
}

test "over all peoples, about two tales in three are remembered" {
  told = of_founders(tenancy.founders())
  heirs = People.all.filter(people => people is not (:priests | :wayfarers))
  kept = heirs.sum(people => hand_down(told, :priests, people).size)
  expect 60 <= 100 * kept / (heirs.size * told.size) <= 73
}

test "people wonder at the carvings in their own rooms, unless they know what was meant" {
  tenants = Tenancy { people: :dyers, since: 0, lodgings: [Lodging { room: :hall, use: :vats }] }
  meant = Tale { gist: :meaning(:ox), source: :priests, retellings: 3 }
  var lore: List<Tale> = [meant, Tale { ..meant, gist: :meaning(:sun), retellings: 4 }]
  wonder(edit lore, tenants, Ruin.new())
  expect lore[2..].filter_map(tale => tale.gist.figure()) == [:dancer, :tiger, :drum, :vine, :sun]
}

test "a moved inscription names the wrong room, and a hidden one says nothing" {
  var site = dedicated()
  site.move(:owl, :reused(:kitchen, :doorstep), :hands(:dyers))
  site.move(:heron, :reused(:hall, :paving), :hands(:nuns))
  site.move(:hawk, :buried(:tower), :silt)
  found = read_stones(site.ruin.stones, :players)
  expect found.size == 14
    and found.has(Tale { gist: :used(:kitchen, :archive), source: :priests, read_from: :owl })
  expect found.all(tale => tale.read_from != :heron and tale.read_from != :hawk)
}

test "witnesses blame a roof's fall on what began it" {
  var site = Site.new(), lore = List<Tale>()
  site.move(:ox, :fallen(:hall), :shaken)
  witness(edit lore, :dyers, site.events)
  expect lore.map(tale => tale.gist)
    == [:roof_fell(:dormitory, :earthquake), :roof_fell(:hall, :earthquake)]
}

test "the blame for one collapse doesn't carry over to the next" {
  var site = Site.new(), lore = List<Tale>()
  site.move(:drum, :fallen(:hall), :shaken)
  site.move(:moon, :fallen(:library), :pried)
  witness(edit lore, :dyers, site.events)
  expect lore.map(tale => tale.gist)
    == [:roof_fell(:hall, :earthquake), :roof_fell(:library, :roots)]
}

// What's cut on the stones that are in sight, with "here" taken to mean where each stone is now.
fn there_to_read(age: Age) -> List<Tale> {
  var written = List<Tale>()
  for stone in age.ruin.stones {
    if stone.place is :buried(_) | :reused(_, :paving) { continue }

    // People don't read their own record until the century after they cut it.
    for cut in stone.inscriptions.filter(cut => cut.year <= age.year - 100) {
      for words in cut.gists {
        gist: Gist = match words {
          :used(_, use) => :used(stone.place.room(), use)
          :roof_fell(_, blame) => :roof_fell(stone.place.room(), blame)
          else => words
        }

        written.push(Tale { gist, source: cut.by, read_from: stone.figure })
      }
    }
  }

  written
}

test "every tale in every history was heard, read, or begun by those who were there" {
  story = history.grow(each(Figure.all))
  for century in 1..=10 {
    age = story.ages[century]
    people = age.tenants.people
    if people == :wayfarers { expect age.lore.is_empty() }

    expect age.lore.filter(tale => tale.read_from is not none)
      == if people.can_write { there_to_read(age) } else { [] }

    heard = story.ages[century - 1].lore.map(told => Tale {
      ..told,
      retellings: told.retellings + 1,
      read_from: none,
      was_once_read: told.was_once_read or told.read_from is not none,
    })

    wondered = age.ruin.stones
      .filter(stone => stone.place is not (:buried(_) | :reused(_, :paving)))
      .map(stone => Tale { gist: :reading(stone.figure), source: people })
    fair = heard + wondered + lived_through(story, century)
    expect age.lore.filter(tale => tale.read_from is none and not fair.has(tale)) == []

    for tale in age.lore {
      if tale.gist is :used(room, use) and tale.read_from is none and not heard.has(tale) {
        expect tale.source == people and age.tenants.use_of(room) == use
      }
    }
  }
}

test "no collapse is forgotten while the temple is lived in, even if its witnesses have just fled" {
  story = history.grow(each(Figure.all))
  for century in 1..=10 {
    age = story.ages[century]
    if age.tenants.people == :wayfarers { continue }

    held = age.lore.map(tale => tale.gist)
    for tale in story.ages[century - 1].lore + lived_through(story, century) {
      if tale.gist is :roof_fell(_, _) { expect held.has(tale.gist) }
    }
  }
}

test "an inscription says what its writers did in its room, or knew" {
  for age in history.grow(each(Figure.all)).ages {
    for stone in age.ruin.stones {
      for cut in stone.inscriptions.filter(cut => cut.year > age.year - 100) {
        expect cut.by == age.tenants.people
        for gist in cut.gists {
          expect age.lore.any(tale => tale.gist == gist)
          expect gist.room() == stone.place.room() or gist == :meaning(stone.figure)
          if gist is :used(room, use) { expect age.tenants.use_of(room) == use }
        }
      }
    }
  }
}

test "a keepsake's tale is held from its owners' first century until the temple is empty" {
  ages = history.grow(each(Figure.all)).ages
  tenants = ages.map(age => age.tenants.people)
  for keepsake in Keepsake.all {
    gist = Gist.keepsake(keepsake)
    for century, age in ages {
      held = age.lore.filter(tale => tale.gist == gist)
      first = tenants[..century + 1].find(keepsake.owners)
      if first is some(came) and not tenants[came..century + 1].has(:wayfarers) {
        expect held == [Tale { gist, source: keepsake.owners, retellings: century - came }]
      } else {
        expect held == []
      }

      expect age.ruin.stones.all(stone => stone.inscriptions.all(cut => not cut.gists.has(gist)))
    }
  }
}

test "a keepsake's tale makes no difference to which others are remembered" (
  told: List<Gist>,
  keepsake: Keepsake,
  heirs: People,
) {
  others = told.map(gist => Tale { gist, source: :priests })
  tale = Tale { gist: :keepsake(keepsake), source: keepsake.owners }
  expect hand_down([tale] + others, :priests, heirs)
    == hand_down([tale], :priests, heirs) + hand_down(others, :priests, heirs)
}
