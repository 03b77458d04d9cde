// Grows a thousand years from one seed, and keeps the temple as it was at the end of each century.
part proofs/history

import ./carvings { Figure }
import ./chronicle { Event, Site, account_for }
import ./fig { Fig }
import ./keeping { Find, follow_on, is_inventory }
import ./keepsakes { Keepsake }
import ./lore
import ./peoples { People }
import ./ruin { Ruin, keeps_carvings }
import ./tales { Tale }
import ./tenancy { Tenancy }
import ./weather
import ./works
import ./writing

// Century 0 is the day that the temple was finished.
pub type Century = Int where 0 <= it <= last_century

pub const last_century = 10

pub data Age { year: Int, ruin: Ruin, tenants: Tenancy, lore: List<Tale>, finds: List<Find> }

// This is none until the keepsake has come.
pub fn Age.find(self, keepsake: Keepsake) -> Find? {
  @finds.first_where(find => find.keepsake == keepsake)
}

pub type History {
  pub readonly seed: Figure,
  pub readonly ages: List<Age>,
  pub readonly events: List<Event>,
}
  claim @ages.size == 11
  claim every century, age in @ages { age.year == 100 * century }

  // Each century has every stone where the events up to its year have put it.
  claim every age in @ages { account_for(up_to(@events, age.year), age.ruin) }

  // Whatever the tenants have done since they chose their rooms, those are still fit to use,
  // and no room that's open to the sky has soot overhead.
  claim every age in @ages { age.tenants.suits(age.ruin) }

  // Nobody holds a tale that they couldn't have come by.
  claim every century in 1..11 {
    knows_fairly(@ages[century - 1], @ages[century], up_to(@events, 100 * century))
  }

  // No century takes a carving from a stone.
  claim every century in 1..11 {
    keeps_carvings(@ages[century - 1].ruin.stones, @ages[century].ruin.stones)
  }

  // From its owners' first century onward, each keepsake is in exactly one place. It changes room
  // only when tenants find it and carry it off.
  claim every age in @ages { is_inventory(age.finds, age.tenants.people) }
  claim follow_on([], @ages[0].finds, @ages[0].tenants)
  claim every century in 1..11 {
    follow_on(@ages[century - 1].finds, @ages[century].finds, @ages[century].tenants)
  }

type World { site: Site, tree: Fig, tenants: Tenancy, lore: List<Tale> }

// Each of an age's tales was told by the people of the age before, or else is first-hand.
spec fn knows_fairly(before: Age, age: Age, past: [Event]) -> Bool {
  opaque
  (elders, people) = (before.tenants.people, age.tenants.people)
  lately = since(past, before.year)
  every tale in age.lore {
    is_first_hand(tale, people, age.ruin, lately)
      or (have_met(elders, people)
        and (lore.is_retold(before.lore, tale)
          or (tale.retellings == 1
            and lore.is_witnessed(lately, elders, Tale { ..tale, retellings: 0 }))))
  }
}

spec fn have_met(elders: People, people: People) -> Bool {
  elders != :wayfarers and people != :wayfarers
}

// Whether these people read it, lived through it, or made it up about a carving that they can see.
spec fn is_first_hand(tale: Tale, people: People, temple: Ruin, lately: [Event]) -> Bool {
  (people.can_write and lore.is_legible(temple.stones, tale))
    or lore.is_witnessed(lately, people, tale)
    or lore.is_wondered(temple.stones, people, tale)
}

spec fn since(events: [Event], year: Int) -> [Event] { events.filter(event => event.year > year) }

pub spec fn up_to(events: [Event], year: Int) -> [Event] {
  events.filter(event => event.year <= year)
}

pub fn grow(seed: Figure) -> History uses nothing {
  claim result.seed == seed

  var site = Site.new()
  tenants = tenancy.founders()
  writing.dedicate(edit site, tenants)
  finds = keeping.of_founders(tenants)
  first = Age { year: 0, ruin: site.ruin, tenants, lore: lore.of_founders(tenants), finds }
  proof all_is_past(site, 0)
  site.wait_until(1)
  spec dawn = site
  tree = fig.sow(edit site, seed)
  proof the_past_stands(dawn, site, 0)

  var world = World { site, tree, tenants, lore: first.lore }, ages: List<Age> = [first]
  for century in 0..last_century {
    invariant ages.size == century + 1
    invariant every at, age in ages { age.year == 100 * at }
    invariant every age in ages { account_for(up_to(world.site.events, age.year), age.ruin) }
    invariant world.is_at(ages[century])
    invariant every at in 1..ages.size {
      knows_fairly(ages[at - 1], ages[at], up_to(world.site.events, 100 * at))
    }

    invariant every age in ages { age.tenants.suits(age.ruin) }
    invariant every at in 1..ages.size {
      keeps_carvings(ages[at - 1].ruin.stones, ages[at].ruin.stones)
    }

    invariant every at in 1..ages.size {
      follow_on(ages[at - 1].finds, ages[at].finds, ages[at].tenants)
    }

    ages.push(world.pass_century(ages[century]))
  }

  History { seed, ages, events: world.site.events }
}

// Lives through the hundred years that follow an age.
fn World.pass_century(edit self, last: Age) -> Age {
  proved require @is_at(last)
  claim @is_at(result) and result.year == last.year + 100
  claim account_for(up_to(@site.events, result.year), result.ruin)
  claim knows_fairly(last, result, up_to(@site.events, result.year))
  claim keeps_carvings(last.ruin.stones, result.ruin.stones)
  claim follow_on(last.finds, result.finds, result.tenants)
  claim every year in 0..=last.year { up_to(@site.events, year) == up_to(old @site.events, year) }

  start = last.year
  seen_from = @site.events.size
  @site.wait_until(start + 1)
  spec dawn = @site
  @weather_the_years(start)
  spec noon = @site
  @settle(start)
  prove every year in 0..=start { up_to(@site.events, year) == up_to(dawn.events, year) } by {
    the_past_stands(dawn, @site, year)
  }

  proof all_is_past(@site, start + 100)
  proof both_halves_are_recent(dawn, noon, @site, start)
  finds = keeping.pass_century(last.finds, @site.events[seen_from..], @tenants, moving_year(start))
  Age { year: start + 100, ruin: @site.ruin, tenants: @tenants, lore: @lore, finds }
}

// Whether the world is ready to go on from this age.
spec fn World.is_at(self, age: Age) -> Bool {
  @tenants == age.tenants
    and @lore == age.lore
    and age.tenants.suits(age.ruin)
    and is_inventory(age.finds, age.tenants.people)
    and keeps_carvings(age.ruin.stones, @site.ruin.stones)
}

// The events that were recorded between two moments.
spec fn news(earlier: Site, later: Site) -> [Event] {
  later.events[min(earlier.events.size, later.events.size)..]
}

// The first half of a century is the fig's and the weather's, and the old tenants watch.
fn World.weather_the_years(edit self, start: Int) {
  claim @site.continues(old @site)
  claim every tale in @lore {
    (old @lore).has(tale) or lore.is_witnessed(news(old @site, @site), @tenants.people, tale)
  }

  seen_from = @site.events.size
  @site.wait_until(start + 5)
  @tree.grow(edit @site)
  @site.wait_until(start + 35)
  weather.pass(edit @site, @tree)
  lore.witness(edit @lore, @tenants.people, @site.events[seen_from..])
}

// The second half is the people's.
fn World.settle(edit self, start: Int) {
  proved require every lodging in @tenants.lodgings { lodging.use.people == @tenants.people }
  claim @site.continues(old @site) and @site.year < start + 100
  claim @tenants.suits(@site.ruin)
  claim every tale in @lore {
    is_first_hand(tale, @tenants.people, @site.ruin, news(old @site, @site))
      or (have_met(old @tenants.people, @tenants.people) and lore.is_retold(old @lore, tale))
  }

  seen_from = @site.events.size
  elders = @tenants.people
  inhabit(edit @site, edit @tenants, start)
  people = @tenants.people

  heard = lore.hand_down(@lore, elders, people)
  @lore = lore.merge(heard, lore.read_stones(@site.ruin.stones, people))
  lore.witness(edit @lore, people, @site.events[seen_from..])
  lore.wonder(edit @lore, @tenants, @site.ruin)
  spec unwritten = @site
  @site.wait_until(some_year_of(start + 90))
  writing.leave_record(edit @site, @tenants, @lore.map(tale => tale.gist))
  proof stays_first_hand(old @site, unwritten, @site, people)
}

// Tenants come or go, and make the ruin their own.
fn inhabit(edit site: Site, edit tenants: Tenancy, start: Int) {
  proved require every lodging in tenants.lodgings { lodging.use.people == tenants.people }
  claim site.continues(old site)
  claim tenants.suits(site.ruin)

  site.wait_until(some_year_of(start + 50))
  tenants.turn_over(edit site)
  site.wait_until(some_year_of(start + 60))
  works.clear_and_mend(edit site, tenants.people)
  site.wait_until(moving_year(start))
  tenants.move_in(edit site)
  site.wait_until(some_year_of(start + 80))
  works.furnish(edit site, tenants)
}

// When tenants choose their rooms, and find what's in them.
fn moving_year(start: Int) -> Int { some_year_of(start + 70) }

// Spreads the tenants' doings over a decade, so that every century doesn't keep the same timetable.
fn some_year_of(decade: Int) -> Int { decade + decade * 5 / 7 % 9 }

// What had happened by the end of a century.
pub fn History.past(self, century: Century) -> List<Event> {
  claim result == up_to(@events, @ages[century].year)

  @events.filter(event => event.year <= @ages[century].year)
}
