// Grows a thousand years from one seed, and keeps the temple as it was at the end of each century.
import ./carvings { Figure }
import ./chronicle { Event, Site, account_for }
import ./fig { Fig }
import ./lore
import ./ruin { Ruin, keeps_carvings }
import ./tales { Tale }
import ./tenancy { Tenancy }
import ./weather
import ./works
import ./writing

// Century 0 is the day that the temple was finished.
pub type Century = Int where 0 <= it <= last_century

pub const last_century = 10

pub data Age { year: Int, ruin: Ruin, tenants: Tenancy, lore: List<Tale> }

pub type History {
  pub readonly seed: Figure,
  pub readonly ages: List<Age>,
  pub readonly events: List<Event>,
}
  claim @ages.size == 11
  claim every century, age in @ages { age.year == 100 * century }

  // Each century has every stone where the events up to its year have put it.
  claim every age in @ages { account_for(up_to(@events, age.year), age.ruin) }

  // Whatever the tenants have done since they chose their rooms, those are still fit to use.
  claim every age in @ages { age.tenants.suits(age.ruin) }

  // No century takes a carving from a stone.
  claim every century in 1..11 {
    keeps_carvings(@ages[century - 1].ruin.stones, @ages[century].ruin.stones)
  }

type World { site: Site, tree: Fig, tenants: Tenancy, lore: List<Tale> }

pub spec fn up_to(events: [Event], year: Int) -> [Event] {
  events.filter(event => event.year <= year)
}

proof fn the_past_stands(earlier: Site, later: Site, year: Int) {
  require later.continues(earlier), year < earlier.year
  claim up_to(later.events, year) == up_to(earlier.events, year)

  added = later.events[earlier.events.size..]
  prove later.events == earlier.events + added
  prove up_to(added, year) == []
}

proof fn all_is_past(site: Site, year: Int) {
  claim if site.year <= year { up_to(site.events, year) == site.events }
}

pub fn grow(seed: Figure) -> History uses nothing {
  claim result.seed == seed

  var site = Site.new()
  tenants = tenancy.founders()
  writing.dedicate(edit site, tenants)
  first = Age { year: 0, ruin: site.ruin, tenants, lore: lore.of_founders(tenants) }
  proof all_is_past(site, 0)
  site.wait_until(1)
  spec dawn = site
  tree = fig.sow(edit site, seed)
  proof the_past_stands(dawn, site, 0)

  var world = World { site, tree, tenants, lore: first.lore }, ages: List<Age> = [first]
  for century in 0..last_century {
    invariant ages.size == century + 1
    invariant every at, age in ages { age.year == 100 * at }
    invariant every age in ages { account_for(up_to(world.site.events, age.year), age.ruin) }
    invariant world.tenants == ages[century].tenants
    invariant every age in ages { age.tenants.suits(age.ruin) }
    invariant keeps_carvings(ages[century].ruin.stones, world.site.ruin.stones)
    invariant every at in 1..ages.size {
      keeps_carvings(ages[at - 1].ruin.stones, ages[at].ruin.stones)
    }

    ages.push(world.pass_century(century * 100))
  }

  History { seed, ages, events: world.site.events }
}

fn World.pass_century(edit self, start: Int) -> Age {
  proved require every lodging in @tenants.lodgings { lodging.use.people == @tenants.people }
  claim result.tenants == @tenants and result.tenants.suits(result.ruin)
  claim result.year == start + 100 and result.ruin == @site.ruin
  claim account_for(up_to(@site.events, result.year), result.ruin)
  claim keeps_carvings(old @site.ruin.stones, result.ruin.stones)
  claim every year in 0..=start { up_to(@site.events, year) == up_to(old @site.events, year) }

  @site.wait_until(start + 1)
  spec dawn = @site
  @weather_the_years(start)
  @settle(start)
  prove every year in 0..=start { up_to(@site.events, year) == up_to(dawn.events, year) } by {
    the_past_stands(dawn, @site, year)
  }

  proof all_is_past(@site, start + 100)
  Age { year: start + 100, ruin: @site.ruin, tenants: @tenants, lore: @lore }
}

// The first half of a century is the fig's and the weather's, and the old tenants watch.
fn World.weather_the_years(edit self, start: Int) {
  claim @site.continues(old @site)

  seen_from = @site.events.size
  @site.wait_until(start + 5)
  @tree.grow(edit @site)
  @site.wait_until(start + 35)
  weather.pass(edit @site, @tree)
  lore.witness(edit @lore, @tenants.people, @site.events[seen_from..])
}

// The second half is the people's.
fn World.settle(edit self, start: Int) {
  proved require every lodging in @tenants.lodgings { lodging.use.people == @tenants.people }
  claim @tenants.suits(@site.ruin)
  claim @site.continues(old @site) and @site.year < start + 100

  seen_from = @site.events.size
  elders = @tenants.people
  @site.wait_until(some_year_of(start + 50))
  @tenants.turn_over(edit @site)
  people = @tenants.people
  @site.wait_until(some_year_of(start + 60))
  works.clear_and_mend(edit @site, people)
  @site.wait_until(some_year_of(start + 70))
  @tenants.move_in(edit @site)
  @site.wait_until(some_year_of(start + 80))
  works.furnish(edit @site, @tenants)

  heard = lore.hand_down(@lore, elders, people)
  @lore = lore.merge(heard, lore.read_stones(@site.ruin.stones, people))
  lore.witness(edit @lore, people, @site.events[seen_from..])
  lore.wonder(edit @lore, @tenants, @site.ruin)
  @site.wait_until(some_year_of(start + 90))
  writing.leave_record(edit @site, @tenants, @lore.map(tale => tale.gist))
}

// Spreads the tenants' doings over a decade, so that every century doesn't keep the same timetable.
fn some_year_of(decade: Int) -> Int { decade + decade * 5 / 7 % 9 }

// What had happened by the end of a century.
pub fn History.past(self, century: Century) -> List<Event> {
  claim result == up_to(@events, @ages[century].year)

  @events.filter(event => event.year <= @ages[century].year)
}
