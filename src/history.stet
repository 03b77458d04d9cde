// Grows a thousand years from one seed, and keeps the temple as it was at the end of each century.
import ./carvings { Figure }
import ./chronicle { Event, Site }
import ./fig { Fig }
import ./lore
import ./ruin { Ruin }
import ./tales { Tale }
import ./tenancy { Tenancy }
import ./weather
import ./works
import ./writing

// Century 0 is the day that the temple was finished.
pub type Century = Int where 0 <= it <= last_century

pub const last_century = 10

pub data Age { year: Int, ruin: Ruin, tenants: Tenancy, lore: List<Tale> }

pub data History { seed: Figure, ages: List<Age>, events: List<Event> }

type World { site: Site, tree: Fig, tenants: Tenancy, lore: List<Tale> }

pub fn grow(seed: Figure) -> History {
  var site = Site.new()
  tenants = tenancy.founders()
  writing.dedicate(edit site, tenants)
  first = Age { year: 0, ruin: site.ruin, tenants, lore: lore.of_founders(tenants) }
  site.wait_until(1)
  tree = fig.sow(edit site, seed)

  var world = World { site, tree, tenants, lore: first.lore }, ages: List<Age> = [first]
  for century in 0..last_century {
    start = century * 100
    world.weather_the_years(start)
    world.settle(start)
    ages.push(Age {
      year: start + 100,
      ruin: world.site.ruin,
      tenants: world.tenants,
      lore: world.lore,
    })
  }

  History { seed, ages, events: world.site.events }
}

// The first half of a century is the fig's and the weather's, and the old tenants watch.
fn World.weather_the_years(edit self, start: Int) {
  seen_from = @site.events.size
  @site.wait_until(start + 5)
  @tree.grow(edit @site)
  @site.wait_until(start + 35)
  weather.pass(edit @site, @tree)
  lore.witness(edit @lore, @tenants.people, @site.events[seen_from..])
}

// The second half is the people's.
fn World.settle(edit self, start: Int) {
  seen_from = @site.events.size
  elders = @tenants.people
  @site.wait_until(some_year_of(start + 50))
  @tenants.turn_over(edit @site)
  people = @tenants.people
  @site.wait_until(some_year_of(start + 60))
  works.clear_and_mend(edit @site, people)
  @site.wait_until(some_year_of(start + 70))
  @tenants.move_in(edit @site)
  @site.wait_until(some_year_of(start + 80))
  works.furnish(edit @site, @tenants)

  heard = lore.hand_down(@lore, elders, people)
  @lore = lore.merge(heard, lore.read_stones(@site.ruin.stones, people))
  lore.witness(edit @lore, people, @site.events[seen_from..])
  lore.wonder(edit @lore, @tenants, @site.ruin)
  @site.wait_until(some_year_of(start + 90))
  writing.leave_record(edit @site, @tenants, @lore.map(tale => tale.gist))
}

// Spreads the tenants' doings over a decade, so that every century doesn't keep the same timetable.
fn some_year_of(decade: Int) -> Int { decade + decade * 5 / 7 % 9 }

// What had happened by the end of a century.
pub fn History.past(self, century: Century) -> List<Event> {
  @events.filter(event => event.year <= @ages[century].year)
}
