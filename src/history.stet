// Grows a thousand years from one seed, and keeps the temple as it was at the end of each century.
import ./carvings { Figure }
import ./chronicle { Event, Site }
import ./fig
import ./ruin { Ruin }
import ./tenancy { Tenancy }
import ./weather
import ./works

// Century 0 is the day that the temple was finished.
pub type Century = Int where 0 <= it <= last_century

pub const last_century = 10

pub data Age { year: Int, ruin: Ruin, tenants: Tenancy }

pub data History { seed: Figure, ages: List<Age>, events: List<Event> }

pub fn grow(seed: Figure) -> History {
  var site = Site.new()
  var tenants = tenancy.founders()
  var ages: List<Age> = [Age { year: 0, ruin: site.ruin, tenants }]
  site.wait_until(1)
  var tree = fig.sow(edit site, seed)
  for century in 0..last_century {
    start = century * 100
    site.wait_until(start + 5)
    tree.grow(edit site)
    site.wait_until(start + 35)
    weather.pass(edit site, tree)
    site.wait_until(start + 55)
    tenants.turn_over(edit site)
    site.wait_until(start + 63)
    works.clear_and_mend(edit site, tenants.people)
    site.wait_until(start + 70)
    tenants.move_in(edit site)
    site.wait_until(start + 82)
    works.furnish(edit site, tenants)

    ages.push(Age { year: start + 100, ruin: site.ruin, tenants })
  }

  History { seed, ages, events: site.events }
}

// What had happened by the end of a century.
pub fn History.past(self, century: Century) -> List<Event> {
  @events.filter(event => event.year <= @ages[century].year)
}
