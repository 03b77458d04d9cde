import ./chronicle { Site }
import ./hindsight { resident }
import ./history
import ./tenancy
import ./writing

fn dedicated() -> Site {
  var site = Site.new()
  writing.dedicate(edit site, tenancy.founders())
  site
}

test "newcomers remember some of what they're told, and it turns to legend" {
  var lore = of_founders(tenancy.founders())
  heard = hand_down(lore, :priests, :dyers)
  expect lore.size / 2 < heard.size < lore.size
  for _ in 0..4 {
    expect lore.all(tale => not tale.is_legend())
    lore = hand_down(lore, :priests, :priests)
  }

  expect lore.all(tale => tale.is_legend())
}

test "a moved inscription names the wrong room, and a hidden one says nothing" {
  var site = dedicated()
  site.move(:owl, :reused(:kitchen, :doorstep), :hands(:dyers))
  site.move(:heron, :reused(:hall, :paving), :hands(:nuns))
  site.move(:hawk, :buried(:tower), :silt)
  found = read_stones(site.ruin.stones, :players)
  expect found.size == 14
    and found.has(Tale { gist: :used(:kitchen, :archive), source: :priests, read_from: :owl })
  expect found.all(tale => tale.read_from != :heron and tale.read_from != :hawk)
}

test "witnesses blame a roof's fall on what began it" {
  var site = Site.new(), lore = List<Tale>()
  site.move(:ox, :fallen(:hall), :shaken)
  witness(edit lore, :dyers, site.events)
  expect lore.map(tale => tale.gist)
    == [:roof_fell(:dormitory, :earthquake), :roof_fell(:hall, :earthquake)]
}

// Whether the tale tells of something that its source did, or saw while it lived here.
fn began_here(story: history.History, century: history.Century, tale: Tale) -> Bool {
  age = story.ages[century]
  before = story.ages[century - 1]
  is_ours = tale.source == age.tenants.people
  lived = story.events.filter(
    event => before.year < event.year <= age.year
      and resident(story.events, event.year) == tale.source
  )
  match tale.gist {
    :meaning(_) => false
    :reading(figure) => is_ours and age.ruin.place(figure) is not (:buried(_) | :reused(_, :paving))
    :used(room, use) => is_ours and age.tenants.use_of(room) == use
    :carried(figure) => lived.any(
      event => event.what is :moved(move)
        and move.figure == figure
        and move.cause == :hands(tale.source)
    )
    :roof_fell(room, _) =>
      lived.any(event => event.what is :moved(move) and move.to == :fallen(room))
    :first_trunk(room) => lived.any(event => event.what == :trunk_rose(room))
  }
}

test "every tale in every history was heard, read, or begun by those who were there" {
  story = history.grow(each(Figure.all))
  for century in 1..=10 {
    age = story.ages[century]
    if age.tenants.people == :wayfarers { expect age.lore.is_empty() }
    for tale in age.lore {
      was_heard = story.ages[century - 1].lore.any(
        told => told.gist == tale.gist and told.source == tale.source
      )
      was_read = tale.read_from is some(figure)
        and age.tenants.people.can_write
        and age.ruin.place(figure) is not (:buried(_) | :reused(_, :paving))
        and age.ruin.stone(figure).inscriptions.any(cut => cut.by == tale.source)
      expect if tale.read_from is none {
        was_heard or began_here(story, century, tale)
      } else {
        was_read
      }
    }
  }
}
