import ./carvings { Figure }
import ./history { Age, History }

fn whereabouts(seed: Figure, year: Int) -> List<(Keepsake, Room, State)> {
  history.grow(seed).ages[year / 100].finds.map(find => (find.keepsake, find.room, find.state))
}

test "those who flee bury what they have" {
  expect whereabouts(:heron, 200) == [(:gong, :sanctum, :kept(:priests, none))]
  expect whereabouts(:heron, 300) == [(:gong, :sanctum, :buried)]
}

test "a flood buries what's lying in a south room" {
  keepsake = each(Keepsake.helmet, :smoker, :flask)
  expect whereabouts(:heron, 800).has((keepsake, :kitchen, :lying))
  expect whereabouts(:heron, 900).has((keepsake, :kitchen, :buried))
}

test "what's buried can be dug up in the same century, and buried again" {
  expect whereabouts(:sleeper, 900).has((:flask, :hall, :kept(:smugglers, :kitchen)))
  expect whereabouts(:sleeper, 1000).has((:flask, :hall, :buried))
  expect whereabouts(:sleeper, 1000).has((:lantern, :hall, :buried))
}

// What follows is a plain model, written from NOTES.md. It goes a year at a time, and calls none
// of the code that it checks.
const luggage: List<(People, Keepsake)> = [
  (:soldiers, :helmet),
  (:nuns, :thimble),
  (:dyers, :pestle),
  (:beekeepers, :smoker),
  (:herders, :whistle),
  (:players, :mask),
  (:smugglers, :lantern),
  (:pilgrims, :flask),
]

fn store_of(age: Age) -> Room {
  lodgings = age.tenants.lodgings
  museum = lodgings.first_where(lodging => lodging.use == :museum)
  store = if age.year == 1000 { museum } else { lodgings.min_by(lodging => Int(lodging.use)) }
  store?.room else panic("they have nowhere to keep anything")
}

fn state_after(turn: Turn) -> State {
  match turn.fate {
    :brought(people) => :kept(people, none)
    :found(people, from) | :dug_up(people, from) => :kept(people, from)
    :left(_) => :lying
    :hidden(_) | :flooded | :under_leaves => :buried
  }
}

const years_of_choosing: List<Int> = [75, 174, 273, 373, 472, 572, 671, 771, 870, 978]

// What befalls a keepsake in this year, given the last thing that did.
fn next_turn(story: History, last: Turn, year: Int) -> Turn? {
  (room, state) = (last.room, state_after(last))
  for event in story.events.filter(event => event.year == year) {
    if state is :kept(keepers, _) and event.what is :left(people, lost) and people == keepers {
      return Turn { year, room, fate: if lost is none { :left(people) } else { :hidden(people) } }
    }

    if state != :lying { continue }
    if event.what == :struck(:flood) and room is :kitchen | :gate | :tower {
      return Turn { year, room, fate: :flooded }
    }

    if event.what is :moved(move) and move.cause == :leaves and move.from.room() == room {
      return Turn { year, room, fate: :under_leaves }
    }
  }

  age = story.ages[year.ceil_div(100)]
  people = age.tenants.people
  if not years_of_choosing.has(year) or people == :wayfarers or state is :kept(_, _) { return none }

  uses = age.tenants.lodgings.filter(lodging => lodging.room == room).map(lodging => lodging.use)
  was_dug = story.events.any(
    event => event.year / 100 == year / 100
      and event.what is :moved(move)
      and move.from == :buried(room)
  )
  if not was_dug and uses != [:trench] and (state == :buried or uses.is_empty()) { return none }

  fate: Fate = if state == :buried { :dug_up(people, room) } else { :found(people, room) }
  Turn { year, room: store_of(age), fate }
}

test "in every history, just what the rules say befalls each keepsake, in the right year" {
  story = history.grow(each(Figure.all))
  expect story.events.all(event => event.what is not :took(_) or years_of_choosing.has(event.year))

  var pasts = Map<Keepsake, List<Turn>>()
  pasts[:gong] = [Turn { year: 0, fate: :brought(:priests), room: :sanctum }]
  for year in 0..=1000 {
    age = story.ages[year.ceil_div(100)]
    for _, edit past in pasts {
      if next_turn(story, past[past.size - 1], year) is some(turn) { past.push(turn) }
    }

    for (people, keepsake) in luggage {
      if story.events.has(Event { year, what: :arrived(people) }) {
        pasts[keepsake] = [Turn { year, fate: :brought(people), room: store_of(age) }]
      }
    }

    if year != age.year { continue }

    expect age.finds.map(find => find.keepsake) == pasts.keys()
    for find in age.finds {
      last = find.past[find.past.size - 1]
      expect find.past == pasts[find.keepsake]
      expect find.room == last.room and find.state == state_after(last)
    }
  }
}

test "whatever is kept is with the present tenants, in their chief room or their museum" {
  for age in history.grow(each(Figure.all)).ages {
    for find in age.finds {
      if find.state is :kept(people, _) {
        expect people == age.tenants.people and find.room == store_of(age)
      }
    }
  }
}
