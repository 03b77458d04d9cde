import ./hindsight { resident, under }
import ./history
import ./plan { Seat }

fn fall(figure: Figure, cause: Cause) -> Happening {
  :moved(Move { figure, from: :built(figure.home()), to: :fallen(figure.home().room), cause })
}

test "a collapse is recorded as a chain of causes" {
  var site = Site.new()
  site.move(:scribe, :fallen(:library), :pried)
  expect site.events.map(event => event.what)
    == [fall(:scribe, :pried), fall(:moon, :undermined(:scribe)), fall(:owl, :undermined(:moon))]
}

test "a trunk catches a slab, and lets it go" {
  var site = Site.new()
  site.grow(:library, :trunk(:west_slab))
  site.move(:scribe, :fallen(:library), :pried)
  site.grow(:library, :stump)
  expect site.events.map(event => event.what)
    == [fall(:scribe, :pried), :caught(:moon), fall(:moon, :let_go), fall(:owl, :undermined(:moon))]
}

// The temple as a reader of the chronicle would picture it, one event at a time.
type Picture {
  past: List<Event> = [],
  places: List<Place>,
  rooted: List<Room> = [],
  trunks: List<Room> = [],
  gripped: List<Seat> = [],
}

fn Picture.is_hanging(self, seat: Seat) -> Bool {
  under(seat).any(lower => not @places.has(:built(lower)))
}

fn Picture.slabs(self, room: Room) -> List<Seat> {
  [Seat { room, part: :west_slab }, Seat { room, part: :east_slab }].filter(
    seat => @places.has(:built(seat))
  )
}

// Whether all that the event needs was there when it happened.
fn Picture.bears_out(self, event: Event) -> Bool {
  lately = @past.filter(earlier => earlier.year == event.year).map(earlier => earlier.what)
  tenants = resident(@past, event.year)
  match event.what {
    :sown(_) => @rooted.is_empty()
    :spread(from, to) => @rooted.has(from) and not @rooted.has(to) and from.distance(to) == 1
    :trunk_rose(room) => @rooted.has(room) and not @trunks.has(room) and @slabs(room).size < 2
    :caught(figure) =>
      @places[Int(figure)] is :built(seat) and @gripped.has(seat) and @is_hanging(seat)
    :struck(_) => true
    :trunk_died(room, disaster) =>
      @trunks.has(room) and disaster is :lightning | :drought and lately.has(:struck(disaster))
    :felled(room, people) => @trunks.has(room) and people == tenants
    :inscribed(figure, people) => people == tenants
      and people.can_write
      and @places[Int(figure)] is not (:buried(_) | :reused(_, :paving))
    :moved(move) => @had_cause(move, lately, tenants)
    :arrived(_) => tenants == :wayfarers
    :left(people, _) => people == tenants
    :took(lodging) | :gave_up(lodging) => lodging.use.people == tenants
  }
}

fn Picture.had_cause(self, move: Move, lately: [Happening], tenants: People) -> Bool {
  room = move.from.room()
  dropped = move.from is :built(seat) and not @gripped.has(seat) and move.to == :fallen(room)
  sank = move.from == :fallen(room) and move.to == :buried(room)
  match move.cause {
    :pried => dropped and @rooted.has(room)
    :shaken => dropped and lately.has(:struck(:earthquake))
    :undermined(lower) => dropped
      and move.from is :built(seat)
      and lately.any(
        what => what is :moved(first)
          and first.figure == lower
          and under(seat).any(support => first.from == :built(support))
      )
    :let_go => dropped
      and move.from is :built(seat)
      and @is_hanging(seat)
      and lately.any(what => what is :trunk_died(there, _) | :felled(there, _) and there == room)
    :silt => sank and lately.has(:struck(:flood))
    :leaves => sank and @trunks.has(room)
    :hands(people) => people == tenants and people != :wayfarers
  }
}

fn Picture.add(edit self, event: Event) {
  @past.push(event)
  match event.what {
    :sown(figure) => @rooted.push(figure.home().room)
    :spread(_, to) => @rooted.push(to)
    :trunk_rose(room) => {
      @trunks.push(room)
      @gripped.append(@slabs(room))
    }
    :trunk_died(room, _) | :felled(room, _) => {
      @trunks.retain(other => other != room)
      @gripped.retain(seat => seat.room != room)
    }
    :moved(move) => @places[Int(move.figure)] = move.to
    else => {}
  }
}

test "in every history, the cause that's recorded for an event was there at the time" {
  story = history.grow(each(Figure.all))
  var picture = Picture { places: Figure.all.map(figure => Place.built(figure.home())) }
  for age in story.ages {
    for event in story.events[picture.past.size..].filter(event => event.year <= age.year) {
      expect picture.bears_out(event)
      picture.add(event)
    }

    // The fig that's blamed is the one that a visitor sees.
    for seat in plan.seats {
      growth = age.ruin.growth(seat.room)
      expect picture.rooted.has(seat.room) == (growth != :bare)
      expect picture.trunks.has(seat.room) == (growth is :trunk(_))
      expect picture.gripped.has(seat) == (growth == :trunk(seat.part))
    }

    for stone in age.ruin.stones {
      if stone.place is :built(seat) and picture.is_hanging(seat) {
        expect picture.past.any(event => event.what == :caught(stone.figure))
      }

      expect picture.past.filter(event => event.what is :inscribed(cut, _) and cut == stone.figure)
        == stone.inscriptions.map(cut => Event {
          year: cut.year,
          what: :inscribed(stone.figure, cut.by),
        })
    }
  }

  expect picture.past == story.events
}
