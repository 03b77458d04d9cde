// Inscriptions, which stay on their stones as the builders' figures do.
import ./chronicle { Site }
import ./tales { Gist, Inscription }
import ./tenancy { Tenancy }
import ./plan { Seat }

// The builders name each room on its crown, and explain that stone's figure.
pub fn dedicate(edit site: Site, founders: Tenancy) {
  claim site.ruin.has_rooms_of(old site.ruin)

  for lodging in founders.lodgings {
    crown = site.ruin.occupant(Seat { room: lodging.room, part: :crown })
      else panic("the new temple is whole")
    gists: List<Gist> = [:used(lodging.room, lodging.use), :meaning(crown)]
    site.inscribe(crown, Inscription { by: :priests, year: 0, gists })
  }
}

// Newcomers who can write leave a record in their chief room, on the least marked stone in sight.
pub fn leave_record(edit site: Site, tenants: Tenancy, known: [Gist]) {
  claim every at, stone in site.ruin.stones { stone.place == (old site.ruin.stones)[at].place }
  claim site.ruin.has_rooms_of(old site.ruin)
  claim site.continues(old site)

  if not tenants.people.can_write or site.year - tenants.since > 100 { return }
  if tenants.people == :priests { return }

  chief = tenants.chief_room() else return
  in_sight =
    site.ruin.stones.filter(stone => stone.place.is_in_sight() and stone.place.room() == chief.room)
  stone = in_sight.min_by(stone => stone.inscriptions.size) else return
  falls = known.filter(gist => gist is :roof_fell(room, _) and room == chief.room)
  gists = [Gist.used(chief.room, chief.use)] + falls.last_items(1)
  site.inscribe(stone.figure, Inscription { by: tenants.people, year: site.year, gists })
}
