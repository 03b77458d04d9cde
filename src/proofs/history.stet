// Lemmas that carry what's known of one moment of a history on to a later one.
part of history

proof fn the_past_stands(earlier: Site, later: Site, year: Int) {
  require later.continues(earlier), year < earlier.year
  claim up_to(later.events, year) == up_to(earlier.events, year)

  added = later.events[earlier.events.size..]

  // The later chronicle is the earlier one, followed by events that are all too late to count.
  prove later.events == earlier.events + added
  prove up_to(added, year) == []
}

proof fn all_is_past(site: Site, year: Int) {
  claim if site.year <= year { up_to(site.events, year) == site.events }
}

proof fn both_halves_are_recent(dawn: Site, noon: Site, dusk: Site, start: Int) {
  require start < dawn.year, noon.continues(dawn), dusk.continues(noon)
  claim every event in news(dawn, noon) { since(dusk.events, start).has(event) }
  claim every event in news(noon, dusk) { since(dusk.events, start).has(event) }
}

proof fn stays_first_hand(noon: Site, unwritten: Site, written: Site, people: People) {
  require unwritten.continues(noon), written.continues(unwritten)
  require every at, stone in written.ruin.stones { stone.place == unwritten.ruin.stones[at].place }
  claim every tale: Tale {
    if is_first_hand(tale, people, unwritten.ruin, news(noon, unwritten)) {
      is_first_hand(tale, people, written.ruin, news(noon, written))
    }
  }

  lore.stays_legible(unwritten.ruin.stones, written.ruin.stones)
}
