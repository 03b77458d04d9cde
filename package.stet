stet 55 sha384:26ddffcae810c9e652173bd82c143449b901fbec22662ef3d37be99e9c436ea6b13803723d2f2c6d0cbd96cded67af8a

// All that this program may access. If its code needs more, stet check says what to add.
limits src/main.stet
  may run nothing

  // Inhabitants' speech can't grow a history or build the new temple, or ask a stone for its first
  // seat. It can still read the tables in plan, carvings and keepsakes, so only tests keep it from
  // misusing those.
  only src/visit, src/history may use src/history.grow
  only src/main, src/visit may use src/visit.Visit.new
  only src/ruin, src/chronicle, src/tenancy may use src/ruin.Ruin.new
  only src/chronicle, src/history may use src/chronicle.Site.new
  only src/tenancy, src/history may use src/tenancy.founders
  only src/ruin, src/fig, src/works, src/episodes, src/testimony, src/visit may use src/carvings.Figure.home
