import ./carvings { Figure }
import ./helpers { unwrapped }
import ./ruin { Place }

fn places(age: Age) -> List<Place> { age.ruin.stones.map(stone => stone.place) }

fn column(age: Age) -> Text {
  slabs = places(age).filter_map(place => if place is :built(seat) and seat.part.tier == 1 {
    seat.room
  } else {
    none
  })

  whole = Room.all.count(room => slabs.count(other => other == room) == 2)
  "{"#".repeat(whole)}{".".repeat(9 - whole)} {age.tenants.people.title}"
}

// Every stone that stands in one history and is reused in the other, as it could be described.
fn reversals(was: [Place], now: [Place], is_spared: Bool) -> List<Text> {
  var sentences = List<Text>()
  for at, figure in Figure.all {
    (standing, reused) = if is_spared { (now[at], was[at]) } else { (was[at], now[at]) }
    if standing is :built(_) and reused is :reused(_, _) {
      sentences.push(
        "The {figure.name} was {examining.whereabouts(was[at])}, and now is {examining.whereabouts(now[at])}."
      )
    }
  }

  sentences
}

fn on_show(age: Age) -> Text {
  shown =
    age.finds.filter(find => age.tenants.use_of(find.room) == :museum and find.state != :buried)
  if shown.is_empty() { "nothing" } else { series(shown.map(find => "the {find.keepsake.name}")) }
}

test "the comparison of any two histories has each one's roofs, tenants, stones and museum right" {
  stories = Figure.all.map(seed => history.grow(seed))
  for before in stories {
    for now in stories {
      var page = Page.new()
      compare(edit page, before, now)
      lines = page.lines.map(line => line.words().list().join(" "))
      expect lines[0] == "Year Seed by the {before.seed.name} Seed by the {now.seed.name}"
      for century in 1..=10 {
        expect lines[century]
          == "{100 * century} {column(before.ages[century])} {column(now.ages[century])}"
      }

      (was, are) = (places(before.ages[10]), places(now.ages[10]))
      elsewhere = Figure.all.count(figure => was[Int(figure)] != are[Int(figure)])
      closing: List<Text> = ["By year 1000, {elsewhere} of the 54 stones are somewhere else."]
        + reversals(was, are, is_spared: true).first_items(1)
        + reversals(was, are, is_spared: false).first_items(1)
      museum = "The museum held {on_show(before.ages[10])}, and now holds {on_show(now.ages[10])}."
      paragraphs =
        page.lines[13..].split_where(line => line.is_empty()).map(part => unwrapped(part))
      expect paragraphs == [closing.join(" "), museum]
    }
  }
}
