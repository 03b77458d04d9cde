// Says what moving the seed has changed.
import ./examining
import ./history { Age, History }
import ./plan { Room }
import ./prose { Page, series }

pub fn compare(edit page: Page, before: History, now: History) {
  page.line(row("Year", "Seed by the {before.seed.name}", "Seed by the {now.seed.name}"))
  for at, age in now.ages {
    if age.year > 0 {
      page.line(row("{age.year}", summary(before.ages[at]), summary(age)))
    }
  }

  page.line("       Each # is a room with a whole roof.")
  was = before.ages[history.last_century].ruin
  ruin = now.ages[history.last_century].ruin
  moved = ruin.stones.filter(stone => stone.place != was.place(stone.figure))
  page.gap()
  var text = "By year 1000, {moved.size} of the {ruin.stones.size} stones are somewhere else."
  spared =
    moved.filter(stone => was.place(stone.figure) is :reused(_, _) and stone.place is :built(_))
  taken =
    moved.filter(stone => was.place(stone.figure) is :built(_) and stone.place is :reused(_, _))
  for stone in spared.first_items(1) + taken.first_items(1) {
    text += " The {stone.figure.name} was {examining.whereabouts(was.place(stone.figure))}, and now is {examining.whereabouts(stone.place)}."
  }

  page.say(text)
  page.gap()
  page.say("The museum held {exhibits(before)}, and now holds {exhibits(now)}.")
}

// The last tenants are the antiquaries, who keep all that they have in their museum.
fn exhibits(story: History) -> Text {
  kept = story.ages[history.last_century].finds.filter(find => find.state is :kept(_, _))
  if kept.is_empty() { "nothing" } else { series(kept.map(find => "the {find.keepsake.name}")) }
}

fn row(year: Str, left: Str, right: Str) -> Text {
  "{year.pad_start(5)}  {left.pad_end(32)}{right}"
}

fn summary(age: Age) -> Text {
  roofs = Room.all.count(room => age.ruin.shelter(room) == :roofed)
  "{"#".repeat(roofs).pad_end(9, '.')} {age.tenants.people.title}"
}
